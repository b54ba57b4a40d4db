{
  "classes": [
    {"name": "arterial", "plow_at_mm": 20, "max_wait_minutes": 60, "supervisor_minutes": 120},
    {"name": "local", "plow_at_mm": 50, "max_wait_minutes": 240, "supervisor_minutes": 480}
  ],
  "salt_lifetimes": [
    {"at_least_c": -4, "minutes": 240},
    {"at_least_c": -10, "minutes": 120}
  ],
  "zones": ["valley", "ridge"],
  "routes": [
    {"name": "town", "after_storm_minutes": 180},
    {"name": "hills", "after_storm_minutes": 240}
  ],
  "roads": [
    {"name": "Main St", "class": "arterial", "zone": "valley", "route": "town", "length_m": 4000, "lanes": ["east", "west"]},
    {"name": "Mill Ln", "class": "local", "zone": "valley", "route": "town", "length_m": 900, "lanes": ["both"]},
    {"name": "Ridge Rd", "class": "arterial", "zone": "ridge", "route": "hills", "length_m": 7000, "lanes": ["north", "south"]}
  ]
}
