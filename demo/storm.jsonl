{"type": "handover", "at": "2027-01-07T00:00:00Z", "route": "town", "truck": "T1"}
{"type": "handover", "at": "2027-01-07T00:00:00Z", "route": "hills", "truck": "T2"}
{"type": "temperature", "at": "2027-01-07T00:00:00Z", "zone": "valley", "celsius": -2}
{"type": "temperature", "at": "2027-01-07T00:00:00Z", "zone": "ridge", "celsius": -7.5}
{"type": "snowfall", "zone": "valley", "from": "2027-01-07T00:00:00Z", "to": "2027-01-07T06:00:00Z", "mm": 60}
{"type": "snowfall", "zone": "ridge", "from": "2027-01-07T00:00:00Z", "to": "2027-01-07T06:00:00Z", "mm": 120}
{"type": "pass", "at": "2027-01-07T02:30:00Z", "truck": "T1", "road": "Main St", "lanes": ["east", "west"], "from_m": 0, "to_m": 4000, "blade": "down", "salt": true}
{"type": "pass", "at": "2027-01-07T03:00:00Z", "truck": "T2", "road": "Ridge Rd", "lanes": ["north", "south"], "from_m": 0, "to_m": 7000, "blade": "down"}
{"type": "pass", "at": "2027-01-07T06:15:00Z", "truck": "T1", "road": "Main St", "lanes": ["east"], "from_m": 0, "to_m": 4000, "blade": "down", "salt": true}
{"type": "pass", "at": "2027-01-07T06:30:00Z", "truck": "T1", "road": "Main St", "lanes": ["west"], "from_m": 4000, "to_m": 0, "blade": "down"}
{"type": "pass", "at": "2027-01-07T06:50:00Z", "truck": "T1", "road": "Mill Ln", "lanes": ["both"], "from_m": 0, "to_m": 900, "blade": "down"}
{"type": "pass", "at": "2027-01-07T07:00:00Z", "truck": "T2", "road": "Ridge Rd", "lanes": ["north"], "from_m": 0, "to_m": 7000, "blade": "down"}
{"type": "pass", "at": "2027-01-07T07:20:00Z", "truck": "T2", "road": "Ridge Rd", "lanes": ["south"], "from_m": 7000, "to_m": 2500, "blade": "down", "salt": true}
{"type": "drift", "at": "2027-01-07T07:45:00Z", "road": "Main St", "lanes": ["west"], "from_m": 3200, "to_m": 3600}
{"type": "handover", "at": "2027-01-07T08:30:00Z", "route": "hills", "truck": "T3"}
