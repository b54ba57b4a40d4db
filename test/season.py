#!/usr/bin/env python3
"""Runs a large county's whole winter through the built program, with the reports shuffled.

That's 2,000 roads on 100 routes, 20 storms and about 725,000 reports.
"""
import json
import os
import random
import subprocess
import tempfile
from datetime import datetime, timedelta

ROADS, ROUTES, ZONES, STORMS = 2000, 100, 10, 20
WEEK = 7 * 24


def hour(hours):
    return f"{datetime(2026, 11, 1) + timedelta(hours=hours):%Y-%m-%dT%H:%M:%S}.000Z"


def reports_for_storm(start):
    """It snows 5 mm an hour for 12 hours, and every road is plowed at hours 5, 10 and 15.

    Each is found to hold deep snow at hour 30, and to be bare at hour 40. It's also entered as bare
    at hour 13, which is withdrawn, and as plowed at hour 14, which is corrected.
    """
    for zone in range(ZONES):
        for at in range(start, start + 12):
            yield {"type": "snowfall", "zone": f"z{zone}", "from": hour(at), "to": hour(at + 1), "mm": 5}
            yield {"type": "temperature", "zone": f"z{zone}", "at": hour(at), "celsius": -(at % 9)}
    for at in map(hour, (start + 5, start + 10, start + 15)):
        for road in range(ROADS):
            for meter in range(0, 4000, 1000):
                yield {"type": "pass", "at": at, "truck": "T1", "road": f"r{road}", "lanes": ["a", "b"],
                       "from_m": meter, "to_m": meter + 1000, "blade": "down", "salt": True}
    for kind, hours, mm in (("inspection", 30, 25), ("inspection", 40, 0),
                            ("inspection", 13, 0), ("withdrawal", 13, 0)):
        at = hour(start + hours)
        for road in range(ROADS):
            yield {"type": kind, "at": at, "road": f"r{road}", "lanes": ["a", "b"],
                   "from_m": 500, "to_m": 3500, "mm": mm}
    at = hour(start + 14)
    for blade in ("down", "up"):
        for road in range(ROADS):
            yield {"type": "pass", "at": at, "truck": "T2", "road": f"r{road}", "lanes": ["a", "b"],
                   "from_m": 0, "to_m": 4000, "blade": blade}


plan = {
    "classes": [{"name": "main", "plow_at_mm": 10, "max_wait_minutes": 60, "supervisor_minutes": 120}],
    "salt_lifetimes": [{"at_least_c": -4, "minutes": 240}, {"at_least_c": -10, "minutes": 120}],
    "zones": [f"z{zone}" for zone in range(ZONES)],
    "routes": [{"name": f"t{route}", "after_storm_minutes": 180} for route in range(ROUTES)],
    "roads": [{"name": f"r{road}", "class": "main", "zone": f"z{road % ZONES}",
               "route": f"t{road % ROUTES}", "length_m": 4000, "lanes": ["a", "b"]}
              for road in range(ROADS)],
}

lines = [json.dumps(report) for storm in range(STORMS) for report in reports_for_storm(storm * WEEK)]
lines.append(json.dumps({"type": "drift", "at": hour(STORMS * WEEK), "road": "r7", "lanes": ["b"]}))
mistyped = json.dumps({"type": "withdrawal", "at": hour(99 * WEEK), "road": "r7", "lanes": ["a"],
                       "from_m": 0, "to_m": 1, "mm": 0})
lines += [mistyped] * 2000
random.Random(1).shuffle(lines)

with tempfile.NamedTemporaryFile("w") as plan_file:
    json.dump(plan, plan_file)
    plan_file.flush()
    command = [os.environ["PROGRAM"], plan_file.name, "--json", "--at", hour(STORMS * WEEK + 3)]
    run = subprocess.run(command, input="\n".join(lines), text=True, capture_output=True, check=True)

numbers = [i + 1 for i, line in enumerate(lines) if line == mistyped]
assert run.stderr.splitlines() == [
    *(f"snow-routes: warning: line {n}: the withdrawal matches no inspection" for n in numbers),
    "snow-routes: warning: 2,000 lines are dated after the moment shown, "
    f"and the latest is line {numbers[0]}, dated {hour(99 * WEEK)}",
]

standing = json.loads(run.stdout)
last_snow = hour((STORMS - 1) * WEEK + 12)
assert standing["zones"] == [{"name": zone, "reported_until": last_snow} for zone in plan["zones"]]
assert [(lane["road"], lane["lane"]) for lane in standing["overdue"]] == [("r7", "b")]
assert standing["needing_supervisor"] == standing["overdue"]
assert {lane["inspected_m"] for road in standing["roads"] for lane in road["lanes"]} == {3000}
assert len(standing["routes"]) == ROUTES
for route in standing["routes"]:
    outcomes = [(storm["verdict"], storm["first_clear_at"]) for storm in route["storms"]]
    assert outcomes == [("met", hour(storm * WEEK + 15)) for storm in range(STORMS)], route
