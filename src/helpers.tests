// What the tests share.
import json
import ./plan { LaneNames, Plan }
import ./reports { Pass }
import ./units { Meters }

pub const demo_plan_json: [u8] = embed "../demo/plan.json"

pub fn demo_plan() -> Plan {
  json.decode_strict<Plan>(demo_plan_json) catch _ { panic("the demo's plan is valid") }
}

// Returns the moment that's this many minutes into 2027-01-07, UTC.
pub fn minute(minutes: Int) -> Moment { Moment.from_seconds(1_799_280_000) + minutes * 1m }

// A pass with the blade down and no salt.
pub fn plowing(minutes: Int, road: Str, lanes: LaneNames, from_m: Meters, to_m: Meters) -> Pass {
  Pass { at: minute(minutes), truck: "T1", road, lanes, from_m, to_m, blade: :down }
}
