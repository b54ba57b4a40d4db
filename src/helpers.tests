// What the tests share. These take each time as a Moment, which `at` and `minute` make.
import json
import ./county { County, Standing }
import ./escalation { OverdueLane }
import ./lanes { Action, Event }
import ./periods { Period }
import ./plan { LaneNames, Plan }
import ./reports { Pass, Report, Snowfall, Temperature }
import ./units { Celsius, Meters, Millimeters, Span }

pub const demo_plan_json: [u8] = embed "../demo/plan.json"
pub const demo_reports: [u8] = embed "../demo/storm.jsonl"

pub fn demo_plan() -> Plan {
  json.decode_strict<Plan>(demo_plan_json) catch _ { panic("the demo's plan is valid") }
}

// Returns the moment that's this many minutes into 2027-01-07, UTC.
pub fn minute(minutes: Int) -> Moment { Moment.from_seconds(1_799_280_000) + minutes * 1m }

// Returns this time of day on 2027-01-07, UTC.
pub fn at(hours: Int, minutes: Int = 0) -> Moment { minute(60 * hours + minutes) }

pub fn period(first: Moment, last: Moment) -> Period { Period { first, last } }

pub fn event(when: Moment, action: Action, from_m: Meters, to_m: Meters) -> Event {
  Event { at: when, action, span: Span { from_m, to_m } }
}

pub fn snowfall(zone: Str, from: Moment, to: Moment, mm: Millimeters) -> Report {
  :snowfall(Snowfall { zone, from, to, mm })
}

pub fn temperature(zone: Str, when: Moment, celsius: Celsius) -> Report {
  :temperature(Temperature { at: when, zone, celsius })
}

// A pass with the blade down and no salt.
pub fn plowing(when: Moment, road: Str, lanes: LaneNames, from_m: Meters, to_m: Meters) -> Pass {
  Pass { at: when, truck: "T1", road, lanes, from_m, to_m, blade: :down }
}

pub fn county_after(reports: [Report], plan: Plan = demo_plan()) -> County {
  var county = County.new(plan)
  for report in reports { county.record(report) }
  county
}

pub fn standing_after(reports: [Report], now: Moment, plan: Plan = demo_plan()) -> Standing {
  county_after(reports, plan).standing(now)
}

// Returns a name such as "Main St east" for each lane.
pub fn names(lanes: [OverdueLane]) -> List<Text> { lanes.map(each => "{each.road} {each.lane}") }
