// What the examples on the demo's town route share. Its target is 3 hours. Main St needs a pass at
// 20 mm, is overdue after an hour, and needs a supervisor after two.
import snow_routes {
  Condition, Inspection, LaneNames, LaneStanding, Meters, Millimeters, Plan, Report, Standing,
  TotalMillimeters,
}
import /src/helpers { at, demo_plan, plowing, snowfall, standing_after }

// Adds 60 mm in the valley from 00:00 to 06:00, so that an untouched Main St waits from 02:00.
pub fn in_a_storm(reports: [Report], now: Moment, plan: Plan = demo_plan()) -> Standing {
  standing_after(reports + [snowfall("valley", at(0), at(6), 60)], now, plan)
}

// An inspection of Main St.
pub fn found(
  when: Moment,
  lanes: LaneNames,
  mm: Millimeters,
  from_m: Meters = 0,
  to_m: Meters = 4000,
) -> Report {
  :inspection(Inspection { at: when, road: "Main St", lanes, from_m, to_m, mm })
}

// A pass on Main St.
pub fn plowed(when: Moment, lanes: LaneNames, from_m: Meters = 0, to_m: Meters = 4000) -> Report {
  :pass(plowing(when, "Main St", lanes, from_m, to_m))
}

pub fn mill_lane_plowed(when: Moment) -> Report {
  :pass(plowing(when, "Mill Ln", ["both"], 0, 900))
}

pub fn east(shown: Standing) -> LaneStanding { shown.roads[0].lanes[0] }

pub fn west(shown: Standing) -> LaneStanding { shown.roads[0].lanes[1] }

pub fn state(lane: LaneStanding) -> (Condition, TotalMillimeters, Moment?) {
  (lane.condition, lane.snow_mm, lane.waiting_since)
}
