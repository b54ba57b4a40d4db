// Picks out the lanes that have waited longer than their class allows.
import ./conditions { Condition, LaneStanding }
import ./plan { Class, Road }
import ./snow { TotalMillimeters }

pub data OverdueLane {
  road: Text,
  lane: Text,
  route: Text,
  condition: Condition,
  snow_mm: TotalMillimeters,
  waiting_since: Moment,
  due_at: Moment,
  needs_supervisor: Bool,
}

spec fn has_waited_over(lane: LaneStanding, minutes: Int, now: Moment) -> Bool {
  lane.waiting_since is some(since) and now.micros() - since.micros() > minutes * 60_000_000
}

pub fn overdue_lanes(
  road: Road,
  class: Class,
  lanes: [LaneStanding],
  now: Moment,
) -> List<OverdueLane> {
  // No lane that has waited too long is left off, or kept from a supervisor.
  claim every lane in lanes {
    if has_waited_over(lane, class.max_wait_minutes, now) {
      any listed in result {
        listed.lane == lane.name
          and listed.needs_supervisor == has_waited_over(lane, class.supervisor_minutes, now)
      }
    }
  }

  // No other lane is listed.
  claim result.size == lanes.count(lane => has_waited_over(lane, class.max_wait_minutes, now))

  lanes.filter_map(lane => escalate(road, class, lane, now))
}

fn escalate(road: Road, class: Class, lane: LaneStanding, now: Moment) -> OverdueLane? {
  waiting_since = try lane.waiting_since
  due_at = waiting_since + class.max_wait_minutes * 1m
  if now <= due_at { return none }
  OverdueLane {
    road: road.name,
    lane: lane.name,
    route: road.route,
    condition: lane.condition,
    snow_mm: lane.snow_mm,
    waiting_since,
    due_at,
    needs_supervisor: now > waiting_since + class.supervisor_minutes * 1m,
  }
}
