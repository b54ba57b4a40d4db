// Picks out the lanes that have waited longer than their class allows.
import ./conditions { Condition, LaneStanding }
import ./plan { Class, Road }
import ./snow { TotalMillimeters }

pub data OverdueLane {
  road: Text,
  lane: Text,
  route: Text,
  condition: Condition,
  snow_mm: TotalMillimeters,
  waiting_since: Moment,
  due_at: Moment,
  needs_supervisor: Bool,
}

pub spec fn has_waited_over(lane: LaneStanding, minutes: Int, now: Moment) -> Bool {
  lane.waiting_since is some(since) and now.micros() - since.micros() > minutes * 60_000_000
}

// Whether an entry says all the right things about this lane.
internal spec fn OverdueLane.describes(
  self,
  road: Road,
  class: Class,
  lane: LaneStanding,
  now: Moment,
) -> Bool {
  @road == road.name
    and @route == road.route
    and @lane == lane.name
    and @condition == lane.condition
    and @snow_mm == lane.snow_mm
    and lane.waiting_since == @waiting_since
    and @due_at.micros() == @waiting_since.micros() + class.max_wait_minutes * 60_000_000
    and @needs_supervisor == has_waited_over(lane, class.supervisor_minutes, now)
}

pub fn overdue_lanes(
  road: Road,
  class: Class,
  lanes: [LaneStanding],
  now: Moment,
) -> List<OverdueLane> {
  // No lane that has waited too long is left off, or kept from a supervisor.
  claim every lane in lanes {
    if has_waited_over(lane, class.max_wait_minutes, now) {
      any listed in result { listed.describes(road, class, lane, now) }
    }
  }

  // No other lane is listed, and none is listed twice.
  claim every listed in result {
    any lane in lanes {
      has_waited_over(lane, class.max_wait_minutes, now)
        and listed.describes(road, class, lane, now)
    }
  }

  claim result.size == lanes.count(lane => has_waited_over(lane, class.max_wait_minutes, now))

  lanes.filter_map(lane => escalate(road, class, lane, now))
}

fn escalate(road: Road, class: Class, lane: LaneStanding, now: Moment) -> OverdueLane? {
  waiting_since = try lane.waiting_since
  due_at = waiting_since + class.max_wait_minutes * 1m
  if now <= due_at { return none }
  OverdueLane {
    road: road.name,
    lane: lane.name,
    route: road.route,
    condition: lane.condition,
    snow_mm: lane.snow_mm,
    waiting_since,
    due_at,
    needs_supervisor: now > waiting_since + class.supervisor_minutes * 1m,
  }
}
