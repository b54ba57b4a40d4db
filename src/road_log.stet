// Keeps the passes and drifts that were reported on one road, and replays them.
import ./conditions { NamedLane, RoadStanding, Setting }
import ./lanes { Event, Lane, Stretch }
import ./periods { Period }
import ./plan { Road }
import ./reports { Drift, Pass, Refusal }
import ./units { Meters, Name, Span }

// The events are in the order in which they arrived.
data LaneLog { name: Name, events: List<Event> = [] }

pub type RoadLog { pub readonly road: Road, lanes: List<LaneLog> }

pub fn RoadLog.new(road: Road) -> RoadLog {
  RoadLog { road, lanes: road.lanes.map(name => LaneLog { name }) }
}

pub fn RoadLog.add_pass(edit self, pass: Pass) {
  claim if fails { identical(self, old self) }

  // A pass plows nothing unless its blade was down, and then only its own lanes and stretch.
  claim every i, lane in @lanes {
    every event in lane.events[(old @lanes)[i].events.size..] {
      pass.lanes.has(lane.name)
        and event.span.from_m == min(pass.from_m, pass.to_m)
        and event.span.to_m == max(pass.from_m, pass.to_m)
        and (event.action is not :plow or pass.blade is :down)
    }
  }

  // One with the blade down is noted on every lane that it names.
  claim if succeeds and pass.blade is :down {
    every lane in @lanes {
      if pass.lanes.has(lane.name) {
        lane.events.any(event => event.action is :plow and event.at == pass.at)
      }
    }
  }

  span = @span_between(pass.from_m, pass.to_m)
  var events = List<Event>()
  if pass.blade is :down { events.push(Event { at: pass.at, action: :plow, span }) }
  if pass.salt { events.push(Event { at: pass.at, action: :salt, span }) }
  @add_events(pass.lanes, events)
}

pub fn RoadLog.add_drift(edit self, drift: Drift) {
  claim if fails { identical(self, old self) }

  span = @span_between(drift.from_m, drift.to_m else @road.length_m)
  lane_names = copy (drift.lanes else @road.lanes)
  @add_events(lane_names, [Event { at: drift.at, action: :drift, span }])
}

fn RoadLog.span_between(self, start: Meters, end: Meters) -> Span {
  if max(start, end) > @road.length_m { fail Refusal.past_the_end(@road.length_m) }
  if start == end { fail Refusal.empty_stretch }
  Span { from_m: min(start, end), to_m: max(start, end) }
}

fn RoadLog.add_events(edit self, lane_names: [Name], events: [Event]) {
  if lane_names.first_where(name => not @road.lanes.has(name)) is some(unknown) {
    fail Refusal.unknown_lane(unknown)
  }

  for edit lane in @lanes {
    if lane_names.has(lane.name) { lane.events.extend(events) }
  }
}

// `waits` covers each moment so far at which the road wasn't clear. Its periods may overlap.
pub data Assessment { standing: RoadStanding, waits: List<Period> }

pub fn RoadLog.assess(self, setting: Setting) -> Assessment {
  var waits = List<Period>()
  replayed =
    @lanes.map(log => NamedLane { name: log.name, lane: @replay(log, setting, edit waits) })
  Assessment { standing: setting.assess_road(@road.name, replayed), waits }
}

fn RoadLog.replay(self, log: LaneLog, setting: Setting, edit waits: List<Period>) -> Lane {
  var events = log.events.filter(event => event.at <= setting.now)

  // The span breaks ties, or the order of arrival would decide where the stretches are cut.
  events.sort_by(event => (event.at, Int(event.action), event.span.from_m, event.span.to_m))

  var lane = Lane.new(@road.length_m)
  for event in events {
    // Only a plow ends a wait, so the others are still going on at the end.
    if event.action is :plow
        and earliest_wait(setting, lane.stretches_in(event.span)) is some(since)
        and since < event.at {
      waits.push(Period { first: since, last: event.at - 1us })
    }

    lane.apply(event)
  }

  if earliest_wait(setting, lane.stretches) is some(since) {
    waits.push(Period { first: since, last: setting.now })
  }

  lane
}

fn earliest_wait(setting: Setting, stretches: [Stretch]) -> Moment? {
  stretches.filter_map(stretch => setting.waiting_since(stretch.surface)).min()
}
