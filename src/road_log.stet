// Keeps the passes and drifts that were reported on one road, and replays them.
import ./conditions { NamedLane, RoadStanding, Setting }
import ./history { may_precede, surface_from }
import ./lanes { Action, Event, Lane, Stretch, Surface }
import ./periods { Period }
import ./plan { Road }
import ./reports { Drift, Pass, Refusal }
import ./units { Meters, Name, Span }

// The events are in the order in which they arrived.
data LaneLog { name: Name, events: List<Event> = [] }

pub type RoadLog { pub readonly road: Road, lanes: List<LaneLog> }
  // Each of the road's lanes has a log, so that none can be left out of its standing.
  claim @lanes.size == @road.lanes.size and every i, lane in @lanes { lane.name == @road.lanes[i] }

pub fn RoadLog.new(road: Road) -> RoadLog {
  claim result.road == road and every lane in result.lanes { lane.events.is_empty() }

  RoadLog { road, lanes: road.lanes.map(name => LaneLog { name }) }
}

// Whether a road has these lanes, and a stretch between these two distances.
spec fn fits(road: Road, lane_names: [Name], start: Meters, end: Meters) -> Bool {
  start != end
    and start <= road.length_m
    and end <= road.length_m
    and every name in lane_names { road.lanes.has(name) }
}

// The one event between two distances, which may come in either order.
spec fn event_between(at: Moment, action: Action, start: Meters, end: Meters) -> [Event] {
  if start == end { return [] }
  [Event { at, action, span: Span { from_m: min(start, end), to_m: max(start, end) } }]
}

// Whether this is the log that it `was`, with just these events added to just these lanes.
spec fn RoadLog.has_gained(self, was: RoadLog, lane_names: [Name], events: [Event]) -> Bool {
  @road == was.road and @lanes.size == was.lanes.size and every i, lane in was.lanes {
    @lanes[i].events == if lane_names.has(lane.name) { lane.events + events } else { lane.events }
  }
}

// A pass plows just if its blade was down, and salts just if it spread salt.
spec fn events_of(pass: Pass) -> [Event] {
  plowing = event_between(pass.at, :plow, pass.from_m, pass.to_m)
  salting = event_between(pass.at, :salt, pass.from_m, pass.to_m)
  (if pass.blade is :down { plowing } else { [] }) + (if pass.salt { salting } else { [] })
}

pub fn RoadLog.add_pass(edit self, pass: Pass) {
  claim succeeds == fits(old @road, pass.lanes, pass.from_m, pass.to_m)
  claim if fails { identical(self, old self) }
  claim if succeeds { @has_gained(old self, pass.lanes, events_of(pass)) }

  span = @span_between(pass.from_m, pass.to_m)
  var events = List<Event>()
  if pass.blade is :down { events.push(Event { at: pass.at, action: :plow, span }) }
  if pass.salt { events.push(Event { at: pass.at, action: :salt, span }) }
  @add_events(pass.lanes, events)
}

pub fn RoadLog.add_drift(edit self, drift: Drift) {
  // A drift covers every lane, and reaches the road's end, unless it says otherwise.
  spec names = drift.lanes else old @road.lanes
  spec end = drift.to_m else old @road.length_m

  claim succeeds == fits(old @road, names, drift.from_m, end)
  claim if fails { identical(self, old self) }
  claim if succeeds {
    @has_gained(old self, names, event_between(drift.at, :drift, drift.from_m, end))
  }

  span = @span_between(drift.from_m, drift.to_m else @road.length_m)
  lane_names = copy (drift.lanes else @road.lanes)
  @add_events(lane_names, [Event { at: drift.at, action: :drift, span }])
}

fn RoadLog.span_between(self, start: Meters, end: Meters) -> Span {
  if max(start, end) > @road.length_m { fail Refusal.past_the_end(@road.length_m) }
  if start == end { fail Refusal.empty_stretch }
  Span { from_m: min(start, end), to_m: max(start, end) }
}

fn RoadLog.add_events(edit self, lane_names: [Name], events: [Event]) {
  if lane_names.first_where(name => not @road.lanes.has(name)) is some(unknown) {
    fail Refusal.unknown_lane(unknown)
  }

  for edit lane in @lanes {
    if lane_names.has(lane.name) { lane.events.extend(events) }
  }
}

// `waits` covers each moment so far at which the road wasn't clear. Its periods may overlap.
pub data Assessment { standing: RoadStanding, waits: List<Period> }

pub fn RoadLog.assess(self, setting: Setting) -> Assessment {
  var waits = List<Period>()
  replayed =
    @lanes.map(log => NamedLane { name: log.name, lane: @replay(log, setting, edit waits) })
  Assessment { standing: setting.assess_road(@road.name, replayed), waits }
}

spec fn shows(lane: Lane, events: [Event], at: Moment) -> Bool {
  every meter in 0..lane.length { lane.surface_at(meter) == surface_from(events, meter, at) }
}

fn RoadLog.replay(self, log: LaneLog, setting: Setting, edit waits: List<Period>) -> Lane {
  // Each meter ends up as its events say, however they arrived.
  claim result.length == @road.length_m and shows(result, log.events, setting.now)

  var events = log.events.filter(event => event.at <= setting.now)

  // The span breaks ties, or the order of arrival would decide where the stretches are cut.
  events.sort_by(event => (event.at, Int(event.action), event.span.from_m, event.span.to_m))

  var lane = Lane.new(@road.length_m)
  prove every meter in 0..lane.length {
    surface_from(events[..0], meter, setting.now) == Surface {}
  } by {
    history.starts_untouched(meter, setting.now)
  }

  for i, event in events {
    invariant lane.length == @road.length_m
    invariant shows(lane, events[..i], setting.now)

    // Only a plow ends a wait, so the others are still going on at the end.
    if event.action is :plow
        and earliest_wait(setting, lane.stretches_in(event.span)) is some(since)
        and since < event.at {
      waits.push(Period { first: since, last: event.at - 1us })
    }

    prove every done in events[..i] { may_precede(done, event) }
    prove events[..i + 1] == events[..i] + [event]
    prove event.at <= setting.now
    lane.apply(event)
    prove every meter in 0..lane.length {
      lane.surface_at(meter) == surface_from(events[..i + 1], meter, setting.now)
    } by {
      history.one_more_event(events[..i], event, meter, setting.now)
    }
  }

  prove every meter in 0..lane.length {
    surface_from(events, meter, setting.now) == surface_from(log.events, meter, setting.now)
  } by {
    history.same_events_same_surface(events, log.events, meter, setting.now)
  }

  if earliest_wait(setting, lane.stretches) is some(since) {
    waits.push(Period { first: since, last: setting.now })
  }

  lane
}

fn earliest_wait(setting: Setting, stretches: [Stretch]) -> Moment? {
  stretches.filter_map(stretch => setting.waiting_since(stretch.surface)).min()
}
