// Keeps one road's passes, drifts, inspections and withdrawals, and replays those that count.
part road_rules, pass_rules, inspection_rules, withdrawal_rules, proofs/road_log

import ./conditions { NamedLane, RoadStanding, Setting, needs_pass }
import ./history { surface_from }
import ./lanes { Action, Event }
import ./periods { Period, covers }
import ./plan { Class, Road }
import ./replay { Replay, is_true_to, shows, was_waiting }
import ./reports { Blade, Drift, Inspection, Pass, Refusal }
import ./snow { Fall }
import ./units { Meters, Millimeters, Name, Span }

// A lane's drifts, in the order in which they arrived.
data LaneLog { name: Name, events: List<Event> = [] }

// What two reports of one pass share, however they were written. It has a Bool for each of its
// road's lanes.
data Run { at: Moment, truck: Name, span: Span, is_reversed: Bool, covers_lane: List<Bool> }

data LoggedPass { run: Run, blade: Blade, salt: Bool }

// What an inspection says, however it was written. It has a Bool for each of its road's lanes.
data Measurement { event: Event, covers_lane: List<Bool> }

// Passes and inspections are kept whole, since one lane's share doesn't say which other lanes they
// had.
pub type RoadLog {
  pub readonly road: Road,
  lanes: List<LaneLog>,
  passes: List<LoggedPass> = [],
  raised: Set<Run> = Set(),  // The runs that any report gave with the blade up.
  inspections: List<Measurement> = [],
  // These are kept, as their inspections may arrive later. Each has its withdrawals, as written.
  withdrawn: Map<Measurement, List<Inspection>> = Map(),
}
  // Each of the road's lanes has a log, so that none can be left out of its standing.
  claim @lanes.size == @road.lanes.size and every i, lane in @lanes { lane.name == @road.lanes[i] }
  claim every each in @passes { each.run.covers_lane.size == @lanes.size }
  claim every each in @inspections { each.covers_lane.size == @lanes.size }
  claim every measurement, withdrawals in @withdrawn {
    every each in withdrawals { measurement_of(@road, each) == measurement }
  }

pub spec fn RoadLog.is_empty(self) -> Bool {
  @passes.is_empty()
    and @raised.is_empty()
    and @inspections.is_empty()
    and @withdrawn.is_empty()
    and every lane in @lanes { lane.events.is_empty() }
}

pub fn RoadLog.new(road: Road) -> RoadLog {
  claim result.road == road and result.is_empty()

  RoadLog { road, lanes: road.lanes.map(name => LaneLog { name }) }
}

// Whether a road has these lanes, and a stretch between these two distances.
spec fn fits(road: Road, lane_names: [Name], start: Meters, end: Meters) -> Bool {
  start != end
    and start <= road.length_m
    and end <= road.length_m
    and every name in lane_names { road.lanes.has(name) }
}

// The one event between two distances, which may come in either order.
spec fn event_between(at: Moment, action: Action, start: Meters, end: Meters) -> [Event] {
  if start == end { return [] }
  [Event { at, action, span: Span { from_m: min(start, end), to_m: max(start, end) } }]
}

spec fn RoadLog.has_the_passes_of(self, other: RoadLog) -> Bool {
  @passes == other.passes and @raised == other.raised
}

// Whether this is the log that it `was`, with just these events added to just these lanes.
spec fn RoadLog.has_gained(self, was: RoadLog, lane_names: [Name], events: [Event]) -> Bool {
  @road == was.road
    and @has_the_passes_of(was)
    and @inspections == was.inspections
    and @withdrawn == was.withdrawn
    and @lanes.size == was.lanes.size
    and every i, lane in was.lanes {
      @lanes[i].events == if lane_names.has(lane.name) { lane.events + events } else { lane.events }
    }
}

pub spec fn RoadLog.fits_pass(self, pass: Pass) -> Bool {
  fits(@road, pass.lanes, pass.from_m, pass.to_m)
}

spec fn run_of(road: Road, pass: Pass) -> Run? {
  Pass { at, truck, from_m, to_m, .. } = pass
  if from_m == to_m { return none }
  span = Span { from_m: min(from_m, to_m), to_m: max(from_m, to_m) }
  covers_lane = road.lanes.map(name => pass.lanes.has(name))
  Run { at, truck, span, is_reversed: to_m < from_m, covers_lane }
}

pub spec fn RoadLog.has_gained_pass(self, was: RoadLog, pass: Pass) -> Bool {
  @road == was.road
    and @lanes == was.lanes
    and @inspections == was.inspections
    and @withdrawn == was.withdrawn
    and run_of(@road, pass) is some(run)
    and @passes == was.passes + [LoggedPass { run, blade: pass.blade, salt: pass.salt }]
    and every each: Run {
      @raised.has(each) == (was.raised.has(each) or (pass.blade is :up and each == run))
    }
}

pub fn RoadLog.add_pass(edit self, pass: Pass) {
  claim succeeds == (old self).fits_pass(pass)
  claim if succeeds { @has_gained_pass(old self, pass) } else { identical(self, old self) }

  span = @span_between(pass.from_m, pass.to_m)
  @check_lanes(pass.lanes)
  run = Run {
    at: pass.at,
    truck: pass.truck,
    span,
    is_reversed: pass.to_m < pass.from_m,
    covers_lane: @road.lanes.map(name => pass.lanes.has(name)),
  }

  if pass.blade is :up { @raised.put(run) }
  @passes.push(LoggedPass { run, blade: pass.blade, salt: pass.salt })
}

// A drift covers every lane, and reaches the road's end, unless it says otherwise.
pub spec fn RoadLog.fits_drift(self, drift: Drift) -> Bool {
  fits(@road, drift.lanes else @road.lanes, drift.from_m, drift.to_m else @road.length_m)
}

pub spec fn RoadLog.has_gained_drift(self, was: RoadLog, drift: Drift) -> Bool {
  drifting = event_between(drift.at, :drift, drift.from_m, drift.to_m else @road.length_m)
  @has_gained(was, drift.lanes else @road.lanes, drifting)
}

pub fn RoadLog.add_drift(edit self, drift: Drift) {
  claim succeeds == (old self).fits_drift(drift)
  claim if succeeds { @has_gained_drift(old self, drift) } else { identical(self, old self) }

  span = @span_between(drift.from_m, drift.to_m else @road.length_m)
  lane_names = copy (drift.lanes else @road.lanes)
  @add_events(lane_names, [Event { at: drift.at, action: :drift, span }])
}

pub spec fn RoadLog.fits_inspection(self, inspection: Inspection) -> Bool {
  fits(@road, inspection.lanes, inspection.from_m, inspection.to_m)
}

spec fn measurement_of(road: Road, inspection: Inspection) -> Measurement? {
  Inspection { at, from_m, to_m, mm, .. } = inspection
  event = try event_between(at, :inspect(mm), from_m, to_m).first()
  Measurement { event, covers_lane: road.lanes.map(name => inspection.lanes.has(name)) }
}

pub spec fn RoadLog.has_gained_inspection(self, was: RoadLog, inspection: Inspection) -> Bool {
  @road == was.road
    and @lanes == was.lanes
    and @has_the_passes_of(was)
    and measurement_of(@road, inspection) is some(measurement)
    and @inspections == was.inspections + [measurement]
    and @withdrawn == was.withdrawn
}

pub fn RoadLog.add_inspection(edit self, inspection: Inspection) {
  claim succeeds == (old self).fits_inspection(inspection)
  claim if succeeds {
    @has_gained_inspection(old self, inspection)
  } else {
    identical(self, old self)
  }

  @inspections.push(@to_measurement(inspection))
}

spec fn RoadLog.has_withdrawn(self, inspection: Inspection) -> Bool {
  measurement_of(@road, inspection) is some(measurement) and @withdrawn.has(measurement)
}

// Whether a withdrawal was entered in just these words.
spec fn RoadLog.has_withdrawal(self, inspection: Inspection) -> Bool {
  any _, withdrawals in @withdrawn { withdrawals.has(inspection) }
}

pub spec fn RoadLog.has_gained_withdrawal(self, was: RoadLog, inspection: Inspection) -> Bool {
  @road == was.road
    and @lanes == was.lanes
    and @has_the_passes_of(was)
    and @inspections == was.inspections
    and (every each: Inspection {
      @has_withdrawal(each) == (was.has_withdrawal(each) or each == inspection)
    })
    and every each: Measurement {
      @withdrawn.has(each) == (was.withdrawn.has(each) or measurement_of(@road, inspection) == each)
    }
}

pub fn RoadLog.withdraw(edit self, inspection: Inspection) {
  claim succeeds == (old self).fits_inspection(inspection)
  claim if succeeds {
    @has_gained_withdrawal(old self, inspection)
  } else {
    identical(self, old self)
  }

  measurement = @to_measurement(inspection)
  @withdrawn.get_or_insert(measurement, []).push(inspection)
}

pub spec fn RoadLog.has_unmatched(self, withdrawal: Inspection) -> Bool {
  @has_withdrawal(withdrawal) and not @has_entered(withdrawal)
}

pub fn RoadLog.unmatched_withdrawals(self) -> List<Inspection> {
  claim every each: Inspection { result.has(each) == @has_unmatched(each) }

  entered = Set<Measurement>.of(@inspections)
  @withdrawn.entry_list().filter(each => not entered.has(each.key)).flat_map(each => each.value)
}

fn RoadLog.to_measurement(self, inspection: Inspection) -> Measurement {
  span = @span_between(inspection.from_m, inspection.to_m)
  @check_lanes(inspection.lanes)
  Measurement {
    event: Event { at: inspection.at, action: :inspect(inspection.mm), span },
    covers_lane: @road.lanes.map(name => inspection.lanes.has(name)),
  }
}

fn RoadLog.span_between(self, start: Meters, end: Meters) -> Span {
  if max(start, end) > @road.length_m { fail Refusal.past_the_end(@road.length_m) }
  if start == end { fail Refusal.empty_stretch }
  Span { from_m: min(start, end), to_m: max(start, end) }
}

fn RoadLog.check_lanes(self, lane_names: [Name]) {
  if lane_names.first_where(name => not @road.lanes.has(name)) is some(unknown) {
    fail Refusal.unknown_lane(unknown)
  }
}

fn RoadLog.add_events(edit self, lane_names: [Name], events: [Event]) {
  @check_lanes(lane_names)
  for edit lane in @lanes {
    if lane_names.has(lane.name) { lane.events.extend(events) }
  }
}

// A pass plows just if its blade was down, and salts just if it spread salt.
spec fn LoggedPass.made(self, event: Event) -> Bool {
  event.at == @run.at
    and event.span == @run.span
    and ((event.action is :plow and @blade is :down) or (event.action is :salt and @salt))
}

// Whether a pass was reported with the blade down, and with it up too.
spec fn RoadLog.has_corrected(self, pass: LoggedPass) -> Bool {
  pass.blade is :down and @raised.has(pass.run)
}

spec fn RoadLog.counts_on(self, lane: Int, pass: LoggedPass) -> Bool {
  pass.run.covers_lane.get(lane) == true and not @has_corrected(pass)
}

spec fn events_of(pass: LoggedPass) -> [Event] {
  claim every event: Event { result.has(event) == pass.made(event) }

  Run { at, span, .. } = pass.run
  (if pass.blade is :down { [Event { at, action: :plow, span }] } else { [] })
    + (if pass.salt { [Event { at, action: :salt, span }] } else { [] })
}

// All that counts on the lane at this position.
spec fn RoadLog.events_on(self, lane: Int) -> [Event] {
  opaque

  claim every event: Event {
    result.has(event)
      == (@lanes.get(lane) is some(own)
        and (own.events.has(event)
          or (any pass in @passes { @counts_on(lane, pass) and pass.made(event) })
          or any each in @inspections {
            each.event == event and each.covers_lane.get(lane) == true and not @withdrawn.has(each)
          }))
  }

  log = @lanes.get(lane) else return []
  passing = @passes.flat_map(pass => if @counts_on(lane, pass) { events_of(pass) } else { [] })
  counted =
    @inspections.filter(each => each.covers_lane.get(lane) == true and not @withdrawn.has(each))
  log.events + passing + counted.map(each => each.event)
}

fn RoadLog.gather_events(self, lane: Int) -> List<Event> {
  claim result == @events_on(lane)

  var events = copy @lanes[lane].events
  for LoggedPass { run, blade, salt } in @passes {
    if not run.covers_lane[lane] or (blade is :down and @raised.has(run)) { continue }
    if blade is :down {
      events.push(Event { at: run.at, action: :plow, span: run.span })
    }

    if salt {
      events.push(Event { at: run.at, action: :salt, span: run.span })
    }
  }

  for each in @inspections {
    if each.covers_lane[lane] and not @withdrawn.has(each) { events.push(each.event) }
  }

  events
}

// `waits` covers each moment so far at which the road wasn't clear. Its periods may overlap.
pub data Assessment { standing: RoadStanding, waits: List<Period> }

// Whether no meter of any lane needed a pass at this moment, by the events up to then.
pub spec fn RoadLog.was_clear(self, setting: Setting, at: Moment) -> Bool {
  every i in 0..@lanes.size { not was_waiting(setting, @events_on(i), @road.length_m, at) }
}

// Whether every lane stands as its events say, and the road is clear just if they all are.
pub spec fn RoadLog.stands_as(self, standing: RoadStanding, setting: Setting) -> Bool {
  standing.name == @road.name
    and standing.is_clear == @was_clear(setting, setting.now)
    and standing.lanes.size == @lanes.size
    and every i, lane in standing.lanes {
      lane.name == @lanes[i].name and is_true_to(lane, @events_on(i), @road.length_m, setting)
    }
}

// Whether these cover just the moments so far at which the road wasn't clear.
pub spec fn RoadLog.has_waited(self, waits: [Period], setting: Setting) -> Bool {
  every at: Moment {
    covers(waits, at) == (at <= setting.now and not @was_clear(setting, at))
  }
}

pub fn RoadLog.assess(self, setting: Setting) -> Assessment {
  claim @stands_as(result.standing, setting)
  claim @has_waited(result.waits, setting)

  var replayed = List<NamedLane>(), waits = List<Period>()
  for done, log in @lanes {
    invariant replayed.size == done and every i, each in replayed {
      each.name == @lanes[i].name
        and each.lane.length == @road.length_m
        and shows(each.lane, @events_on(i), setting.class, setting.now)
    }

    // The waits are those of the lanes so far.
    invariant every at: Moment {
      covers(waits, at)
        == (at <= setting.now
          and any i in 0..done { was_waiting(setting, @events_on(i), @road.length_m, at) })
    }

    Replay { lane, waits: lane_waits } = Replay.of(@gather_events(done), @road.length_m, setting)
    waits.extend(lane_waits)

    replayed.push(NamedLane { name: log.name, lane })
  }

  standing = setting.assess_road(@road.name, replayed)
  prove every i in 0..@lanes.size {
    is_true_to(standing.lanes[i], @events_on(i), @road.length_m, setting)
  } by {
    replay.stands_as_shown(standing.lanes[i], replayed[i].lane, @events_on(i), setting)
  }

  prove every i in 0..@lanes.size {
    conditions.lane_needs_pass(setting, replayed[i].lane, setting.now)
      == was_waiting(setting, @events_on(i), @road.length_m, setting.now)
  } by {
    // A lane's stretches need a pass just if its meters do.
    replay.waits_as_shown(replayed[i].lane, @events_on(i), setting, setting.now)
  }

  Assessment { standing, waits }
}
