// Keeps one road's passes, drifts, inspections and withdrawals, and replays those that count.
part road_rules, pass_rules, inspection_rules, withdrawal_rules, proofs/road_log

import ./conditions { NamedLane, RoadStanding, Setting, needs_pass }
import ./history { surface_from }
import ./lanes { Action, Event }
import ./periods { Period, covers }
import ./places { Place, fits, place_of }
import ./plan { Class, Road }
import ./replay { Replay, is_true_to, shows, was_waiting }
import ./reports { Blade, Drift, Inspection, Pass, Refusal }
import ./snow { Fall }
import ./units { Millimeters, Name }

// What two reports of one pass share, however they were written.
data Run { at: Moment, truck: Name, place: Place, is_reversed: Bool }

data LoggedPass { run: Run, blade: Blade, salt: Bool }

data LoggedDrift { at: Moment, place: Place }

// What an inspection or its withdrawal says, however it was written.
data Measurement { at: Moment, place: Place, mm: Millimeters }

pub type RoadLog {
  pub readonly road: Road,
  drifts: List<LoggedDrift> = [],
  passes: List<LoggedPass> = [],
  raised: Set<Run> = Set(),  // The runs that any report gave with the blade up.
  inspections: List<Measurement> = [],
  // These are kept, as their inspections may arrive later. Each has its withdrawals, as written.
  withdrawn: Map<Measurement, List<Inspection>> = Map(),
}
  claim every each in @drifts { each.place.lanes.is_for(@road) }
  claim every each in @passes { each.run.place.lanes.is_for(@road) }
  claim every each in @inspections { each.place.lanes.is_for(@road) }
  claim every measurement, withdrawals in @withdrawn {
    every each in withdrawals { measurement_of(@road, each) == measurement }
  }

pub spec fn RoadLog.is_empty(self) -> Bool {
  @drifts.is_empty()
    and @passes.is_empty()
    and @raised.is_empty()
    and @inspections.is_empty()
    and @withdrawn.is_empty()
}

pub fn RoadLog.new(road: Road) -> RoadLog {
  claim result.road == road and result.is_empty()

  RoadLog { road }
}

pub spec fn RoadLog.fits_pass(self, pass: Pass) -> Bool {
  fits(@road, pass.lanes, pass.from_m, pass.to_m)
}

spec fn run_of(road: Road, pass: Pass) -> Run? {
  Pass { at, truck, from_m, to_m, .. } = pass
  place = try place_of(road, pass.lanes, from_m, to_m)
  Run { at, truck, place, is_reversed: to_m < from_m }
}

// Whether this is the log that it `was`, with just this pass added.
pub spec fn RoadLog.has_gained_pass(self, was: RoadLog, pass: Pass) -> Bool {
  @road == was.road
    and self == RoadLog { ..was, passes: @passes, raised: @raised }
    and run_of(@road, pass) is some(run)
    and @passes == was.passes + [LoggedPass { run, blade: pass.blade, salt: pass.salt }]
    and every each: Run {
      @raised.has(each) == (was.raised.has(each) or (pass.blade is :up and each == run))
    }
}

pub fn RoadLog.add_pass(edit self, pass: Pass) {
  claim succeeds == (old self).fits_pass(pass)
  claim if succeeds { @has_gained_pass(old self, pass) } else { identical(self, old self) }

  place = Place.new(@road, pass.lanes, pass.from_m, pass.to_m)
  run = Run { at: pass.at, truck: pass.truck, place, is_reversed: pass.to_m < pass.from_m }
  if pass.blade is :up { @raised.put(run) }
  @passes.push(LoggedPass { run, blade: pass.blade, salt: pass.salt })
}

// A drift covers every lane, and reaches the road's end, unless it says otherwise.
pub spec fn RoadLog.fits_drift(self, drift: Drift) -> Bool {
  fits(@road, drift.lanes else @road.lanes, drift.from_m, drift.to_m else @road.length_m)
}

spec fn logged_drift_of(road: Road, drift: Drift) -> LoggedDrift? {
  to_m = drift.to_m else road.length_m
  place = try place_of(road, drift.lanes else road.lanes, drift.from_m, to_m)
  LoggedDrift { at: drift.at, place }
}

pub spec fn RoadLog.has_gained_drift(self, was: RoadLog, drift: Drift) -> Bool {
  @road == was.road
    and self == RoadLog { ..was, drifts: @drifts }
    and logged_drift_of(@road, drift) is some(logged)
    and @drifts == was.drifts + [logged]
}

pub fn RoadLog.add_drift(edit self, drift: Drift) {
  claim succeeds == (old self).fits_drift(drift)
  claim if succeeds { @has_gained_drift(old self, drift) } else { identical(self, old self) }

  to_m = drift.to_m else @road.length_m
  place = Place.new(@road, drift.lanes else @road.lanes, drift.from_m, to_m)
  @drifts.push(LoggedDrift { at: drift.at, place })
}

pub spec fn RoadLog.fits_inspection(self, inspection: Inspection) -> Bool {
  fits(@road, inspection.lanes, inspection.from_m, inspection.to_m)
}

spec fn measurement_of(road: Road, inspection: Inspection) -> Measurement? {
  place = try place_of(road, inspection.lanes, inspection.from_m, inspection.to_m)
  Measurement { at: inspection.at, place, mm: inspection.mm }
}

pub spec fn RoadLog.has_gained_inspection(self, was: RoadLog, inspection: Inspection) -> Bool {
  @road == was.road
    and self == RoadLog { ..was, inspections: @inspections }
    and measurement_of(@road, inspection) is some(measurement)
    and @inspections == was.inspections + [measurement]
}

pub fn RoadLog.add_inspection(edit self, inspection: Inspection) {
  claim succeeds == (old self).fits_inspection(inspection)
  claim if succeeds {
    @has_gained_inspection(old self, inspection)
  } else {
    identical(self, old self)
  }

  @inspections.push(@to_measurement(inspection))
}

spec fn RoadLog.has_withdrawn(self, inspection: Inspection) -> Bool {
  measurement_of(@road, inspection) is some(measurement) and @withdrawn.has(measurement)
}

// Whether a withdrawal was entered in just these words.
spec fn RoadLog.has_withdrawal(self, inspection: Inspection) -> Bool {
  any _, withdrawals in @withdrawn { withdrawals.has(inspection) }
}

pub spec fn RoadLog.has_gained_withdrawal(self, was: RoadLog, inspection: Inspection) -> Bool {
  @road == was.road
    and self == RoadLog { ..was, withdrawn: @withdrawn }
    and (every each: Inspection {
      @has_withdrawal(each) == (was.has_withdrawal(each) or each == inspection)
    })
    and every each: Measurement {
      @withdrawn.has(each) == (was.withdrawn.has(each) or measurement_of(@road, inspection) == each)
    }
}

pub fn RoadLog.withdraw(edit self, inspection: Inspection) {
  claim succeeds == (old self).fits_inspection(inspection)
  claim if succeeds {
    @has_gained_withdrawal(old self, inspection)
  } else {
    identical(self, old self)
  }

  measurement = @to_measurement(inspection)
  @withdrawn.get_or_insert(measurement, []).push(inspection)
}

pub spec fn RoadLog.has_unmatched(self, withdrawal: Inspection) -> Bool {
  @has_withdrawal(withdrawal) and not @has_entered(withdrawal)
}

pub fn RoadLog.unmatched_withdrawals(self) -> List<Inspection> {
  claim every each: Inspection { result.has(each) == @has_unmatched(each) }

  entered = Set<Measurement>.of(@inspections)
  @withdrawn.entry_list().filter(each => not entered.has(each.key)).flat_map(each => each.value)
}

fn RoadLog.to_measurement(self, inspection: Inspection) -> Measurement {
  place = Place.new(@road, inspection.lanes, inspection.from_m, inspection.to_m)
  Measurement { at: inspection.at, place, mm: inspection.mm }
}

// A pass plows just if its blade was down, and salts just if it spread salt.
spec fn LoggedPass.made(self, event: Event) -> Bool {
  event.at == @run.at
    and event.span == @run.place.span
    and ((event.action is :plow and @blade is :down) or (event.action is :salt and @salt))
}

// Whether a pass was reported with the blade down, and with it up too.
spec fn RoadLog.has_corrected(self, pass: LoggedPass) -> Bool {
  pass.blade is :down and @raised.has(pass.run)
}

spec fn RoadLog.counts_on(self, lane: Int, pass: LoggedPass) -> Bool {
  pass.run.place.lanes.includes(lane) and not @has_corrected(pass)
}

spec fn events_of(pass: LoggedPass) -> [Event] {
  claim every event: Event { result.has(event) == pass.made(event) }

  (at, span) = (pass.run.at, pass.run.place.span)
  (if pass.blade is :down { [Event { at, action: :plow, span }] } else { [] })
    + (if pass.salt { [Event { at, action: :salt, span }] } else { [] })
}

spec fn LoggedDrift.event(self) -> Event { Event { at: @at, action: :drift, span: @place.span } }

spec fn Measurement.event(self) -> Event {
  Event { at: @at, action: :inspect(@mm), span: @place.span }
}

// All that counts on the lane at this position.
spec fn RoadLog.events_on(self, lane: Int) -> [Event] {
  opaque

  claim every event: Event {
    result.has(event)
      == ((any drift in @drifts { drift.place.lanes.includes(lane) and drift.event() == event })
        or (any pass in @passes { @counts_on(lane, pass) and pass.made(event) })
        or any each in @inspections {
          each.place.lanes.includes(lane) and not @withdrawn.has(each) and each.event() == event
        })
  }

  @drifts_on(lane) + @passes_on(lane) + @findings_on(lane)
}

spec fn RoadLog.drifts_on(self, lane: Int) -> [Event] {
  @drifts.filter(drift => drift.place.lanes.includes(lane)).map(drift => drift.event())
}

spec fn RoadLog.passes_on(self, lane: Int) -> [Event] {
  @passes.flat_map(pass => if @counts_on(lane, pass) { events_of(pass) } else { [] })
}

spec fn RoadLog.findings_on(self, lane: Int) -> [Event] {
  counted =
    @inspections.filter(each => each.place.lanes.includes(lane) and not @withdrawn.has(each))
  counted.map(each => each.event())
}

fn RoadLog.gather_events(self, lane: Int) -> List<Event> {
  claim result == @events_on(lane)

  var events = List<Event>()
  for LoggedDrift { at, place } in @drifts {
    if place.lanes.has(lane) { events.push(Event { at, action: :drift, span: place.span }) }
  }

  prove events == @drifts_on(lane)
  for LoggedPass { run, blade, salt } in @passes {
    if not run.place.lanes.has(lane) or (blade is :down and @raised.has(run)) { continue }
    (at, span) = (run.at, run.place.span)
    if blade is :down { events.push(Event { at, action: :plow, span }) }
    if salt { events.push(Event { at, action: :salt, span }) }
  }

  prove events == @drifts_on(lane) + @passes_on(lane)
  for each in @inspections {
    if not each.place.lanes.has(lane) or @withdrawn.has(each) { continue }
    events.push(Event { at: each.at, action: :inspect(each.mm), span: each.place.span })
  }

  events
}

// `waits` covers each moment so far at which the road wasn't clear. Its periods may overlap.
pub data Assessment { standing: RoadStanding, waits: List<Period> }

// Whether no meter of any lane needed a pass at this moment, by the events up to then.
pub spec fn RoadLog.was_clear(self, setting: Setting, at: Moment) -> Bool {
  every i in 0..@road.lanes.size { not was_waiting(setting, @events_on(i), @road.length_m, at) }
}

// Whether every lane stands as its events say, and the road is clear just if they all are.
pub spec fn RoadLog.stands_as(self, standing: RoadStanding, setting: Setting) -> Bool {
  standing.name == @road.name
    and standing.is_clear == @was_clear(setting, setting.now)
    and standing.lanes.size == @road.lanes.size
    and every i, lane in standing.lanes {
      lane.name == @road.lanes[i] and is_true_to(lane, @events_on(i), @road.length_m, setting)
    }
}

// Whether these cover just the moments so far at which the road wasn't clear.
pub spec fn RoadLog.has_waited(self, waits: [Period], setting: Setting) -> Bool {
  every at: Moment {
    covers(waits, at) == (at <= setting.now and not @was_clear(setting, at))
  }
}

pub fn RoadLog.assess(self, setting: Setting) -> Assessment {
  claim @stands_as(result.standing, setting)
  claim @has_waited(result.waits, setting)

  var replayed = List<NamedLane>(), waits = List<Period>()
  for done, name in @road.lanes {
    invariant replayed.size == done and every i, each in replayed {
      each.name == @road.lanes[i]
        and each.lane.length == @road.length_m
        and shows(each.lane, @events_on(i), setting.class, setting.now)
    }

    // The waits are those of the lanes so far.
    invariant every at: Moment {
      covers(waits, at)
        == (at <= setting.now
          and any i in 0..done { was_waiting(setting, @events_on(i), @road.length_m, at) })
    }

    Replay { lane, waits: lane_waits } = Replay.of(@gather_events(done), @road.length_m, setting)
    waits.extend(lane_waits)

    replayed.push(NamedLane { name, lane })
  }

  standing = setting.assess_road(@road.name, replayed)
  prove every i in 0..@road.lanes.size {
    is_true_to(standing.lanes[i], @events_on(i), @road.length_m, setting)
  } by {
    replay.stands_as_shown(standing.lanes[i], replayed[i].lane, @events_on(i), setting)
  }

  prove every i in 0..@road.lanes.size {
    conditions.lane_needs_pass(setting, replayed[i].lane, setting.now)
      == was_waiting(setting, @events_on(i), @road.length_m, setting.now)
  } by {
    // A lane's stretches need a pass just if its meters do.
    replay.waits_as_shown(replayed[i].lane, @events_on(i), setting, setting.now)
  }

  Assessment { standing, waits }
}
