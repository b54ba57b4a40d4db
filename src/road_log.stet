// Records one road's passes, drifts, inspections and withdrawals. Each is put in a form that
// doesn't depend on how it was written, so that those which match are equal.
part road_matching, road_assessment
part rules/roads, rules/passes, rules/inspections, rules/withdrawals, proofs/road_log

import ./conditions { NamedLane, RoadStanding, Setting, needs_pass }
import ./history { surface_from }
import ./lanes { Event }
import ./periods { Period, covers }
import ./places { Place, fits, place_of }
import ./plan { Class, Road }
import ./replay { Replay, is_true_to, shows, was_waiting }
import ./reports { Blade, Drift, Inspection, Pass }
import ./snow { Fall }
import ./units { Millimeters, Name }

// What two reports of one pass share, however they were written.
data Run { at: Moment, truck: Name, place: Place, is_reversed: Bool }

data LoggedPass { run: Run, blade: Blade, salt: Bool }

data LoggedDrift { at: Moment, place: Place }

// What an inspection or its withdrawal says, however it was written.
data Measurement { at: Moment, place: Place, mm: Millimeters }

pub type RoadLog {
  pub readonly road: Road,
  drifts: List<LoggedDrift> = [],
  passes: List<LoggedPass> = [],
  raised: Set<Run> = Set(),  // The runs that any report gave with the blade up.
  inspections: List<Measurement> = [],
  // These are kept, as their inspections may arrive later. Each has its withdrawals, as written.
  withdrawn: Map<Measurement, List<Inspection>> = Map(),
}
  claim every each in @drifts { each.place.lanes.is_for(@road) }
  claim every each in @passes { each.run.place.lanes.is_for(@road) }
  claim every each in @inspections { each.place.lanes.is_for(@road) }
  claim every measurement, withdrawals in @withdrawn {
    every each in withdrawals { measurement_of(@road, each) == measurement }
  }

pub spec fn RoadLog.is_empty(self) -> Bool {
  @drifts.is_empty()
    and @passes.is_empty()
    and @raised.is_empty()
    and @inspections.is_empty()
    and @withdrawn.is_empty()
}

pub fn RoadLog.new(road: Road) -> RoadLog {
  claim result.road == road and result.is_empty()

  RoadLog { road }
}

pub spec fn RoadLog.fits_pass(self, pass: Pass) -> Bool {
  fits(@road, pass.lanes, pass.from_m, pass.to_m)
}

spec fn run_of(road: Road, pass: Pass) -> Run? {
  Pass { at, truck, from_m, to_m, .. } = pass
  place = try place_of(road, pass.lanes, from_m, to_m)
  Run { at, truck, place, is_reversed: to_m < from_m }
}

// Whether this is the log that it `was`, with just this pass added.
pub spec fn RoadLog.has_gained_pass(self, was: RoadLog, pass: Pass) -> Bool {
  @road == was.road
    and self == RoadLog { ..was, passes: @passes, raised: @raised }
    and run_of(@road, pass) is some(run)
    and @passes == was.passes + [LoggedPass { run, blade: pass.blade, salt: pass.salt }]
    and every each: Run {
      @raised.has(each) == (was.raised.has(each) or (pass.blade is :up and each == run))
    }
}

pub fn RoadLog.add_pass(edit self, pass: Pass) {
  claim succeeds == (old self).fits_pass(pass)
  claim if succeeds { @has_gained_pass(old self, pass) } else { identical(self, old self) }

  place = Place.new(@road, pass.lanes, pass.from_m, pass.to_m)
  run = Run { at: pass.at, truck: pass.truck, place, is_reversed: pass.to_m < pass.from_m }
  if pass.blade is :up { @raised.put(run) }
  @passes.push(LoggedPass { run, blade: pass.blade, salt: pass.salt })
}

// A drift covers every lane, and reaches the road's end, unless it says otherwise.
pub spec fn RoadLog.fits_drift(self, drift: Drift) -> Bool {
  fits(@road, drift.lanes else @road.lanes, drift.from_m, drift.to_m else @road.length_m)
}

spec fn logged_drift_of(road: Road, drift: Drift) -> LoggedDrift? {
  to_m = drift.to_m else road.length_m
  place = try place_of(road, drift.lanes else road.lanes, drift.from_m, to_m)
  LoggedDrift { at: drift.at, place }
}

pub spec fn RoadLog.has_gained_drift(self, was: RoadLog, drift: Drift) -> Bool {
  @road == was.road
    and self == RoadLog { ..was, drifts: @drifts }
    and logged_drift_of(@road, drift) is some(logged)
    and @drifts == was.drifts + [logged]
}

pub fn RoadLog.add_drift(edit self, drift: Drift) {
  claim succeeds == (old self).fits_drift(drift)
  claim if succeeds { @has_gained_drift(old self, drift) } else { identical(self, old self) }

  to_m = drift.to_m else @road.length_m
  place = Place.new(@road, drift.lanes else @road.lanes, drift.from_m, to_m)
  @drifts.push(LoggedDrift { at: drift.at, place })
}

pub spec fn RoadLog.fits_inspection(self, inspection: Inspection) -> Bool {
  fits(@road, inspection.lanes, inspection.from_m, inspection.to_m)
}

spec fn measurement_of(road: Road, inspection: Inspection) -> Measurement? {
  place = try place_of(road, inspection.lanes, inspection.from_m, inspection.to_m)
  Measurement { at: inspection.at, place, mm: inspection.mm }
}

pub spec fn RoadLog.has_gained_inspection(self, was: RoadLog, inspection: Inspection) -> Bool {
  @road == was.road
    and self == RoadLog { ..was, inspections: @inspections }
    and measurement_of(@road, inspection) is some(measurement)
    and @inspections == was.inspections + [measurement]
}

pub fn RoadLog.add_inspection(edit self, inspection: Inspection) {
  claim succeeds == (old self).fits_inspection(inspection)
  claim if succeeds {
    @has_gained_inspection(old self, inspection)
  } else {
    identical(self, old self)
  }

  @inspections.push(@to_measurement(inspection))
}

// Whether a withdrawal was entered in just these words.
spec fn RoadLog.has_withdrawal(self, inspection: Inspection) -> Bool {
  any _, withdrawals in @withdrawn { withdrawals.has(inspection) }
}

pub spec fn RoadLog.has_gained_withdrawal(self, was: RoadLog, inspection: Inspection) -> Bool {
  @road == was.road
    and self == RoadLog { ..was, withdrawn: @withdrawn }
    and (every each: Inspection {
      @has_withdrawal(each) == (was.has_withdrawal(each) or each == inspection)
    })
    and every each: Measurement {
      @withdrawn.has(each) == (was.withdrawn.has(each) or measurement_of(@road, inspection) == each)
    }
}

pub fn RoadLog.withdraw(edit self, inspection: Inspection) {
  claim succeeds == (old self).fits_inspection(inspection)
  claim if succeeds {
    @has_gained_withdrawal(old self, inspection)
  } else {
    identical(self, old self)
  }

  measurement = @to_measurement(inspection)
  @withdrawn.get_or_insert(measurement, []).push(inspection)
}

fn RoadLog.to_measurement(self, inspection: Inspection) -> Measurement {
  place = Place.new(@road, inspection.lanes, inspection.from_m, inspection.to_m)
  Measurement { at: inspection.at, place, mm: inspection.mm }
}
