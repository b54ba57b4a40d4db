// What a withdrawal must do, and must never do, in a dispatcher's terms.
part of road_log

// Whether two reports about one road have the same moment, lanes, stretch and depth.
spec fn is_a_match(a: Inspection, b: Inspection) -> Bool {
  a.at == b.at
    and (every name in a.lanes { b.lanes.has(name) })
    and (every name in b.lanes { a.lanes.has(name) })
    and ((a.from_m, a.to_m) == (b.from_m, b.to_m) or (a.from_m, a.to_m) == (b.to_m, b.from_m))
    and a.mm == b.mm
}

// A withdrawal applies to just the inspections that it matches, even if they haven't arrived yet.
pub proof fn a_withdrawal_finds_its_match(
  was: RoadLog,
  log: RoadLog,
  withdrawal: Inspection,
  found: Inspection,
) {
  require was.fits_inspection(withdrawal), was.fits_inspection(found)
  require log.has_gained_withdrawal(was, withdrawal)
  claim log.has_withdrawn(found) == (was.has_withdrawn(found) or is_a_match(withdrawal, found))
}

// A withdrawal is unmatched just until an inspection that it matches is entered, whichever of the
// two comes first.
pub proof fn an_inspection_answers_its_withdrawals(
  was: RoadLog,
  log: RoadLog,
  found: Inspection,
  withdrawal: Inspection,
) {
  require was.fits_inspection(found), was.fits_inspection(withdrawal)
  require log.has_gained_inspection(was, found)
  claim log.has_entered(withdrawal)
    == (was.has_entered(withdrawal) or is_a_match(found, withdrawal))
  claim log.has_unmatched(withdrawal)
    == (was.has_unmatched(withdrawal) and not is_a_match(found, withdrawal))
}

// A withdrawal adds nothing to a lane, and takes away no pass or drift.
pub proof fn a_withdrawal_keeps_passes_and_drifts(
  was: RoadLog,
  log: RoadLog,
  withdrawal: Inspection,
  lane: Int,
) {
  require log.has_gained_withdrawal(was, withdrawal)
  claim every event in log.events_on(lane) { was.events_on(lane).has(event) }
  claim every event in was.events_on(lane) {
    event.action is :inspect(_) or log.events_on(lane).has(event)
  }
}

// An inspection that doesn't match still counts on all its lanes, even one on which it says just
// what the withdrawn one did.
pub proof fn a_withdrawal_keeps_other_inspections(
  was: RoadLog,
  log: RoadLog,
  withdrawal: Inspection,
  other: Inspection,
  lane: Int,
) {
  require was.fits_inspection(withdrawal), log.has_gained_withdrawal(was, withdrawal)
  require was.fits_inspection(other), was.has_entered(other), not was.has_withdrawn(other)
  require not is_a_match(withdrawal, other)
  require 0 <= lane < log.road.lanes.size, other.lanes.has(log.road.lanes[lane])
  claim every event: Event {
    if is_finding_of(other, event) { log.events_on(lane).has(event) }
  }
}

// Whether two logs have had the same reports, apart from one inspection and its withdrawal.
spec fn RoadLog.differs_only_by_inspection(self, other: RoadLog, inspection: Inspection) -> Bool {
  @road == other.road
    and self == RoadLog { ..other, inspections: @inspections, withdrawn: @withdrawn }
    and every each: Measurement {
      if measurement_of(@road, inspection) != each {
        @inspections.has(each) == other.inspections.has(each)
          and @withdrawn.has(each) == other.withdrawn.has(each)
      }
    }
}

// However often it was entered, before its withdrawal or after, a withdrawn inspection leaves every
// meter at every moment as it would be if it had never been entered.
pub proof fn a_withdrawn_inspection_leaves_no_trace(
  log: RoadLog,
  without: RoadLog,
  mistake: Inspection,
  setting: Setting,
  at: Moment,
) {
  require log.differs_only_by_inspection(without, mistake)
  require log.has_withdrawn(mistake), not without.has_entered(mistake)

  claim every i in 0..log.road.lanes.size {
    every meter in 0..log.road.length_m {
      surface_from(log.events_on(i), setting.class, meter, at)
        == surface_from(without.events_on(i), setting.class, meter, at)
    }
  } by {
    history.same_events_same_surface(
      log.events_on(i),
      without.events_on(i),
      setting.class,
      meter,
      at,
    )
  }

  claim log.was_clear(setting, at) == without.was_clear(setting, at)
}
