// What a pass must do, and what one with its blade up may take away, in a dispatcher's terms.
part of road_log

// Whether two reports about one road have the same truck, moment, lanes, start and end.
spec fn is_same_pass(a: Pass, b: Pass) -> Bool {
  (a.truck, a.at, a.from_m, a.to_m) == (b.truck, b.at, b.from_m, b.to_m)
    and (every name in a.lanes { b.lanes.has(name) })
    and every name in b.lanes { a.lanes.has(name) }
}

// Whether a report of this pass has had the blade up.
spec fn RoadLog.has_raised(self, pass: Pass) -> Bool {
  run_of(@road, pass) is some(run) and @raised.has(run)
}

spec fn RoadLog.has_logged(self, pass: Pass) -> Bool {
  run_of(@road, pass) is some(run)
    and @passes.has(LoggedPass { run, blade: pass.blade, salt: pass.salt })
}

// Whether a report says that this was done to this lane.
spec fn tells_of(pass: Pass, lane: Name, event: Event) -> Bool {
  pass.lanes.has(lane)
    and event.at == pass.at
    and event.span.from_m == min(pass.from_m, pass.to_m)
    and event.span.to_m == max(pass.from_m, pass.to_m)
    and ((event.action is :plow and pass.blade is :down) or (event.action is :salt and pass.salt))
}

// A blade-up report applies to just the passes that it matches, even if they haven't arrived yet.
// No report with the blade down undoes that.
pub proof fn a_raised_blade_finds_its_match(was: RoadLog, log: RoadLog, pass: Pass, other: Pass) {
  require was.fits_pass(pass), was.fits_pass(other), log.has_gained_pass(was, pass)
  claim log.has_raised(other)
    == (was.has_raised(other) or (pass.blade is :up and is_same_pass(pass, other)))
}

// A pass adds just what it reports to its own lanes, or nothing if it has been corrected. Only one
// with its blade up takes anything away.
pub proof fn a_pass_is_noted(was: RoadLog, log: RoadLog, pass: Pass, lane: Int) {
  require log.has_gained_pass(was, pass), 0 <= lane < log.road.lanes.size

  spec counts = pass.blade is :up or not was.has_raised(pass)
  claim every event: Event {
    is_added = counts and tells_of(pass, was.road.lanes[lane], event)
    if log.events_on(lane).has(event) {
      was.events_on(lane).has(event) or is_added
    } else {
      not is_added and (pass.blade is :up or not was.events_on(lane).has(event))
    }
  }
}

// A pass changes nothing that happened at another moment, and no drift or inspection.
pub proof fn a_pass_keeps_to_its_moment(was: RoadLog, log: RoadLog, pass: Pass, lane: Int) {
  require log.has_gained_pass(was, pass)
  claim every event: Event {
    if event.at != pass.at or event.action is :drift | :inspect(_) {
      log.events_on(lane).has(event) == was.events_on(lane).has(event)
    }
  }
}

// A pass that doesn't match, or has its blade up too, still counts on all its lanes, even one on
// which it did just what the corrected pass did.
pub proof fn a_raised_blade_keeps_other_passes(
  was: RoadLog,
  log: RoadLog,
  pass: Pass,
  other: Pass,
  lane: Int,
) {
  require was.fits_pass(pass), log.has_gained_pass(was, pass)
  require was.fits_pass(other), was.has_logged(other), 0 <= lane < log.road.lanes.size
  require other.blade is :up or not (was.has_raised(other) or is_same_pass(pass, other))
  claim every event: Event {
    if tells_of(other, log.road.lanes[lane], event) { log.events_on(lane).has(event) }
  }
}

// Whether two logs have had the same reports, apart from those of one pass with its blade down.
spec fn RoadLog.differs_only_by_plowing(self, other: RoadLog, pass: Pass) -> Bool {
  @road == other.road and self == RoadLog { ..other, passes: @passes } and every each: LoggedPass {
    (each.blade is :down and run_of(@road, pass) == each.run)
      or @passes.has(each) == other.passes.has(each)
  }
}

// However often it was entered, before its correction or after, and with salt or without, a
// corrected pass leaves every meter at every moment as it would be if it had never been entered.
pub proof fn a_corrected_pass_leaves_no_trace(
  log: RoadLog,
  without: RoadLog,
  mistake: Pass,
  setting: Setting,
  at: Moment,
) {
  require log.differs_only_by_plowing(without, mistake), log.has_raised(mistake)

  claim every i in 0..log.road.lanes.size {
    every meter in 0..log.road.length_m {
      surface_from(log.events_on(i), setting.class, meter, at)
        == surface_from(without.events_on(i), setting.class, meter, at)
    }
  } by {
    history.same_events_same_surface(
      log.events_on(i),
      without.events_on(i),
      setting.class,
      meter,
      at,
    )
  }

  claim log.was_clear(setting, at) == without.was_clear(setting, at)
}

// A truck with its blade up never clears a road, even if it spreads salt. Nor does it reopen one,
// unless the same pass was reported with the blade down.
pub proof fn a_raised_blade_clears_nothing(
  was: RoadLog,
  log: RoadLog,
  pass: Pass,
  setting: Setting,
  at: Moment,
) {
  require log.has_gained_pass(was, pass), pass.blade is :up

  spec corrects = any each in was.passes {
    each.blade is :down and run_of(was.road, pass) == each.run
  }

  claim if log.was_clear(setting, at) { was.was_clear(setting, at) }
  claim if was.was_clear(setting, at) and not corrects { log.was_clear(setting, at) }

  length = log.road.length_m
  prove every i in 0..log.road.lanes.size {
    if was_waiting(setting, was.events_on(i), length, at) {
      was_waiting(setting, log.events_on(i), length, at)
    }
  } by {
    a_pass_keeps_to_its_moment(was, log, pass, i)
    less_plowing_ends_no_wait(was.events_on(i), log.events_on(i), length, setting, at)
  }

  prove every i in 0..log.road.lanes.size {
    if not corrects and was_waiting(setting, log.events_on(i), length, at) {
      was_waiting(setting, was.events_on(i), length, at)
    }
  } by {
    a_pass_keeps_to_its_moment(was, log, pass, i)
    less_plowing_ends_no_wait(log.events_on(i), was.events_on(i), length, setting, at)
  }
}
