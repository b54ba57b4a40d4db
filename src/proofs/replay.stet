// Shows that each step of a replay keeps it true to the events so far.
part of replay

// A moment of waiting is either in a wait that has ended, or still shows on the lane.
spec fn keeps_wait(replay: Replay, setting: Setting, at: Moment) -> Bool {
  covers(replay.waits, at) or lane_needs_pass(setting, replay.lane, at)
}

spec fn has_replayed(replay: Replay, done: [Event], setting: Setting) -> Bool {
  opaque

  shows(replay.lane, done, setting.class, setting.now)
    and (every event in done { event.at <= setting.now })
    and (every at: Moment {
      if covers(replay.waits, at) {
        any event in done { at < event.at }
      }
    })
    and every at: Moment {
      if at <= setting.now {
        keeps_wait(replay, setting, at) == was_waiting(setting, done, replay.lane.length, at)
      }
    }
}

spec fn has_applied(before: Replay, after: Replay, event: Event, setting: Setting) -> Bool {
  after.lane.follows(before.lane, event, setting.class.plow_at_mm)
    and (every at: Moment {
      if at < event.at {
        keeps_wait(after, setting, at) == keeps_wait(before, setting, at)
      }
    })
    and every at: Moment {
      if at >= event.at { covers(after.waits, at) == covers(before.waits, at) }
    }
}

proof fn starts_right(replay: Replay, done: [Event], setting: Setting) {
  require done.is_empty() and replay.waits.is_empty()
  require every meter in 0..replay.lane.length { replay.lane.surface_at(meter) == Surface {} }
  claim has_replayed(replay, done, setting)

  prove every at: Moment {
    keeps_wait(replay, setting, at) == was_waiting(setting, done, replay.lane.length, at)
  } by {
    waits_as_shown(replay.lane, done, setting, at)
  }
}

proof fn stays_right(before: Replay, after: Replay, done: [Event], next: Event, setting: Setting) {
  require next.at <= setting.now
  require every event in done { may_precede(event, next) }
  require has_replayed(before, done, setting), has_applied(before, after, next, setting)
  claim has_replayed(after, done + [next], setting)

  all = done + [next]
  length = after.lane.length
  prove every at: Moment {
    if next.at <= at { shows(after.lane, all, setting.class, at) }
  } by {
    prove every meter in 0..length {
      after.lane.surface_at(meter) == surface_from(all, setting.class, meter, at)
    } by {
      history.one_more_event(done, next, setting.class, meter, at)
      history.stays_as_left(done, setting.class, meter, at, setting.now)
    }
  }

  prove every at: Moment {
    if at < next.at {
      was_waiting(setting, all, length, at) == was_waiting(setting, done, length, at)
    }
  } by {
    prove every meter in 0..length {
      surface_from(all, setting.class, meter, at) == surface_from(done, setting.class, meter, at)
    }
  }

  prove every at: Moment {
    if next.at <= at {
      keeps_wait(after, setting, at) == was_waiting(setting, all, length, at)
    }
  } by {
    waits_as_shown(after.lane, all, setting, at)
  }
}

proof fn order_is_ignored(a: [Event], b: [Event], length: Int, setting: Setting) {
  require every event in a {
    if event.at <= setting.now { b.has(event) }
  }

  require every event in b {
    if event.at <= setting.now { a.has(event) }
  }

  claim every meter in 0..length {
    surface_from(a, setting.class, meter, setting.now)
      == surface_from(b, setting.class, meter, setting.now)
  }

  claim every at: Moment {
    if at <= setting.now {
      was_waiting(setting, a, length, at) == was_waiting(setting, b, length, at)
    }
  }

  prove every at: Moment {
    if at <= setting.now {
      every meter in 0..length {
        surface_from(a, setting.class, meter, at) == surface_from(b, setting.class, meter, at)
      }
    }
  } by {
    prove every meter in 0..length {
      surface_from(a, setting.class, meter, at) == surface_from(b, setting.class, meter, at)
    } by {
      history.same_events_same_surface(a, b, setting.class, meter, at)
    }
  }
}

pub proof fn waits_as_shown(lane: Lane, events: [Event], setting: Setting, at: Moment) {
  require shows(lane, events, setting.class, at)
  claim lane_needs_pass(setting, lane, at) == was_waiting(setting, events, lane.length, at)

  by_the_meter(lane, 0, lane.length, setting, at)
}

// A stretch needs a pass just if its meters do.
proof fn by_the_meter(lane: Lane, from_m: Int, to_m: Int, setting: Setting, at: Moment) {
  require 0 <= from_m < to_m <= lane.length
  claim (any stretch in lane.stretches {
    stretch.span.from_m < to_m
      and from_m < stretch.span.to_m
      and needs_pass(setting, stretch.surface, at)
  }) == any meter in from_m..to_m { needs_pass(setting, lane.surface_at(meter), at) }

  prove every stretch in lane.stretches {
    if stretch.span.from_m < to_m and from_m < stretch.span.to_m {
      lane.surface_at(max(from_m, stretch.span.from_m)) == stretch.surface
    }
  }
}

proof fn ends_no_other_wait(before: Lane, after: Lane, event: Event, setting: Setting, at: Moment) {
  require after.follows(before, event, setting.class.plow_at_mm)
  require at < event.at and event.span.to_m <= before.length
  claim lane_needs_pass(setting, before, at)
    == (lane_needs_pass(setting, after, at)
      or (event.action.may_end_a_wait(setting.class.plow_at_mm)
        and any stretch in before.stretches {
          stretch.span.overlaps(event.span) and needs_pass(setting, stretch.surface, at)
        }))

  snow.none_before_the_start(setting.snow, event.at, at)

  by_the_meter(before, 0, before.length, setting, at)
  by_the_meter(after, 0, after.length, setting, at)
  by_the_meter(before, event.span.from_m, event.span.to_m, setting, at)
}

pub proof fn stands_as_shown(
  standing: LaneStanding,
  lane: Lane,
  events: [Event],
  setting: Setting,
) {
  require shows(lane, events, setting.class, setting.now), standing.describes(setting, lane)
  claim is_true_to(standing, events, lane.length, setting)

  prove every at: Moment {
    lane_needs_pass(setting, lane, at) == any meter in 0..lane.length {
      needs_pass(setting, surface_from(events, setting.class, meter, setting.now), at)
    }
  } by {
    by_the_meter(lane, 0, lane.length, setting, at)
  }

  prove every i, shown in standing.stretches { is_true_of_its_meters(shown, events, setting) } by {
    Stretch { span, surface } = lane.stretches[i]
    prove span.to_m <= lane.length
  }

  prove every meter in 0..lane.length {
    any shown in standing.stretches { shown.from_m <= meter < shown.to_m }
  } by {
    prove any stretch in lane.stretches { stretch.span.has(meter) }
  }
}
