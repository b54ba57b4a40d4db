// Replays one lane's events in time order, and keeps the periods in which it was waiting.
part proofs/replay

import ./conditions { LaneStanding, Setting, StretchStanding, lane_needs_pass, needs_pass }
import ./history { may_precede, surface_from }
import ./lanes { Event, Lane, Stretch, Surface }
import ./periods { Period, covers }
import ./plan { Class, Length }
import ./snow

// `waits` covers each moment so far at which the lane wasn't clear. Its periods may overlap.
pub data Replay { lane: Lane, waits: List<Period> = [] }

// Whether each meter of a lane is as its events had left it at this moment.
pub spec fn shows(lane: Lane, events: [Event], class: Class, at: Moment) -> Bool {
  every meter in 0..lane.length {
    lane.surface_at(meter) == surface_from(events, class, meter, at)
  }
}

// Whether any meter of a lane needed a pass at this moment, by its events up to then.
pub spec fn was_waiting(setting: Setting, events: [Event], length: Int, at: Moment) -> Bool {
  opaque

  any meter in 0..length {
    needs_pass(setting, surface_from(events, setting.class, meter, at), at)
  }
}

spec fn is_true_of_its_meters(stretch: StretchStanding, events: [Event], setting: Setting) -> Bool {
  opaque

  every meter in stretch.from_m..stretch.to_m {
    stretch.describes(setting, surface_from(events, setting.class, meter, setting.now))
  }
}

// Whether a lane's standing is the one that its events call for.
pub spec fn is_true_to(
  standing: LaneStanding,
  events: [Event],
  length: Int,
  setting: Setting,
) -> Bool {
  opaque

  now = setting.now
  has_right_condition =
    (standing.condition is :clear) == not was_waiting(setting, events, length, now)

  // Its wait runs from when the first of the meters that still need a pass got that way.
  has_right_wait = every at: Moment {
    (standing.waiting_since is some(since) and since <= at) == any meter in 0..length {
      needs_pass(setting, surface_from(events, setting.class, meter, now), min(at, now))
    }
  }

  has_right_stretches = every stretch in standing.stretches {
    is_true_of_its_meters(stretch, events, setting)
  }

  has_every_meter = every meter in 0..length {
    any stretch in standing.stretches { stretch.from_m <= meter < stretch.to_m }
  }

  has_right_condition
    and has_right_wait
    and has_right_stretches
    and has_every_meter
    and standing.sums_up_its_stretches()
}

pub fn Replay.of(take events: List<Event>, length: Length, setting: Setting) -> Replay {
  spec reported = old events

  // Each meter ends up as its events say, however they arrived.
  claim result.lane.length == length and shows(result.lane, reported, setting.class, setting.now)

  // No moment of waiting is lost, and none is made up.
  claim every at: Moment {
    covers(result.waits, at) == (at <= setting.now and was_waiting(setting, reported, length, at))
  }

  events.retain(event => event.at <= setting.now)

  // Sorting by time alone is quick, and leaves the full sort little to do.
  events.sort_by_int(event => event.at.micros())

  // The span breaks ties, or the order of arrival would decide where the stretches are cut.
  events.sort_by(event => (event.at, event.action.rank(), event.span.from_m, event.span.to_m))

  var replay = Replay { lane: Lane.new(length) }
  proof starts_right(replay, events[..0], setting)
  for i, event in events {
    // The lane and its waits are true to the events so far.
    invariant replay.lane.length == length and has_replayed(replay, events[..i], setting)

    spec before = replay
    replay.apply(event, setting)
    proof stays_right(before, replay, events[..i], event, setting)
  }

  proof order_is_ignored(events, reported, length, setting)
  if earliest_wait(setting, replay.lane.stretches) is some(since) {
    replay.waits.push(Period { first: since, last: setting.now })
  }

  replay
}

fn Replay.apply(edit self, event: Event, setting: Setting) {
  proved require event.at <= setting.now
  claim has_applied(old self, self, event, setting)

  // Only a plow or a shallow finding ends a wait, so the others are still going on at the end.
  if event.action.may_end_a_wait(setting.class.plow_at_mm)
      and earliest_wait(setting, @lane.stretches_in(event.span)) is some(since)
      and since < event.at {
    @waits.push(Period { first: since, last: event.at - 1us })
  }

  @lane.apply(event, setting.class.plow_at_mm)
  prove every at: Moment {
    if at < event.at {
      keeps_wait(self, setting, at) == keeps_wait(old self, setting, at)
    }
  } by {
    ends_no_other_wait(old @lane, @lane, event, setting, at)
  }
}

fn earliest_wait(setting: Setting, stretches: [Stretch]) -> Moment? {
  claim if result is some(since) { since <= setting.now }
  claim every at: Moment {
    if at <= setting.now {
      (result is some(since) and since <= at)
        == any stretch in stretches { needs_pass(setting, stretch.surface, at) }
    }
  }

  stretches.filter_map(stretch => setting.waiting_since(stretch.surface)).min()
}
