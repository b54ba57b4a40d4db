// Says what a lane's events have left on each meter, without putting them in order or applying
// them. Only claims use this, and it's what replaying a lane is proved against.
import ./lanes { Action, Event, Surface }
import ./plan { PlowingDepth }

spec fn did(event: Event, action: Action, meter: Int, until: Moment) -> Bool {
  event.action == action and event.span.has(meter) and event.at <= until
}

// When this was last done to a meter, up to and including a moment.
spec fn last_time(events: [Event], action: Action, meter: Int, until: Moment) -> Moment? {
  claim if result is some(last) {
    any event in events { did(event, action, meter, until) and event.at == last }
  }

  claim every event in events {
    if did(event, action, meter, until) { result is some(last) and event.at <= last }
  }

  events.filter(event => did(event, action, meter, until)).map(event => event.at).max()
}

// A plow removes what came before it, but not what came at the same moment.
spec fn survives(at: Moment, plowed_at: Moment?) -> Bool {
  if plowed_at is some(plowed) { plowed <= at } else { true }
}

// When the first drift that a plow didn't remove was reported on a meter.
spec fn first_drift(events: [Event], plowed_at: Moment?, meter: Int, until: Moment) -> Moment? {
  claim if result is some(first) {
    survives(first, plowed_at)
      and any event in events { did(event, :drift, meter, until) and event.at == first }
  }

  claim every event in events {
    if did(event, :drift, meter, until) and survives(event.at, plowed_at) {
      result is some(first) and first <= event.at
    }
  }

  events
    .filter(event => did(event, :drift, meter, until) and survives(event.at, plowed_at))
    .map(event => event.at)
    .min()
}

// What's on a meter at a moment, by all the events up to then.
pub spec fn surface_from(events: [Event], meter: Int, at: Moment) -> Surface {
  opaque

  plowed_at = last_time(events, :plow, meter, at)
  salted_at = last_time(events, :salt, meter, at)
  Surface {
    plowed_at,
    salted_at: if salted_at is some(salted) and survives(salted, plowed_at) {
      salted_at
    } else {
      none
    },
    drifted_at: first_drift(events, plowed_at, meter, at),
  }
}

// Neither the order of the events matters, nor their repeats, nor any that came later.
pub proof fn same_events_same_surface(a: [Event], b: [Event], meter: Int, at: Moment) {
  require every event in a {
    if event.at <= at { b.has(event) }
  }

  require every event in b {
    if event.at <= at { a.has(event) }
  }

  claim surface_from(a, meter, at) == surface_from(b, meter, at)

  plowed_at = last_time(a, :plow, meter, at)
  prove last_time(b, :plow, meter, at) == plowed_at
  prove first_drift(b, plowed_at, meter, at) == first_drift(a, plowed_at, meter, at)
}

// Whether one event may be applied before another.
pub spec fn may_precede(a: Event, b: Event) -> Bool {
  a.at < b.at or (a.at == b.at and (a.action is :plow or b.action is not :plow))
}

// After its last event, a meter stays as it was left.
pub proof fn stays_as_left(events: [Event], meter: Int, a: Moment, b: Moment) {
  require every event in events { event.at <= a and event.at <= b }
  claim surface_from(events, meter, a) == surface_from(events, meter, b)
}

// If the events are in order, then `Surface.after` gets there one event at a time.
pub proof fn one_more_event(
  done: [Event],
  next: Event,
  meter: Int,
  at: Moment,
  plow_at_mm: PlowingDepth,
) {
  require done.size < Size.max_items()
  require every event in done { may_precede(event, next) }

  spec was = surface_from(done, meter, at)
  claim surface_from(done + [next], meter, at)
    == if next.span.has(meter) and next.at <= at { was.after(next, plow_at_mm) } else { was }

  all = done + [next]
  prove last_time(all, :plow, meter, at)
    == if did(next, :plow, meter, at) { some(next.at) } else { last_time(done, :plow, meter, at) }
  prove last_time(all, :salt, meter, at)
    == if did(next, :salt, meter, at) { some(next.at) } else { last_time(done, :salt, meter, at) }
}
