// How a meter changes when its lane has more events or fewer, and why applying them in order gives
// what its history says.
part of history

// Salt changes nothing else on a meter, and nor does what's done to other meters.
pub proof fn same_but_for_salt(a: [Event], b: [Event], class: Class, meter: Int, at: Moment) {
  require every event in a {
    if event.action is not :salt and event.span.has(meter) and event.at <= at { b.has(event) }
  }

  require every event in b {
    if event.action is not :salt and event.span.has(meter) and event.at <= at { a.has(event) }
  }

  claim Surface { ..surface_from(a, class, meter, at), salted_at: none }
    == Surface { ..surface_from(b, class, meter, at), salted_at: none }

  plowed_at = last_time(a, :plow, meter, at)
  prove last_time(b, :plow, meter, at) == plowed_at
  prove last_finding(b, meter, at) == last_finding(a, meter, at)
  prove every then: Moment {
    if then <= at {
      was_found_deep(b, class, meter, then) == was_found_deep(a, class, meter, then)
    }
  }

  prove last_shallow(b, class, meter, at) == last_shallow(a, class, meter, at)

  cleared_at = unless_plowed(last_shallow(a, class, meter, at), plowed_at)?.at else plowed_at
  prove first_drift(b, cleared_at, meter, at) == first_drift(a, cleared_at, meter, at)
  prove first_deep(b, class, cleared_at, meter, at) == first_deep(a, class, cleared_at, meter, at)
}

// More findings change neither a meter's last plowing nor its salt.
pub proof fn with_findings(events: [Event], all: [Event], class: Class, meter: Int, at: Moment) {
  require every event in events { all.has(event) }
  require every event in all { events.has(event) or event.action is :inspect(_) }

  spec before = surface_from(events, class, meter, at)
  spec after = surface_from(all, class, meter, at)
  claim after.plowed_at == before.plowed_at and after.salted_at == before.salted_at
}

spec fn is_no_later(a: Moment?, b: Moment?) -> Bool {
  if b is some(second) { a is some(first) and first <= second } else { true }
}

// More deep findings remove nothing from a meter, except a shallow one that they take the place of.
pub proof fn with_deep_findings(
  events: [Event],
  all: [Event],
  class: Class,
  meter: Int,
  at: Moment,
) {
  require every event in events { all.has(event) }
  require every event in all {
    events.has(event) or (event.action is :inspect(mm) and mm >= class.plow_at_mm)
  }

  spec before = surface_from(events, class, meter, at)
  spec after = surface_from(all, class, meter, at)
  claim after.plowed_at == before.plowed_at
  claim is_no_later(after.drifted_at, before.drifted_at)
  claim is_no_later(after.found_deep_at, before.found_deep_at)
  claim after.last_shallow == before.last_shallow
    or (before.last_shallow is some(shallow) and is_no_later(after.found_deep_at, shallow.at))

  prove last_time(all, :plow, meter, at) == last_time(events, :plow, meter, at)

  // A moment that had a deep finding still has one, so no shallow finding starts to count.
  prove every then: Moment {
    if was_found_deep(events, class, meter, then) { was_found_deep(all, class, meter, then) }
  }

  (was, kept) = (last_shallow(events, class, meter, at), last_shallow(all, class, meter, at))
  prove kept == was
    or (was is some(lost)
      and was_found_deep(all, class, meter, lost.at)
      and survives(lost.at, kept?.at))
}

// With fewer plows a meter loses no drift or finding, and may get back some that they had removed.
pub proof fn with_fewer_plows(all: [Event], fewer: [Event], class: Class, meter: Int, at: Moment) {
  require every event in fewer { all.has(event) or event.action is :salt }
  require every event in all { fewer.has(event) or event.action is :salt | :plow }

  spec before = surface_from(all, class, meter, at)
  spec after = surface_from(fewer, class, meter, at)
  claim if after.plowed_at is some(earlier) { before.plowed_at is some(last) and earlier <= last }
  claim is_no_later(after.drifted_at, before.drifted_at)
  claim is_no_later(after.found_deep_at, before.found_deep_at)
  claim after.last_shallow == before.last_shallow
    or (before.last_shallow is none
      and after.last_shallow is some(shallow)
      and not survives(shallow.at, before.plowed_at))

  prove every then: Moment {
    was_found_deep(fewer, class, meter, then) == was_found_deep(all, class, meter, then)
  }

  prove last_shallow(fewer, class, meter, at) == last_shallow(all, class, meter, at)
}

// Whether one event may be applied before another.
pub spec fn may_precede(a: Event, b: Event) -> Bool {
  a.at < b.at or (a.at == b.at and a.action.rank() <= b.action.rank())
}

// After its last event, a meter stays as it was left.
pub proof fn stays_as_left(events: [Event], class: Class, meter: Int, a: Moment, b: Moment) {
  require every event in events { event.at <= a and event.at <= b }
  claim surface_from(events, class, meter, a) == surface_from(events, class, meter, b)
}

// If the events are in order, then `Surface.after` gets there one event at a time.
pub proof fn one_more_event(done: [Event], next: Event, class: Class, meter: Int, at: Moment) {
  require every event in done { may_precede(event, next) }

  spec was = surface_from(done, class, meter, at)
  spec expected = if next.span.has(meter) and next.at <= at {
    was.after(next, class.plow_at_mm)
  } else {
    was
  }

  claim surface_from(done + [next], class, meter, at) == expected

  all = done + [next]
  prove last_time(all, :plow, meter, at)
    == if did(next, :plow, meter, at) { some(next.at) } else { last_time(done, :plow, meter, at) }
  prove last_time(all, :salt, meter, at)
    == if did(next, :salt, meter, at) { some(next.at) } else { last_time(done, :salt, meter, at) }
  one_more_finding(done, next, class, meter, at)

  plowed_at = last_time(all, :plow, meter, at)
  cleared_at = unless_plowed(last_shallow(all, class, meter, at), plowed_at)?.at else plowed_at
  one_more_cause(done, next, class, cleared_at, meter, at)

  // Taking a few fields at a time keeps the search short.
  surface = surface_from(all, class, meter, at)
  prove surface.plowed_at == expected.plowed_at and surface.salted_at == expected.salted_at
  prove surface.last_finding == expected.last_finding
  prove surface.last_shallow == expected.last_shallow
  prove surface.drifted_at == expected.drifted_at
  prove surface.found_deep_at == expected.found_deep_at
}

// A finding counts unless a deeper one from its moment came first.
proof fn one_more_finding(done: [Event], next: Event, class: Class, meter: Int, at: Moment) {
  require every event in done { may_precede(event, next) }

  spec found = found_by(next, meter, at)
  spec counts = found is not none and last_finding(done, meter, at)?.at != next.at
  spec is_shallow = counts and not found_deep(next, class, meter, at)
  claim last_finding(done + [next], meter, at)
    == if counts { found } else { last_finding(done, meter, at) }
  claim last_shallow(done + [next], class, meter, at)
    == if is_shallow { found } else { last_shallow(done, class, meter, at) }

  prove every then: Moment {
    was_found_deep(done + [next], class, meter, then)
      == (was_found_deep(done, class, meter, then)
        or (next.at == then and found_deep(next, class, meter, then)))
  }
}

// A drift or a deep finding is the first of its kind if no earlier one is left.
proof fn one_more_cause(
  done: [Event],
  next: Event,
  class: Class,
  cleared_at: Moment?,
  meter: Int,
  at: Moment,
) {
  require every event in done { event.at <= next.at }

  spec is_left = survives(next.at, cleared_at)
  spec drifted_at = if is_left and did(next, :drift, meter, at) { some(next.at) } else { none }
  spec deep_at = if is_left and found_deep(next, class, meter, at) { some(next.at) } else { none }
  claim first_drift(done + [next], cleared_at, meter, at)
    == (first_drift(done, cleared_at, meter, at) else drifted_at)
  claim first_deep(done + [next], class, cleared_at, meter, at)
    == (first_deep(done, class, cleared_at, meter, at) else deep_at)
}
