// Says what a lane's events have left on each meter, without putting them in order or applying
// them. Only claims use this, and it's what replaying a lane is proved against.
import ./lanes { Action, Event, Finding, Surface }
import ./plan { Class }

spec fn did(event: Event, action: Action, meter: Int, until: Moment) -> Bool {
  event.action == action and event.span.has(meter) and event.at <= until
}

// These stand in for `max` and `min`, which can't take a proof's list, as its size has no limit.
spec fn latest(times: [Moment]) -> Moment? {
  claim if result is some(last) { times.has(last) }
  claim every at in times { result is some(last) and at <= last }

  at = try times.last()
  max(at, latest(times[..times.size - 1]) else at)
}

spec fn earliest(times: [Moment]) -> Moment? {
  claim if result is some(first) { times.has(first) }
  claim every at in times { result is some(first) and first <= at }

  at = try times.last()
  min(at, earliest(times[..times.size - 1]) else at)
}

// When this was last done to a meter, up to and including a moment.
spec fn last_time(events: [Event], action: Action, meter: Int, until: Moment) -> Moment? {
  claim if result is some(last) {
    any event in events { did(event, action, meter, until) and event.at == last }
  }

  claim every event in events {
    if did(event, action, meter, until) { result is some(last) and event.at <= last }
  }

  latest(events.filter(event => did(event, action, meter, until)).map(event => event.at))
}

// A plow or a shallow finding removes what came before it, but not what came at the same moment.
spec fn survives(at: Moment, cleared_at: Moment?) -> Bool {
  if cleared_at is some(cleared) { cleared <= at } else { true }
}

// When the first drift that hasn't been removed was reported on a meter.
spec fn first_drift(events: [Event], cleared_at: Moment?, meter: Int, until: Moment) -> Moment? {
  claim if result is some(first) {
    survives(first, cleared_at)
      and any event in events { did(event, :drift, meter, until) and event.at == first }
  }

  claim every event in events {
    if did(event, :drift, meter, until) and survives(event.at, cleared_at) {
      result is some(first) and first <= event.at
    }
  }

  left = events.filter(event => did(event, :drift, meter, until) and survives(event.at, cleared_at))
  earliest(left.map(event => event.at))
}

// What an event found on a meter, if it was an inspection there.
spec fn found_by(event: Event, meter: Int, until: Moment) -> Finding? {
  :inspect(mm) = event.action else return none
  if event.span.has(meter) and event.at <= until { Finding { at: event.at, mm } } else { none }
}

spec fn found_deep(event: Event, class: Class, meter: Int, until: Moment) -> Bool {
  found_by(event, meter, until) is some(found) and found.mm >= class.plow_at_mm
}

// The latest finding on a meter, and of those from one moment, the deepest.
spec fn last_finding(events: [Event], meter: Int, until: Moment) -> Finding? {
  claim if result is not none {
    any event in events { found_by(event, meter, until) == result }
  }

  claim every event in events {
    if found_by(event, meter, until) is some(found) {
      result is some(last) and (found.at, found.mm.units) <= (last.at, last.mm.units)
    }
  }

  next = found_by(try events.last(), meter, until)
  best = last_finding(events[..events.size - 1], meter, until) else return next
  if next is some(found) and (found.at, found.mm.units) > (best.at, best.mm.units) {
    next
  } else {
    best
  }
}

spec fn was_found_deep(events: [Event], class: Class, meter: Int, at: Moment) -> Bool {
  any event in events { event.at == at and found_deep(event, class, meter, at) }
}

// The latest finding on a meter from a moment at which none was deep.
spec fn last_shallow(events: [Event], class: Class, meter: Int, until: Moment) -> Finding? {
  claim if result is some(last) {
    not was_found_deep(events, class, meter, last.at)
      and any event in events { found_by(event, meter, until) == result }
  }

  claim every event in events {
    if found_by(event, meter, until) is some(found)
        and not was_found_deep(events, class, meter, found.at) {
      result is some(last) and (found.at, found.mm.units) <= (last.at, last.mm.units)
    }
  }

  last_finding(
    events.filter(each => not was_found_deep(events, class, meter, each.at)),
    meter,
    until,
  )
}

// When the first deep finding that hasn't been removed was made on a meter.
spec fn first_deep(
  events: [Event],
  class: Class,
  cleared_at: Moment?,
  meter: Int,
  until: Moment,
) -> Moment? {
  claim if result is some(first) {
    survives(first, cleared_at)
      and any event in events { found_deep(event, class, meter, until) and event.at == first }
  }

  claim every event in events {
    if found_deep(event, class, meter, until) and survives(event.at, cleared_at) {
      result is some(first) and first <= event.at
    }
  }

  left = events.filter(
    event => found_deep(event, class, meter, until) and survives(event.at, cleared_at)
  )
  earliest(left.map(event => event.at))
}

spec fn unless_plowed(finding: Finding?, plowed_at: Moment?) -> Finding? {
  if finding is some(found) and survives(found.at, plowed_at) { finding } else { none }
}

// What's on a meter at a moment, by all the events up to then.
pub spec fn surface_from(events: [Event], class: Class, meter: Int, at: Moment) -> Surface {
  opaque

  plowed_at = last_time(events, :plow, meter, at)
  salted_at = last_time(events, :salt, meter, at)
  shallow = unless_plowed(last_shallow(events, class, meter, at), plowed_at)
  cleared_at = shallow?.at else plowed_at
  Surface {
    plowed_at,
    salted_at: if salted_at is some(salted) and survives(salted, plowed_at) {
      salted_at
    } else {
      none
    },
    drifted_at: first_drift(events, cleared_at, meter, at),
    last_finding: unless_plowed(last_finding(events, meter, at), plowed_at),
    last_shallow: shallow,
    found_deep_at: first_deep(events, class, cleared_at, meter, at),
  }
}

// Neither the order of the events matters, nor their repeats, nor any that came later.
pub proof fn same_events_same_surface(
  a: [Event],
  b: [Event],
  class: Class,
  meter: Int,
  at: Moment,
) {
  require every event in a {
    if event.at <= at { b.has(event) }
  }

  require every event in b {
    if event.at <= at { a.has(event) }
  }

  claim surface_from(a, class, meter, at) == surface_from(b, class, meter, at)

  same_but_for_salt(a, b, class, meter, at)
  prove last_time(b, :salt, meter, at) == last_time(a, :salt, meter, at)
}

// Salt changes nothing else on a meter, and nor does what's done to other meters.
pub proof fn same_but_for_salt(a: [Event], b: [Event], class: Class, meter: Int, at: Moment) {
  require every event in a {
    if event.action is not :salt and event.span.has(meter) and event.at <= at { b.has(event) }
  }

  require every event in b {
    if event.action is not :salt and event.span.has(meter) and event.at <= at { a.has(event) }
  }

  claim Surface { ..surface_from(a, class, meter, at), salted_at: none }
    == Surface { ..surface_from(b, class, meter, at), salted_at: none }

  plowed_at = last_time(a, :plow, meter, at)
  prove last_time(b, :plow, meter, at) == plowed_at
  prove last_finding(b, meter, at) == last_finding(a, meter, at)
  prove every then: Moment {
    if then <= at {
      was_found_deep(b, class, meter, then) == was_found_deep(a, class, meter, then)
    }
  }

  prove last_shallow(b, class, meter, at) == last_shallow(a, class, meter, at)

  cleared_at = unless_plowed(last_shallow(a, class, meter, at), plowed_at)?.at else plowed_at
  prove first_drift(b, cleared_at, meter, at) == first_drift(a, cleared_at, meter, at)
  prove first_deep(b, class, cleared_at, meter, at) == first_deep(a, class, cleared_at, meter, at)
}

// More findings change neither a meter's last plowing nor its salt.
pub proof fn with_findings(events: [Event], all: [Event], class: Class, meter: Int, at: Moment) {
  require every event in events { all.has(event) }
  require every event in all { events.has(event) or event.action is :inspect(_) }

  spec before = surface_from(events, class, meter, at)
  spec after = surface_from(all, class, meter, at)
  claim after.plowed_at == before.plowed_at and after.salted_at == before.salted_at
}

spec fn is_no_later(a: Moment?, b: Moment?) -> Bool {
  if b is some(second) { a is some(first) and first <= second } else { true }
}

// More deep findings remove nothing from a meter, except a shallow one that they take the place of.
pub proof fn with_deep_findings(
  events: [Event],
  all: [Event],
  class: Class,
  meter: Int,
  at: Moment,
) {
  require every event in events { all.has(event) }
  require every event in all {
    events.has(event) or (event.action is :inspect(mm) and mm >= class.plow_at_mm)
  }

  spec before = surface_from(events, class, meter, at)
  spec after = surface_from(all, class, meter, at)
  claim after.plowed_at == before.plowed_at
  claim is_no_later(after.drifted_at, before.drifted_at)
  claim is_no_later(after.found_deep_at, before.found_deep_at)
  claim after.last_shallow == before.last_shallow
    or (before.last_shallow is some(shallow) and is_no_later(after.found_deep_at, shallow.at))

  prove last_time(all, :plow, meter, at) == last_time(events, :plow, meter, at)

  // A moment that had a deep finding still has one, so no shallow finding starts to count.
  prove every then: Moment {
    if was_found_deep(events, class, meter, then) { was_found_deep(all, class, meter, then) }
  }

  (was, kept) = (last_shallow(events, class, meter, at), last_shallow(all, class, meter, at))
  prove kept == was
    or (was is some(lost)
      and was_found_deep(all, class, meter, lost.at)
      and survives(lost.at, kept?.at))
}

// With fewer plows a meter loses no drift or finding, and may get back some that they had removed.
pub proof fn with_fewer_plows(all: [Event], fewer: [Event], class: Class, meter: Int, at: Moment) {
  require every event in fewer { all.has(event) or event.action is :salt }
  require every event in all { fewer.has(event) or event.action is :salt | :plow }

  spec before = surface_from(all, class, meter, at)
  spec after = surface_from(fewer, class, meter, at)
  claim if after.plowed_at is some(earlier) { before.plowed_at is some(last) and earlier <= last }
  claim is_no_later(after.drifted_at, before.drifted_at)
  claim is_no_later(after.found_deep_at, before.found_deep_at)
  claim after.last_shallow == before.last_shallow
    or (before.last_shallow is none
      and after.last_shallow is some(shallow)
      and not survives(shallow.at, before.plowed_at))

  prove every then: Moment {
    was_found_deep(fewer, class, meter, then) == was_found_deep(all, class, meter, then)
  }

  prove last_shallow(fewer, class, meter, at) == last_shallow(all, class, meter, at)
}

// Whether one event may be applied before another.
pub spec fn may_precede(a: Event, b: Event) -> Bool {
  a.at < b.at or (a.at == b.at and a.action.rank() <= b.action.rank())
}

// After its last event, a meter stays as it was left.
pub proof fn stays_as_left(events: [Event], class: Class, meter: Int, a: Moment, b: Moment) {
  require every event in events { event.at <= a and event.at <= b }
  claim surface_from(events, class, meter, a) == surface_from(events, class, meter, b)
}

// If the events are in order, then `Surface.after` gets there one event at a time.
pub proof fn one_more_event(done: [Event], next: Event, class: Class, meter: Int, at: Moment) {
  require every event in done { may_precede(event, next) }

  spec was = surface_from(done, class, meter, at)
  spec expected = if next.span.has(meter) and next.at <= at {
    was.after(next, class.plow_at_mm)
  } else {
    was
  }

  claim surface_from(done + [next], class, meter, at) == expected

  all = done + [next]
  prove last_time(all, :plow, meter, at)
    == if did(next, :plow, meter, at) { some(next.at) } else { last_time(done, :plow, meter, at) }
  prove last_time(all, :salt, meter, at)
    == if did(next, :salt, meter, at) { some(next.at) } else { last_time(done, :salt, meter, at) }
  one_more_finding(done, next, class, meter, at)

  plowed_at = last_time(all, :plow, meter, at)
  cleared_at = unless_plowed(last_shallow(all, class, meter, at), plowed_at)?.at else plowed_at
  one_more_cause(done, next, class, cleared_at, meter, at)

  // Taking a few fields at a time keeps the search short.
  surface = surface_from(all, class, meter, at)
  prove surface.plowed_at == expected.plowed_at and surface.salted_at == expected.salted_at
  prove surface.last_finding == expected.last_finding
  prove surface.last_shallow == expected.last_shallow
  prove surface.drifted_at == expected.drifted_at
  prove surface.found_deep_at == expected.found_deep_at
}

// A finding counts unless a deeper one from its moment came first.
proof fn one_more_finding(done: [Event], next: Event, class: Class, meter: Int, at: Moment) {
  require every event in done { may_precede(event, next) }

  spec found = found_by(next, meter, at)
  spec counts = found is not none and last_finding(done, meter, at)?.at != next.at
  spec is_shallow = counts and not found_deep(next, class, meter, at)
  claim last_finding(done + [next], meter, at)
    == if counts { found } else { last_finding(done, meter, at) }
  claim last_shallow(done + [next], class, meter, at)
    == if is_shallow { found } else { last_shallow(done, class, meter, at) }

  prove every then: Moment {
    was_found_deep(done + [next], class, meter, then)
      == (was_found_deep(done, class, meter, then)
        or (next.at == then and found_deep(next, class, meter, then)))
  }
}

// A drift or a deep finding is the first of its kind if no earlier one is left.
proof fn one_more_cause(
  done: [Event],
  next: Event,
  class: Class,
  cleared_at: Moment?,
  meter: Int,
  at: Moment,
) {
  require every event in done { event.at <= next.at }

  spec is_left = survives(next.at, cleared_at)
  spec drifted_at = if is_left and did(next, :drift, meter, at) { some(next.at) } else { none }
  spec deep_at = if is_left and found_deep(next, class, meter, at) { some(next.at) } else { none }
  claim first_drift(done + [next], cleared_at, meter, at)
    == (first_drift(done, cleared_at, meter, at) else drifted_at)
  claim first_deep(done + [next], class, cleared_at, meter, at)
    == (first_deep(done, class, cleared_at, meter, at) else deep_at)
}
