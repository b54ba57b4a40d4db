// Says what a lane's events have left on each meter, without putting them in order or applying
// them. Only claims use this, and it's what replaying a lane is proved against.
part rules/arrival, proofs/history

import ./lanes { Action, Event, Finding, Surface }
import ./plan { Class }

spec fn did(event: Event, action: Action, meter: Int, until: Moment) -> Bool {
  event.action == action and event.span.has(meter) and event.at <= until
}

// These stand in for `max` and `min`, which can't take a proof's list, as its size has no limit.
spec fn latest(times: [Moment]) -> Moment? {
  claim if result is some(last) { times.has(last) }
  claim every at in times { result is some(last) and at <= last }

  at = try times.last()
  max(at, latest(times[..times.size - 1]) else at)
}

spec fn earliest(times: [Moment]) -> Moment? {
  claim if result is some(first) { times.has(first) }
  claim every at in times { result is some(first) and first <= at }

  at = try times.last()
  min(at, earliest(times[..times.size - 1]) else at)
}

// When this was last done to a meter, up to and including a moment.
spec fn last_time(events: [Event], action: Action, meter: Int, until: Moment) -> Moment? {
  claim if result is some(last) {
    any event in events { did(event, action, meter, until) and event.at == last }
  }

  claim every event in events {
    if did(event, action, meter, until) { result is some(last) and event.at <= last }
  }

  latest(events.filter(event => did(event, action, meter, until)).map(event => event.at))
}

// A plow or a shallow finding removes what came before it, but not what came at the same moment.
spec fn survives(at: Moment, cleared_at: Moment?) -> Bool {
  if cleared_at is some(cleared) { cleared <= at } else { true }
}

// When the first drift that hasn't been removed was reported on a meter.
spec fn first_drift(events: [Event], cleared_at: Moment?, meter: Int, until: Moment) -> Moment? {
  claim if result is some(first) {
    survives(first, cleared_at)
      and any event in events { did(event, :drift, meter, until) and event.at == first }
  }

  claim every event in events {
    if did(event, :drift, meter, until) and survives(event.at, cleared_at) {
      result is some(first) and first <= event.at
    }
  }

  left = events.filter(event => did(event, :drift, meter, until) and survives(event.at, cleared_at))
  earliest(left.map(event => event.at))
}

// What an event found on a meter, if it was an inspection there.
spec fn found_by(event: Event, meter: Int, until: Moment) -> Finding? {
  :inspect(mm) = event.action else return none
  if event.span.has(meter) and event.at <= until { Finding { at: event.at, mm } } else { none }
}

spec fn found_deep(event: Event, class: Class, meter: Int, until: Moment) -> Bool {
  found_by(event, meter, until) is some(found) and found.mm >= class.plow_at_mm
}

// The latest finding on a meter, and of those from one moment, the deepest.
spec fn last_finding(events: [Event], meter: Int, until: Moment) -> Finding? {
  claim if result is not none {
    any event in events { found_by(event, meter, until) == result }
  }

  claim every event in events {
    if found_by(event, meter, until) is some(found) {
      result is some(last) and (found.at, found.mm.units) <= (last.at, last.mm.units)
    }
  }

  next = found_by(try events.last(), meter, until)
  best = last_finding(events[..events.size - 1], meter, until) else return next
  if next is some(found) and (found.at, found.mm.units) > (best.at, best.mm.units) {
    next
  } else {
    best
  }
}

spec fn was_found_deep(events: [Event], class: Class, meter: Int, at: Moment) -> Bool {
  any event in events { event.at == at and found_deep(event, class, meter, at) }
}

// The latest finding on a meter from a moment at which none was deep.
spec fn last_shallow(events: [Event], class: Class, meter: Int, until: Moment) -> Finding? {
  claim if result is some(last) {
    not was_found_deep(events, class, meter, last.at)
      and any event in events { found_by(event, meter, until) == result }
  }

  claim every event in events {
    if found_by(event, meter, until) is some(found)
        and not was_found_deep(events, class, meter, found.at) {
      result is some(last) and (found.at, found.mm.units) <= (last.at, last.mm.units)
    }
  }

  last_finding(
    events.filter(each => not was_found_deep(events, class, meter, each.at)),
    meter,
    until,
  )
}

// When the first deep finding that hasn't been removed was made on a meter.
spec fn first_deep(
  events: [Event],
  class: Class,
  cleared_at: Moment?,
  meter: Int,
  until: Moment,
) -> Moment? {
  claim if result is some(first) {
    survives(first, cleared_at)
      and any event in events { found_deep(event, class, meter, until) and event.at == first }
  }

  claim every event in events {
    if found_deep(event, class, meter, until) and survives(event.at, cleared_at) {
      result is some(first) and first <= event.at
    }
  }

  left = events.filter(
    event => found_deep(event, class, meter, until) and survives(event.at, cleared_at)
  )
  earliest(left.map(event => event.at))
}

spec fn unless_plowed(finding: Finding?, plowed_at: Moment?) -> Finding? {
  if finding is some(found) and survives(found.at, plowed_at) { finding } else { none }
}

// What's on a meter at a moment, by all the events up to then.
pub spec fn surface_from(events: [Event], class: Class, meter: Int, at: Moment) -> Surface {
  opaque

  plowed_at = last_time(events, :plow, meter, at)
  salted_at = last_time(events, :salt, meter, at)
  shallow = unless_plowed(last_shallow(events, class, meter, at), plowed_at)
  cleared_at = shallow?.at else plowed_at
  Surface {
    plowed_at,
    salted_at: if salted_at is some(salted) and survives(salted, plowed_at) {
      salted_at
    } else {
      none
    },
    drifted_at: first_drift(events, cleared_at, meter, at),
    last_finding: unless_plowed(last_finding(events, meter, at), plowed_at),
    last_shallow: shallow,
    found_deep_at: first_deep(events, class, cleared_at, meter, at),
  }
}
