// What must never depend on how a lane's reports arrived.
part of history

// Neither the order of the events matters, nor their repeats, nor any that came later.
pub proof fn same_events_same_surface(
  a: [Event],
  b: [Event],
  class: Class,
  meter: Int,
  at: Moment,
) {
  require every event in a {
    if event.at <= at { b.has(event) }
  }

  require every event in b {
    if event.at <= at { a.has(event) }
  }

  claim surface_from(a, class, meter, at) == surface_from(b, class, meter, at)

  same_but_for_salt(a, b, class, meter, at)
  prove last_time(b, :salt, meter, at) == last_time(a, :salt, meter, at)
}
