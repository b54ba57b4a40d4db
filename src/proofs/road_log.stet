// Why later events can't change a road's past.
part of road_log

// Whether two lanes have had the same events, up to and including a moment.
spec fn agree_until(a: [Event], b: [Event], at: Moment) -> Bool {
  every event: Event { event.at > at or a.has(event) == b.has(event) }
}

proof fn same_events_same_past(a: RoadLog, b: RoadLog, setting: Setting, at: Moment) {
  require a.road == b.road
  require every i in 0..a.road.lanes.size { agree_until(a.events_on(i), b.events_on(i), at) }
  claim a.was_clear(setting, at) == b.was_clear(setting, at)

  prove every i in 0..a.road.lanes.size {
    every meter in 0..a.road.length_m {
      surface_from(a.events_on(i), setting.class, meter, at)
        == surface_from(b.events_on(i), setting.class, meter, at)
    }
  } by {
    history.same_events_same_surface(a.events_on(i), b.events_on(i), setting.class, meter, at)
  }
}
