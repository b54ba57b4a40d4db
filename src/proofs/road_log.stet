// Why later events can't change a road's past, and why taking a plowing away ends no wait.
part of road_log

// Whether two lanes have had the same events, up to and including a moment.
spec fn agree_until(a: [Event], b: [Event], at: Moment) -> Bool {
  every event: Event { event.at > at or a.has(event) == b.has(event) }
}

proof fn same_events_same_past(a: RoadLog, b: RoadLog, setting: Setting, at: Moment) {
  require a.road == b.road
  require every i in 0..a.road.lanes.size { agree_until(a.events_on(i), b.events_on(i), at) }
  claim a.was_clear(setting, at) == b.was_clear(setting, at)

  prove every i in 0..a.road.lanes.size {
    every meter in 0..a.road.length_m {
      surface_from(a.events_on(i), setting.class, meter, at)
        == surface_from(b.events_on(i), setting.class, meter, at)
    }
  } by {
    history.same_events_same_surface(a.events_on(i), b.events_on(i), setting.class, meter, at)
  }
}

proof fn less_plowing_ends_no_wait(
  all: [Event],
  fewer: [Event],
  length: Int,
  setting: Setting,
  at: Moment,
) {
  require every event in fewer { all.has(event) or event.action is :salt }
  require every event in all { fewer.has(event) or event.action is :salt | :plow }
  claim if was_waiting(setting, all, length, at) { was_waiting(setting, fewer, length, at) }

  prove every meter in 0..length {
    if needs_pass(setting, surface_from(all, setting.class, meter, at), at) {
      needs_pass(setting, surface_from(fewer, setting.class, meter, at), at)
    }
  } by {
    history.with_fewer_plows(all, fewer, setting.class, meter, at)
    before = surface_from(all, setting.class, meter, at)
    after = surface_from(fewer, setting.class, meter, at)
    if before.plowed_at is some(plowed_at) {
      snow.more_since_earlier(
        setting.snow,
        after.last_shallow?.at else after.plowed_at,
        plowed_at,
        at,
      )
    }
  }
}
