// What must never happen to a road, in a dispatcher's terms. These check the terms that the other
// claims are written in, since a slip in one of those would be shared by the code that's proved.
part of road_log

// A drift adds itself to just its own lanes and stretch, and takes nothing away.
pub proof fn a_drift_is_noted(was: RoadLog, log: RoadLog, drift: Drift, lane: Int) {
  require log.has_gained_drift(was, drift), 0 <= lane < log.road.lanes.size

  spec counts = (drift.lanes else was.road.lanes).has(was.road.lanes[lane])
  spec to_m = drift.to_m else was.road.length_m
  claim every event: Event {
    is_the_drift = event.action is :drift
      and event.at == drift.at
      and event.span.from_m == min(drift.from_m, to_m)
      and event.span.to_m == max(drift.from_m, to_m)
    log.events_on(lane).has(event) == (was.events_on(lane).has(event) or (counts and is_the_drift))
  }
}

// However much it has been plowed, a road isn't clear at the moment when a drift is reported.
pub proof fn a_drift_reopens_a_road(was: RoadLog, log: RoadLog, drift: Drift, setting: Setting) {
  require was.fits_drift(drift), log.has_gained_drift(was, drift)
  claim not log.was_clear(setting, drift.at)

  names = drift.lanes else was.road.lanes
  if logged_drift_of(was.road, drift) is some(logged) and was.road.lanes.find(names[0]) is some(i) {
    a_drift_stays_until_removed(log, i, logged.event(), logged.place.span.from_m, setting, drift.at)
  }
}

// One meter of a drift that hasn't been plowed or found shallow since keeps a road from being
// clear.
pub proof fn a_drift_stays_until_removed(
  log: RoadLog,
  lane: Int,
  drift: Event,
  meter: Int,
  setting: Setting,
  at: Moment,
) {
  require log.events_on(lane).has(drift), drift.action is :drift, drift.at <= at
  require drift.span.has(meter), meter < log.road.length_m
  require not any event in log.events_on(lane) {
    is_shallow = event.action is :inspect(mm) and mm < setting.class.plow_at_mm
    (event.action is :plow or is_shallow) and event.span.has(meter) and drift.at < event.at <= at
  }

  claim not log.was_clear(setting, at)

  prove surface_from(log.events_on(lane), setting.class, meter, at).drifted_at is some(since)
    and since <= at
}

// No pass changes whether a road was clear before it.
pub proof fn a_pass_keeps_the_past(
  was: RoadLog,
  log: RoadLog,
  pass: Pass,
  setting: Setting,
  at: Moment,
) {
  require log.has_gained_pass(was, pass), at < pass.at
  claim log.was_clear(setting, at) == was.was_clear(setting, at)

  prove every i in 0..log.road.lanes.size {
    agree_until(log.events_on(i), was.events_on(i), at)
  } by {
    a_pass_keeps_to_its_moment(was, log, pass, i)
  }

  same_events_same_past(log, was, setting, at)
}

// Nor does a drift.
pub proof fn a_drift_keeps_the_past(
  was: RoadLog,
  log: RoadLog,
  drift: Drift,
  setting: Setting,
  at: Moment,
) {
  require log.has_gained_drift(was, drift), at < drift.at
  claim log.was_clear(setting, at) == was.was_clear(setting, at)

  same_events_same_past(log, was, setting, at)
}

// Nor does an inspection.
pub proof fn an_inspection_keeps_the_past(
  was: RoadLog,
  log: RoadLog,
  found: Inspection,
  setting: Setting,
  at: Moment,
) {
  require log.has_gained_inspection(was, found), at < found.at
  claim log.was_clear(setting, at) == was.was_clear(setting, at)

  prove every i in 0..log.road.lanes.size {
    agree_until(log.events_on(i), was.events_on(i), at)
  } by {
    an_inspection_is_noted(was, log, found, i)
  }

  same_events_same_past(log, was, setting, at)
}

// Nor does any snow that begins afterward.
pub proof fn later_snow_keeps_the_past(log: RoadLog, a: Setting, b: Setting, at: Moment) {
  require a.class == b.class
  require every fall: Fall {
    fall.from > at or a.snow.falls().has(fall) == b.snow.falls().has(fall)
  }

  claim log.was_clear(a, at) == log.was_clear(b, at)

  prove every i in 0..log.road.lanes.size {
    every meter in 0..log.road.length_m {
      surface = surface_from(log.events_on(i), a.class, meter, at)
      needs_pass(a, surface, at) == needs_pass(b, surface, at)
    }
  } by {
    left = surface_from(log.events_on(i), a.class, meter, at)
    snow.later_snow_adds_nothing(a.snow, b.snow, left.last_shallow?.at else left.plowed_at, at)
  }
}

// Salt only counts where a truck spread it, and no plow has been since.
pub proof fn plowed_salt_never_counts(events: [Event], class: Class, meter: Int, at: Moment) {
  claim if surface_from(events, class, meter, at).salted_at is some(spread) {
    spread <= at
      and (any event in events {
        event.action is :salt and event.span.has(meter) and event.at == spread
      })
      and not any event in events {
        event.action is :plow and event.span.has(meter) and spread < event.at <= at
      }
  }
}
