// What an inspection must do, and must never do, in a dispatcher's terms.
part of road_log

// Whatever was found earlier, a meter needs a pass just if it has a drift, or the depth that's
// shown for it reaches the plowing depth.
pub proof fn the_depth_shown_decides(events: [Event], setting: Setting, meter: Int, at: Moment) {
  spec surface = surface_from(events, setting.class, meter, at)
  spec depth = setting.depth_since(surface.plowed_at, surface.last_finding, at)
  claim needs_pass(setting, surface, at)
    == (depth >= snow.depth_of(setting.class.plow_at_mm) or surface.drifted_at is not none)

  prove if surface.last_finding is some(last) and last.mm >= setting.class.plow_at_mm {
    surface.found_deep_at is some(first) and first <= last.at <= at
  } else {
    surface.found_deep_at is none and surface.last_shallow == surface.last_finding
  }

  if surface.last_finding is some(found) { snow.none_before_the_start(setting.snow, at, found.at) }
}

// Whether an event has this inspection's moment, stretch and depth.
spec fn is_finding_of(found: Inspection, event: Event) -> Bool {
  event.at == found.at
    and event.span.from_m == min(found.from_m, found.to_m)
    and event.span.to_m == max(found.from_m, found.to_m)
    and event.action == :inspect(found.mm)
}

// An inspection adds its finding to just its own lanes, unless it has been withdrawn.
pub proof fn an_inspection_is_noted(was: RoadLog, log: RoadLog, found: Inspection, lane: Int) {
  require log.has_gained_inspection(was, found), 0 <= lane < log.road.lanes.size

  spec counts = found.lanes.has(was.road.lanes[lane]) and not was.has_withdrawn(found)
  claim every event: Event {
    log.events_on(lane).has(event)
      == (was.events_on(lane).has(event) or (counts and is_finding_of(found, event)))
  }
}

// An inspection changes nothing outside its own lanes and stretch, or before its own time. Even
// there, it doesn't change the last plowing or the salt.
pub proof fn an_inspection_keeps_to_itself(
  was: RoadLog,
  log: RoadLog,
  found: Inspection,
  class: Class,
  lane: Int,
  meter: Int,
  at: Moment,
) {
  require log.has_gained_inspection(was, found), 0 <= lane < log.road.lanes.size

  spec before = surface_from(was.events_on(lane), class, meter, at)
  spec after = surface_from(log.events_on(lane), class, meter, at)
  spec is_covered =
    found.lanes.has(was.road.lanes[lane]) and (found.from_m <= meter) != (found.to_m <= meter)
  claim if not is_covered or at < found.at { after == before } by {
    history.same_but_for_salt(log.events_on(lane), was.events_on(lane), class, meter, at)
  }

  claim after.plowed_at == before.plowed_at and after.salted_at == before.salted_at

  history.with_findings(was.events_on(lane), log.events_on(lane), class, meter, at)
}

// However late it's reported, and whatever else was, a deep finding never ends or restarts a wait:
// a meter that would have been waiting since some moment still has been.
pub proof fn a_deep_finding_puts_off_no_wait(
  was: RoadLog,
  log: RoadLog,
  found: Inspection,
  setting: Setting,
  lane: Int,
  meter: Int,
  since: Moment,
) {
  require log.has_gained_inspection(was, found), 0 <= lane < log.road.lanes.size
  require found.mm >= setting.class.plow_at_mm

  spec before = surface_from(was.events_on(lane), setting.class, meter, setting.now)
  spec after = surface_from(log.events_on(lane), setting.class, meter, setting.now)
  claim if needs_pass(setting, before, since) { needs_pass(setting, after, since) }
  claim if before.drifted_at is not none { after.drifted_at is not none }

  history.with_deep_findings(
    was.events_on(lane),
    log.events_on(lane),
    setting.class,
    meter,
    setting.now,
  )
  if before.last_shallow is some(shallow) and since <= shallow.at {
    snow.none_before_the_start(setting.snow, shallow.at, since)
  }
}

// At its own moment, the deepest finding on a meter is its depth. If that's shallow, only a drift
// from the same moment leaves it waiting.
pub proof fn a_finding_is_believed(
  events: [Event],
  found: Event,
  mm: Millimeters,
  setting: Setting,
  meter: Int,
) {
  require events.has(found), found.action == :inspect(mm), found.span.has(meter)
  require not any event in events {
    event.at == found.at and event.span.has(meter) and event.action is :inspect(more) and more > mm
  }

  spec surface = surface_from(events, setting.class, meter, found.at)
  spec has_drifted = any event in events {
    event.at == found.at and event.span.has(meter) and event.action is :drift
  }

  claim setting.depth_since(surface.plowed_at, surface.last_finding, found.at) == snow.depth_of(mm)
  claim needs_pass(setting, surface, found.at) == (mm >= setting.class.plow_at_mm or has_drifted)

  prove surface.last_finding is some(last) and last.at == found.at and last.mm == mm
  the_depth_shown_decides(events, setting, meter, found.at)
}
