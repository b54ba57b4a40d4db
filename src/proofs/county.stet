// Why a route has just the waits and zones of its own roads, why snow that begins after a target
// was due leaves that storm on its record, and why it's snowing just while snow falls.
part of county

proof fn gathers_the_waits(
  ground: Ground,
  all: [Assessment],
  group: [Assessment],
  route: Route,
  now: Moment,
) {
  require ground.assesses_every_road(all, now), ground.has_just_the_route(group, all, route.name)
  claim ground.has_route_waits(route, group, now)
  claim ground.has_route_zones(route, group)

  prove every i, entry in ground.roads.entry_list() {
    ground.is_on(route.name, all[i]) == (entry.value.road.route == route.name)
  }

  prove every at: Moment {
    (any road in group { covers(road.waits, at) })
      == any road in all { ground.is_on(route.name, road) and covers(road.waits, at) }
  }
}

spec fn Ground.has_every_setting(self, now: Moment) -> Bool {
  every _, log in @roads { @setting_for(log.road, now) is not none }
}

proof fn keeps_every_record(
  was: Ground,
  ground: Ground,
  snowfall: Snowfall,
  before: Standing,
  after: Standing,
  storm: StormStanding,
) {
  spec now = before.at
  spec later = after.at

  require ground.has_gained(was, :snowfall(snowfall)), was.has_every_setting(now)
  require storm.due_at is some(due) and due < snowfall.from and (now == later or due < now <= later)
  require was.judges_every_route(before.routes, now), ground.judges_every_route(after.routes, later)

  claim every i, route in before.routes {
    if any shown in route.storms { shown == storm } {
      after.routes.get(i) is some(same) and stays_on_record(storm, same.storms)
    }
  } by {
    planned = was.network.routes.entry_list()[i].value
    record = after.routes[i].storms
    keeps_the_storm(was, ground, snowfall, planned, route.storms, record, storm, now, later)
  }
}

proof fn keeps_the_storm(
  was: Ground,
  ground: Ground,
  snowfall: Snowfall,
  route: Route,
  before: [StormStanding],
  after: [StormStanding],
  storm: StormStanding,
  now: Moment,
  later: Moment,
) {
  require ground.has_gained(was, :snowfall(snowfall)), was.has_every_setting(now)
  require storm.due_at is some(due) and due < snowfall.from and (now == later or due < now <= later)
  require was.has_its_storms(route, before, now), ground.has_its_storms(route, after, later)
  require any shown in before { shown == storm }
  require was.has_right_times(route, storm, now), storm.has_right_verdict(now)
  require every kept in after {
    ground.has_right_times(route, kept, later) and kept.has_right_verdict(later)
  }

  claim stays_on_record(storm, after)

  // A storm still ends at the same moment, so it's due at the same one too.
  if storm.ended_at is some(end) {
    longest_lull = min(was.network.storm_gap, route.after_storm_minutes * 1m)
    prove every old_falls: List<Fall> {
      every falls: List<Fall> {
        if was.has_route_falls(route, old_falls)
            and ground.has_route_falls(route, falls)
            and shows_storms(before, old_falls, longest_lull, now)
            and shows_storms(after, falls, longest_lull, later) {
          any kept in after { kept.ended_at == end }
        }
      }
    } by {
      gains_one_fall(was, ground, snowfall, route, old_falls, falls)
      keeps_its_end(before, after, old_falls, falls, longest_lull, end, now, later)
    }
  }

  // If the route wasn't clear by then, it still wasn't.
  prove every at: Moment {
    if at < snowfall.from and ground.was_clear(route, at, later) { was.was_clear(route, at, now) }
  } by {
    later_snow_clears_nothing(was, ground, snowfall, route, at, now, later)
  }
}

proof fn gains_one_fall(
  was: Ground,
  ground: Ground,
  snowfall: Snowfall,
  route: Route,
  old_falls: [Fall],
  falls: [Fall],
) {
  require ground.has_gained(was, :snowfall(snowfall))
  require was.has_route_falls(route, old_falls), ground.has_route_falls(route, falls)
  claim every fall: Fall {
    fall == fall_of(snowfall) or falls.has(fall) == old_falls.has(fall)
  }

  prove every fall: Fall {
    every zone: Text {
      fall == fall_of(snowfall) or ground.fell_in(zone, fall) == was.fell_in(zone, fall)
    }
  }
}

proof fn later_snow_clears_nothing(
  was: Ground,
  ground: Ground,
  snowfall: Snowfall,
  route: Route,
  at: Moment,
  now: Moment,
  later: Moment,
) {
  require ground.has_gained(was, :snowfall(snowfall)), at < snowfall.from
  require was.has_every_setting(now), ground.was_clear(route, at, later)
  claim was.was_clear(route, at, now)

  prove every name, log in was.roads {
    if log.road.route == route.name {
      was.setting_for(log.road, now) is some(setting) and log.was_clear(setting, at)
    }
  } by {
    prove ground.roads.get(name) is some(same) and identical(same, log)
    if was.setting_for(log.road, now) is some(a)
        and ground.setting_for(log.road, later) is some(b) {
      road_log.later_snow_keeps_the_past(log, a, b, at)
    }
  }
}

proof fn every_route_snows_as_shown(ground: Ground, routes: [RouteStanding], now: Moment) {
  require ground.judges_every_route(routes, now)
  claim every i, entry in ground.network.routes.entry_list() {
    (any storm in routes[i].storms { storm.verdict is :snowing })
      == ground.has_snow_falling(entry.value, now)
  } by {
    snows_as_shown(ground, entry.value, routes[i].storms, now)
  }
}

proof fn snows_as_shown(ground: Ground, route: Route, shown: [StormStanding], now: Moment) {
  require ground.has_its_storms(route, shown, now)
  require every storm in shown {
    ground.has_right_times(route, storm, now) and storm.has_right_verdict(now)
  }

  claim (any storm in shown { storm.verdict is :snowing }) == ground.has_snow_falling(route, now)

  longest_lull = min(ground.network.storm_gap, route.after_storm_minutes * 1m)
  prove every falls: List<Fall> {
    if ground.has_route_falls(route, falls) and shows_storms(shown, falls, longest_lull, now) {
      (any storm in shown { storm.ended_at is none }) == ground.has_snow_falling(route, now)
    }
  } by {
    shows_snow_falling(shown, falls, longest_lull, now)
  }
}
