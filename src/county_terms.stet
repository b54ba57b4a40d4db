// The terms that County's claims are written in.
part of county

spec fn County.accepts(self, report: Report) -> Bool {
  match report {
    :snowfall(snowfall) =>
      @ground.zones.get(snowfall.zone) is some(zone) and zone.has_room_for(fall_of(snowfall))
    :temperature(reading) => @ground.zones.has(reading.zone)
    :pass(pass) => @ground.roads.get(pass.road) is some(log) and log.fits_pass(pass)
    :drift(drift) => @ground.roads.get(drift.road) is some(log) and log.fits_drift(drift)
    :inspection(inspection) | :withdrawal(inspection) =>
      @ground.roads.get(inspection.road) is some(log) and log.fits_inspection(inspection)
    :handover(handover) => @rosters.get(handover.route) is some(roster)
      and roster.has_room_for(handover.truck, handover.at)
  }
}

spec fn fall_of(snowfall: Snowfall) -> Fall {
  Fall { from: snowfall.from, to: snowfall.to, amount: snowfall.mm }
}

// Whether this is the ground that it `was`, with just this report added.
spec fn Ground.has_gained(self, was: Ground, report: Report) -> Bool {
  identical(@network, was.network)
    and (every name, _ in @zones { was.zones.has(name) })
    and (every name, before in was.zones {
      @zones.get(name) is some(after) and zone_has_gained(name, before, after, report)
    })
    and every name, before in was.roads {
      @roads.get(name) is some(after) and road_has_gained(name, before, after, report)
    }
}

spec fn zone_has_gained(name: Str, before: Weather, after: Weather, report: Report) -> Bool {
  match report {
    :snowfall(snowfall) if snowfall.zone == name => after.has_gained_fall(before, fall_of(snowfall))
    :temperature(Temperature { at, zone, celsius }) if zone == name =>
      after.has_gained_reading(before, Reading { at, celsius })
    else => identical(after, before)
  }
}

spec fn road_has_gained(name: Str, before: RoadLog, after: RoadLog, report: Report) -> Bool {
  match report {
    :pass(pass) if pass.road == name => after.has_gained_pass(before, pass)
    :drift(drift) if drift.road == name => after.has_gained_drift(before, drift)
    :inspection(inspection) if inspection.road == name =>
      after.has_gained_inspection(before, inspection)
    :withdrawal(inspection) if inspection.road == name =>
      after.has_gained_withdrawal(before, inspection)
    else => identical(after, before)
  }
}

spec fn rosters_have_gained(
  was: Map<Text, Roster>,
  rosters: Map<Text, Roster>,
  report: Report,
) -> Bool {
  rosters.size == was.size and every name, before in was {
    rosters.get(name) is some(after) and match report {
      :handover(handover) if handover.route == name =>
        after.has_gained(before, handover.truck, handover.at)
      else => identical(after, before)
    }
  }
}

spec fn County.shows_every_truck(self, routes: [RouteStanding], now: Moment) -> Bool {
  every route in routes {
    @rosters.get(route.name) is some(roster) and roster.is_latest(route.truck, now)
  }
}

spec fn Ground.shows_every_zone(self, zones: [ZoneStanding], now: Moment) -> Bool {
  opaque

  zones.size == @network.zones.size and every i, name in @network.zones {
    zones[i].name == name
      and @zones.get(name) is some(weather)
      and weather.is_reported_until(zones[i].reported_until, now)
  }
}

// A road's own class, and its own zone's weather.
spec fn Ground.setting_for(self, road: Road, now: Moment) -> Setting? {
  class = try @network.classes.get(road.class)
  effects = try @effects_in(road.zone, now)
  Setting { class, snow: effects.snow, salt: effects.salt, now }
}

spec fn Ground.assesses_every_road(self, assessments: [Assessment], now: Moment) -> Bool {
  assessments.size == @roads.size and every i, entry in @roads.entry_list() {
    @setting_for(entry.value.road, now) is some(setting)
      and entry.value.stands_as(assessments[i].standing, setting)
      and entry.value.has_waited(assessments[i].waits, setting)
  }
}

spec fn Ground.lists_just_the_overdue(
  self,
  list: [OverdueLane],
  roads: [RoadStanding],
  now: Moment,
) -> Bool {
  has_them_all = every road in roads {
    every lane in road.lanes {
      if @is_overdue(road.name, lane, now) {
        any listed in list { @is_entry_for(listed, road.name, lane, now) }
      }
    }
  }

  has_no_others = every listed in list {
    any road in roads {
      any lane in road.lanes {
        @is_overdue(road.name, lane, now) and @is_entry_for(listed, road.name, lane, now)
      }
    }
  }

  count = roads.sum(road => road.lanes.count(lane => @is_overdue(road.name, lane, now)))
  has_them_all and has_no_others and list.size == count
}

spec fn Ground.is_overdue(self, road_name: Str, lane: LaneStanding, now: Moment) -> Bool {
  @network.roads.get(road_name) is some(road)
    and @network.classes.get(road.class) is some(class)
    and has_waited_over(lane, class.max_wait_minutes, now)
}

spec fn Ground.is_entry_for(
  self,
  listed: OverdueLane,
  road_name: Str,
  lane: LaneStanding,
  now: Moment,
) -> Bool {
  @network.roads.get(road_name) is some(road)
    and @network.classes.get(road.class) is some(class)
    and listed.describes(road, class, lane, now)
}

// Whether every road on a route was clear at this moment.
spec fn Ground.was_clear(self, route: Route, at: Moment, now: Moment) -> Bool {
  opaque

  every _, log in @roads {
    if log.road.route == route.name {
      @setting_for(log.road, now) is some(setting) and log.was_clear(setting, at)
    }
  }
}

// Whether a route is due by its own target, and first clear when all its roads first were.
spec fn Ground.has_right_times(self, route: Route, storm: StormStanding, now: Moment) -> Bool {
  opaque

  ended_at = storm.ended_at else return storm.due_at is none and storm.first_clear_at is none
  was_clear_then = if storm.first_clear_at is some(first) {
    ended_at <= first <= now and @was_clear(route, first, now)
  } else {
    true
  }

  is_the_first = every at: Moment {
    if ended_at <= at <= now and @was_clear(route, at, now) {
      storm.first_clear_at is some(first) and first <= at
    }
  }

  storm.due_at == ended_at + route.after_storm_minutes * 1m and was_clear_then and is_the_first
}

// Whether these are just the snowfalls in the zones that a route's roads are in.
spec fn Ground.has_route_falls(self, route: Route, falls: [Fall]) -> Bool {
  opaque

  every fall: Fall {
    falls.has(fall) == any zone: Text { @runs_through(route, zone) and @fell_in(zone, fall) }
  }
}

spec fn Ground.fell_in(self, zone: Str, fall: Fall) -> Bool {
  opaque

  @zones.get(zone) is some(weather) and weather.noted_falls().has(fall)
}

// Whether these are just the storms that a route's snowfalls make, when joined across each lull
// that's no longer than the plan's gap, and no longer than the route's target.
spec fn Ground.has_its_storms(self, route: Route, shown: [StormStanding], now: Moment) -> Bool {
  opaque

  longest_lull = min(@network.storm_gap, route.after_storm_minutes * 1m)
  any falls: List<Fall> {
    @has_route_falls(route, falls) and shows_storms(shown, falls, longest_lull, now)
  }
}

spec fn Ground.has_a_road_in(self, roads: [Assessment], zone: Str) -> Bool {
  opaque

  any road in roads {
    @network.roads.get(road.standing.name) is some(each) and each.zone == zone
  }
}

spec fn Ground.runs_through(self, route: Route, zone: Str) -> Bool {
  opaque

  any _, log in @roads { log.road.route == route.name and log.road.zone == zone }
}

spec fn Ground.has_route_zones(self, route: Route, roads: [Assessment]) -> Bool {
  every zone: Text { @has_a_road_in(roads, zone) == @runs_through(route, zone) }
}

spec fn Ground.judges_every_route(self, routes: [RouteStanding], now: Moment) -> Bool {
  routes.size == @network.routes.size and every i, entry in @network.routes.entry_list() {
    routes[i].name == entry.key
      and @has_its_storms(entry.value, routes[i].storms, now)
      and every storm in routes[i].storms {
        @has_right_times(entry.value, storm, now) and storm.has_right_verdict(now)
      }
  }
}

spec fn Ground.has_route_waits(self, route: Route, roads: [Assessment], now: Moment) -> Bool {
  every at: Moment {
    if at <= now {
      @was_clear(route, at, now) == not any road in roads { covers(road.waits, at) }
    }
  }
}

spec fn Ground.is_on(self, route: Str, assessment: Assessment) -> Bool {
  @network.roads.get(assessment.standing.name) is some(road) and road.route == route
}

spec fn Ground.has_just_the_route(
  self,
  group: [Assessment],
  all: [Assessment],
  route: Str,
) -> Bool {
  identical(group, all.filter(road => @is_on(route, road)))
}
