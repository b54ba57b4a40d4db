// Keeps a county's plan and reports, and works out its standing at any moment.
part county_terms, rules/routes, proofs/county

import json { Json }
import ./conditions { LaneStanding, RoadStanding, Setting }
import ./escalation { OverdueLane, has_waited_over, overdue_lanes }
import ./periods { Timeline, covers }
import ./plan { Network, Plan, PlanError, Road, Route, is_consistent }
import ./reports { Inspection, Refusal, Report, Snowfall, Temperature }
import ./road_log { Assessment, RoadLog }
import ./roster { Roster }
import ./salt { Reading, SaltWear }
import ./snow { Accumulation, Fall }
import ./storms {
  RouteRecord, StormStanding, find_storms, keeps_its_end, shows_snow_falling, shows_storms,
}
import ./weather { Weather }

pub type County { ground: Ground, rosters: Map<Text, Roster> }

// All that the waits are worked out from. It leaves out who has each route, so that a handover
// can't change them.
type Ground { network: Network, zones: Map<Text, Weather>, roads: Map<Text, RoadLog> }
  // Each of the plan's roads has its own log, and there are no others.
  claim every name, log in @roads { @network.roads.get(name) == log.road }
  claim every name, _ in @network.roads { @roads.has(name) }

pub fn County.new(plan: Plan) -> County fails PlanError {
  claim succeeds == is_consistent(plan)

  // It starts with the plan, and with no snow, passes, drifts, inspections, withdrawals or
  // handovers.
  claim if succeeds { identical(result.ground.network, Network.new(plan)) }
  claim if succeeds {
    every _, weather in result.ground.zones { weather.noted_falls().is_empty() }
  }

  claim if succeeds {
    every road in plan.roads {
      result.ground.roads.get(road.name) is some(log) and log.road == road and log.is_empty()
    }
  }

  claim if succeeds {
    every _, roster in result.rosters { roster.is_empty() }
  }

  // It has a place for just the plan's zones and routes.
  claim if succeeds {
    every name: Text {
      result.ground.zones.has(name) == (any zone in plan.zones { zone == name })
        and result.rosters.has(name) == any route in plan.routes { route.name == name }
    }
  }

  network = Network.new(plan)
  zones = Map<Text, Weather>.of(plan.zones, zone => (zone, Weather.new()))
  roads = Map<Text, RoadLog>.of(plan.roads, road => (road.name, RoadLog.new(road)))
  rosters = Map<Text, Roster>.of(plan.routes, route => (route.name, Roster.new()))
  County { ground: Ground { network, zones, roads }, rosters }
}

pub fn County.record(edit self, report: Report) fails Refusal {
  // A report is accepted just if it fits, and is then noted in its own place and no other.
  claim succeeds == (old self).accepts(report)
  claim if succeeds { @ground.has_gained(old @ground, report) }
  claim if succeeds { rosters_have_gained(old @rosters, @rosters, report) }

  // A report that's refused changes nothing.
  claim if fails { identical(self, old self) }

  // A handover changes nothing but who has the route.
  claim if report is :handover(_) { identical(@ground, old @ground) }

  match report {
    :snowfall(snowfall) => {
      edit zone = @ground.zones.get(snowfall.zone) else fail Refusal.unknown_zone(snowfall.zone)
      zone.add_fall(Fall { from: snowfall.from, to: snowfall.to, amount: snowfall.mm })
    }
    :temperature(reading) => {
      edit zone = @ground.zones.get(reading.zone) else fail Refusal.unknown_zone(reading.zone)
      zone.add_reading(Reading { at: reading.at, celsius: reading.celsius })
    }
    :pass(pass) => {
      edit road = @ground.roads.get(pass.road) else fail Refusal.unknown_road(pass.road)
      road.add_pass(pass)
    }
    :drift(drift) => {
      edit road = @ground.roads.get(drift.road) else fail Refusal.unknown_road(drift.road)
      road.add_drift(drift)
    }
    :inspection(inspection) => {
      edit road = @ground.roads.get(inspection.road) else fail Refusal.unknown_road(inspection.road)
      road.add_inspection(inspection)
    }
    :withdrawal(inspection) => {
      edit road = @ground.roads.get(inspection.road) else fail Refusal.unknown_road(inspection.road)
      road.withdraw(inspection)
    }
    :handover(handover) => {
      edit roster = @rosters.get(handover.route) else fail Refusal.unknown_route(handover.route)
      roster.hand_to(handover.truck, handover.at)
    }
  }
}

// Returns each withdrawal that matches none of the inspections so far, just as it was recorded.
pub fn County.unmatched_withdrawals(self) -> List<Inspection> {
  claim every each: Inspection {
    result.has(each) == any _, log in @ground.roads { log.has_unmatched(each) }
  }

  @ground.roads.map((_, log) => log.unmatched_withdrawals()).flat_map(each => each)
}

pub data RouteStanding { name: Text, truck: Text?, storms: List<StormStanding> }

// Time after `reported_until` counts as dry, though nobody has said that it was.
pub data ZoneStanding { name: Text, reported_until: Moment? }

pub data Standing {
  at: Moment,
  overdue: List<OverdueLane>,             // The one that was due first comes first.
  needing_supervisor: List<OverdueLane>,  // These are in `overdue` too.
  routes: List<RouteStanding>,
  zones: List<ZoneStanding> = [],  // The default is for JSON that was written without them.
  roads: List<RoadStanding>,
}

pub Standing is Json

// Nothing that happened after `now` counts, so this can also say how things stood in the past.
pub fn County.standing(self, now: Moment) -> Standing {
  // Every road stands as its own reports, class and weather say.
  claim result.at == now and result.roads.size == @ground.roads.size
  claim every i, entry in @ground.roads.entry_list() {
    @ground.setting_for(entry.value.road, now) is some(setting)
      and entry.value.stands_as(result.roads[i], setting)
  }

  claim @ground.lists_just_the_overdue(result.overdue, result.roads, now)

  // A route has the storms of its own zones, and is first clear when all its roads first were.
  claim @ground.judges_every_route(result.routes, now)

  // Each route is shown with the truck that it was last handed to.
  claim @shows_every_truck(result.routes, now)

  // Each of the plan's zones is shown with how far its snowfall has been reported.
  claim @ground.shows_every_zone(result.zones, now)

  // The waits depend on the ground alone.
  claim result.roads == @ground.assess_roads(now).map(road => road.standing)
  claim result.overdue == @ground.list_overdue(result.roads, now)
  claim result.needing_supervisor == result.overdue.filter(lane => lane.needs_supervisor)

  assessments = @ground.assess_roads(now)
  roads = assessments.map(road => road.standing)
  overdue = @ground.list_overdue(roads, now)
  needing_supervisor = overdue.filter(lane => lane.needs_supervisor)
  routes = @judge_routes(assessments, now)
  Standing { at: now, overdue, needing_supervisor, routes, zones: @ground.list_zones(now), roads }
}

fn Ground.list_zones(self, now: Moment) -> List<ZoneStanding> {
  claim @shows_every_zone(result, now)

  @network.zones.map(name => {
    weather = @zones.get(name) else panic("County.new made a place for each zone")
    ZoneStanding { name, reported_until: weather.reported_until(now) }
  })
}

fn County.judge_routes(self, assessments: [Assessment], now: Moment) -> List<RouteStanding> {
  proved require @ground.assesses_every_road(assessments, now)
  claim @ground.judges_every_route(result, now)
  claim @shows_every_truck(result, now)

  by_route = @ground.group_by_route(assessments)
  @ground.network.routes.map((name, route) => {
    roster = @rosters.get(name) else panic("County.new made a roster for each route")
    roads = by_route.get(name) else []
    proof gathers_the_waits(@ground, assessments, roads, route, now)
    storms = @ground.judge_storms(route, roads, now)
    RouteStanding { name, truck: roster.truck_at(now), storms }
  })
}

fn Ground.group_by_route(self, roads: [Assessment]) -> Map<Text, List<Assessment>> {
  claim every route: Text { @has_just_the_route(result.get(route) else [], roads, route) }

  var by_route = Map<Text, List<Assessment>>()
  for done, road in roads {
    invariant every route: Text {
      @has_just_the_route(by_route.get(route) else [], roads[..done], route)
    }

    by_route.get_or_insert(@network.road_named(road.standing.name).route, []).push(road)
  }

  by_route
}

fn Ground.list_overdue(self, standings: [RoadStanding], now: Moment) -> List<OverdueLane> {
  claim @lists_just_the_overdue(result, standings, now)
  claim every i in 1..result.size { result[i - 1].due_at <= result[i].due_at }

  var overdue = List<OverdueLane>()
  for done, standing in standings {
    invariant @lists_just_the_overdue(overdue, standings[..done], now)

    road = @network.road_named(standing.name)
    overdue.append(overdue_lanes(road, @network.class_of(road), standing.lanes, now))
  }

  overdue.sorted_by(lane => lane.due_at)
}

fn Ground.judge_storms(
  self,
  route: Route,
  roads: [Assessment],
  now: Moment,
) -> List<StormStanding> {
  proved require @has_route_waits(route, roads, now) and @has_route_zones(route, roads)
  claim @has_its_storms(route, result, now)
  claim every storm in result {
    @has_right_times(route, storm, now) and storm.has_right_verdict(now)
  }

  record = RouteRecord {
    target: route.after_storm_minutes * 1m,
    storm_gap: @network.storm_gap,
    waits: Timeline.new(roads.flat_map(road => road.waits)),
    now,
  }

  prove every at: Moment {
    covers(record.waits.periods, at) == any road in roads { covers(road.waits, at) }
  }

  falls = @falls_in(@zones_of(roads))
  prove @has_route_falls(route, falls)
  find_storms(falls, record.longest_lull(), now).map(storm => record.judge(storm))
}

fn Ground.zones_of(self, roads: [Assessment]) -> List<Text> {
  claim every zone: Text { result.has(zone) == @has_a_road_in(roads, zone) }

  Set<Text>.of(roads.map(road => @network.road_named(road.standing.name).zone)).keys()
}

fn Ground.falls_in(self, zone_names: [Text]) -> List<Fall> {
  claim every fall: Fall {
    result.has(fall) == any zone in zone_names { @fell_in(zone, fall) }
  }

  zone_names.flat_map(name => {
    weather = @zones.get(name) else panic("Network.new checked each road's zone")
    weather.falls()
  })
}

// What a zone's weather does to its roads.
data Effects { snow: Accumulation, salt: SaltWear }

fn Ground.effects_in(self, zone: Str, now: Moment) -> Effects? {
  claim (result is not none) == @zones.has(zone)
  claim if result is some(effects) and @zones.get(zone) is some(weather) {
    effects.snow.falls() == weather.noted_falls()
  }

  weather = try @zones.get(zone)
  salt = SaltWear.new(@network.salt_lifetimes, weather.readings_until(now))
  Effects { snow: weather.snow(), salt }
}

fn Ground.assess_roads(self, now: Moment) -> List<Assessment> {
  claim @assesses_every_road(result, now)

  var effects_by_zone = Map<Text, Effects>()
  for name, _ in @zones {
    invariant every zone, effects in effects_by_zone { @effects_in(zone, now) == effects }

    effects_by_zone[name] = @effects_in(name, now) else panic("the name came from these zones")
  }

  @roads.map((_, log) => {
    zone = effects_by_zone.get(log.road.zone) else panic("Network.new checked each road's zone")
    class = @network.class_of(log.road)
    log.assess(Setting { class, snow: zone.snow, salt: zone.salt, now })
  })
}
