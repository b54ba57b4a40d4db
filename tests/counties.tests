// Draws small counties: a plan, and twelve hours of reports at odd times and rates.
import random { Rng }
import /src/county { Standing }
import /src/helpers { minute, standing_after }
import /src/plan { Class, LaneNames, Plan, Road, Route, SaltLifetime }
import /src/reports { Drift, Handover, Inspection, Pass, Report, Snowfall, Temperature }
import /src/units { Celsius, Millimeters, Name }

pub data Case { plan: Plan, reports: List<Report>, now: Moment }

pub fn Case.standing(self) -> Standing { standing_after(@reports, @now, @plan) }

pub fn random_case(edit rng: Rng) -> Case {
  plan = random_plan(edit rng)
  var reports = List<Report>()
  for zone in plan.zones { reports.append(random_weather(edit rng, zone)) }
  for road in plan.roads {
    for _ in 0..rng.below(20) { reports.push(random_road_report(edit rng, road)) }
    for _ in 0..rng.below(3) * rng.below(10) {
      reports.push(:inspection(random_inspection(edit rng, plan, road)))
    }

    for _ in 0..rng.below(3) {
      reports.append(inspections_and_withdrawal(edit rng, plan, road))
    }

    for _ in 0..rng.below(3) { reports.append(plowings_and_correction(edit rng, road)) }
  }

  for route in plan.routes {
    for at in distinct_moments(edit rng, 3) {
      reports.push(:handover(Handover { at, route: route.name, truck: "T{rng.below(9)}" }))
    }
  }

  rng.shuffle(edit reports)
  Case { plan, reports, now: random_moment(edit rng) }
}

// Half are within a microsecond of an hour, so that reports often tie, or just fail to.
fn random_moment(edit rng: Rng) -> Moment {
  offset = if rng.below(2) == 0 { rng.below(1h / 1us) } else { [-1, 0, 0, 1][rng.below(4)] }
  minute(60 * rng.below(12)) + offset * 1us
}

pub fn distinct_moments(edit rng: Rng, at_most: Int) -> List<Moment> {
  count = rng.below(at_most + 1)
  Set<Moment>.of(List.filled_by(count, _ => random_moment(edit rng))).keys().sorted()
}

pub fn random_minutes(edit rng: Rng) -> Int {
  if rng.below(2) == 0 { 60 * rng.below(4) } else { rng.below(240) }
}

// It's at one of the salt table's temperatures, or a hundredth of a degree from it.
fn random_celsius(edit rng: Rng) -> Celsius {
  Celsius.units(-450 * rng.below(4) + rng.below(3) - 1)
}

fn random_plan(edit rng: Rng) -> Plan {
  classes = List.filled_by(1 + rng.below(3), i => {
    max_wait_minutes = random_minutes(edit rng)
    Class {
      name: "class {i}",
      plow_at_mm: Millimeters.units(1 + rng.below(2000)),
      max_wait_minutes,
      supervisor_minutes: max_wait_minutes + random_minutes(edit rng),
    }
  })

  var salt_lifetimes = List.filled_by(rng.below(5), i => SaltLifetime {
    at_least_c: Celsius.units(-450 * i),
    minutes: 2 * random_minutes(edit rng),
  })

  rng.shuffle(edit salt_lifetimes)

  var zones: List<Name> = List.filled_by(1 + rng.below(3), i => "zone {i}")
  rng.shuffle(edit zones)

  routes = List.filled_by(1 + rng.below(3), i => Route {
    name: "route {i}",
    after_storm_minutes: random_minutes(edit rng),
  })

  var roads = List.filled_by(1 + rng.below(4), i => Road {
    name: "road {i}",
    class: classes[rng.below(classes.size)].name,
    zone: zones[rng.below(zones.size)],
    route: routes[rng.below(routes.size)].name,
    length_m: 1 + rng.below(5),
    lanes: List.filled_by(1 + rng.below(3), lane => "lane {lane}"),
  })

  rng.shuffle(edit roads)

  Plan {
    classes,
    salt_lifetimes,
    zones,
    routes,
    roads,
    storm_gap_minutes: random_minutes(edit rng),
  }
}

fn random_weather(edit rng: Rng, zone: Str) -> List<Report> {
  var reports = List<Report>()
  edges = distinct_moments(edit rng, 10)
  for i in 1..edges.size {
    if rng.below(3) == 0 { continue }
    mm = Millimeters.units(if rng.below(5) == 0 { 0 } else { rng.below(2500) })
    reports.push(:snowfall(Snowfall { zone, from: edges[i - 1], to: edges[i], mm }))
  }

  for _ in 0..rng.below(10) {
    (at, celsius) = (random_moment(edit rng), random_celsius(edit rng))
    reports.push(:temperature(Temperature { at, zone, celsius }))
  }

  reports
}

// These may name a lane twice.
fn random_lanes(edit rng: Rng, road: Road) -> LaneNames {
  List.filled_by(1 + rng.below(2), _ => road.lanes[rng.below(road.lanes.size)])
}

fn random_ends(edit rng: Rng, road: Road) -> (Int, Int) {
  near = rng.below(road.length_m)
  far = near + 1 + rng.below(road.length_m - near)
  if rng.below(2) == 0 { (near, far) } else { (far, near) }
}

pub fn plowing_depth(plan: Plan, road: Road) -> Millimeters {
  plan.classes.first_where(class => class.name == road.class)?.plow_at_mm
    else panic("it's in the plan")
}

// Half find the plowing depth, or a hundredth of a millimeter less.
pub fn random_inspection(edit rng: Rng, plan: Plan, road: Road) -> Inspection {
  (at, lanes) = (random_moment(edit rng), random_lanes(edit rng, road))
  (from_m, to_m) = if rng.below(2) == 0 { (0, road.length_m) } else { random_ends(edit rng, road) }
  limit = plowing_depth(plan, road).units
  mm = Millimeters.units(
    if rng.below(2) == 0 { limit - rng.below(2) } else { rng.below(2 * limit) }
  )
  Inspection { at, road: road.name, lanes, from_m, to_m, mm }
}

// Names the same lanes in another order, and perhaps twice.
fn relisted(edit rng: Rng, names: LaneNames) -> LaneNames {
  var lanes = names + names.filter(_ => rng.below(2) == 0)
  rng.shuffle(edit lanes)
  lanes
}

// Says the same in another way, so it always matches.
pub fn matching_inspection(edit rng: Rng, found: Inspection) -> Inspection {
  lanes = relisted(edit rng, found.lanes)
  (from_m, to_m) = if rng.below(2) == 0 {
    (found.from_m, found.to_m)
  } else {
    (found.to_m, found.from_m)
  }

  Inspection { ..found, lanes, from_m, to_m }
}

// Draws one part of an inspection again, so it may or may not still match.
fn similar_inspection(edit rng: Rng, found: Inspection, road: Road) -> Inspection {
  (from_m, to_m) = random_ends(edit rng, road)
  match rng.below(4) {
    0 => Inspection { ..found, at: found.at + rng.below(2) * 1us }
    1 => Inspection { ..found, lanes: random_lanes(edit rng, road) }
    2 => Inspection { ..found, from_m, to_m }
    else => Inspection { ..found, mm: Millimeters.units(found.mm.units + rng.below(2)) }
  }
}

// Two inspections that are much alike, and a withdrawal that may match either, both or neither.
fn inspections_and_withdrawal(edit rng: Rng, plan: Plan, road: Road) -> List<Report> {
  first = random_inspection(edit rng, plan, road)
  (second, withdrawn) =
    (similar_inspection(edit rng, first, road), similar_inspection(edit rng, first, road))
  [:inspection(first), :inspection(second), :withdrawal(matching_inspection(edit rng, withdrawn))]
}

pub fn random_plowing(edit rng: Rng, road: Road) -> Pass {
  (at, lanes) = (random_moment(edit rng), random_lanes(edit rng, road))
  (from_m, to_m) = random_ends(edit rng, road)
  salt = rng.below(2) == 0
  Pass { at, truck: "T0", road: road.name, lanes, from_m, to_m, blade: :down, salt }
}

// Draws one part of a pass again, so it may or may not still match.
pub fn similar_pass(edit rng: Rng, pass: Pass, road: Road) -> Pass {
  (from_m, to_m) = random_ends(edit rng, road)
  match rng.below(6) {
    0 => Pass { ..pass, at: pass.at + rng.below(2) * 1us }
    1 => Pass { ..pass, truck: "T{rng.below(2)}" }
    2 => Pass { ..pass, lanes: random_lanes(edit rng, road) }
    3 => Pass { ..pass, from_m, to_m }
    4 => Pass { ..pass, from_m: pass.to_m, to_m: pass.from_m }
    else => matching_pass(edit rng, pass)
  }
}

// Reports the same pass again, with or without salt, so it always matches.
pub fn matching_pass(edit rng: Rng, pass: Pass) -> Pass {
  Pass { ..pass, lanes: relisted(edit rng, pass.lanes), salt: rng.below(2) == 0 }
}

// Two plowings that are much alike, and a blade-up report that may match either, both or neither.
fn plowings_and_correction(edit rng: Rng, road: Road) -> List<Report> {
  first = random_plowing(edit rng, road)
  (second, raised) = (similar_pass(edit rng, first, road), similar_pass(edit rng, first, road))
  [:pass(first), :pass(second), :pass(Pass { ..matching_pass(edit rng, raised), blade: :up })]
}

pub fn random_road_report(edit rng: Rng, road: Road) -> Report {
  (at, some_lanes) = (random_moment(edit rng), random_lanes(edit rng, road))
  (from_m, to_m) = random_ends(edit rng, road)

  if rng.below(5) == 0 {
    drift = Drift { at, road: road.name, lanes: if rng.below(2) == 0 { some_lanes } else { none } }
    return :drift(match rng.below(4) {
      0 => drift
      1 => Drift { ..drift, from_m: min(from_m, to_m) }
      2 => Drift { ..drift, to_m: max(from_m, to_m) }
      else => Drift { ..drift, from_m, to_m }
    })
  }

  whole = Pass {
    at,
    truck: "T{rng.below(9)}",
    road: road.name,
    lanes: road.lanes,
    from_m: 0,
    to_m: road.length_m,
    blade: if rng.below(4) == 0 { :up } else { :down },
    salt: rng.below(2) == 0,
  }

  :pass(if rng.below(3) == 0 { whole } else { Pass { ..whole, lanes: some_lanes, from_m, to_m } })
}
