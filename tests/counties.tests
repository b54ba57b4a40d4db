// Draws small counties: a plan, and twelve hours of reports at odd times and rates.
import random { Rng }
import /src/conditions { LaneStanding, StretchStanding }
import /src/county { Standing }
import /src/helpers { minute, standing_after }
import /src/plan { Class, LaneNames, Plan, Road, Route, SaltLifetime }
import /src/reports { Drift, Handover, Inspection, Pass, Report, Snowfall, Temperature }
import /src/units { Celsius, Millimeters, Name }

pub data Case { plan: Plan, reports: List<Report>, now: Moment }

pub fn Case.standing(self) -> Standing { standing_after(@reports, @now, @plan) }

pub fn random_case(edit rng: Rng) -> Case {
  plan = random_plan(edit rng)
  var reports = List<Report>()
  for zone in plan.zones { reports.append(random_weather(edit rng, zone)) }
  for road in plan.roads {
    for _ in 0..rng.below(20) { reports.push(random_road_report(edit rng, road)) }
    for _ in 0..rng.below(3) * rng.below(10) {
      reports.push(:inspection(random_inspection(edit rng, plan, road)))
    }

    for _ in 0..rng.below(3) { reports.append(random_correction(edit rng, plan, road)) }
    for _ in 0..rng.below(3) { reports.append(random_blade_correction(edit rng, road)) }
  }

  for route in plan.routes {
    for at in distinct_moments(edit rng, 3) {
      reports.push(:handover(Handover { at, route: route.name, truck: "T{rng.below(9)}" }))
    }
  }

  rng.shuffle(edit reports)
  Case { plan, reports, now: random_moment(edit rng) }
}

// Half are within a microsecond of an hour, so that reports often tie, or just fail to.
fn random_moment(edit rng: Rng) -> Moment {
  offset = if rng.below(2) == 0 { rng.below(1h / 1us) } else { [-1, 0, 0, 1][rng.below(4)] }
  minute(60 * rng.below(12)) + offset * 1us
}

fn distinct_moments(edit rng: Rng, at_most: Int) -> List<Moment> {
  count = rng.below(at_most + 1)
  Set<Moment>.of(List.filled_by(count, _ => random_moment(edit rng))).keys().sorted()
}

fn random_minutes(edit rng: Rng) -> Int {
  if rng.below(2) == 0 { 60 * rng.below(4) } else { rng.below(240) }
}

// It's at one of the salt table's temperatures, or a hundredth of a degree from it.
fn random_celsius(edit rng: Rng) -> Celsius {
  Celsius.units(-450 * rng.below(4) + rng.below(3) - 1)
}

fn random_plan(edit rng: Rng) -> Plan {
  classes = List.filled_by(1 + rng.below(3), i => {
    max_wait_minutes = random_minutes(edit rng)
    Class {
      name: "class {i}",
      plow_at_mm: Millimeters.units(1 + rng.below(2000)),
      max_wait_minutes,
      supervisor_minutes: max_wait_minutes + random_minutes(edit rng),
    }
  })

  var salt_lifetimes = List.filled_by(rng.below(5), i => SaltLifetime {
    at_least_c: Celsius.units(-450 * i),
    minutes: 2 * random_minutes(edit rng),
  })

  rng.shuffle(edit salt_lifetimes)

  var zones: List<Name> = List.filled_by(1 + rng.below(3), i => "zone {i}")
  rng.shuffle(edit zones)

  routes = List.filled_by(1 + rng.below(3), i => Route {
    name: "route {i}",
    after_storm_minutes: random_minutes(edit rng),
  })

  var roads = List.filled_by(1 + rng.below(4), i => Road {
    name: "road {i}",
    class: classes[rng.below(classes.size)].name,
    zone: zones[rng.below(zones.size)],
    route: routes[rng.below(routes.size)].name,
    length_m: 1 + rng.below(5),
    lanes: List.filled_by(1 + rng.below(3), lane => "lane {lane}"),
  })

  rng.shuffle(edit roads)

  Plan {
    classes,
    salt_lifetimes,
    zones,
    routes,
    roads,
    storm_gap_minutes: random_minutes(edit rng),
  }
}

fn random_weather(edit rng: Rng, zone: Str) -> List<Report> {
  var reports = List<Report>()
  edges = distinct_moments(edit rng, 10)
  for i in 1..edges.size {
    if rng.below(3) == 0 { continue }
    mm = Millimeters.units(if rng.below(5) == 0 { 0 } else { rng.below(2500) })
    reports.push(:snowfall(Snowfall { zone, from: edges[i - 1], to: edges[i], mm }))
  }

  for _ in 0..rng.below(10) {
    (at, celsius) = (random_moment(edit rng), random_celsius(edit rng))
    reports.push(:temperature(Temperature { at, zone, celsius }))
  }

  reports
}

// These may name a lane twice.
fn random_lanes(edit rng: Rng, road: Road) -> LaneNames {
  List.filled_by(1 + rng.below(2), _ => road.lanes[rng.below(road.lanes.size)])
}

fn random_ends(edit rng: Rng, road: Road) -> (Int, Int) {
  near = rng.below(road.length_m)
  far = near + 1 + rng.below(road.length_m - near)
  if rng.below(2) == 0 { (near, far) } else { (far, near) }
}

fn plowing_depth(plan: Plan, road: Road) -> Millimeters {
  plan.classes.first_where(class => class.name == road.class)?.plow_at_mm
    else panic("it's in the plan")
}

// Half find the plowing depth, or a hundredth of a millimeter less.
fn random_inspection(edit rng: Rng, plan: Plan, road: Road) -> Inspection {
  (at, lanes) = (random_moment(edit rng), random_lanes(edit rng, road))
  (from_m, to_m) = if rng.below(2) == 0 { (0, road.length_m) } else { random_ends(edit rng, road) }
  limit = plowing_depth(plan, road).units
  mm = Millimeters.units(
    if rng.below(2) == 0 { limit - rng.below(2) } else { rng.below(2 * limit) }
  )
  Inspection { at, road: road.name, lanes, from_m, to_m, mm }
}

// Names the same lanes in another order, and perhaps twice.
fn relisted(edit rng: Rng, names: LaneNames) -> LaneNames {
  var lanes = names + names.filter(_ => rng.below(2) == 0)
  rng.shuffle(edit lanes)
  lanes
}

// Says the same in another way.
fn reworded(edit rng: Rng, found: Inspection) -> Inspection {
  lanes = relisted(edit rng, found.lanes)
  (from_m, to_m) = if rng.below(2) == 0 {
    (found.from_m, found.to_m)
  } else {
    (found.to_m, found.from_m)
  }

  Inspection { ..found, lanes, from_m, to_m }
}

// Draws one part of an inspection again, which may leave it the same.
fn retyped(edit rng: Rng, found: Inspection, road: Road) -> Inspection {
  (from_m, to_m) = random_ends(edit rng, road)
  match rng.below(4) {
    0 => Inspection { ..found, at: found.at + rng.below(2) * 1us }
    1 => Inspection { ..found, lanes: random_lanes(edit rng, road) }
    2 => Inspection { ..found, from_m, to_m }
    else => Inspection { ..found, mm: Millimeters.units(found.mm.units + rng.below(2)) }
  }
}

// Two inspections that are much alike, and a withdrawal that may match either, both or neither.
fn random_correction(edit rng: Rng, plan: Plan, road: Road) -> List<Report> {
  first = random_inspection(edit rng, plan, road)
  (second, withdrawn) = (retyped(edit rng, first, road), retyped(edit rng, first, road))
  [:inspection(first), :inspection(second), :withdrawal(reworded(edit rng, withdrawn))]
}

fn random_plowing(edit rng: Rng, road: Road) -> Pass {
  (at, lanes) = (random_moment(edit rng), random_lanes(edit rng, road))
  (from_m, to_m) = random_ends(edit rng, road)
  salt = rng.below(2) == 0
  Pass { at, truck: "T0", road: road.name, lanes, from_m, to_m, blade: :down, salt }
}

// Draws one part of a pass again, which may leave it the same pass.
fn retyped_pass(edit rng: Rng, pass: Pass, road: Road) -> Pass {
  (from_m, to_m) = random_ends(edit rng, road)
  match rng.below(6) {
    0 => Pass { ..pass, at: pass.at + rng.below(2) * 1us }
    1 => Pass { ..pass, truck: "T{rng.below(2)}" }
    2 => Pass { ..pass, lanes: random_lanes(edit rng, road) }
    3 => Pass { ..pass, from_m, to_m }
    4 => Pass { ..pass, from_m: pass.to_m, to_m: pass.from_m }
    else => resent(edit rng, pass)
  }
}

// Reports the same pass again, with or without salt.
fn resent(edit rng: Rng, pass: Pass) -> Pass {
  Pass { ..pass, lanes: relisted(edit rng, pass.lanes), salt: rng.below(2) == 0 }
}

// Two plowings that are much alike, and a blade-up report that may match either, both or neither.
fn random_blade_correction(edit rng: Rng, road: Road) -> List<Report> {
  first = random_plowing(edit rng, road)
  (second, raised) = (retyped_pass(edit rng, first, road), retyped_pass(edit rng, first, road))
  [:pass(first), :pass(second), :pass(Pass { ..resent(edit rng, raised), blade: :up })]
}

fn random_road_report(edit rng: Rng, road: Road) -> Report {
  (at, some_lanes) = (random_moment(edit rng), random_lanes(edit rng, road))
  (from_m, to_m) = random_ends(edit rng, road)

  if rng.below(5) == 0 {
    drift = Drift { at, road: road.name, lanes: if rng.below(2) == 0 { some_lanes } else { none } }
    return :drift(match rng.below(4) {
      0 => drift
      1 => Drift { ..drift, from_m: min(from_m, to_m) }
      2 => Drift { ..drift, to_m: max(from_m, to_m) }
      else => Drift { ..drift, from_m, to_m }
    })
  }

  whole = Pass {
    at,
    truck: "T{rng.below(9)}",
    road: road.name,
    lanes: road.lanes,
    from_m: 0,
    to_m: road.length_m,
    blade: if rng.below(4) == 0 { :up } else { :down },
    salt: rng.below(2) == 0,
  }

  :pass(if rng.below(3) == 0 { whole } else { Pass { ..whole, lanes: some_lanes, from_m, to_m } })
}

test "on any plan, reports that arrive out of order or twice give the same standing" (seed: u64) {
  var rng = random.new(seed)
  case = random_case(edit rng)
  var reports = case.reports + case.reports.filter(_ => rng.below(2) == 0)
  rng.shuffle(edit reports)
  expect Case { ..case, reports }.standing() == case.standing()
}

test "on any plan, handovers change nothing but the trucks" (seed: u64) {
  var rng = random.new(seed)
  case = random_case(edit rng)
  var standing = case.standing()
  for edit route in standing.routes { route.truck = none }
  reports = case.reports.filter(report => report is not :handover(_))
  expect Case { ..case, reports }.standing() == standing
}

test "what happens later doesn't change how things stood" (seed: u64) {
  var rng = random.new(seed)
  case = random_case(edit rng)
  reports = case.reports.filter(report => match report {
    :snowfall(fall) => fall.from <= case.now
    :temperature(reading) => reading.at <= case.now
    :pass(pass) => pass.at <= case.now
    :drift(drift) => drift.at <= case.now
    :inspection(inspection) | :withdrawal(inspection) => inspection.at <= case.now
    :handover(handover) => handover.at <= case.now
  })

  expect Case { ..case, reports }.standing() == case.standing()
}

test "once a storm is over and its route has been clear, nothing later changes that" (seed: u64) {
  var rng = random.new(seed)
  case = random_case(edit rng)
  later = Case { ..case, now: minute(24 * 60) }.standing()
  for i, route in case.standing().routes {
    for j, storm in route.storms {
      if storm.first_clear_at is not none and not storm.may_resume {
        expect later.routes[i].storms[j] == storm
      }
    }
  }
}

fn Case.with_snow_begun_by(self, cutoff: Moment) -> Case {
  reports = @reports.filter(report => not (report is :snowfall(fall) and fall.from > cutoff))
  Case { ..self, reports }
}

test "snow that begins after a target was due neither moves it nor erases a miss" (seed: u64) {
  var rng = random.new(seed)
  case = random_case(edit rng)

  // Each moment's storms are found without the snow still to come, and then again with it.
  for now in distinct_moments(edit rng, 24) {
    before = Case { ..case.with_snow_begun_by(now), now }.standing()
    after = Case { ..case, now: now + 3 * random_minutes(edit rng) * 1m }.standing()
    for i, route in before.routes {
      for j, storm in route.storms {
        if not (storm.due_at is some(due) and due < now) { continue }
        kept = after.routes[i].storms[j]
        expect (kept.ended_at, kept.due_at) == (storm.ended_at, storm.due_at)
        if storm.verdict is :missed | :met_late { expect kept.verdict is :missed | :met_late }
      }
    }
  }
}

fn stretch_at(lane: LaneStanding, meter: Int) -> StretchStanding {
  lane.stretches.first_where(stretch => meter < stretch.to_m) else panic("it's on the road")
}

test "an inspection changes only its own meters, and a deep one puts off no wait" (seed: u64) {
  var rng = random.new(seed)
  case = random_case(edit rng)
  found = random_inspection(edit rng, case.plan, case.plan.roads[0])
  before = case.standing()
  after = Case { ..case, reports: case.reports + [:inspection(found)] }.standing()
  for i, road in case.plan.roads {
    for j, lane in road.lanes {
      for meter in 0..road.length_m {
        was = stretch_at(before.roads[i].lanes[j], meter)
        shown = stretch_at(after.roads[i].lanes[j], meter)
        expect (shown.plowed_at, shown.salted_until) == (was.plowed_at, was.salted_until)

        is_covered =
          i == 0 and found.lanes.has(lane) and (found.from_m <= meter) != (found.to_m <= meter)
        if not is_covered {
          expect shown == StretchStanding { ..was, from_m: shown.from_m, to_m: shown.to_m }
        } else if found.mm >= plowing_depth(case.plan, road) and was.waiting_since is some(since) {
          expect shown.waiting_since is some(kept) and kept <= since
        }
      }
    }
  }
}

fn storm_times(standing: Standing) -> List<(Moment, Moment?, Moment?, Bool)> {
  storms = standing.routes.flat_map(route => route.storms)
  storms.map(storm => (storm.started_at, storm.ended_at, storm.due_at, storm.may_resume))
}

test "inspections neither start nor prolong a storm, and move no due time" (seed: u64) {
  var rng = random.new(seed)
  case = random_case(edit rng)
  reports = case.reports.filter(report => report is not :inspection(_))
  expect storm_times(Case { ..case, reports }.standing()) == storm_times(case.standing())
}

fn Case.without_inspections_at(self, at: Moment) -> Case {
  reports = @reports.filter(report => match report {
    :inspection(found) | :withdrawal(found) => found.at != at
    else => true
  })

  Case { ..self, reports }
}

test "a withdrawn inspection leaves the standing as if it had never been entered" (seed: u64) {
  var rng = random.new(seed)
  drawn = random_case(edit rng)
  mistake = random_inspection(edit rng, drawn.plan, drawn.plan.roads[0])
  case = drawn.without_inspections_at(mistake.at)

  var reports = case.reports + [:withdrawal(reworded(edit rng, mistake))]
  for _ in 0..rng.below(4) { reports.push(:inspection(reworded(edit rng, mistake))) }
  rng.shuffle(edit reports)
  for now in [case.now, mistake.at, minute(24 * 60)] {
    expect Case { ..case, reports, now }.standing() == Case { ..case, now }.standing()
  }
}

test "a withdrawal takes away no pass or drift from its own time and place" (seed: u64) {
  var rng = random.new(seed)
  drawn = random_case(edit rng)
  road = drawn.plan.roads[0]
  report = random_road_report(edit rng, road)
  (at, lanes, from_m, to_m) = match report {
    :pass(pass) => (pass.at, pass.lanes, pass.from_m, pass.to_m)
    :drift(drift) =>
      (drift.at, drift.lanes else road.lanes, drift.from_m, drift.to_m else road.length_m)
    else => panic("it's a pass or a drift")
  }

  reports = drawn.without_inspections_at(at).reports + [report]
  case = Case { ..drawn, reports, now: at }
  withdrawal = Report.withdrawal(Inspection { at, road: road.name, lanes, from_m, to_m, mm: 0 })
  expect Case { ..case, reports: reports + [withdrawal] }.standing() == case.standing()
}

pub fn is_same_inspection(a: Inspection, b: Inspection) -> Bool {
  (a.at, a.road, a.mm) == (b.at, b.road, b.mm)
    and Set<Text>.of(a.lanes) == Set<Text>.of(b.lanes)
    and Set<Int>.of([a.from_m, a.to_m]) == Set<Int>.of([b.from_m, b.to_m])
}

pub fn is_same_pass(a: Pass, b: Pass) -> Bool {
  (a.truck, a.at, a.road, a.from_m, a.to_m) == (b.truck, b.at, b.road, b.from_m, b.to_m)
    and Set<Text>.of(a.lanes) == Set<Text>.of(b.lanes)
}

test "a blade-up report takes away just the plowings that it matches, however they come" (
  seed: u64,
) {
  var rng = random.new(seed)
  drawn = random_case(edit rng)
  road = drawn.plan.roads[0]
  mistake = random_plowing(edit rng, road)
  correction = Pass { ..resent(edit rng, mistake), blade: :up }

  alike: List<Report> =
    List.filled_by(rng.below(3), _ => :pass(retyped_pass(edit rng, mistake, road)))
  others = (drawn.reports + alike).filter(
    report => not (report is :pass(pass) and is_same_pass(pass, mistake))
  )

  var reports = copy others
  for _ in 0..1 + rng.below(2) { reports.push(:pass(correction)) }
  for _ in 0..rng.below(4) { reports.push(:pass(resent(edit rng, mistake))) }
  rng.shuffle(edit reports)

  // A truck that made no other pass has nothing to correct.
  truth = others + [:pass(Pass { ..correction, truck: "spare" })]
  for now in [drawn.now, mistake.at, minute(24 * 60)] {
    expect Case { ..drawn, reports, now }.standing()
      == Case { ..drawn, reports: truth, now }.standing()
  }
}

test "a route is snowing just while snow falls in one of its zones, however it's divided" (
  seed: u64,
) {
  var rng = random.new(seed)
  case = random_case(edit rng)
  falls =
    case.reports.filter_map(report => if report is :snowfall(fall) { some(fall) } else { none })
  edges = falls.flat_map(fall => [fall.from, fall.to]) + [case.now]
  edge = edges[rng.below(edges.size)]
  for now in [edge - 1us, edge, edge + 1us] {
    for route in Case { ..case, now }.standing().routes {
      zones = case.plan.roads.filter(road => road.route == route.name).map(road => road.zone)
      is_falling =
        falls.any(fall => zones.has(fall.zone) and fall.mm > 0 and fall.from <= now < fall.to)
      expect (route.storms.last()?.verdict == :snowing) == is_falling
    }
  }
}
