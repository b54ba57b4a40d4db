// Compares the library with a model that steps through every minute on every meter. Reports come on
// multiples of four minutes, at rates that make each depth and lifetime end on a whole minute.
import random
import /src/county { Standing }
import /src/helpers { minute, standing_after }
import /src/plan { Class, LaneNames, Plan, Road, Route, SaltLifetime }
import /src/reports { Drift, Handover, Inspection, Pass, Report, Snowfall, Temperature }
import /src/storms { StormStanding, Verdict }
import /src/units { Celsius, Millimeters }

const last_minute = 120

const small_plan = Plan {
  classes: [
    Class { name: "major", plow_at_mm: 6, max_wait_minutes: 5, supervisor_minutes: 12 },
    Class { name: "minor", plow_at_mm: 12, max_wait_minutes: 10, supervisor_minutes: 10 },
  ],
  salt_lifetimes: [
    SaltLifetime { at_least_c: -10, minutes: 8 },
    SaltLifetime { at_least_c: -5, minutes: 16 },
  ],
  zones: ["low", "high"],
  routes: [
    Route { name: "long", after_storm_minutes: 12 },
    Route { name: "short", after_storm_minutes: 4 },
  ],
  roads: [
    Road { name: "A", class: "major", zone: "low", route: "long", length_m: 3, lanes: ["x", "y"] },
    Road { name: "B", class: "major", zone: "high", route: "short", length_m: 4, lanes: ["x"] },
    Road { name: "C", class: "minor", zone: "high", route: "long", length_m: 1, lanes: ["x"] },
  ],
  storm_gap_minutes: 8,
}

fn random_reports(edit rng: random.Rng) -> List<Report> {
  var reports = List<Report>()
  for zone in small_plan.zones {
    var start = 0
    while start < last_minute {
      (length, rate) = (4 + 4 * rng.below(3), rng.below(3))
      (from, to, mm) =
        (minute(start), minute(start + length), Millimeters.units(length * rate * 100))
      if rng.below(2) == 0 { reports.push(:snowfall(Snowfall { zone, from, to, mm })) }
      celsius = Celsius.units(-500 * rng.below(4))
      if rng.below(2) == 0 {
        reports.push(:temperature(Temperature { at: from, zone, celsius }))
      }

      start += length
    }
  }

  for _ in 0..rng.below(150) { reports.push(random_road_report(edit rng)) }
  for _ in 0..rng.below(40) {
    :inspection(found) = random_road_report(edit rng) else continue
    if rng.below(4) > 0 { reports.push(:inspection(found)) }
    reports.push(:withdrawal(found))
  }

  for _ in 0..rng.below(20) {
    :pass(pass) = random_road_report(edit rng) else continue
    reports.extend([:pass(pass), :pass(Pass { ..pass, blade: :up, salt: rng.below(2) == 0 })])
  }

  reports
}

fn random_road_report(edit rng: random.Rng) -> Report {
  road = small_plan.roads[rng.below(small_plan.roads.size)]
  minutes = 4 * rng.below(last_minute / 4)
  (at, truck) = (minute(minutes), "T{minutes}")
  lanes: LaneNames = if rng.below(2) == 0 {
    road.lanes
  } else {
    [road.lanes[rng.below(road.lanes.size)]]
  }

  var ends: List<Int> = if rng.below(2) == 0 {
    [0, road.length_m]
  } else {
    List.filled_by(road.length_m + 1, meter => meter)
  }

  rng.shuffle(edit ends)
  (from_m, to_m) = (ends[0], ends[1])
  pass = Pass {
    at,
    truck,
    road: road.name,
    lanes,
    from_m,
    to_m,
    blade: :down,
    salt: rng.below(2) == 0,
  }

  mm = Millimeters.units(200 * rng.below(8))
  match rng.below(13) {
    0 => :handover(Handover { at, route: road.route, truck })
    1 => :drift(Drift { at, road: road.name, lanes: pass.lanes, from_m, to_m })
    2 | 3 => :pass(Pass { ..pass, blade: :up })
    4..=6 => :inspection(Inspection { at, road: road.name, lanes: pass.lanes, from_m, to_m, mm })
    else => :pass(pass)
  }
}

// Returns the millimeters that fall in the minute that ends at `tick`.
fn snow_in_minute(reports: [Report], zone: Str, tick: Int) -> Int {
  reports.sum(report => {
    :snowfall(fall) = report else return 0
    if fall.zone != zone or not (fall.from < minute(tick) <= fall.to) { return 0 }
    Int(fall.mm.units) / 100 / ((fall.to - fall.from) / 1m)
  })
}

// Returns the sixteenths of a spread of salt that wear away in the minute that starts at `tick`.
fn wear_in_minute(reports: [Report], zone: Str, tick: Int) -> Int {
  readings = reports.filter_map(report => {
    :temperature(reading) = report else return none
    if reading.zone == zone and reading.at <= minute(tick) { some(reading) } else { none }
  })

  latest = readings.max_by(reading => reading.at) else return 2
  if latest.celsius >= -5 { 1 } else if latest.celsius >= -10 { 2 } else { 16 }
}

// Returns each meter of each lane that an inspection covers.
fn area_of(found: Inspection) -> Set<(Text, Text, Int)> {
  var area = Set<(Text, Text, Int)>()
  for lane in found.lanes {
    for meter in min(found.from_m, found.to_m)..max(found.from_m, found.to_m) {
      area.add((found.road, lane, meter))
    }
  }

  area
}

fn is_withdrawn(reports: [Report], found: Inspection) -> Bool {
  reports.any(report => {
    :withdrawal(other) = report else return false
    other.at == found.at and other.mm == found.mm and area_of(other) == area_of(found)
  })
}

fn was_raised(reports: [Report], pass: Pass) -> Bool {
  reports.any(report => {
    :pass(other) = report else return false
    other.at == pass.at
      and other == Pass { ..pass, blade: :up, lanes: other.lanes, salt: other.salt }
      and Set<Text>.of(other.lanes) == Set<Text>.of(pass.lanes)
  })
}

data Meter { snow_mm: Int = 0, salt: Int = 0, is_drifted: Bool = false, waiting_since: Int? = none }

// Returns the state of one meter of a lane at each minute up to `now`.
fn history(reports: [Report], road: Road, lane: Str, position: Int, now: Int) -> List<Meter> {
  var meter = Meter {}, states = List<Meter>()
  for tick in 0..=now {
    var is_plowed = false, is_salted = false, is_drifted = false, found_mm = List<Int>()
    for report in reports {
      match report {
        :pass(pass) if pass.at == minute(tick) and pass.road == road.name => {
          if pass.blade is :down and was_raised(reports, pass) { continue }
          if pass.lanes.has(lane) and (pass.from_m <= position) != (pass.to_m <= position) {
            if pass.blade is :down { is_plowed = true }
            if pass.salt { is_salted = true }
          }
        }
        :drift(Drift { at, road: name, lanes: some(lanes), from_m, to_m: some(to_m) }) => {
          is_here =
            name == road.name and lanes.has(lane) and (from_m <= position) != (to_m <= position)
          if at == minute(tick) and is_here { is_drifted = true }
        }
        :inspection(found) if found.at == minute(tick) and found.road == road.name => {
          if is_withdrawn(reports, found) { continue }
          if found.lanes.has(lane) and (found.from_m <= position) != (found.to_m <= position) {
            found_mm.push(found.mm.units / 100)
          }
        }
        else => {}
      }
    }

    meter.snow_mm += snow_in_minute(reports, road.zone, tick)
    if is_plowed { meter = Meter {} }
    if found_mm.max() is some(mm) {
      meter.snow_mm = mm
      if mm * 100 < class_of(road).plow_at_mm.units {
        meter = Meter { ..meter, is_drifted: false, waiting_since: none }
      }
    }

    if is_salted { meter.salt = 16 }
    if is_drifted { meter.is_drifted = true }
    if meter.is_drifted or meter.snow_mm * 100 >= class_of(road).plow_at_mm.units {
      meter.waiting_since = meter.waiting_since else tick
    }

    wear = wear_in_minute(reports, road.zone, tick)
    if wear == 16 { meter.salt = 0 }
    states.push(meter)
    meter.salt = max(meter.salt - wear, 0)
  }

  states
}

fn class_of(road: Road) -> Class {
  small_plan.classes.first_where(class => class.name == road.class) else panic("it's in the plan")
}

fn check_roads(standing: Standing, reports: [Report], now: Int) {
  var overdue = List<(Moment, Text, Bool)>()
  for i, road in small_plan.roads {
    var is_clear = true
    for j, name in road.lanes {
      lane = standing.roads[i].lanes[j]
      meters = List.filled_by(road.length_m, at => history(reports, road, name, at, now)[now])
      since = meters.filter_map(meter => meter.waiting_since).min()
      expect lane.waiting_since == since.map(tick => minute(tick))
      expect meters.map(meter => meter.snow_mm * 100).max() == Int(lane.snow_mm.units)
      expect lane.salted_m == meters.count(meter => meter.salt > 0)
      expect (lane.condition is :drifted) == meters.any(meter => meter.is_drifted)
      expect (lane.condition is :clear) == (since is none)

      start = since else continue
      is_clear = false
      due = start + class_of(road).max_wait_minutes
      needs_supervisor = now - start > class_of(road).supervisor_minutes
      if now > due {
        overdue.push((minute(due), "{road.name} {name}", needs_supervisor))
      }
    }

    expect standing.roads[i].is_clear == is_clear
  }

  expect standing.overdue.map(
    each => (each.due_at, "{each.road} {each.lane}", each.needs_supervisor)
  ) == overdue.sorted_by(each => each.0)
}

fn is_same_storm(route: Route, lull: Int) -> Bool {
  lull <= small_plan.storm_gap_minutes and lull <= route.after_storm_minutes
}

fn model_storms(reports: [Report], route: Route, now: Int) -> List<StormStanding> {
  roads = small_plan.roads.filter(road => road.route == route.name)
  var storms = List<(Int, Int)>()

  // The last of these minutes starts at `now`, so its snow has just begun to fall.
  for tick in 1..=now + 1 {
    if roads.all(road => snow_in_minute(reports, road.zone, tick) == 0) { continue }
    if storms.last() is some((_, end)) and is_same_storm(route, tick - 1 - end) {
      storms[storms.size - 1].1 = tick
    } else {
      storms.push((tick - 1, tick))
    }
  }

  meters = roads.flat_map(road => road.lanes.flat_map(lane => {
    List.filled_by(road.length_m, position => history(reports, road, lane, position, now))
  }))

  storms.map(((start, end)) => {
    if end > now {
      return StormStanding { started_at: minute(start), verdict: :snowing }
    }

    var clear = end
    while clear <= now and meters.any(states => states[clear].waiting_since is not none) {
      clear += 1
    }

    due = end + route.after_storm_minutes
    StormStanding {
      started_at: minute(start),
      ended_at: minute(end),
      due_at: minute(due),
      first_clear_at: if clear <= now { minute(clear) } else { none },
      verdict: verdict_for(clear <= now, min(clear, now) <= due),
      may_resume: is_same_storm(route, now - end),
    }
  })
}

table verdict_for(was_clear: Bool, is_in_time: Bool) -> Verdict {
  true  | true  => :met
  true  | false => :met_late
  false | true  => :pending
  false | false => :missed
}

test "the standing matches the model's" (seed: u64) {
  var rng = random.new(seed)
  reports = random_reports(edit rng)
  now = rng.below(last_minute + 20)
  standing = standing_after(reports, minute(now), small_plan)
  check_roads(standing, reports, now)
  for i, route in small_plan.routes {
    expect standing.routes[i].storms == model_storms(reports, route, now)
  }
}

test "reports that arrive out of order or twice give the same standing" (seed: u64) {
  var rng = random.new(seed)
  reports = random_reports(edit rng)
  var jumbled = reports + reports.filter(_ => rng.below(2) == 0)
  rng.shuffle(edit jumbled)
  now = rng.below(last_minute + 20)
  expect standing_after(jumbled, minute(now), small_plan)
    == standing_after(reports, minute(now), small_plan)
}

test "handovers change nothing but the trucks" (seed: u64) {
  var rng = random.new(seed)
  reports = random_reports(edit rng)
  var standing = standing_after(reports, minute(last_minute), small_plan)
  for edit route in standing.routes { route.truck = none }
  expect standing == standing_after(
    reports.filter(each => each is not :handover(_)),
    minute(last_minute),
    small_plan,
  )
}

test "the random reports reach every verdict" {
  var rng = random.new(1), verdicts = Set<Verdict>()
  for now in 0..last_minute {
    for route in standing_after(random_reports(edit rng), minute(now), small_plan).routes {
      verdicts.extend(route.storms.map(storm => storm.verdict))
    }
  }

  expect verdicts == Set.of(Verdict.all)
}
