// Compares every field of a standing, to the microsecond, with a model that works each one out from
// the raw reports. It calls none of the library's helpers, so that they can't share a mistake.
import random
import /src/conditions { Condition, LaneStanding, RoadStanding, StretchStanding }
import /src/county { RouteStanding, Standing, ZoneStanding }
import /src/escalation { OverdueLane }
import /src/helpers { minute }
import /src/plan { Class, Road, Route }
import /src/reports { Inspection, Pass, Snowfall, Temperature }
import /src/snow { TotalMillimeters }
import /src/storms { StormStanding, Verdict }
import ./counties { Case, random_case }
import ./matching_model { is_same_inspection, is_same_pass }

fn Case.falls_in(self, zone: Str) -> List<Snowfall> {
  @reports.filter_map(each => if each is :snowfall(fall) and fall.zone == zone {
    some(fall)
  } else {
    none
  })
}

fn Case.readings_in(self, zone: Str) -> List<Temperature> {
  @reports.filter_map(each => {
    :temperature(reading) = each else return none
    if reading.zone == zone and reading.at <= @now { some(reading) } else { none }
  })
}

fn Case.class_of(self, road: Road) -> Class {
  @plan.classes.first_where(class => class.name == road.class) else panic("it's in the plan")
}

// In trillionths of a millimeter, which part of a snowfall is rounded down to.
fn fallen_by(falls: [Snowfall], at: Moment) -> i128 {
  var total: i128 = 0
  for fall in falls {
    passed = (min(max(at, fall.from), fall.to) - fall.from).micros()
    total += i128(fall.mm.units) * 10_000_000_000 * passed / (fall.to - fall.from).micros()
  }

  total
}

fn snow_between(falls: [Snowfall], from: Moment, to: Moment) -> TotalMillimeters {
  TotalMillimeters.units(Int((fallen_by(falls, to) - fallen_by(falls, from)) / 10_000_000_000))
}

// Searches by halves, for something that stays true once it is.
fn first_moment(from: Moment, to: Moment, holds: fn(Moment) -> Bool) -> Moment? {
  if not holds(to) { return none }
  var low = from, high = to
  while low < high {
    middle = low + (high - low) / 2
    if holds(middle) { high = middle } else { low = middle + 1us }
  }

  low
}

fn Case.lifetime_at(self, zone: Str, at: Moment) -> Int {
  so_far = @readings_in(zone).filter(reading => reading.at <= at)
  rows = @plan.salt_lifetimes.sorted_by(row => row.at_least_c)
  latest = so_far.max_by(reading => (reading.at, -reading.celsius.units))
    else return rows.map(row => row.minutes).min() else 0
  rows.last_where(row => row.at_least_c <= latest.celsius)?.minutes else 0
}

fn Case.salted_until(self, zone: Str, spread_at: Moment?) -> Moment? {
  var at = try spread_at
  var until = at + @lifetime_at(zone, at) * 1m
  for next in @readings_in(zone).map(reading => reading.at).sorted() {
    if at < next < until {
      until = next + (until - next) * @lifetime_at(zone, next) / @lifetime_at(zone, at)
      at = next
    }
  }

  if @now < until { until } else { none }
}

fn is_between(meter: Int, a: Int, b: Int) -> Bool { (a <= meter) != (b <= meter) }

fn Case.is_withdrawn(self, found: Inspection) -> Bool {
  @reports.any(report => report is :withdrawal(other) and is_same_inspection(other, found))
}

fn Case.is_corrected(self, pass: Pass) -> Bool {
  pass.blade is :down and @reports.any(report => {
    report is :pass(other) and other.blade is :up and is_same_pass(other, pass)
  })
}

fn Case.model_meter(self, road: Road, lane: Str, meter: Int) -> StretchStanding {
  var passes = List<Pass>(), drifts = List<Moment>(), inspections = List<Inspection>()
  for report in @reports {
    match report {
      :pass(pass) if pass.road == road.name and pass.at <= @now => {
        if pass.lanes.has(lane) and is_between(meter, pass.from_m, pass.to_m) { passes.push(pass) }
      }
      :drift(drift) if drift.road == road.name and drift.at <= @now => {
        if drift.lanes is some(lanes) and not lanes.has(lane) { continue }
        if is_between(meter, drift.from_m, drift.to_m else Int.max_value()) {
          drifts.push(drift.at)
        }
      }
      :inspection(found) if found.road == road.name and found.at <= @now => {
        if found.lanes.has(lane) and is_between(meter, found.from_m, found.to_m) {
          inspections.push(found)
        }
      }
      else => {}
    }
  }

  (falls, limit) = (@falls_in(road.zone), @class_of(road).plow_at_mm)
  passes.retain(pass => not @is_corrected(pass))
  plowed_at = passes.filter(pass => pass.blade is :down).map(pass => pass.at).max()
  bare_at = plowed_at else minute(-1)
  salted_at = passes.filter(pass => pass.salt and pass.at >= bare_at).map(pass => pass.at).max()
  inspections.retain(each => each.at >= bare_at and not @is_withdrawn(each))
  latest: Inspection? = inspections.max_by(each => (each.at, each.mm.units))
  (known_at, known_units) = (latest?.at else bare_at, latest.map(each => each.mm.units) else 0)

  var drifted_at = drifts.filter(at => at >= known_at).min()
  var waiting_since = first_moment(known_at, @now, at => {
    known_units + snow_between(falls, known_at, at).units >= limit.units
      or (drifted_at is some(since) and since <= at)
  })

  // A deep finding keeps the wait and the drift of the moment before, unless a plow came between.
  if known_units >= limit.units and known_at > bare_at {
    before = Case { ..self, now: known_at - 1us }.model_meter(road, lane, meter)
    drifted_at = before.drifted_at else drifted_at
    waiting_since = before.waiting_since else waiting_since
  }

  StretchStanding {
    from_m: meter,
    to_m: meter + 1,
    snow_mm: TotalMillimeters.units(known_units + snow_between(falls, known_at, @now).units),
    plowed_at,
    salted_until: @salted_until(road.zone, salted_at),
    inspected_at: latest?.at,
    inspected_mm: latest?.mm,
    drifted_at,
    waiting_since,
  }
}

fn Case.model_lane(self, road: Road, name: Str) -> LaneStanding {
  meters = List.filled_by(road.length_m, meter => @model_meter(road, name, meter))
  snow_mm = meters.map(meter => meter.snow_mm).max() else panic("a road has a meter")
  var condition = Condition.clear
  if snow_mm.units >= @class_of(road).plow_at_mm.units { condition = :snowy }
  if meters.any(meter => meter.drifted_at is not none) { condition = :drifted }
  LaneStanding {
    name,
    condition,
    snow_mm,
    waiting_since: meters.filter_map(meter => meter.waiting_since).min(),
    salted_m: meters.count(meter => meter.salted_until is not none),
    inspected_m: meters.count(meter => meter.inspected_at is not none),
    stretches: meters,
  }
}

fn Case.model_road(self, road: Road) -> RoadStanding {
  lanes = road.lanes.map(lane => @model_lane(road, lane))
  RoadStanding { name: road.name, is_clear: lanes.all(lane => lane.waiting_since is none), lanes }
}

fn Case.model_overdue(self, road: Road) -> List<OverdueLane> {
  class = @class_of(road)
  @model_road(road).lanes.filter_map(lane => {
    waiting_since = try lane.waiting_since
    if @now - waiting_since <= class.max_wait_minutes * 1m { return none }
    some(OverdueLane {
      road: road.name,
      lane: lane.name,
      route: road.route,
      condition: lane.condition,
      snow_mm: lane.snow_mm,
      waiting_since,
      due_at: waiting_since + class.max_wait_minutes * 1m,
      needs_supervisor: @now - waiting_since > class.supervisor_minutes * 1m,
    })
  })
}

fn Case.model_storm(
  self,
  route: Route,
  roads: [Road],
  started_at: Moment,
  ended_at: Moment,
) -> StormStanding {
  if @now < ended_at { return StormStanding { started_at, verdict: :snowing } }

  // If it isn't clear as the storm ends, then only a pass or an inspection can make it so.
  visits = @reports.filter_map(each => match each {
    :pass(pass) => some(pass.at)
    :inspection(inspection) => some(inspection.at)
    else => none
  })

  chances = (visits + [ended_at]).filter(at => ended_at <= at <= @now).sorted()
  first_clear_at: Moment? =
    chances.first_where(now => roads.all(road => Case { ..self, now }.model_road(road).is_clear))
  due_at = ended_at + route.after_storm_minutes * 1m
  StormStanding {
    started_at,
    ended_at,
    due_at,
    first_clear_at,
    verdict: verdict_for(first_clear_at is not none, (first_clear_at else @now) <= due_at),
    may_resume: @now <= ended_at + @plan.storm_gap_minutes * 1m and @now <= due_at,
  }
}

table verdict_for(was_clear: Bool, is_in_time: Bool) -> Verdict {
  true  | true  => :met
  true  | false => :met_late
  false | true  => :pending
  false | false => :missed
}

fn Case.resumes(self, route: Route, stopped_at: Moment, started_at: Moment) -> Bool {
  lull = started_at - stopped_at
  lull <= @plan.storm_gap_minutes * 1m and lull <= route.after_storm_minutes * 1m
}

fn Case.model_route(self, route: Route) -> RouteStanding {
  roads = @plan.roads.filter(road => road.route == route.name)
  falls =
    roads.flat_map(road => @falls_in(road.zone)).filter(fall => fall.mm > 0 and fall.from <= @now)

  // A storm starts with snow that resumes no earlier fall, and ends where no later fall resumes it.
  var starts = falls.map(fall => fall.from).sorted(), ends = falls.map(fall => fall.to).sorted()
  starts.retain(at => not falls.any(fall => fall.from < at and @resumes(route, fall.to, at)))
  ends.retain(at => not falls.any(fall => at < fall.to and @resumes(route, at, fall.from)))
  starts.dedup()
  ends.dedup()

  handovers = @reports.filter_map(each => {
    :handover(handover) = each else return none
    if handover.route == route.name and handover.at <= @now { some(handover) } else { none }
  })

  RouteStanding {
    name: route.name,
    truck: handovers.max_by(handover => handover.at)?.truck,
    storms: List.filled_by(starts.size, i => @model_storm(route, roads, starts[i], ends[i])),
  }
}

fn Case.model_zone(self, name: Str) -> ZoneStanding {
  falls = @falls_in(name)
  if falls.any(fall => fall.from <= @now <= fall.to) {
    return ZoneStanding { name, reported_until: @now }
  }

  ZoneStanding { name, reported_until: falls.map(fall => fall.to).filter(end => end < @now).max() }
}

// The model doesn't say where a lane is cut into stretches, so this cuts it at every meter.
fn by_the_meter(take road: RoadStanding) -> RoadStanding {
  for edit lane in road.lanes {
    lane.stretches = lane.stretches.flat_map(stretch => {
      List.filled_by(stretch.to_m - stretch.from_m, i => {
        StretchStanding { ..stretch, from_m: stretch.from_m + i, to_m: stretch.from_m + i + 1 }
      })
    })
  }

  road
}

fn check_against_model(case: Case) {
  standing = case.standing()
  expect standing.at == case.now
  expect standing.roads.map(road => by_the_meter(road))
    == case.plan.roads.map(road => case.model_road(road))
  expect standing.routes == case.plan.routes.map(route => case.model_route(route))
  expect standing.zones == case.plan.zones.map(zone => case.model_zone(zone))

  overdue =
    case.plan.roads.flat_map(road => case.model_overdue(road)).sorted_by(lane => lane.due_at)
  expect standing.overdue == overdue
  expect standing.needing_supervisor == overdue.filter(lane => lane.needs_supervisor)
}

// The moments at which something in this standing changed or will, which chance would never hit.
fn turning_points(case: Case, standing: Standing) -> List<Moment> {
  var points: List<Moment?> = [case.now]
  for i, road in standing.roads {
    class = case.class_of(case.plan.roads[i])
    for lane in road.lanes {
      points.push(lane.stretches[0].salted_until)
      for minutes in [0, class.max_wait_minutes, class.supervisor_minutes] {
        points.push(lane.waiting_since.map(since => since + minutes * 1m))
      }
    }
  }

  for storm in standing.routes.flat_map(route => route.storms) {
    points.extend([storm.started_at, storm.ended_at, storm.due_at, storm.first_clear_at])
    points.push(storm.ended_at.map(at => at + case.plan.storm_gap_minutes * 1m))
  }

  for report in case.reports {
    if report is :snowfall(fall) { points.extend([fall.from, fall.to]) }
  }

  points.filter_map(point => point)
}

test "every field matches the model's, on either side of a change too" (seed: u64) {
  var rng = random.new(seed)
  case = random_case(edit rng)
  check_against_model(case)

  points = turning_points(case, case.standing())
  point = points[rng.below(points.size)]
  for now in [point - 1us, point, point + 1us] { check_against_model(Case { ..case, now }) }
}

test "the random counties reach every verdict and condition, with salt and without" {
  var rng = random.new(1), verdicts = Set<Verdict>(), conditions = Set<(Condition, Bool)>()
  for _ in 0..200 {
    standing = random_case(edit rng).standing()
    for route in standing.routes { verdicts.extend(route.storms.map(storm => storm.verdict)) }
    for road in standing.roads {
      conditions.extend(road.lanes.map(lane => (lane.condition, lane.salted_m > 0)))
    }
  }

  expect verdicts == Set.of(Verdict.all) and conditions.size == 2 * Condition.all.size
}
