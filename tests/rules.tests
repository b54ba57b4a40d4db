// Tries the rules that must always hold on random counties, mostly by comparing the standing before
// and after a change to the reports.
import random
import /src/conditions { LaneStanding, StretchStanding }
import /src/county { Standing }
import /src/helpers { minute }
import /src/reports { Inspection, Pass, Report }
import ./counties {
  Case, distinct_moments, matching_inspection, matching_pass, plowing_depth, random_case,
  random_inspection, random_minutes, random_plowing, random_road_report, similar_pass,
}
import ./matching_model { is_same_pass }

test "on any plan, reports that arrive out of order or twice give the same standing" (seed: u64) {
  var rng = random.new(seed)
  case = random_case(edit rng)
  var reports = case.reports + case.reports.filter(_ => rng.below(2) == 0)
  rng.shuffle(edit reports)
  expect Case { ..case, reports }.standing() == case.standing()
}

test "on any plan, handovers change nothing but the trucks" (seed: u64) {
  var rng = random.new(seed)
  case = random_case(edit rng)
  var standing = case.standing()
  for edit route in standing.routes { route.truck = none }
  reports = case.reports.filter(report => report is not :handover(_))
  expect Case { ..case, reports }.standing() == standing
}

test "what happens later doesn't change how things stood" (seed: u64) {
  var rng = random.new(seed)
  case = random_case(edit rng)
  reports = case.reports.filter(report => match report {
    :snowfall(fall) => fall.from <= case.now
    :temperature(reading) => reading.at <= case.now
    :pass(pass) => pass.at <= case.now
    :drift(drift) => drift.at <= case.now
    :inspection(inspection) | :withdrawal(inspection) => inspection.at <= case.now
    :handover(handover) => handover.at <= case.now
  })

  expect Case { ..case, reports }.standing() == case.standing()
}

test "once a storm is over and its route has been clear, nothing later changes that" (seed: u64) {
  var rng = random.new(seed)
  case = random_case(edit rng)
  later = Case { ..case, now: minute(24 * 60) }.standing()
  for i, route in case.standing().routes {
    for j, storm in route.storms {
      if storm.first_clear_at is not none and not storm.may_resume {
        expect later.routes[i].storms[j] == storm
      }
    }
  }
}

fn Case.with_snow_begun_by(self, cutoff: Moment) -> Case {
  reports = @reports.filter(report => not (report is :snowfall(fall) and fall.from > cutoff))
  Case { ..self, reports }
}

test "snow that begins after a target was due neither moves it nor erases a miss" (seed: u64) {
  var rng = random.new(seed)
  case = random_case(edit rng)

  // Each moment's storms are found without the snow still to come, and then again with it.
  for now in distinct_moments(edit rng, 24) {
    before = Case { ..case.with_snow_begun_by(now), now }.standing()
    after = Case { ..case, now: now + 3 * random_minutes(edit rng) * 1m }.standing()
    for i, route in before.routes {
      for j, storm in route.storms {
        if not (storm.due_at is some(due) and due < now) { continue }
        kept = after.routes[i].storms[j]
        expect (kept.ended_at, kept.due_at) == (storm.ended_at, storm.due_at)
        if storm.verdict is :missed | :met_late { expect kept.verdict is :missed | :met_late }
      }
    }
  }
}

fn stretch_at(lane: LaneStanding, meter: Int) -> StretchStanding {
  lane.stretches.first_where(stretch => meter < stretch.to_m) else panic("it's on the road")
}

test "an inspection changes only its own meters, and a deep one puts off no wait" (seed: u64) {
  var rng = random.new(seed)
  case = random_case(edit rng)
  found = random_inspection(edit rng, case.plan, case.plan.roads[0])
  before = case.standing()
  after = Case { ..case, reports: case.reports + [:inspection(found)] }.standing()
  for i, road in case.plan.roads {
    for j, lane in road.lanes {
      for meter in 0..road.length_m {
        was = stretch_at(before.roads[i].lanes[j], meter)
        shown = stretch_at(after.roads[i].lanes[j], meter)
        expect (shown.plowed_at, shown.salted_until) == (was.plowed_at, was.salted_until)

        is_covered =
          i == 0 and found.lanes.has(lane) and (found.from_m <= meter) != (found.to_m <= meter)
        if not is_covered {
          expect shown == StretchStanding { ..was, from_m: shown.from_m, to_m: shown.to_m }
        } else if found.mm >= plowing_depth(case.plan, road) and was.waiting_since is some(since) {
          expect shown.waiting_since is some(kept) and kept <= since
        }
      }
    }
  }
}

fn storm_times(standing: Standing) -> List<(Moment, Moment?, Moment?, Bool)> {
  storms = standing.routes.flat_map(route => route.storms)
  storms.map(storm => (storm.started_at, storm.ended_at, storm.due_at, storm.may_resume))
}

test "inspections neither start nor prolong a storm, and move no due time" (seed: u64) {
  var rng = random.new(seed)
  case = random_case(edit rng)
  reports = case.reports.filter(report => report is not :inspection(_))
  expect storm_times(Case { ..case, reports }.standing()) == storm_times(case.standing())
}

fn Case.without_inspections_at(self, at: Moment) -> Case {
  reports = @reports.filter(report => match report {
    :inspection(found) | :withdrawal(found) => found.at != at
    else => true
  })

  Case { ..self, reports }
}

test "a withdrawn inspection leaves the standing as if it had never been entered" (seed: u64) {
  var rng = random.new(seed)
  drawn = random_case(edit rng)
  mistake = random_inspection(edit rng, drawn.plan, drawn.plan.roads[0])
  case = drawn.without_inspections_at(mistake.at)

  var reports = case.reports + [:withdrawal(matching_inspection(edit rng, mistake))]
  for _ in 0..rng.below(4) {
    reports.push(:inspection(matching_inspection(edit rng, mistake)))
  }

  rng.shuffle(edit reports)
  for now in [case.now, mistake.at, minute(24 * 60)] {
    expect Case { ..case, reports, now }.standing() == Case { ..case, now }.standing()
  }
}

test "a withdrawal takes away no pass or drift from its own time and place" (seed: u64) {
  var rng = random.new(seed)
  drawn = random_case(edit rng)
  road = drawn.plan.roads[0]
  report = random_road_report(edit rng, road)
  (at, lanes, from_m, to_m) = match report {
    :pass(pass) => (pass.at, pass.lanes, pass.from_m, pass.to_m)
    :drift(drift) =>
      (drift.at, drift.lanes else road.lanes, drift.from_m, drift.to_m else road.length_m)
    else => panic("it's a pass or a drift")
  }

  reports = drawn.without_inspections_at(at).reports + [report]
  case = Case { ..drawn, reports, now: at }
  withdrawal = Report.withdrawal(Inspection { at, road: road.name, lanes, from_m, to_m, mm: 0 })
  expect Case { ..case, reports: reports + [withdrawal] }.standing() == case.standing()
}

test "a blade-up report takes away just the plowings that it matches, however they come" (
  seed: u64,
) {
  var rng = random.new(seed)
  drawn = random_case(edit rng)
  road = drawn.plan.roads[0]
  mistake = random_plowing(edit rng, road)
  correction = Pass { ..matching_pass(edit rng, mistake), blade: :up }

  alike: List<Report> =
    List.filled_by(rng.below(3), _ => :pass(similar_pass(edit rng, mistake, road)))
  others = (drawn.reports + alike).filter(
    report => not (report is :pass(pass) and is_same_pass(pass, mistake))
  )

  var reports = copy others
  for _ in 0..1 + rng.below(2) { reports.push(:pass(correction)) }
  for _ in 0..rng.below(4) { reports.push(:pass(matching_pass(edit rng, mistake))) }
  rng.shuffle(edit reports)

  // A truck that made no other pass has nothing to correct.
  truth = others + [:pass(Pass { ..correction, truck: "spare" })]
  for now in [drawn.now, mistake.at, minute(24 * 60)] {
    expect Case { ..drawn, reports, now }.standing()
      == Case { ..drawn, reports: truth, now }.standing()
  }
}

test "a route is snowing just while snow falls in one of its zones, however it's divided" (
  seed: u64,
) {
  var rng = random.new(seed)
  case = random_case(edit rng)
  falls =
    case.reports.filter_map(report => if report is :snowfall(fall) { some(fall) } else { none })
  edges = falls.flat_map(fall => [fall.from, fall.to]) + [case.now]
  edge = edges[rng.below(edges.size)]
  for now in [edge - 1us, edge, edge + 1us] {
    for route in Case { ..case, now }.standing().routes {
      zones = case.plan.roads.filter(road => road.route == route.name).map(road => road.zone)
      is_falling =
        falls.any(fall => zones.has(fall.zone) and fall.mm > 0 and fall.from <= now < fall.to)
      expect (route.storms.last()?.verdict == :snowing) == is_falling
    }
  }
}
