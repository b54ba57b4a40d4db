// Tries inspections on the demo's plan. Main St needs a pass at 20 mm, is overdue after an hour,
// and needs a supervisor after two.
import random
import snow_routes {
  Drift, Inspection, LaneNames, LaneStanding, Meters, Millimeters, Pass, Report, Standing,
  StretchStanding,
}
import /src/helpers { at, names, plowing, snowfall, standing_after, temperature }
import /src/snow-routes/board
import ./town_helpers { east, found, in_a_storm, mill_lane_plowed, plowed, state, west }

fn west_drifted(when: Moment, from_m: Meters, to_m: Meters) -> Report {
  :drift(Drift { at: when, road: "Main St", lanes: ["west"], from_m, to_m })
}

fn waits(lane: LaneStanding) -> List<(Int, Int, Moment?)> {
  lane.stretches.map(stretch => (stretch.from_m, stretch.to_m, stretch.waiting_since))
}

test "a road that was found bare doesn't call for a supervisor after a dusting" {
  falls: List<Report> = [
    snowfall("valley", at(0), at(2), 19),
    snowfall("valley", at(12), at(13), 1),
  ]
  shown = standing_after(falls + [found(at(6), ["east", "west"], 0)], at(16))
  expect shown.overdue.is_empty() and shown.needing_supervisor.is_empty()
  for lane in shown.roads[0].lanes {
    expect state(lane) == (:clear, 1, none) and lane.inspected_m == 4000
    expect lane.stretches.all(stretch => stretch.plowed_at is none)
  }

  escalated = standing_after(falls, at(16)).needing_supervisor
  expect names(escalated) == ["Main St east", "Main St west"]
    and escalated.all(lane => lane.waiting_since == at(13))
}

test "a shallow finding ends a wait from its own time, and new snow starts another" {
  reports: List<Report> = [found(at(3), ["east"], 5)]
  before = east(in_a_storm(reports, at(2, 30)))
  expect state(before) == (:snowy, 25, at(2)) and before.inspected_m == 0
  expect state(east(in_a_storm(reports, at(4)))) == (:clear, 15, none)

  shown = in_a_storm(reports, at(6))
  expect state(east(shown)) == (:snowy, 35, at(4, 30))
  expect state(west(shown)) == (:snowy, 60, at(2))
  expect names(shown.overdue) == ["Main St west", "Main St east"]
    and names(shown.needing_supervisor) == ["Main St west"]
}

test "a deep finding starts a wait, but doesn't restart one" {
  shown = in_a_storm([found(at(1), ["east"], 25), found(at(3), ["west"], 20)], at(3, 30))
  expect state(east(shown)) == (:snowy, 50, at(1))
  expect state(west(shown)) == (:snowy, 25, at(2))
  expect names(shown.overdue) == ["Main St east", "Main St west"]
    and names(shown.needing_supervisor) == ["Main St east"]
}

test "a route is first clear when the meters that a plow missed are found bare, and no sooner" {
  hours = each(8, 10)
  both: LaneNames = ["east", "west"]
  reports: List<Report> = [
    mill_lane_plowed(at(7)),
    plowed(at(7), both, 0, 2000),
    plowed(at(7), both, 2003, 4000),
    found(at(hours), both, 0, from_m: 2003, to_m: 2000),
  ]
  shown = in_a_storm(reports, at(12))
  expect shown.roads[0].lanes.all(lane => lane.condition is :clear and lane.inspected_m == 3)

  [storm] = shown.routes[0].storms else panic("there's one storm")
  expect storm.due_at == at(9) and storm.first_clear_at == at(hours)
  expect storm.verdict == if hours == 8 { :met } else { :met_late }
}

fn with_a_drift_partly_inspected(mm: Millimeters) -> Standing {
  reports: List<Report> = [
    temperature("valley", at(0), -2),
    mill_lane_plowed(at(7)),
    :pass(Pass { ..plowing(at(7), "Main St", ["east", "west"], 0, 4000), salt: true }),
    west_drifted(at(7, 30), 1000, 2000),
    found(at(8), ["west"], mm, to_m: 1500),
  ]
  in_a_storm(reports, at(9))
}

test "a shallow finding removes just the part of a drift that it covers" {
  lane = west(with_a_drift_partly_inspected(3))
  expect state(lane) == (:drifted, 3, at(7, 30)) and lane.inspected_m == 1500
  expect waits(lane).filter(wait => wait.2 is not none) == [(1500, 2000, at(7, 30))]
}

test "a deep finding keeps a drift" {
  lane = west(with_a_drift_partly_inspected(30))
  expect state(lane) == (:drifted, 30, at(7, 30))
  expect waits(lane)
    == [(0, 1000, at(8)), (1000, 1500, at(7, 30)), (1500, 2000, at(7, 30)), (2000, 4000, none)]
  expect lane.stretches.map(stretch => stretch.drifted_at) == [none, at(7, 30), at(7, 30), none]
}

test "the board shows how much of a lane is inspected, after how much is salted" {
  expect board.render(with_a_drift_partly_inspected(3))
    .contains("west   drifted    3 mm  4000 m  1500 m     1500-2000 m\n")
  expect board.render(with_a_drift_partly_inspected(30))
    .contains("west   drifted    30 mm  4000 m  1500 m     0-2000 m\n")
}

test "no finding changes the last plowing, the salt or an earlier first-clear time" {
  shown = each(with_a_drift_partly_inspected(3), with_a_drift_partly_inspected(30))
  expect west(shown).stretches.all(each => each.plowed_at == at(7) and each.salted_until == at(11))
  expect shown.routes[0].storms[0].first_clear_at == at(7)
}

test "at one moment a plow comes first, the deeper finding counts, and a drift stays" (seed: u64) {
  var reports: List<Report> = [
    plowed(at(7), ["east"]),
    found(at(7), ["east"], 5),
    found(at(7), ["east"], 30, from_m: 3000),
    found(at(7), ["west"], 0),
    west_drifted(at(7), 0, 100),
    plowed(at(8), ["east"]),
  ]
  var rng = random.new(seed)
  rng.shuffle(edit reports)

  shown = in_a_storm(reports, at(7, 30))
  expect waits(east(shown)) == [(0, 3000, none), (3000, 4000, at(7))]
  expect east(shown).stretches.map(stretch => stretch.snow_mm) == [5, 30]
  expect state(west(shown)) == (:drifted, 0, at(7))
  expect waits(west(shown)) == [(0, 100, at(7)), (100, 4000, none)]

  plowed_again = east(in_a_storm(reports, at(8)))
  expect state(plowed_again) == (:clear, 0, none) and plowed_again.inspected_m == 0
  expect plowed_again.stretches is [StretchStanding { inspected_at: none, inspected_mm: none, .. }]
}

test "a shallow finding ends no wait and removes no drift where a deep one shares its moment" {
  reports: List<Report> = [
    west_drifted(at(1), 0, 100),
    found(at(7), ["west"], 0),
    found(at(7), ["west"], 30, to_m: 200),
  ]
  lane = west(in_a_storm(each(reports, reports.reversed()), at(8)))
  expect state(lane) == (:drifted, 30, at(1))
  expect waits(lane) == [(0, 100, at(1)), (100, 200, at(2)), (200, 4000, none)]
}

test "a deep finding calls for a pass with no snowfall, and makes no storm" {
  inspection = Inspection {
    at: at(1),
    road: "Ridge Rd",
    lanes: ["north"],
    from_m: 0,
    to_m: 7000,
    mm: 40,
  }

  shown = standing_after([:inspection(inspection)], at(3, 30))
  expect state(shown.roads[2].lanes[0]) == (:snowy, 40, at(1))
  expect names(shown.needing_supervisor) == ["Ridge Rd north"]
  expect board.render(shown)
    .lines()
    .any(row => row.starts_with("hills") and row.ends_with("no storm yet"))
}
