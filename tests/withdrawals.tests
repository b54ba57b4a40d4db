// Tries withdrawals on the demo's plan, in a storm that leaves Main St waiting from 02:00.
import json
import snow_routes { County, Drift, Inspection, Pass, Report }
import /src/helpers { at, demo_plan, names, plowing, temperature }
import /src/snow-routes/board
import ./town_helpers { east, found, in_a_storm, mill_lane_plowed, plowed, state, west }

fn withdrawal_of(report: Report) -> Report {
  :inspection(inspection) = report else panic("only inspections can be withdrawn")
  :withdrawal(inspection)
}

test "a lane that was wrongly entered as bare goes back on the supervisor's list" {
  mistake = found(at(3), ["east"], 0)
  expect state(east(in_a_storm([mistake], at(4, 30)))) == (:clear, 15, none)

  shown = in_a_storm([mistake, withdrawal_of(mistake)], at(4, 30))
  expect state(east(shown)) == (:snowy, 45, at(2)) and east(shown).inspected_m == 0
  expect names(shown.needing_supervisor) == ["Main St east", "Main St west"]
}

test "a depth that was too high no longer outweighs its correction" {
  (mistake, correction) = (found(at(7), ["east"], 50), found(at(7), ["east"], 5))
  lane = east(in_a_storm([mistake, withdrawal_of(mistake), correction], at(8)))
  expect state(lane) == (:clear, 5, none) and lane.inspected_m == 4000
  expect state(east(in_a_storm([mistake, correction], at(8)))) == (:snowy, 50, at(2))
}

test "a target that was met only by a withdrawn inspection is met late" {
  reports: List<Report> = [
    mill_lane_plowed(at(7)),
    found(at(8), ["east", "west"], 0),
    plowed(at(10), ["east", "west"]),
  ]
  before = in_a_storm(reports, at(12)).routes[0].storms[0]
  expect before.due_at == at(9) and before.first_clear_at == at(8) and before.verdict == :met

  withdrawal = `{"type": "withdrawal", "at": "2027-01-07T09:00:00+01:00", "road": "Main St", "lanes": ["west", "east"], "from_m": 4000, "to_m": 0, "mm": 0.00}`
  after = in_a_storm(reports + [json.decode_strict<Report>(withdrawal)], at(12)).routes[0].storms[0]
  expect after.due_at == at(9) and after.first_clear_at == at(10) and after.verdict == :met_late
}

test "an inspection of both lanes can be withdrawn, and entered for one" {
  mistake = found(at(7), ["east", "west"], 5)
  shown = in_a_storm([mistake, withdrawal_of(mistake), found(at(7), ["east"], 5)], at(8))
  expect state(east(shown)) == (:clear, 5, none)
  expect state(west(shown)) == (:snowy, 60, at(2)) and west(shown).inspected_m == 0
  expect names(shown.needing_supervisor) == ["Main St west"]
}

test "a drift that a withdrawn inspection had removed is back, and the salt stays" {
  mistake = found(at(8), ["east"], 3)
  reports: List<Report> = [
    temperature("valley", at(0), -2),
    :pass(Pass { ..plowing(at(7), "Main St", ["east"], 0, 4000), salt: true }),
    :drift(Drift { at: at(7, 30), road: "Main St", lanes: ["east"], from_m: 1000, to_m: 2000 }),
    mistake,
    withdrawal_of(mistake),
  ]
  shown = in_a_storm(reports, at(9))
  expect state(east(shown)) == (:drifted, 0, at(7, 30))
  expect board.render(shown).contains("east   drifted    0 mm   4000 m  -          1000-2000 m\n")
}

test "a lane rests on its earlier inspection once the later one is withdrawn" {
  mistake = found(at(5), ["east"], 0)
  lane = east(in_a_storm([found(at(3), ["east"], 5), mistake, withdrawal_of(mistake)], at(6)))
  expect state(lane) == (:snowy, 35, at(4, 30))
  expect lane.stretches.map(stretch => stretch.inspected_at) == [at(3)]
}

test "a withdrawal that differs in any one way is accepted, and changes nothing" {
  inspection = Inspection {
    at: at(7),
    road: "Main St",
    lanes: ["east", "west"],
    from_m: 0,
    to_m: 4000,
    mm: 5,
  }

  near_miss = each(
    Inspection { ..inspection, at: at(7) + 1s },
    Inspection { ..inspection, lanes: ["east"] },
    Inspection { ..inspection, to_m: 2000 },
    Inspection { ..inspection, mm: 5.01 },
  )
  shown = in_a_storm([:inspection(inspection), :withdrawal(near_miss)], at(8))
  expect shown == in_a_storm([:inspection(inspection)], at(8))
  for lane in shown.roads[0].lanes {
    expect state(lane) == (:clear, 5, none) and lane.inspected_m == 4000
  }
}

test "a withdrawal for each lane doesn't match one inspection of both, or the other way around" {
  together: List<Report> = [found(at(7), ["east", "west"], 5)]
  apart: List<Report> = [found(at(7), ["east"], 5), found(at(7), ["west"], 5)]
  (entered, withdrawn) = each((together, apart), (apart, together))
  expect in_a_storm(entered + withdrawn.map(withdrawal_of), at(8)) == in_a_storm(entered, at(8))
}

test "a withdrawal takes away every copy of its inspection, whichever arrives first" {
  mistake = found(at(3), ["east"], 0)
  var reports: List<Report> = [mistake, found(at(3), ["east", "east"], 0, from_m: 4000, to_m: 0)]
  reports.insert(each(0..3), withdrawal_of(mistake))
  expect in_a_storm(reports, at(4)) == in_a_storm([], at(4))
}

test "a county lists a withdrawal as it was written, until its inspection arrives" {
  withdrawal = Inspection {
    at: at(7),
    road: "Main St",
    lanes: ["west", "east"],
    from_m: 4000,
    to_m: 0,
    mm: 5,
  }

  var county = County.new(demo_plan())
  county.record(:withdrawal(withdrawal))
  county.record(found(at(7), ["east"], 5))
  county.record(:inspection(Inspection {
    ..withdrawal,
    road: "Ridge Rd",
    lanes: ["north", "south"],
  }))

  expect county.unmatched_withdrawals() == [withdrawal]

  county.record(found(at(7), ["east", "west"], 5))
  expect county.unmatched_withdrawals().is_empty()
}

test "an unmatched withdrawal is listed as often as it came, and one inspection answers them all" {
  forward = Inspection { at: at(7), road: "Main St", lanes: ["east"], from_m: 0, to_m: 4000, mm: 5 }
  withdrawals: List<Inspection> = [
    forward,
    Inspection { ..forward, from_m: 4000, to_m: 0 },
    forward,
  ]
  var county = County.new(demo_plan())
  for withdrawal in withdrawals { county.record(:withdrawal(withdrawal)) }
  expect county.unmatched_withdrawals() == withdrawals

  county.record(:inspection(forward))
  expect county.unmatched_withdrawals().is_empty()
}
