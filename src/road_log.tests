import ./helpers { demo_plan, minute, plowing }
import ./salt { SaltWear }
import ./snow { Accumulation }

fn main_street() -> RoadLog { RoadLog.new(demo_plan().roads[0]) }

fn RoadLog.assess_without_snow(self, minutes: Int) -> Assessment {
  (class, snow, salt) = (demo_plan().classes[0], Accumulation.new(), SaltWear.new([], []))
  @assess(Setting { class, snow, salt, now: minute(minutes) })
}

fn RoadLog.drifts_at(self, minutes: Int) -> List<Text> {
  @assess_without_snow(minutes).standing.lanes.flat_map(lane => {
    lane.stretches
      .filter(stretch => stretch.drifted_at is not none)
      .map(stretch => "{lane.name} {stretch.from_m}-{stretch.to_m}")
  })
}

fn drifted_main_street() -> RoadLog {
  var log = main_street()
  log.add_drift(Drift { at: minute(10), road: "Main St" })
  log
}

test "a drift covers the whole road, unless it says where it is" {
  expect drifted_main_street().drifts_at(10) == ["east 0-4000", "west 0-4000"]

  var log = main_street()
  log.add_drift(Drift { at: minute(10), road: "Main St", lanes: ["west"], from_m: 3000 })
  expect log.drifts_at(10) == ["west 3000-4000"]
  expect log.drifts_at(9).is_empty()
}

test "a pass clears its own lanes and stretch, in either direction" {
  var log = drifted_main_street()
  (from_m, to_m) = each((1000, 4000), (4000, 1000))
  log.add_pass(plowing(minute(20), "Main St", ["east"], from_m, to_m))
  expect log.drifts_at(20) == ["east 0-1000", "west 0-4000"]
}

test "a pass with the blade up clears nothing" {
  var log = drifted_main_street()
  log.add_pass(Pass {
    ..plowing(minute(20), "Main St", ["east", "west"], 0, 4000),
    blade: :up,
    salt: true,
  })

  expect log.drifts_at(20) == ["east 0-4000", "west 0-4000"]
}

test "a late report of a pass doesn't clear a drift from the same moment or after" {
  var log = drifted_main_street()
  log.add_pass(plowing(minute(each(9, 10)), "Main St", ["east", "west"], 0, 4000))
  expect log.drifts_at(20) == ["east 0-4000", "west 0-4000"]
}

test "a report that doesn't fit the road is refused" {
  var log = drifted_main_street()
  expect log.add_pass(plowing(minute(20), "Main St", ["east", "up"], 0, 10)) fails :unknown_lane(
    "up"
  )
  expect log.add_pass(plowing(minute(20), "Main St", ["east"], 4001, 0)) fails :past_the_end(4000)
  expect log.add_pass(plowing(minute(20), "Main St", ["east"], 5, 5)) fails :empty_stretch
  expect log.add_drift(Drift { at: minute(5), road: "Main St", from_m: 4000 }) fails :empty_stretch
  expect log.drifts_at(20) == ["east 0-4000", "west 0-4000"]
}

test "each pass ends the wait of what it covered, and the rest goes on" {
  var log = main_street()
  log.add_drift(Drift {
    at: minute(10),
    road: "Main St",
    lanes: ["east"],
    from_m: 1000,
    to_m: 2000,
  })

  log.add_pass(plowing(minute(15), "Main St", ["east"], 0, 1000))
  log.add_pass(plowing(minute(16), "Main St", ["east"], 2000, 4000))
  log.add_pass(plowing(minute(20), "Main St", ["east"], 0, 1001))
  log.add_pass(plowing(minute(30), "Main St", ["east"], 1001, 4000))
  ended = Period { first: minute(10), last: minute(20) - 1us }
  expect log.assess_without_snow(25).waits == [ended, Period { ..ended, last: minute(25) }]
  expect log.assess_without_snow(40).waits == [ended, Period { ..ended, last: minute(30) - 1us }]
}

test "two passes at one moment leave the same stretches, whichever is reported first" {
  var a = main_street(), b = main_street()
  for to_m in [2000, 4000] {
    a.add_pass(plowing(minute(20), "Main St", ["east"], 0, to_m))
  }

  for to_m in [4000, 2000] {
    b.add_pass(plowing(minute(20), "Main St", ["east"], 0, to_m))
  }

  expect a.assess_without_snow(30) == b.assess_without_snow(30)
}

test "a report keeps to its own lanes, and is matched by them, however many the road has" {
  lanes: List<Name> = List.filled_by(each(3, 8, 9, 64, 65, 70), i => "lane {i}")
  (first, last) = (lanes[0], lanes[lanes.size - 1])
  var log = RoadLog.new(Road { ..demo_plan().roads[0], lanes })
  log.add_drift(Drift { at: minute(10), road: "Main St", lanes: [last, first] })
  log.add_pass(plowing(minute(20), "Main St", [first, last], 0, 4000))
  log.add_pass(Pass { ..plowing(minute(20), "Main St", [first], 0, 4000), blade: :up })
  expect log.drifts_at(20).is_empty()

  log.add_pass(Pass { ..plowing(minute(20), "Main St", [last, first, last], 0, 4000), blade: :up })
  expect log.drifts_at(20) == ["{first} 0-4000", "{last} 0-4000"]
}
