import ./conditions { LaneStanding }
import ./helpers {
  at, county_after, demo_plan, minute, names, plowing, snowfall, standing_after, temperature,
}
import ./reports { Drift, Handover, Pass }
import ./storms { Verdict }
import ./units { Millimeters }

fn County.main_east(self, when: Moment) -> LaneStanding { @standing(when).roads[0].lanes[0] }

test "each road gets its own zone's snow, and its own class's plowing depth" {
  standing = county_after([
    snowfall("valley", minute(0), minute(60), 30),
    snowfall("ridge", minute(0), minute(60), 5),
  ]).standing(minute(60))
  expect standing.roads.map(road => "{road.name} {road.lanes[0].snow_mm} {road.is_clear}")
    == ["Main St 30.00 false", "Mill Ln 30.00 true", "Ridge Rd 5.00 true"]
}

test "a drift reopens a road that was plowed" {
  county = county_after([
    :drift(Drift { at: minute(100), road: "Main St" }),
    :pass(plowing(minute(70), "Main St", ["east", "west"], 0, 4000)),
    snowfall("valley", minute(0), minute(60), 30),
  ])
  expect county.main_east(minute(69)).condition == :snowy
  expect county.main_east(minute(99)).condition == :clear
  expect county.main_east(minute(100)).condition == :drifted
}

test "snow is never counted twice" {
  var county = county_after([
    snowfall("valley", minute(60), minute(120), 10),
    snowfall("valley", minute(0), minute(60), 10),
  ])
  county.record(snowfall("valley", minute(60), minute(120), 10))
  (from, to, mm) = each((60, 120, 11), (119, 130, 1), (70, 80, 0), (-10, 200, 1))
  expect county.record(
    snowfall("valley", minute(from), minute(to), Millimeters.units(mm * 100))
  ) fails :overlapping_snowfall(minute(60), minute(120))
  expect county.main_east(minute(300)).snow_mm == 20
}

test "a report about a place that isn't in the plan is refused" {
  var county = county_after([])
  expect county.record(snowfall("peak", minute(0), minute(60), 1)) fails :unknown_zone("peak")
  expect county.record(temperature("peak", minute(0), 0)) fails :unknown_zone("peak")
  expect county.record(handing(minute(0), "coast", "T1")) fails :unknown_route("coast")
  expect county.record(:pass(plowing(minute(0), "Elm", ["east"], 0, 1))) fails :unknown_road("Elm")
  expect county.record(:drift(Drift { at: minute(0), road: "Elm" })) fails :unknown_road("Elm")
}

fn plowing_and_salting(when: Moment) -> Report {
  :pass(Pass { ..plowing(when, "Main St", ["east"], 0, 4000), salt: true })
}

test "salt behind a blade stays, and wears by the readings so far in its own zone" {
  county = county_after([
    temperature("valley", minute(120), -8),
    temperature("valley", minute(0), -1),
    temperature("ridge", minute(10), -30),
    plowing_and_salting(minute(0)),
  ])
  expect county.main_east(minute(119)).stretches[0].salted_until == minute(240)
  expect county.main_east(minute(120)).stretches[0].salted_until == minute(180)
  expect county.main_east(minute(180)).salted_m == 0
}

test "of two readings for one moment, the colder counts" {
  readings: List<Report> = [
    temperature("valley", minute(0), -1),
    temperature("valley", minute(0), -8),
  ]
  county = county_after(each(readings, readings.reversed()) + [plowing_and_salting(minute(0))])
  expect county.main_east(minute(0)).stretches[0].salted_until == minute(120)
}

test "a temperature holds until the next, however old it is" {
  salting = Report.pass(Pass { ..plowing(at(7), "Main St", ["east", "west"], 0, 4000), salt: true })
  on_november_1 = temperature("valley", at(0) - 67 * 24h, 5)
  mild = standing_after([on_november_1, salting], at(10, 30))
  expect mild.roads[0].lanes.map(lane => lane.salted_m) == [4000, 4000]

  unknown = standing_after([salting], at(10, 30))
  expect unknown.roads[0].lanes.map(lane => lane.salted_m) == [0, 0]
}

test "a lane is overdue, and then needs a supervisor, only once each time has been exceeded" {
  county = county_after([:drift(Drift { at: minute(0), road: "Main St", lanes: ["west"] })])
  expect county.standing(minute(60)).overdue.is_empty()
  expect names(county.standing(minute(60) + 1us).overdue) == ["Main St west"]
  expect county.standing(minute(120)).needing_supervisor.is_empty()
  expect names(county.standing(minute(120) + 1us).needing_supervisor) == ["Main St west"]
  expect names(county.standing(minute(5_000_000_000)).overdue) == ["Main St west"]
}

test "overdue lanes come in the order that they were due, and ties in the plan's order" {
  county = county_after([
    :drift(Drift { at: minute(0), road: "Mill Ln" }),
    :drift(Drift { at: minute(200), road: "Main St" }),
    :drift(Drift { at: minute(100), road: "Ridge Rd" }),
    :pass(plowing(minute(290), "Ridge Rd", ["north"], 0, 7000)),
    :pass(plowing(minute(295), "Ridge Rd", ["south"], 7000, 1)),
  ])
  standing = county.standing(minute(300))
  expect names(standing.overdue)
    == ["Ridge Rd south", "Mill Ln both", "Main St east", "Main St west"]
  expect names(standing.needing_supervisor) == ["Ridge Rd south"]
}

fn handing(when: Moment, route: Str, truck: Str) -> Report {
  :handover(Handover { at: when, route, truck })
}

test "a handover changes the truck, and not the wait" {
  county = county_after([
    handing(minute(100), "town", "T2"),
    handing(minute(10), "town", "T1"),
    snowfall("valley", minute(0), minute(60), 30),
  ])
  expect county.standing(minute(9)).routes[0].truck is none
  expect county.standing(minute(99)).routes[0].truck == "T1"
  expect county.standing(minute(100)).routes[0].truck == "T2"
  expect county.standing(minute(101)).overdue[0].waiting_since == minute(40)
}

test "a route can't go to two trucks at the same moment" {
  var county = county_after([handing(minute(10), "town", "T1"), handing(minute(10), "town", "T1")])
  expect county.record(handing(minute(10), "town", "T2")) fails :conflicting_handover("T1")
}

test "a route meets its target when its last lane is plowed, and later snow doesn't undo that" {
  county = county_after([
    snowfall("valley", minute(0), minute(60), 50),
    :pass(plowing(minute(70), "Main St", ["east", "west"], 0, 4000)),
    :pass(plowing(minute(90), "Mill Ln", ["both"], 0, 900)),
    :drift(Drift { at: minute(100), road: "Main St" }),
    snowfall("valley", minute(1000), minute(1060), 50),
  ])
  expect county.standing(minute(89)).routes[0].storms[0].verdict == :pending
  routes = county.standing(minute(2000)).routes
  expect routes[0].storms.map(storm => storm.verdict) == [:met, :missed]
  expect routes[0].storms[0].first_clear_at == minute(90)
  expect routes[1].storms.is_empty()
}

test "a route's roads have to be clear at the same moment" {
  county = county_after([
    snowfall("valley", minute(0), minute(60), 50),
    :pass(plowing(minute(70), "Main St", ["east", "west"], 0, 4000)),
    :drift(Drift { at: minute(90), road: "Main St", lanes: ["west"] }),
    :pass(plowing(minute(90), "Mill Ln", ["both"], 0, 900)),
    :pass(plowing(minute(241), "Main St", ["west"], 0, 4000)),
  ])
  storm = county.standing(minute(300)).routes[0].storms[0]
  expect storm.verdict == :met_late and storm.first_clear_at == minute(241)
}

test "a plan that moves a road to another route changes a past verdict" {
  (route, first_clear_at, verdict) =
    each(("town", at(12), Verdict.met_late), ("hills", at(7), Verdict.met))
  var plan = demo_plan()
  plan.roads[0].route = route
  reports: List<Report> = [
    snowfall("valley", at(0), at(6), 60),
    :pass(plowing(at(7), "Mill Ln", ["both"], 0, 900)),
    :pass(plowing(at(12), "Main St", ["east", "west"], 0, 4000)),
  ]
  storm = standing_after(reports, at(13), plan).routes[0].storms[0]
  expect storm.first_clear_at == first_clear_at and storm.verdict == verdict
}

test "with no storm gap, snow after the shortest lull doesn't undo a target that was met" {
  plan = Plan { ..demo_plan(), storm_gap_minutes: 0 }
  reports = [snowfall("valley", at(0), at(1), 1), snowfall("valley", at(1) + 1us, at(2), 50)]
  storms = standing_after(reports, at(10), plan).routes[0].storms
  expect storms.map(storm => storm.verdict) == [:met, :missed]
}

test "a standing that was saved as JSON without zones can still be read" {
  saved =
    `{"at":"2027-01-07T00:00:00.000Z","overdue":[],"needing_supervisor":[],"routes":[],"roads":[]}`
  expect json.decode_strict<Standing>(saved).zones.is_empty()
}
