// Tries snow that resumes, on the demo's plan: town's target is 3 hours, hills' is 4, and the storm
// gap is 6. Most days begin with 60 mm in the valley, from 00:00 to 06:00.
import snow_routes { Plan, Report, StormStanding, Verdict }
import /src/helpers { at, demo_plan, snowfall, standing_after }
import /src/snow-routes/board
import ./town_helpers { in_a_storm, mill_lane_plowed, plowed }

fn town_plowed(when: Moment) -> List<Report> {
  [plowed(when, ["east", "west"]), mill_lane_plowed(when)]
}

// Returns town's storms, the first of which begins with the snow that `in_a_storm` adds.
fn town_storms(reports: [Report], now: Moment) -> List<StormStanding> {
  in_a_storm(reports, now).routes[0].storms
}

fn storm(
  started_at: Moment,
  ended_at: Moment,
  due_at: Moment,
  verdict: Verdict,
  first_clear_at: Moment? = none,
  may_resume: Bool = false,
) -> StormStanding {
  StormStanding { started_at, ended_at, due_at, first_clear_at, verdict, may_resume }
}

test "a flurry after the target was due doesn't erase that it was met late" {
  expect town_storms(
    town_plowed(at(11)) + [snowfall("valley", at(11, 30), at(11, 45), 0.01)],
    at(18),
  )
    == [
      storm(at(0), at(6), at(9), :met_late, first_clear_at: at(11)),
      storm(at(11, 30), at(11, 45), at(14, 45), :met, first_clear_at: at(11, 45)),
    ]
}

test "a target stays missed through the next storm, and is met late once the route is clear" {
  reports = [snowfall("valley", at(10), at(12), 30)] + town_plowed(at(13))
  expect town_storms(reports, at(11)) == [
    storm(at(0), at(6), at(9), :missed),
    StormStanding { started_at: at(10), verdict: :snowing },
  ]
  expect town_storms(reports, at(13, 30)) == [
    storm(at(0), at(6), at(9), :met_late, first_clear_at: at(13)),
    storm(at(10), at(12), at(15), :met, first_clear_at: at(13), may_resume: true),
  ]
}

test "snow that resumes just as the target is due is the same storm" {
  expect town_storms([snowfall("valley", at(9), at(9, 30), 5)], at(10))
    == [storm(at(0), at(9, 30), at(12, 30), :pending, may_resume: true)]
}

test "snow that resumes just after the target was due is a new storm" {
  resumed_at = at(9) + each(1s, 1us)
  expect town_storms([snowfall("valley", resumed_at, at(9, 30), 5)], at(10)) == [
    storm(at(0), at(6), at(9), :missed),
    storm(resumed_at, at(9, 30), at(12, 30), :pending, may_resume: true),
  ]
}

test "the board says that snow may resume only until the target is due" {
  times = "2027-01-07 06:00  2027-01-07 09:00  2027-01-07 07:00"
  expect board.render(in_a_storm(town_plowed(at(7)), at(9)))
    .contains("{times}  met (unless snow resumes)\n")
  expect board.render(in_a_storm(town_plowed(at(7)), at(9) + 1s)).contains("{times}  met\n")
}

test "each route divides the snowfall by its own target" {
  reports = [
    snowfall("ridge", at(0), at(6), 60),
    snowfall("ridge", at(9, 30), at(10), 5),
    snowfall("valley", at(9, 30), at(10), 5),
  ]
  routes = in_a_storm(reports, at(11)).routes
  expect routes[0].storms == [
    storm(at(0), at(6), at(9), :missed),
    storm(at(9, 30), at(10), at(13), :pending, may_resume: true),
  ]
  expect routes[1].storms == [storm(at(0), at(10), at(14), :pending, may_resume: true)]
}

test "a storm gap that's shorter than the target still ends a storm" {
  plan = Plan { ..demo_plan(), storm_gap_minutes: 60 }
  expect in_a_storm([snowfall("valley", at(7, 30), at(8), 5)], at(8, 30), plan).routes[0].storms
    == [
      storm(at(0), at(6), at(9), :pending),
      storm(at(7, 30), at(8), at(11), :pending, may_resume: true),
    ]
}

test "a late report of snow that began by the due time still prolongs the storm" {
  reports = town_plowed(at(11))
    + [snowfall("valley", at(11, 30), at(11, 45), 0.01), snowfall("valley", at(8), at(9), 5)]
  expect town_storms(reports, at(18))
    == [storm(at(0), at(11, 45), at(14, 45), :met, first_clear_at: at(11, 45))]
}

fn snowing_since(started_at: Moment) -> StormStanding {
  StormStanding { started_at, verdict: :snowing }
}

test "a storm that's reported by the hour is snowing on the hour, until it ends" {
  var reports = List<Report>()
  for hour in 0..6 { reports.push(snowfall("valley", at(hour), at(hour + 1), 10)) }
  if each(false, true) { reports.push(snowfall("valley", at(6), at(7), 0)) }

  for hour in [0, 1, 3] {
    expect standing_after(reports, at(hour)).routes[0].storms == [snowing_since(at(0))]
  }

  expect standing_after(reports, at(6)).routes[0].storms
    == [storm(at(0), at(6), at(9), :pending, may_resume: true)]
}

test "snow is falling from its first moment, whether it continues a storm or begins one" {
  expect town_storms([snowfall("valley", at(9), at(9, 30), 5)], at(9)) == [snowing_since(at(0))]
  expect town_storms([snowfall("valley", at(10), at(11), 5)], at(10))
    == [storm(at(0), at(6), at(9), :missed), snowing_since(at(10))]
}

test "flurries can put off a target again and again" {
  flurries = [9, 12, 15, 18].map(hour => snowfall("valley", at(hour), at(hour, 1), 0.01))
  expect town_storms(flurries + town_plowed(at(21)), at(22))
    == [storm(at(0), at(18, 1), at(21, 1), :met, first_clear_at: at(21))]
  expect town_storms(town_plowed(at(21)), at(22))
    == [storm(at(0), at(6), at(9), :met_late, first_clear_at: at(21))]
}

test "a dusting in one of a route's zones puts off the target for its roads in another" {
  var plan = demo_plan()
  plan.roads[2].route = "town"
  shown = in_a_storm([snowfall("ridge", at(0), at(20), 1)] + town_plowed(at(21)), at(22), plan)
  expect shown.routes[0].storms
    == [storm(at(0), at(20), at(23), :met, first_clear_at: at(21), may_resume: true)]
  expect board.render(shown).contains("2027-01-07 21:00  met (unless snow resumes)\n")
}
