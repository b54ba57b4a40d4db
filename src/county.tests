import ./conditions { LaneStanding }
import ./helpers { demo_plan, minute, plowing }
import ./reports { Drift, Snowfall }
import ./units { Millimeters }

fn snowing(zone: Str, from: Int, to: Int, mm: Millimeters) -> Report {
  :snowfall(Snowfall { zone, from: minute(from), to: minute(to), mm })
}

fn county_after(reports: [Report]) -> County {
  var county = County.new(demo_plan())
  for report in reports { county.record(report) }
  county
}

fn County.main_east(self, minutes: Int) -> LaneStanding {
  @standing(minute(minutes)).roads[0].lanes[0]
}

test "each road gets its own zone's snow, and its own class's plowing depth" {
  standing =
    county_after([snowing("valley", 0, 60, 30), snowing("ridge", 0, 60, 5)]).standing(minute(60))
  expect standing.roads.map(road => "{road.name} {road.lanes[0].snow_mm} {road.is_clear}")
    == ["Main St 30.00 false", "Mill Ln 30.00 true", "Ridge Rd 5.00 true"]
}

test "a drift reopens a road that was plowed" {
  county = county_after([
    :drift(Drift { at: minute(100), road: "Main St" }),
    :pass(plowing(70, "Main St", ["east", "west"], 0, 4000)),
    snowing("valley", 0, 60, 30),
  ])
  expect county.main_east(69).condition == :snowy
  expect county.main_east(99).condition == :clear
  expect county.main_east(100).condition == :drifted
}

test "snow is never counted twice" {
  var county = county_after([snowing("valley", 60, 120, 10), snowing("valley", 0, 60, 10)])
  county.record(snowing("valley", 60, 120, 10))
  (from, to, mm) = each((60, 120, 11), (119, 130, 1), (70, 80, 0), (-10, 200, 1))
  expect county.record(
    snowing("valley", from, to, Millimeters.units(mm * 100))
  ) fails :overlapping_snowfall(minute(60), minute(120))
  expect county.main_east(300).snow_mm == 20
}

test "a report about a place that isn't in the plan is refused" {
  var county = county_after([])
  expect county.record(snowing("peak", 0, 60, 1)) fails :unknown_zone("peak")
  expect county.record(:pass(plowing(0, "Elm", ["east"], 0, 1))) fails :unknown_road("Elm")
  expect county.record(:drift(Drift { at: minute(0), road: "Elm" })) fails :unknown_road("Elm")
}
