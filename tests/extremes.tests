// The claims only cover calls that return, so this looks for a panic at the ends of every range,
// and in damaged reports.
import json
import /src/county { County }
import /src/helpers { demo_plan, demo_reports, minute, standing_after }
import /src/snow-routes/board
import /src/plan { Class, Length, Plan, Road, Route, SaltLifetime }
import /src/reports { Drift, Inspection, Pass, Report, Snowfall, Temperature }
import /src/units { Minutes }

test "no time, depth or distance is too large for a standing" (
  class: Class,
  route: Route,
  salt: SaltLifetime,
  storm_gap_minutes: Minutes,
  length_m: Length,
  snowfall: Snowfall,
  reading: Temperature,
  pass: Pass,
  inspection: Inspection,
  drifted_at: Moment,
  now: Moment,
) {
  road = Road {
    name: pass.road,
    class: class.name,
    zone: snowfall.zone,
    route: route.name,
    length_m,
    lanes: ["served", "missed"],
  }

  plan = Plan {
    classes: [class],
    salt_lifetimes: [salt],
    zones: [road.zone],
    routes: [route],
    roads: [road],
    storm_gap_minutes,
  }

  reports: List<Report> = [
    :snowfall(snowfall),
    :temperature(Temperature { ..reading, zone: road.zone }),
    :pass(Pass { ..pass, lanes: ["served"], from_m: pass.from_m % length_m, to_m: length_m }),
    :inspection(Inspection {
      ..inspection,
      road: road.name,
      lanes: ["served"],
      from_m: length_m,
      to_m: inspection.to_m % length_m,
    }),
    :drift(Drift { at: drifted_at, road: road.name }),
  ]

  shown = board.render(standing_after(reports, now, plan))
  if drifted_at <= now { expect shown.contains("0 of 1 roads clear") }
}

test "a damaged report is refused or recorded, and never causes a panic" (position: u16, byte: u8) {
  var damaged = copy demo_reports
  damaged[Int(position) % damaged.size] = byte
  var county = County.new(demo_plan())
  for line in damaged.split('\n') {
    county.record(json.decode_strict<Report>(line)) catch _ {}
  }

  expect county.standing(minute(540)).roads.size == 3
}
