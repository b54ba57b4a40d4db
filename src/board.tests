import ./county { County }
import ./helpers { demo_plan, minute }
import ./reports { Drift, Handover, Report }

fn board_after(reports: [Report], now: Moment) -> Text {
  var county = County.new(demo_plan())
  for report in reports { county.record(report) }
  render(county.standing(now))
}

test "a quiet day says so" {
  board = board_after([], minute(0))
  expect board.starts_with("2027-01-07 00:00 UTC: 3 of 3 roads clear\n")
  expect board.contains("Overdue lanes: none\n") and board.contains("no storm yet\n")
}

test "waiting stretches that touch are shown as one" {
  drifts: List<Report> = [
    :drift(Drift { at: minute(1), road: "Mill Ln", to_m: 100 }),
    :drift(Drift { at: minute(2), road: "Mill Ln", from_m: 100, to_m: 200 }),
    :drift(Drift { at: minute(3), road: "Mill Ln", from_m: 201 }),
  ]
  expect board_after(drifts, minute(5)).contains("  0-200 m, 201-900 m\n")
}

test "a name in a report can't add a line or move the cursor" {
  handover = Handover { at: minute(0), route: "town", truck: "T1\nT2\u{1b}[2J" }
  board = board_after([:handover(handover)], minute(0))
  expect not board.contains("\nT2") and not board.contains("\u{1b}")
}

test show_duration {
  1us   => "0h 01m"
  60m   => "1h 00m"
  1501m => "25h 01m"
}
