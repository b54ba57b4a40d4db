import snow_routes { Drift, Handover, Report }
import ../helpers { minute, plowing, snowfall, standing_after }

fn board_after(reports: [Report], now: Moment) -> Text { render(standing_after(reports, now)) }

test "a quiet day says so" {
  board = board_after([], minute(0))
  expect board.starts_with("2027-01-07 00:00 UTC: 3 of 3 roads clear\n")
  expect board.contains("Overdue lanes: none\n") and board.contains("no storm yet\n")
}

test "waiting stretches that touch are shown as one" {
  drifts: List<Report> = [
    :drift(Drift { at: minute(1), road: "Mill Ln", to_m: 100 }),
    :drift(Drift { at: minute(2), road: "Mill Ln", from_m: 100, to_m: 200 }),
    :drift(Drift { at: minute(3), road: "Mill Ln", from_m: 201 }),
  ]
  expect board_after(drifts, minute(5)).contains("  0-200 m, 201-900 m\n")
}

test "a name in a report can't add a line or move the cursor" {
  handover = Handover { at: minute(0), route: "town", truck: "T1\nT2\u{1b}[2J" }
  board = board_after([:handover(handover)], minute(0))
  expect not board.contains("\nT2") and not board.contains("\u{1b}")
}

// Returns the rows that begin with this name, with one space between their words.
fn rows_for(board: Str, name: Str) -> List<Text> {
  board.lines().filter(line => line.starts_with(name)).map(line => line.words().list().join(" "))
}

test "each storm has a row, and only the one that could resume says so" {
  reports: List<Report> = [
    snowfall("valley", minute(0), minute(60), 30),
    :pass(plowing(minute(300), "Main St", ["east", "west"], 0, 4000)),
    snowfall("valley", minute(600), minute(660), 30),
  ]
  first: Text = "town - 2027-01-07 01:00 2027-01-07 04:00 2027-01-07 05:00 met late"
  expect rows_for(board_after(reports, minute(630)), "town") == [first, "town - - - - snowing"]
  expect rows_for(board_after(reports, minute(840)), "town")
    == [first, "town - 2027-01-07 11:00 2027-01-07 14:00 - pending (unless snow resumes)"]
  expect rows_for(board_after(reports, minute(900)), "town")
    == [first, "town - 2027-01-07 11:00 2027-01-07 14:00 - missed"]
}

test "an overdue lane is shown with its exact snow, even if no truck has its route" {
  reports: List<Report> = [
    snowfall("valley", minute(0), minute(60), 19.99),
    :drift(Drift { at: minute(0), road: "Mill Ln" }),
  ]
  expect rows_for(board_after(reports, minute(241)), "Mill Ln")
    == ["Mill Ln both town - 4h 01m 0h 01m", "Mill Ln both drifted 19.99 mm - - 0-900 m"]
}

test show_duration {
  1us   => "0h 01m"
  60m   => "1h 00m"
  1501m => "25h 01m"
}

test "a snowfall feed that stops is shown as silent" {
  first_hour: List<Report> = [snowfall("valley", minute(0), minute(60), 10)]
  board = board_after(first_hour, minute(600))
  expect rows_for(board, "town")
    == ["town - 2027-01-07 01:00 2027-01-07 04:00 2027-01-07 01:00 met"]
  expect board.contains("""
    no storm yet

    Snowfall reported:
    zone    up to             silent for
    valley  2027-01-07 01:00  9h 00m
    ridge   -                 -

    All lanes:
    """)
  expect rows_for(board_after(first_hour, minute(30)), "valley")
    == ["valley 2027-01-07 00:30 0h 00m"]
}

test "a report of 0 mm ends a silence, and one that hasn't begun doesn't" {
  reports = [
    snowfall("valley", minute(0), minute(60), 10),
    snowfall("valley", minute(60), minute(570), 0),
    snowfall("valley", minute(660), minute(720), 5),
  ]
  expect rows_for(board_after(reports, minute(600)), "valley") == ["valley 2027-01-07 09:30 0h 30m"]
  expect rows_for(board_after(reports, minute(660)), "valley") == ["valley 2027-01-07 11:00 0h 00m"]
}
