// These tests run the real main on a simulated machine.
import random
import snow_routes { Drift, Standing }
import tasks
import server/scenarios { CommandResult, run_command }
import ../helpers { at, demo_plan, demo_plan_json, minute, plowing }
import /tests/counties { Case, random_case }
import /tests/matching_model { is_same_inspection }

const demo_reports: [u8] = embed "../../demo/storm.jsonl"

fn with_tool(scene: fn()) {
  bad_plan = demo_plan_json.replace("Mill Ln", "Main St")
  files: [(Str, [u8])] = [("plan", demo_plan_json), ("storm", demo_reports), ("bad-plan", bad_plan)]
  scenarios.run(main, autostart: false, files: files, scene)
}

test "the standing is printed as JSON, from a file or from standard input" with scenarios {
  with_tool(() => {
    output = run_command("plan storm --json --at 2027-01-07T04:00:00-05:00")
    standing = json.try_decode<Standing>(output.stdout) else panic("{output.stderr}")
    expect standing.at == minute(540)
    expect standing.overdue.map(lane => lane.road) == ["Ridge Rd", "Main St"]
    expect standing.needing_supervisor.map(lane => lane.road) == ["Ridge Rd"]
    expect standing.routes[0].storms[0].first_clear_at == minute(410)
    expect run_command("plan --json --at 2027-01-07T09:00:00Z", input: demo_reports.utf8_lossy())
      == output
  })
}

test "without --at, the standing is for the present" with scenarios {
  with_tool(() => {
    before = Clock.now()
    standing =
      json.try_decode<Standing>(run_command("plan storm --json").stdout) else panic("it's JSON")
    expect before <= standing.at <= Clock.now()
  })
}

test "every bad report is named, and no standing is printed" with scenarios {
  lines = [
    `{"type": "drift", "at": "2027-01-07T01:00:00Z", "road": "Elm St"}`,
    "",
    `{"type": "drift", "at": "2027-01-07T01:00:00Z", "road": "Main St"}`,
    `{"type": "drift", "at": "2027-01-07T01:00:00Z", "road": "Main St", "lane": "east"}`,
    `{"type": "snowfall", "zone": "ridge", "from": "2027-01-07T01:00:00Z", "to": "2027-01-07T01:00:00Z", "mm": 1}`,
  ]
  with_tool(() => {
    expect run_command("plan", input: lines.join("\n")) == CommandResult {
      exit_code: 1,
      stderr: """
        snow-routes: line 1: the plan has no road "Elm St"
        snow-routes: line 4: lane isn't allowed here. Did you mean lanes?
        snow-routes: line 5: has to end after it starts
        snow-routes: refused 3 reports, so there's no standing

        """,
    }
  })
}

test "one bad report among good ones is enough to hold the standing back" with scenarios {
  bad_line = `{"type": "drift", "at": "2027-01-07T01:00:00Z", "road": "Mill Ln", "to_m": 901}`
  with_tool(() => {
    expect run_command("plan", input: "{bad_line}\n{demo_reports.utf8_lossy()}") == CommandResult {
      exit_code: 1,
      stderr: """
        snow-routes: line 1: the road is only 900 m long
        snow-routes: refused 1 report, so there's no standing

        """,
    }
  })
}

test "a place is refused for its length, then for being empty, then for its first unknown lane"
    with scenarios {
  lines = [
    `{"type": "pass", "at": "2027-01-07T07:00:00Z", "truck": "T1", "road": "Main St", "lanes": ["north"], "from_m": 0, "to_m": 4001, "blade": "down"}`,
    `{"type": "drift", "at": "2027-01-07T07:00:00Z", "road": "Main St", "lanes": ["north"], "from_m": 5, "to_m": 5}`,
    `{"type": "inspection", "at": "2027-01-07T07:00:00Z", "road": "Main St", "lanes": ["north"], "from_m": 4001, "to_m": 4001, "mm": 5}`,
    `{"type": "withdrawal", "at": "2027-01-07T07:00:00Z", "road": "Main St", "lanes": ["east", "up", "north"], "from_m": 0, "to_m": 4000, "mm": 5}`,
    `{"type": "drift", "at": "2027-01-07T07:00:00Z", "road": "Main St", "lanes": ["east", "north"], "from_m": 0, "to_m": 4000}`,
  ]
  with_tool(() => {
    expect run_command("plan", input: lines.join("\n")) == CommandResult {
      exit_code: 1,
      stderr: """
        snow-routes: line 1: the road is only 4000 m long
        snow-routes: line 2: the stretch starts where it ends
        snow-routes: line 3: the road is only 4000 m long
        snow-routes: line 4: the road has no lane "up"
        snow-routes: line 5: the road has no lane "north"
        snow-routes: refused 5 reports, so there's no standing

        """,
    }
  })
}

test "a bad plan exits with 1, and a missing file or a bad option with 2" with scenarios {
  with_tool(() => {
    expect run_command("bad-plan storm") == CommandResult {
      exit_code: 1,
      stderr: "snow-routes: the plan: the road \"Main St\" is listed twice\n",
    }

    expect run_command("plan x")
      == CommandResult { exit_code: 2, stderr: "snow-routes: \"x\": no such file or folder\n" }
    expect run_command("plan storm --at noon").exit_code == 2
  })
}

test "a damaged report is refused or recorded, and never causes a panic" (position: u16, byte: u8) {
  var damaged = copy demo_reports
  damaged[Int(position) % damaged.size] = byte
  var county = County.new(demo_plan())
  for line in damaged.split('\n') {
    county.record(json.decode_strict<Report>(line)) catch _ {}
  }

  expect county.standing(minute(540)).roads.size == 3
}

const inspection = `{"type": "inspection", "at": "2027-01-07T01:00:00Z", "road": "Main St", "lanes": ["east"], "from_m": 100, "to_m": 4000, "mm": 5}`

test "an inspection is shown in the JSON on just the stretch that rests on it" with scenarios {
  with_tool(() => {
    output = run_command("plan --json --at 2027-01-07T02:00:00Z", input: inspection).stdout
    expect output.contains(`"inspected_at":"2027-01-07T01:00:00.000Z","inspected_mm":5`)
    expect output.count(`"inspected_at"`) == 1 and output.count(`"inspected_mm"`) == 1
    expect output.count(`"inspected_m":3900,`) == 1 and output.count(`"inspected_m":0,`) == 4
  })
}

test "an inspection or a withdrawal is refused if it lacks a field, or has a bad place or depth"
    with scenarios {
  kind = each("inspection", "withdrawal")
  lines: List<Text> = [
    inspection.replace(`, "at": "2027-01-07T01:00:00Z"`, ""),
    inspection.replace(`, "road": "Main St"`, ""),
    inspection.replace(`, "lanes": ["east"]`, ""),
    inspection.replace(`, "from_m": 100`, ""),
    inspection.replace(`, "to_m": 4000`, ""),
    inspection.replace(`, "mm": 5`, ""),
    inspection.replace("Main St", "Elm St"),
    inspection.replace("east", "north"),
    inspection.replace(`"east"`, ""),
    inspection.replace("4000", "100"),
    inspection.replace("100", "0").replace("4000", "4001"),
    inspection.replace("5", "-1"),
    inspection.replace("5", "0.001"),
    inspection.replace("5", "100000.01"),
    inspection.replace("5", "100000"),
  ]
  with_tool(() => {
    expect run_command("plan", input: lines.join("\n").replace("inspection", kind))
      == CommandResult {
        exit_code: 1,
        stderr: """
          snow-routes: line 1: "at": is needed
          snow-routes: line 2: "road": is needed
          snow-routes: line 3: "lanes": is needed
          snow-routes: line 4: "from_m": is needed
          snow-routes: line 5: "to_m": is needed
          snow-routes: line 6: "mm": is needed
          snow-routes: line 7: the plan has no road "Elm St"
          snow-routes: line 8: the road has no lane "north"
          snow-routes: line 9: "lanes": needs at least one lane
          snow-routes: line 10: the stretch starts where it ends
          snow-routes: line 11: the road is only 4000 m long
          snow-routes: line 12: "mm": must be 0 to 100000
          snow-routes: line 13: "mm": must have at most 2 digits after the point
          snow-routes: line 14: "mm": must be 0 to 100000
          snow-routes: refused 14 reports, so there's no standing

          """,
      }
  })
}

test "a withdrawal matches however it's written, and leaves no trace in the output" with scenarios {
  mistake = inspection.replace(`"east"`, `"east", "west"`)
  withdrawal = `{"type": "withdrawal", "at": "2027-01-07T02:00:00+01:00", "road": "Main St", "lanes": ["west", "east", "west"], "from_m": 4000, "to_m": 100, "mm": 5.00}`
  command = "plan --at 2027-01-07T02:00:00Z" + each("", " --json")
  storm = demo_reports.utf8_lossy()
  with_tool(() => {
    never_entered = run_command(command, input: storm)
    expect never_entered.exit_code == 0
    expect run_command(command, input: "{storm}{mistake}") != never_entered
    expect run_command(command, input: "{storm}{mistake}\n{withdrawal}") == never_entered
  })
}

test "the JSON says how far each zone's snowfall is reported, if at all" with scenarios {
  first_hour = `{"type": "snowfall", "zone": "valley", "from": "2027-01-07T00:00:00Z", "to": "2027-01-07T01:00:00Z", "mm": 10}`
  with_tool(() => {
    output = run_command("plan --json --at 2027-01-07T10:00:00Z", input: first_hour).stdout
    expect output.contains(
      `"zones":[{"name":"valley","reported_until":"2027-01-07T01:00:00.000Z"},{"name":"ridge"}]`
    )
  })
}

test "a standing that was saved as JSON without zones can still be read" {
  saved =
    `{"at":"2027-01-07T00:00:00.000Z","overdue":[],"needing_supervisor":[],"routes":[],"roads":[]}`
  expect json.decode_strict<Standing>(saved).zones.is_empty()
}

const the_storm = `{"type": "snowfall", "zone": "valley", "from": "2027-01-07T00:00:00Z", "to": "2027-01-07T06:00:00Z", "mm": 60}`

fn run_at(time_of_day: Str, lines: [Text]) -> CommandResult {
  run_command("plan --at 2027-01-07T{time_of_day}:00Z", input: lines.join("\n"))
}

test "lines that are dated after the moment shown get one warning" with scenarios {
  drift = `{"type": "drift", "at": "2028-01-07T05:00:00Z", "road": "Main St"}`
  main_street = json.encode(Report.pass(plowing(at(9), "Main St", ["east", "west"], 0, 4000)))
  mill_lane = json.encode(Report.pass(plowing(at(8), "Mill Ln", ["both"], 0, 900)))
  with_tool(() => {
    expect run_at("08:00", [the_storm, drift, main_street, mill_lane]) == CommandResult {
      exit_code: 0,
      stdout: run_at("08:00", [the_storm, mill_lane]).stdout,
      stderr: "snow-routes: warning: 2 lines are dated after the moment shown, and the latest is line 2, dated 2028-01-07T05:00:00.000Z\n",
    }

    mended = run_at("08:00", [the_storm, drift.replace("2028", "2027"), mill_lane])
    expect mended.exit_code == 0 and mended.stderr == ""
  })
}

test "a snowfall is dated by its end" with scenarios {
  with_tool(() => {
    expect run_at("10:00", [the_storm.replace("2027-01-07T06", "2028-01-07T06")]).stderr
      == "snow-routes: warning: 1 line is dated after the moment shown, and the latest is line 1, dated 2028-01-07T06:00:00.000Z\n"
  })
}

test "a gap between two snowfall reports is neither shown nor warned of" with scenarios {
  lines: List<Text> = [
    `{"type": "snowfall", "zone": "valley", "from": "2027-01-07T00:00:00Z", "to": "2027-01-07T01:00:00Z", "mm": 10}`,
    `{"type": "snowfall", "zone": "valley", "from": "2027-01-07T09:00:00Z", "to": "2027-01-07T10:00:00Z", "mm": 0}`,
  ]
  with_tool(() => {
    output = run_at("10:00", lines)
    expect output.stdout.contains("valley  2027-01-07 10:00  0h 00m\n") and output.stderr == ""
  })
}

test "without --at, a line is later if it's after the present" with scenarios {
  with_tool(() => {
    drift = json.encode(Report.drift(Drift { at: Clock.now() + 1h, road: "Main St" }))
    expect run_command("plan", input: drift).stderr.contains("warning: 1 line is dated after")
    _ = tasks.sleep(1h)
    expect run_command("plan", input: drift).stderr == ""
  })
}

const east_bare = `{"type": "inspection", "at": "2027-01-07T07:00:00Z", "road": "Main St", "lanes": ["east"], "from_m": 0, "to_m": 4000, "mm": 0}`

test "a withdrawal that matches no inspection gets a warning" with scenarios {
  withdrawal = east_bare.replace("inspection", "withdrawal")
  mistyped = withdrawal.replace("07:00:00", "07:00:01")
  with_tool(() => {
    output = run_at("08:00", [the_storm, east_bare, mistyped])
    expect output.exit_code == 0 and output.stdout.contains("Main St   east   clear      0 mm ")
    expect output.stderr == "snow-routes: warning: line 3: the withdrawal matches no inspection\n"

    mended = run_at("08:00", [the_storm, withdrawal, east_bare])
    expect mended.stderr == "" and mended.stdout.contains("Main St   east   snowy      60 mm ")
  })
}

test "a mistyped blade-up correction is another pass, and gets no warning" with scenarios {
  drift = Drift { at: at(6), road: "Main St", lanes: ["east"], from_m: 100, to_m: 200 }
  pass = json.encode(Report.pass(plowing(at(7), "Main St", ["east", "west"], 0, 4000)))
  lines: List<Text> = [json.encode(Report.drift(drift)), pass]
  correction = pass.replace(`"blade":"down"`, `"blade":"up"`)
  with_tool(() => {
    corrected = run_at("08:30", lines + [correction]).stdout
    expect corrected.contains("Main St   east   drifted    0 mm  -       -          100-200 m\n")
    expect corrected.contains("""
      Needing a supervisor:
      road     lane  route  truck  waited  overdue by
      Main St  east  town   -      2h 30m  1h 30m
      """)

    mistyped = run_at("08:30", lines + [correction.replace(`"truck":"T1"`, `"truck":"t1"`)])
    expect mistyped.stdout.contains("3 of 3 roads clear") and mistyped.stderr == ""
  })
}

test "there are no warnings when a report is refused" with scenarios {
  withdrawal = east_bare.replace("inspection", "withdrawal")
  with_tool(() => {
    expect run_at("00:00", [withdrawal, the_storm.replace("valley", "peak")]) == CommandResult {
      exit_code: 1,
      stderr: """
        snow-routes: line 2: the plan has no zone "peak"
        snow-routes: refused 1 report, so there's no standing

        """,
    }
  })
}

// Reads a date from a line's text, so that it needn't know the kinds of report.
fn date_in(line: Str) -> Moment? {
  rest = try (line.cut_text(`"to":"`).1 else line.cut_text(`"at":"`).1)
  time.parse(rest.cut('"').0)
}

fn expected_date_warning(lines: [Text], now: Moment) -> Text {
  dates = lines.map(line => date_in(line) else now)
  latest = dates.max() else now
  if latest <= now { return "" }
  count = dates.count(date => date > now).with_noun("line is", "lines are")
  number = 1 + (dates.find(latest) else panic("it's one of them"))
  "snow-routes: warning: {count} dated after the moment shown, and the latest is line {number}, dated {latest}\n"
}

fn expected_withdrawal_warnings(lines: [Text], reports: [Report]) -> Text {
  var expected = ""
  for i, line in lines {
    if json.try_decode<Report>(line) is some(:withdrawal(withdrawal))
        and not reports.any(
          each => each is :inspection(found) and is_same_inspection(found, withdrawal)
        ) {
      expected.add("snow-routes: warning: line {i + 1}: the withdrawal matches no inspection\n")
    }
  }

  expected
}

test "on any plan, the warnings are exact, and change neither the standing nor the exit status" (
  seed: u64,
) with scenarios {
  var rng = random.new(seed)
  drawn = random_case(edit rng)
  reports = drawn.reports + drawn.reports.filter(_ => rng.below(2) == 0)
  var lines = reports.map(report => json.encode(report)) + List.filled(rng.below(9), "")
  rng.shuffle(edit lines)

  // The moment is often within a microsecond of some line's date, or of the latest.
  dates = lines.filter_map(line => date_in(line)) + [drawn.now]
  near = if rng.below(3) == 0 { dates.max() else drawn.now } else { dates[rng.below(dates.size)] }
  now = near + (rng.below(3) - 1) * 1us

  standing = Case { ..drawn, now }.standing()
  (option, output) = if rng.below(2) == 0 {
    (" --json", json.encode(standing))
  } else {
    ("", board.render(standing))
  }

  scenarios.run(main, autostart: false, files: [("plan", json.encode(drawn.plan).bytes)], () => {
    expect run_command("plan --at {now}{option}", input: lines.join("\n")) == CommandResult {
      exit_code: 0,
      stdout: "{output.trim_end()}\n",
      stderr: expected_withdrawal_warnings(lines, reports) + expected_date_warning(lines, now),
    }
  })
}
