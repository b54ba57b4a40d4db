// Runs the real main on a simulated machine, and checks what it does and doesn't warn of.
import json
import random
import snow_routes { Drift }
import tasks
import server/scenarios { CommandResult, run_command }
import ../helpers { at, plowing }
import ./board
import ./command_helpers { line_for, run_at, with_tool }
import ./main
import ./warnings_model { date_in, expected_date_warning, expected_withdrawal_warnings }
import /tests/counties { Case, random_case }

const the_storm = `{"type": "snowfall", "zone": "valley", "from": "2027-01-07T00:00:00Z", "to": "2027-01-07T06:00:00Z", "mm": 60}`

test "lines that are dated after the moment shown get one warning" with scenarios {
  drift = `{"type": "drift", "at": "2028-01-07T05:00:00Z", "road": "Main St"}`
  main_street = json.encode(Report.pass(plowing(at(9), "Main St", ["east", "west"], 0, 4000)))
  mill_lane = json.encode(Report.pass(plowing(at(8), "Mill Ln", ["both"], 0, 900)))
  with_tool(() => {
    expect run_at("08:00", [the_storm, drift, main_street, mill_lane]) == CommandResult {
      exit_code: 0,
      stdout: run_at("08:00", [the_storm, mill_lane]).stdout,
      stderr: "snow-routes: warning: 2 lines are dated after the moment shown, and the latest is line 2, dated 2028-01-07T05:00:00.000Z\n",
    }

    mended = run_at("08:00", [the_storm, drift.replace("2028", "2027"), mill_lane])
    expect mended.exit_code == 0 and mended.stderr == ""
  })
}

test "a snowfall is dated by its end" with scenarios {
  with_tool(() => {
    expect run_at("10:00", [the_storm.replace("2027-01-07T06", "2028-01-07T06")]).stderr
      == "snow-routes: warning: 1 line is dated after the moment shown, and the latest is line 1, dated 2028-01-07T06:00:00.000Z\n"
  })
}

test "a gap between two snowfall reports is neither shown nor warned of" with scenarios {
  lines: List<Text> = [
    `{"type": "snowfall", "zone": "valley", "from": "2027-01-07T00:00:00Z", "to": "2027-01-07T01:00:00Z", "mm": 10}`,
    `{"type": "snowfall", "zone": "valley", "from": "2027-01-07T09:00:00Z", "to": "2027-01-07T10:00:00Z", "mm": 0}`,
  ]
  with_tool(() => {
    output = run_at("10:00", lines)
    expect output.stdout.contains("valley  2027-01-07 10:00  0h 00m\n") and output.stderr == ""
  })
}

test "without --at, a line is later if it's after the present" with scenarios {
  with_tool(() => {
    drift = json.encode(Report.drift(Drift { at: Clock.now() + 1h, road: "Main St" }))
    expect run_command("plan", input: drift).stderr.contains("warning: 1 line is dated after")
    _ = tasks.sleep(1h)
    expect run_command("plan", input: drift).stderr == ""
  })
}

test "a withdrawal that matches no inspection gets a warning" with scenarios {
  (east_bare, withdrawal) = (line_for("inspection", mm: "0"), line_for("withdrawal", mm: "0"))
  mistyped = line_for("withdrawal", at: "2027-01-07T07:00:01Z", mm: "0")
  with_tool(() => {
    output = run_at("08:00", [the_storm, east_bare, mistyped])
    expect output.exit_code == 0 and output.stdout.contains("Main St   east   clear      0 mm ")
    expect output.stderr == "snow-routes: warning: line 3: the withdrawal matches no inspection\n"

    mended = run_at("08:00", [the_storm, withdrawal, east_bare])
    expect mended.stderr == "" and mended.stdout.contains("Main St   east   snowy      60 mm ")
  })
}

test "a mistyped blade-up correction is another pass, and gets no warning" with scenarios {
  drift = Drift { at: at(6), road: "Main St", lanes: ["east"], from_m: 100, to_m: 200 }
  pass = json.encode(Report.pass(plowing(at(7), "Main St", ["east", "west"], 0, 4000)))
  lines: List<Text> = [json.encode(Report.drift(drift)), pass]
  correction = pass.replace(`"blade":"down"`, `"blade":"up"`)
  with_tool(() => {
    corrected = run_at("08:30", lines + [correction]).stdout
    expect corrected.contains("Main St   east   drifted    0 mm  -       -          100-200 m\n")
    expect corrected.contains("""
      Needing a supervisor:
      road     lane  route  truck  waited  overdue by
      Main St  east  town   -      2h 30m  1h 30m
      """)

    mistyped = run_at("08:30", lines + [correction.replace(`"truck":"T1"`, `"truck":"t1"`)])
    expect mistyped.stdout.contains("3 of 3 roads clear") and mistyped.stderr == ""
  })
}

test "there are no warnings when a report is refused" with scenarios {
  withdrawal = line_for("withdrawal")
  with_tool(() => {
    expect run_at("00:00", [withdrawal, the_storm.replace("valley", "peak")]) == CommandResult {
      exit_code: 1,
      stderr: """
        snow-routes: line 2: the plan has no zone "peak"
        snow-routes: refused 1 report, so there's no standing

        """,
    }
  })
}

test "on any plan, the warnings are exact, and change neither the standing nor the exit status" (
  seed: u64,
) with scenarios {
  var rng = random.new(seed)
  drawn = random_case(edit rng)
  reports = drawn.reports + drawn.reports.filter(_ => rng.below(2) == 0)
  var lines = reports.map(report => json.encode(report)) + List.filled(rng.below(9), "")
  rng.shuffle(edit lines)

  // The moment is often within a microsecond of some line's date, or of the latest.
  dates = lines.filter_map(line => date_in(line)) + [drawn.now]
  near = if rng.below(3) == 0 { dates.max() else drawn.now } else { dates[rng.below(dates.size)] }
  now = near + (rng.below(3) - 1) * 1us

  standing = Case { ..drawn, now }.standing()
  (option, output) = if rng.below(2) == 0 {
    (" --json", json.encode(standing))
  } else {
    ("", board.render(standing))
  }

  scenarios.run(
    main.main,
    autostart: false,
    files: [("plan", json.encode(drawn.plan).bytes)],
    () => {
      expect run_command("plan --at {now}{option}", input: lines.join("\n")) == CommandResult {
        exit_code: 0,
        stdout: "{output.trim_end()}\n",
        stderr: expected_withdrawal_warnings(lines, reports) + expected_date_warning(lines, now),
      }
    },
  )
}
