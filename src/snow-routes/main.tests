// Runs the real main on a simulated machine, and checks what it prints and what it refuses.
import snow_routes { Standing }
import server/scenarios { CommandResult, run_command }
import ../helpers { demo_reports, minute }
import ./command_helpers { line_for, with_tool }

test "the standing is printed as JSON, from a file or from standard input" with scenarios {
  with_tool(() => {
    output = run_command("plan storm --json --at 2027-01-07T04:00:00-05:00")
    standing = json.try_decode<Standing>(output.stdout) else panic("{output.stderr}")
    expect standing.at == minute(540)
    expect standing.overdue.map(lane => lane.road) == ["Ridge Rd", "Main St"]
    expect standing.needing_supervisor.map(lane => lane.road) == ["Ridge Rd"]
    expect standing.routes[0].storms[0].first_clear_at == minute(410)
    expect run_command("plan --json --at 2027-01-07T09:00:00Z", input: demo_reports.utf8_lossy())
      == output
  })
}

test "without --at, the standing is for the present" with scenarios {
  with_tool(() => {
    before = Clock.now()
    standing =
      json.try_decode<Standing>(run_command("plan storm --json").stdout) else panic("it's JSON")
    expect before <= standing.at <= Clock.now()
  })
}

test "an inspection is shown in the JSON on just the stretch that rests on it" with scenarios {
  inspection = line_for("inspection", at: "2027-01-07T01:00:00Z", from_m: 100, mm: "5")
  with_tool(() => {
    output = run_command("plan --json --at 2027-01-07T02:00:00Z", input: inspection).stdout
    expect output.contains(`"inspected_at":"2027-01-07T01:00:00.000Z","inspected_mm":5`)
    expect output.count(`"inspected_at"`) == 1 and output.count(`"inspected_mm"`) == 1
    expect output.count(`"inspected_m":3900,`) == 1 and output.count(`"inspected_m":0,`) == 4
  })
}

test "the JSON says how far each zone's snowfall is reported, if at all" with scenarios {
  first_hour = `{"type": "snowfall", "zone": "valley", "from": "2027-01-07T00:00:00Z", "to": "2027-01-07T01:00:00Z", "mm": 10}`
  with_tool(() => {
    output = run_command("plan --json --at 2027-01-07T10:00:00Z", input: first_hour).stdout
    expect output.contains(
      `"zones":[{"name":"valley","reported_until":"2027-01-07T01:00:00.000Z"},{"name":"ridge"}]`
    )
  })
}

test "a withdrawal matches however it's written, and leaves no trace in the output" with scenarios {
  mistake =
    line_for("inspection", at: "2027-01-07T01:00:00Z", lanes: `["east", "west"]`, from_m: 100)
  withdrawal = line_for(
    "withdrawal",
    at: "2027-01-07T02:00:00+01:00",
    lanes: `["west", "east", "west"]`,
    from_m: 4000,
    to_m: 100,
    mm: "5.00",
  )
  command = "plan --at 2027-01-07T02:00:00Z" + each("", " --json")
  storm = demo_reports.utf8_lossy()
  with_tool(() => {
    never_entered = run_command(command, input: storm)
    expect never_entered.exit_code == 0
    expect run_command(command, input: "{storm}{mistake}") != never_entered
    expect run_command(command, input: "{storm}{mistake}\n{withdrawal}") == never_entered
  })
}

test "every bad report is named, and no standing is printed" with scenarios {
  lines = [
    `{"type": "drift", "at": "2027-01-07T01:00:00Z", "road": "Elm St"}`,
    "",
    `{"type": "drift", "at": "2027-01-07T01:00:00Z", "road": "Main St"}`,
    `{"type": "drift", "at": "2027-01-07T01:00:00Z", "road": "Main St", "lane": "east"}`,
    `{"type": "snowfall", "zone": "ridge", "from": "2027-01-07T01:00:00Z", "to": "2027-01-07T01:00:00Z", "mm": 1}`,
  ]
  with_tool(() => {
    expect run_command("plan", input: lines.join("\n")) == CommandResult {
      exit_code: 1,
      stderr: """
        snow-routes: line 1: the plan has no road "Elm St"
        snow-routes: line 4: lane isn't allowed here. Did you mean lanes?
        snow-routes: line 5: has to end after it starts
        snow-routes: refused 3 reports, so there's no standing

        """,
    }
  })
}

test "one bad report among good ones is enough to hold the standing back" with scenarios {
  bad_line = `{"type": "drift", "at": "2027-01-07T01:00:00Z", "road": "Mill Ln", "to_m": 901}`
  with_tool(() => {
    expect run_command("plan", input: "{bad_line}\n{demo_reports.utf8_lossy()}") == CommandResult {
      exit_code: 1,
      stderr: """
        snow-routes: line 1: the road is only 900 m long
        snow-routes: refused 1 report, so there's no standing

        """,
    }
  })
}

test "a place is refused for its length, then for being empty, then for its first unknown lane"
    with scenarios {
  lines = [
    `{"type": "pass", "at": "2027-01-07T07:00:00Z", "truck": "T1", "road": "Main St", "lanes": ["north"], "from_m": 0, "to_m": 4001, "blade": "down"}`,
    `{"type": "drift", "at": "2027-01-07T07:00:00Z", "road": "Main St", "lanes": ["north"], "from_m": 5, "to_m": 5}`,
    `{"type": "inspection", "at": "2027-01-07T07:00:00Z", "road": "Main St", "lanes": ["north"], "from_m": 4001, "to_m": 4001, "mm": 5}`,
    `{"type": "withdrawal", "at": "2027-01-07T07:00:00Z", "road": "Main St", "lanes": ["east", "up", "north"], "from_m": 0, "to_m": 4000, "mm": 5}`,
    `{"type": "drift", "at": "2027-01-07T07:00:00Z", "road": "Main St", "lanes": ["east", "north"], "from_m": 0, "to_m": 4000}`,
  ]
  with_tool(() => {
    expect run_command("plan", input: lines.join("\n")) == CommandResult {
      exit_code: 1,
      stderr: """
        snow-routes: line 1: the road is only 4000 m long
        snow-routes: line 2: the stretch starts where it ends
        snow-routes: line 3: the road is only 4000 m long
        snow-routes: line 4: the road has no lane "up"
        snow-routes: line 5: the road has no lane "north"
        snow-routes: refused 5 reports, so there's no standing

        """,
    }
  })
}

test "a bad plan exits with 1, and a missing file or a bad option with 2" with scenarios {
  with_tool(() => {
    expect run_command("bad-plan storm") == CommandResult {
      exit_code: 1,
      stderr: "snow-routes: the plan: the road \"Main St\" is listed twice\n",
    }

    expect run_command("plan x")
      == CommandResult { exit_code: 2, stderr: "snow-routes: \"x\": no such file or folder\n" }
    expect run_command("plan storm --at noon").exit_code == 2
  })
}

test "an inspection or a withdrawal is refused if it lacks a field, or has a bad place or depth"
    with scenarios {
  kind = each("inspection", "withdrawal")
  lines: List<Text> = [
    line_for(kind, without: "at"),
    line_for(kind, without: "road"),
    line_for(kind, without: "lanes"),
    line_for(kind, without: "from_m"),
    line_for(kind, without: "to_m"),
    line_for(kind, without: "mm"),
    line_for(kind, road: "Elm St"),
    line_for(kind, lanes: `["north"]`),
    line_for(kind, lanes: "[]"),
    line_for(kind, from_m: 100, to_m: 100),
    line_for(kind, to_m: 4001),
    line_for(kind, mm: "-1"),
    line_for(kind, mm: "0.001"),
    line_for(kind, mm: "100000.01"),
    line_for(kind, mm: "100000"),
  ]
  with_tool(() => {
    expect run_command("plan", input: lines.join("\n")) == CommandResult {
      exit_code: 1,
      stderr: """
        snow-routes: line 1: "at": is needed
        snow-routes: line 2: "road": is needed
        snow-routes: line 3: "lanes": is needed
        snow-routes: line 4: "from_m": is needed
        snow-routes: line 5: "to_m": is needed
        snow-routes: line 6: "mm": is needed
        snow-routes: line 7: the plan has no road "Elm St"
        snow-routes: line 8: the road has no lane "north"
        snow-routes: line 9: "lanes": needs at least one lane
        snow-routes: line 10: the stretch starts where it ends
        snow-routes: line 11: the road is only 4000 m long
        snow-routes: line 12: "mm": must be 0 to 100000
        snow-routes: line 13: "mm": must have at most 2 digits after the point
        snow-routes: line 14: "mm": must be 0 to 100000
        snow-routes: refused 14 reports, so there's no standing

        """,
    }
  })
}
