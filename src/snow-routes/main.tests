// These tests run the real main on a simulated machine.
import snow_routes { Standing }
import server/scenarios { CommandResult, run_command }
import ../helpers { demo_plan, demo_plan_json, minute }

const demo_reports: [u8] = embed "../../demo/storm.jsonl"

fn with_tool(scene: fn()) {
  bad_plan = demo_plan_json.replace("Mill Ln", "Main St")
  files: [(Str, [u8])] = [("plan", demo_plan_json), ("storm", demo_reports), ("bad-plan", bad_plan)]
  scenarios.run(main, autostart: false, files: files, scene)
}

test "the standing is printed as JSON, from a file or from standard input" with scenarios {
  with_tool(() => {
    output = run_command("plan storm --json --at 2027-01-07T04:00:00-05:00")
    standing = json.try_decode<Standing>(output.stdout) else panic("{output.stderr}")
    expect standing.at == minute(540)
    expect standing.overdue.map(lane => lane.road) == ["Ridge Rd", "Main St"]
    expect standing.needing_supervisor.map(lane => lane.road) == ["Ridge Rd"]
    expect standing.routes[0].storms[0].first_clear_at == minute(410)
    expect run_command("plan --json --at 2027-01-07T09:00:00Z", input: demo_reports.utf8_lossy())
      == output
  })
}

test "without --at, the standing is for the present" with scenarios {
  with_tool(() => {
    before = Clock.now()
    standing =
      json.try_decode<Standing>(run_command("plan storm --json").stdout) else panic("it's JSON")
    expect before <= standing.at <= Clock.now()
  })
}

test "every bad report is named, and no standing is printed" with scenarios {
  lines = [
    `{"type": "drift", "at": "2027-01-07T01:00:00Z", "road": "Elm St"}`,
    "",
    `{"type": "drift", "at": "2027-01-07T01:00:00Z", "road": "Main St"}`,
    `{"type": "drift", "at": "2027-01-07T01:00:00Z", "road": "Main St", "lane": "east"}`,
    `{"type": "snowfall", "zone": "ridge", "from": "2027-01-07T01:00:00Z", "to": "2027-01-07T01:00:00Z", "mm": 1}`,
  ]
  with_tool(() => {
    expect run_command("plan", input: lines.join("\n")) == CommandResult {
      exit_code: 1,
      stderr: """
        snow-routes: line 1: the plan has no road "Elm St"
        snow-routes: line 4: lane isn't allowed here. Did you mean lanes?
        snow-routes: line 5: has to end after it starts
        snow-routes: refused 3 reports, so there's no standing

        """,
    }
  })
}

test "one bad report among good ones is enough to hold the standing back" with scenarios {
  bad_line = `{"type": "drift", "at": "2027-01-07T01:00:00Z", "road": "Mill Ln", "to_m": 901}`
  with_tool(() => {
    expect run_command("plan", input: "{bad_line}\n{demo_reports.utf8_lossy()}") == CommandResult {
      exit_code: 1,
      stderr: """
        snow-routes: line 1: the road is only 900 m long
        snow-routes: refused 1 report, so there's no standing

        """,
    }
  })
}

test "a bad plan exits with 1, and a missing file or a bad option with 2" with scenarios {
  with_tool(() => {
    expect run_command("bad-plan storm") == CommandResult {
      exit_code: 1,
      stderr: "snow-routes: the plan: the road \"Main St\" is listed twice\n",
    }

    expect run_command("plan x")
      == CommandResult { exit_code: 2, stderr: "snow-routes: \"x\": no such file or folder\n" }
    expect run_command("plan storm --at noon").exit_code == 2
  })
}

test "a damaged report is refused or recorded, and never causes a panic" (position: u16, byte: u8) {
  var damaged = copy demo_reports
  damaged[Int(position) % damaged.size] = byte
  var county = County.new(demo_plan())
  for line in damaged.split('\n') {
    county.record(json.decode_strict<Report>(line)) catch _ {}
  }

  expect county.standing(minute(540)).roads.size == 3
}
