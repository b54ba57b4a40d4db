// What the command's tests share.
import server/scenarios { CommandResult, run_command }
import ../helpers { demo_plan_json, demo_reports }
import ./main

// Runs a scene on a simulated machine that has the real main, and the demo's files.
pub fn with_tool(scene: fn()) {
  bad_plan = demo_plan_json.replace("Mill Ln", "Main St")
  files: [(Str, [u8])] = [("plan", demo_plan_json), ("storm", demo_reports), ("bad-plan", bad_plan)]
  scenarios.run(main.main, autostart: false, files: files, scene)
}

pub fn run_at(time_of_day: Str, lines: [Text]) -> CommandResult {
  run_command("plan --at 2027-01-07T{time_of_day}:00Z", input: lines.join("\n"))
}

// Returns the line of an inspection or a withdrawal. Its fields needn't be valid, and the one that
// `without` names is left out.
pub fn line_for(
  kind: Str,
  at: Str = "2027-01-07T07:00:00Z",
  road: Str = "Main St",
  lanes: Str = `["east"]`,
  from_m: Int = 0,
  to_m: Int = 4000,
  mm: Str = "5",
  without: Str = "",
) -> Text {
  fields: List<(Text, Text)> = [
    ("type", "\"{kind}\""),
    ("at", "\"{at}\""),
    ("road", "\"{road}\""),
    ("lanes", lanes),
    ("from_m", "{from_m}"),
    ("to_m", "{to_m}"),
    ("mm", mm),
  ]
  kept = fields.filter(((name, _)) => name != without)
  `{` + kept.map(((name, value)) => "\"{name}\": {value}").join(", ") + `}`
}
