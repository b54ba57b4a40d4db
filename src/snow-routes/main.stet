// snow-routes PLAN [REPORTS] [--at TIME] [--json]
import cli
import io
import json
import snow_routes { County, Plan, Report }
import system { Stdout }
import time
import ./board
import ./warnings { AcceptedLines }

// Shows the standing of a county's roads, from its plan (JSON) and its reports (a JSON object on
// each line). Without REPORTS, it reads them from standard input.
data Options {
  plan: cli.File,
  reports: cli.File?,
  at: time.Timestamp?,  // show this moment and not the present, as in 2027-01-07T09:00:00Z
  as_json: Bool,        // print JSON, with every stretch of every lane
}

Options is cli.Cli {
  plan as "PLAN", reports as "REPORTS", at as "--at TIME", as_json as "--json"
}

type InvalidInput { message: Text }

fn print_problem(message: Str) { Log.line("snow-routes: {system.unquoted_line(message)}") }

fn read_plan(file: cli.File) -> County {
  contents = io.read(file.path())
  County.new(json.decode_strict<Plan>(contents)) catch e {
    fail InvalidInput { message: "the plan: {e}" }
  }
}

// Names every bad line, and then fails. A standing that left out a report could call a road clear
// when it isn't.
fn read_reports(edit county: County, file: cli.File?) -> AcceptedLines {
  var line_number = 0, refused = 0, accepted = AcceptedLines.new()
  io.reader_or_stdin(file?.path()).each_line(line => {
    line_number += 1
    if line.trim().is_empty() { return }
    {
      report = json.decode_strict<Report>(line)
      county.record(report)
      accepted.add(line_number, report)
    } catch e {
      // Some of json's messages count lines from the start of the one line that it was given.
      reason = "{e}"
      print_problem("line {line_number}: {reason.trim_prefix("line 1: ")}")
      refused += 1
    }
  })

  if refused > 0 {
    fail InvalidInput {
      message: "refused {refused.with_noun("report", "reports")}, so there's no standing",
    }
  }

  accepted
}

fn run(options: Options) {
  var county = read_plan(options.plan)
  accepted = read_reports(edit county, options.reports)
  standing = county.standing(options.at?.moment() else Clock.now())
  output = if options.as_json { json.encode(standing) } else { board.render(standing) }
  Console.print(output.trim_end())

  // Warnings only go with a standing that was printed. `busy` just means that its reader is slow.
  if Stdout.flush() is :failed(reason) and reason is not :busy { return }
  for warning in accepted.warnings(county, standing.at) { print_problem("warning: {warning}") }
}

fn main() -> u8 {
  options = cli.read<Options>("snow-routes") catch e { return cli.report(e) }
  run(options) catch e {
    return match e {
      InvalidInput(invalid) => {
        print_problem(invalid.message)
        1
      }
      io.Error(unreadable) => {
        print_problem("{unreadable}")
        2
      }
    }
  }

  0
}
