import ./helpers { minute, period }
import ./units { Millimeters }

fn fall(from: Int, to: Int, amount: Millimeters) -> Fall {
  Fall { from: minute(from), to: minute(to), amount }
}

test "snow that resumes within the longest lull is the same storm, and a dry report is no storm" {
  falls = [fall(181, 200, 1), fall(0, 30, 1), fall(90, 120, 1), fall(120, 181, 0)]
  expect find_storms(falls, 1h, minute(182))
    == [period(minute(0), minute(120)), period(minute(181), minute(200))]
  expect find_storms(falls, 1h, minute(90) - 1us) == [period(minute(0), minute(30))]
  expect find_storms(falls, 1h, minute(90)) == [period(minute(0), minute(120))]
}

// The storm ends at minute 100, and the target is an hour.
fn verdict_on(cleared: Int, now: Int) -> Verdict {
  waits = Timeline.new([period(minute(0), minute(cleared) - 1us)])
  RouteRecord { target: 1h, storm_gap: 6h, waits, now: minute(now) }.judge(
    period(minute(0), minute(100))
  ).verdict
}

test verdict_on {
  90, 99   => :snowing
  90, 100  => :met
  160, 159 => :pending
  160, 160 => :met
  170, 160 => :pending
  170, 161 => :missed
  161, 161 => :met_late
}
