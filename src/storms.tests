import ./helpers { minute }
import ./units { Millimeters }

fn minutes(first: Int, last: Int) -> Period { Period { first: minute(first), last: minute(last) } }

fn fall(from: Int, to: Int, amount: Millimeters) -> Fall {
  Fall { from: minute(from), to: minute(to), amount }
}

test "snow that resumes within the longest lull is the same storm, and a dry report is no storm" {
  falls = [fall(181, 200, 1), fall(0, 30, 1), fall(90, 120, 1), fall(120, 181, 0)]
  expect find_storms(falls, 1h, minute(182)) == [minutes(0, 120), minutes(181, 200)]
  expect find_storms(falls, 1h, minute(90) - 1us) == [minutes(0, 30)]
  expect find_storms(falls, 1h, minute(90)) == [minutes(0, 120)]
}

// The storm ends at minute 100, and the target is an hour.
fn verdict_on(cleared: Int, now: Int) -> Verdict {
  waits = Timeline.new([Period { first: minute(0), last: minute(cleared) - 1us }])
  RouteRecord { target: 1h, storm_gap: 6h, waits, now: minute(now) }.judge(minutes(0, 100)).verdict
}

test verdict_on {
  90, 99   => :snowing
  90, 100  => :met
  160, 159 => :pending
  160, 160 => :met
  170, 160 => :pending
  170, 161 => :missed
  161, 161 => :met_late
}
