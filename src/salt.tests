import ./helpers { demo_plan, minute }

// Salt lasts four hours from -4 C up, and two hours from -10 C up.
fn wear(readings: [(Int, Celsius)]) -> SaltWear {
  SaltWear.new(demo_plan().salt_lifetimes, readings.map(((minutes, celsius)) => Reading {
    at: minute(minutes),
    celsius,
  }))
}

test "a temperature gets the warmest row that it reaches, in any order of rows" {
  rows = each(demo_plan().salt_lifetimes, demo_plan().salt_lifetimes.reversed())
  expect lifetime_at(rows, 30) == 4h and lifetime_at(rows, -4) == 4h
  expect lifetime_at(rows, -4.01) == 2h and lifetime_at(rows, -10) == 2h
  expect lifetime_at(rows, -10.01) == 0s
}

test "salt wears faster while it's colder" {
  expect wear([(0, -1)]).worn_at(minute(0)) == minute(240)
  expect wear([(0, -1), (120, -8)]).worn_at(minute(0)) == minute(180)
  expect wear([(0, -1), (120, -8), (150, 0)]).worn_at(minute(0)) == minute(210)
}

test "a thaw doesn't bring salt back" {
  expect wear([(0, -8), (120, 0)]).worn_at(minute(0)) == minute(120)
  expect wear([(0, -1), (30, -20), (31, -1)]).worn_at(minute(0)) == minute(30)
  expect wear([(0, -20), (31, -1)]).worn_at(minute(10)) == minute(10)
}

test "with no reading yet, salt gets the shortest lifetime" {
  expect wear([]).worn_at(minute(0)) == minute(120)
  expect wear([(60, 0)]).worn_at(minute(0)) == minute(180)
  expect SaltWear.new([], []).worn_at(minute(5)) == minute(5)
}

test "salt that would never wear away while it's mild keeps its share when it turns cold" {
  rows = [
    SaltLifetime { at_least_c: -4, minutes: each(9_999_999_999, Int.max_value()) },
    SaltLifetime { at_least_c: -10, minutes: 120 },
  ]
  readings = [Reading { at: minute(0), celsius: 0 }, Reading { at: minute(1), celsius: -8 }]

  // The mild minute used a little of it, which rounds to a microsecond of the two hours.
  expect SaltWear.new(rows, readings).worn_at(minute(0)) == minute(121) - 1us
}

test "no table or readings make salt outlast the longest lifetime" (
  rows: List<SaltLifetime>,
  readings: List<Reading>,
  spread_at: Moment,
) {
  worn_at = SaltWear.new(rows, readings.sorted_by(reading => reading.at)).worn_at(spread_at)
  expect spread_at <= worn_at <= spread_at + (rows.map(row => row.minutes).max() else 0) * 1m
}
