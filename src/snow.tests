import ./helpers { minute }

// 10 mm an hour for three hours, a dry hour, and then 10 mm over three hours.
fn two_falls() -> Accumulation {
  var snow = Accumulation.new()
  snow.add(Fall { from: minute(0), to: minute(180), amount: 30 })
  snow.add(Fall { from: minute(240), to: minute(420), amount: 10 })
  snow
}

test "snow builds up evenly, and only while it falls" {
  snow = two_falls()
  expect snow.depth_since(none, minute(-5)) == 0
  expect snow.depth_since(none, minute(90)) == depth_of(15)
  expect snow.depth_since(none, minute(200)) == depth_of(30)
  expect snow.depth_since(none, minute(9000)) == depth_of(40)
}

test "only the snow since the last pass counts" {
  expect two_falls().depth_since(minute(120), minute(330)) == depth_of(15)
}

test "a depth is reached at an exact moment, or never" {
  snow = two_falls()
  expect snow.reaches(none, depth_of(25)) == minute(150)
  expect snow.reaches(none, depth_of(30)) == minute(180)
  expect snow.reaches(minute(120), depth_of(15)) == minute(330)
  expect snow.reaches(minute(120), depth_of(20.01)) is none
  expect Accumulation.new().reaches(none, depth_of(1)) is none
}

test "a pass at a third of a millimeter doesn't shift the moment" {
  expect two_falls().reaches(minute(246), depth_of(5)) == minute(336)
}

test "the deepest and longest snowfall doesn't overflow" {
  var snow = Accumulation.new()
  (from, to) = (Moment.from_seconds(-500_000_000_000), Moment.from_seconds(500_000_000_000))
  snow.add(Fall { from, to, amount: 100_000 })
  expect snow.depth_since(none, Moment.epoch()) == depth_of(50_000)
  expect snow.reaches(none, depth_of(100_000)) == to
}
