import ./helpers { event, minute }

fn lane_after(events: [Event]) -> Lane {
  var lane = Lane.new(1000)
  for each_event in events { lane.apply(each_event, plow_at_mm: 20) }
  lane
}

test "a pass covers its own stretch, and not a meter more" {
  lane = lane_after([event(minute(5), :plow, 200, 700)])
  expect lane.surface_at(each(0, 199, 700, 999)) == Surface {}
  expect lane.surface_at(each(200, 699)) == Surface { plowed_at: minute(5) }
}

test "plowing removes the salt and the drift under the blade" {
  lane = lane_after([
    event(minute(1), :salt, 0, 1000),
    event(minute(2), :drift, 0, 1000),
    event(minute(3), :plow, 0, 400),
  ])
  expect lane.surface_at(399) == Surface { plowed_at: minute(3) }
  expect lane.surface_at(400) == Surface { salted_at: minute(1), drifted_at: minute(2) }
}

test "new salt replaces old salt, but a drift keeps its first report" {
  lane = lane_after([
    event(minute(1), :salt, 0, 500),
    event(minute(2), :drift, 0, 500),
    event(minute(3), :salt, 0, 1000),
    event(minute(4), :drift, 0, 1000),
  ])
  expect lane.surface_at(0) == Surface { salted_at: minute(3), drifted_at: minute(2) }
  expect lane.surface_at(500) == Surface { salted_at: minute(3), drifted_at: minute(4) }
}

test "a whole pass leaves one stretch" {
  lane = lane_after([
    event(minute(1), :plow, 10, 20),
    event(minute(2), :salt, 15, 90),
    event(minute(3), :plow, 0, 1000),
  ])
  expect lane.stretches.size == 1
}

test "a shallow finding removes the drift on its own stretch, and leaves the plowing and the salt" {
  lane = lane_after([
    event(minute(1), :plow, 0, 1000),
    event(minute(1), :salt, 0, 1000),
    event(minute(2), :drift, 0, 1000),
    event(minute(3), :inspect(19.99), 200, 700),
  ])
  treated = Surface { plowed_at: minute(1), salted_at: minute(1) }
  finding = Finding { at: minute(3), mm: 19.99 }
  expect lane.surface_at(each(199, 700)) == Surface { ..treated, drifted_at: minute(2) }
  expect lane.surface_at(each(200, 699))
    == Surface { ..treated, last_finding: finding, last_shallow: finding }
}
