import ./helpers { demo_plan, event, minute }
import ./lanes { Event }
import ./snow { Fall }

// Assesses an arterial of 1,000 m, which needs a pass at 20 mm, under 10 mm an hour from minute 0.
// Salt lasts two hours.
fn road_at(now: Moment, events_by_lane: [List<Event>]) -> RoadStanding {
  plan = demo_plan()
  var snow = Accumulation.new()
  snow.add(Fall { from: minute(0), to: minute(600), amount: 100 })
  road_lanes = events_by_lane.map(events => {
    var lane = Lane.new(1000)
    for each_event in events { lane.apply(each_event, plan.classes[0].plow_at_mm) }
    NamedLane { name: "lane", lane }
  })

  salt = SaltWear.new(plan.salt_lifetimes, [])
  Setting { class: plan.classes[0], snow, salt, now }.assess_road("road", road_lanes)
}

fn lane_at(now: Moment, events: List<Event>) -> LaneStanding { road_at(now, [events]).lanes[0] }

test "a lane plowed two hours ago needs another pass" {
  events: List<Event> = [event(minute(130), :plow, 0, 1000)]
  expect lane_at(minute(250) - 1us, events)
    is LaneStanding { condition: :clear, waiting_since: none, .. }
  expect lane_at(minute(250) - 1us, events).snow_mm == 19.99
  expect lane_at(minute(250), events).condition == :snowy
  expect lane_at(minute(280), events).waiting_since == minute(250)
}

test "a meter that the plow missed keeps the lane waiting" {
  lane =
    lane_at(minute(180), [event(minute(170), :plow, 0, 500), event(minute(175), :plow, 501, 1000)])
  expect lane.waiting_since == minute(120) and lane.snow_mm == 30
  expect lane_at(minute(180), [
    event(minute(170), :plow, 0, 500),
    event(minute(175), :plow, 500, 1000),
  ]).condition == :clear
}

test "a drift starts a wait, but doesn't restart one" {
  early = lane_at(minute(60), [event(minute(30), :drift, 10, 20)])
  expect early.condition == :drifted and early.waiting_since == minute(30)
  expect lane_at(minute(180), [event(minute(150), :drift, 0, 1000)]).waiting_since == minute(120)
}

test "a road is clear only when all its lanes are" {
  plowed: List<Event> = [event(minute(170), :plow, 0, 1000)]
  expect road_at(minute(180), [plowed, plowed]).is_clear
  expect not road_at(minute(180), [plowed, []]).is_clear
  expect not road_at(minute(180), [[], plowed]).is_clear
}

test "salt counts until it's plowed off or worn away" {
  events: List<Event> = [event(minute(0), :salt, 0, 1000), event(minute(10), :plow, 0, 300)]
  expect lane_at(minute(119), events).salted_m == 700
  expect lane_at(minute(119), events).stretches[1].salted_until == minute(120)
  expect lane_at(minute(120), events).salted_m == 0
}

test "salt doesn't stop a wait" {
  expect lane_at(minute(180), [event(minute(170), :salt, 0, 1000)]).waiting_since == minute(120)
}

test "after a shallow finding, a wait starts when it and the new snow reach the plowing depth" {
  events: List<Event> = [event(minute(180), :inspect(5), 0, 1000)]
  expect lane_at(minute(270) - 1us, events).condition == :clear
  expect lane_at(minute(270) - 1us, events).snow_mm == 19.99
  expect lane_at(minute(each(270, 400)), events).waiting_since == minute(270)
}

test "deep findings change the depth, and keep the wait that began after a shallow one" {
  lane = lane_at(minute(420), [
    event(minute(180), :inspect(5), 0, 1000),
    event(minute(300), :inspect(90), 0, 1000),
    event(minute(360), :inspect(20), 0, 1000),
  ])
  expect lane.snow_mm == 30 and lane.waiting_since == minute(270)
}

test "a finding stays in force under salt, and until it's plowed" {
  lane = lane_at(minute(60), [
    event(minute(30), :inspect(40), 0, 800),
    event(minute(40), :salt, 0, 1000),
    event(minute(60), :plow, 0, 300),
  ])
  expect lane.inspected_m == 500 and lane.snow_mm == 45 and lane.waiting_since == minute(30)
  expect lane.stretches[1].inspected_at == minute(30) and lane.stretches[1].inspected_mm == 40
  expect lane.stretches[each(0, 2)]
    is StretchStanding { inspected_at: none, inspected_mm: none, .. }
}
