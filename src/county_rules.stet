// The terms that County's claims are written in.
part of county

spec fn County.accepts(self, report: Report) -> Bool {
  match report {
    :snowfall(snowfall) =>
      @ground.zones.get(snowfall.zone) is some(zone) and zone.has_room_for(fall_of(snowfall))
    :temperature(reading) => @ground.zones.has(reading.zone)
    :pass(pass) => @ground.roads.get(pass.road) is some(log) and log.fits_pass(pass)
    :drift(drift) => @ground.roads.get(drift.road) is some(log) and log.fits_drift(drift)
    :handover(handover) => @rosters.get(handover.route) is some(roster)
      and roster.has_room_for(handover.truck, handover.at)
  }
}

spec fn fall_of(snowfall: Snowfall) -> Fall {
  Fall { from: snowfall.from, to: snowfall.to, amount: snowfall.mm }
}

// Whether this is the ground that it `was`, with just this report added.
spec fn Ground.has_gained(self, was: Ground, report: Report) -> Bool {
  identical(@network, was.network)
    and (every name, before in was.zones {
      @zones.get(name) is some(after) and zone_has_gained(name, before, after, report)
    })
    and every name, before in was.roads {
      @roads.get(name) is some(after) and road_has_gained(name, before, after, report)
    }
}

spec fn zone_has_gained(name: Str, before: Weather, after: Weather, report: Report) -> Bool {
  match report {
    :snowfall(snowfall) if snowfall.zone == name => after.has_gained_fall(before, fall_of(snowfall))
    :temperature(Temperature { at, zone, celsius }) if zone == name =>
      after.has_gained_reading(before, Reading { at, celsius })
    else => identical(after, before)
  }
}

spec fn road_has_gained(name: Str, before: RoadLog, after: RoadLog, report: Report) -> Bool {
  match report {
    :pass(pass) if pass.road == name => after.has_gained_pass(before, pass)
    :drift(drift) if drift.road == name => after.has_gained_drift(before, drift)
    else => identical(after, before)
  }
}

// A road's own class, and its own zone's weather.
spec fn Ground.setting_for(self, road: Road, now: Moment) -> Setting? {
  class = try @network.classes.get(road.class)
  effects = try @effects_in(road.zone, now)
  Setting { class, snow: effects.snow, salt: effects.salt, now }
}

spec fn Ground.is_assessed_as(self, log: RoadLog, assessment: Assessment, now: Moment) -> Bool {
  @setting_for(log.road, now) is some(setting)
    and log.stands_as(assessment.standing, setting)
    and log.has_waited(assessment.waits, setting)
}

spec fn Ground.lists_just_the_overdue(
  self,
  list: [OverdueLane],
  roads: [RoadStanding],
  now: Moment,
) -> Bool {
  has_them_all = every road in roads {
    every lane in road.lanes {
      if @is_overdue(road.name, lane, now) {
        any listed in list { @is_entry_for(listed, road.name, lane, now) }
      }
    }
  }

  has_no_others = every listed in list {
    any road in roads {
      any lane in road.lanes {
        @is_overdue(road.name, lane, now) and @is_entry_for(listed, road.name, lane, now)
      }
    }
  }

  count = roads.sum(road => road.lanes.count(lane => @is_overdue(road.name, lane, now)))
  has_them_all and has_no_others and list.size == count
}

spec fn Ground.is_overdue(self, road_name: Str, lane: LaneStanding, now: Moment) -> Bool {
  @network.roads.get(road_name) is some(road)
    and @network.classes.get(road.class) is some(class)
    and has_waited_over(lane, class.max_wait_minutes, now)
}

spec fn Ground.is_entry_for(
  self,
  listed: OverdueLane,
  road_name: Str,
  lane: LaneStanding,
  now: Moment,
) -> Bool {
  @network.roads.get(road_name) is some(road)
    and @network.classes.get(road.class) is some(class)
    and listed.describes(road, class, lane, now)
}
