// The terms that County's claims are written in.
part of county

spec fn County.accepts(self, report: Report) -> Bool {
  match report {
    :snowfall(snowfall) =>
      @ground.zones.get(snowfall.zone) is some(zone) and zone.has_room_for(fall_of(snowfall))
    :temperature(reading) => @ground.zones.has(reading.zone)
    :pass(pass) => @ground.roads.get(pass.road) is some(log) and log.fits_pass(pass)
    :drift(drift) => @ground.roads.get(drift.road) is some(log) and log.fits_drift(drift)
    :handover(handover) => @rosters.get(handover.route) is some(roster)
      and roster.has_room_for(handover.truck, handover.at)
  }
}

spec fn fall_of(snowfall: Snowfall) -> Fall {
  Fall { from: snowfall.from, to: snowfall.to, amount: snowfall.mm }
}

// Whether this is the ground that it `was`, with just this report added.
spec fn Ground.has_gained(self, was: Ground, report: Report) -> Bool {
  identical(@network, was.network)
    and (every name, before in was.zones {
      @zones.get(name) is some(after) and zone_has_gained(name, before, after, report)
    })
    and every name, before in was.roads {
      @roads.get(name) is some(after) and road_has_gained(name, before, after, report)
    }
}

spec fn zone_has_gained(name: Str, before: Weather, after: Weather, report: Report) -> Bool {
  match report {
    :snowfall(snowfall) if snowfall.zone == name => after.has_gained_fall(before, fall_of(snowfall))
    :temperature(Temperature { at, zone, celsius }) if zone == name =>
      after.has_gained_reading(before, Reading { at, celsius })
    else => identical(after, before)
  }
}

spec fn road_has_gained(name: Str, before: RoadLog, after: RoadLog, report: Report) -> Bool {
  match report {
    :pass(pass) if pass.road == name => after.has_gained_pass(before, pass)
    :drift(drift) if drift.road == name => after.has_gained_drift(before, drift)
    else => identical(after, before)
  }
}
