// What must never happen to a route's record, whatever rule divides its snowfall into storms.
part of county

// Snow that begins after a target was due neither moves that target nor erases a miss. That holds
// for the same moment, and once the target has passed, for every later one.
pub proof fn later_snow_erases_no_miss(
  was: County,
  county: County,
  snowfall: Snowfall,
  storm: StormStanding,
  now: Moment,
  later: Moment,
) {
  require county.ground.has_gained(was.ground, :snowfall(snowfall))
  require storm.due_at is some(due) and due < snowfall.from and (now == later or due < now <= later)

  claim if was.standing(now) returns before and county.standing(later) returns after {
    every i, route in before.routes {
      if any shown in route.storms { shown == storm } {
        after.routes.get(i) is some(same) and stays_on_record(storm, same.storms)
      }
    }
  } by {
    (before, after) = (was.standing(now), county.standing(later))
    keeps_every_record(was.ground, county.ground, snowfall, before, after, storm)
  }
}

spec fn stays_on_record(storm: StormStanding, record: [StormStanding]) -> Bool {
  any kept in record {
    kept.ended_at == storm.ended_at
      and kept.due_at == storm.due_at
      and if storm.verdict is :missed | :met_late { kept.verdict is :missed | :met_late }
  }
}

// Whether any report has snow falling on one of a route's zones at this moment.
spec fn Ground.has_snow_falling(self, route: Route, now: Moment) -> Bool {
  any zone: Text {
    any fall: Fall {
      @runs_through(route, zone) and @fell_in(zone, fall) and fall.is_falling(now)
    }
  }
}

// However its snowfall is divided into reports, a route is snowing just while snow is falling in
// one of its zones.
pub proof fn is_snowing_while_snow_falls(county: County, now: Moment) {
  claim if county.standing(now) returns standing {
    every i, entry in county.ground.network.routes.entry_list() {
      (any storm in standing.routes[i].storms { storm.verdict is :snowing })
        == county.ground.has_snow_falling(entry.value, now)
    }
  } by {
    every_route_snows_as_shown(county.ground, county.standing(now).routes, now)
  }
}
