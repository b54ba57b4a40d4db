// What must never happen to a route's record, whatever rule divides its snowfall into storms.
part of county

// Snow that begins after a target was due neither moves that target nor erases a miss. That holds
// for the same moment, and once the target has passed, for every later one.
pub proof fn later_snow_erases_no_miss(
  was: County,
  county: County,
  snowfall: Snowfall,
  storm: StormStanding,
  now: Moment,
  later: Moment,
) {
  require county.ground.has_gained(was.ground, :snowfall(snowfall))
  require storm.due_at is some(due) and due < snowfall.from and (now == later or due < now <= later)
  claim every i, route in was.standing(now).routes {
    if route.storms.has(storm) {
      stays_on_record(storm, county.standing(later).routes[i].storms)
    }
  }
}

spec fn stays_on_record(storm: StormStanding, record: [StormStanding]) -> Bool {
  any kept in record {
    kept.ended_at == storm.ended_at
      and kept.due_at == storm.due_at
      and if storm.verdict is :missed | :met_late { kept.verdict is :missed | :met_late }
  }
}
