// Replays what counts on each of a road's lanes, for its standing and the periods that it waited.
part of road_log

// `waits` covers each moment so far at which the road wasn't clear. Its periods may overlap.
pub data Assessment { standing: RoadStanding, waits: List<Period> }

// Whether no meter of any lane needed a pass at this moment, by the events up to then.
pub spec fn RoadLog.was_clear(self, setting: Setting, at: Moment) -> Bool {
  every i in 0..@road.lanes.size { not was_waiting(setting, @events_on(i), @road.length_m, at) }
}

// Whether every lane stands as its events say, and the road is clear just if they all are.
pub spec fn RoadLog.stands_as(self, standing: RoadStanding, setting: Setting) -> Bool {
  standing.name == @road.name
    and standing.is_clear == @was_clear(setting, setting.now)
    and standing.lanes.size == @road.lanes.size
    and every i, lane in standing.lanes {
      lane.name == @road.lanes[i] and is_true_to(lane, @events_on(i), @road.length_m, setting)
    }
}

// Whether these cover just the moments so far at which the road wasn't clear.
pub spec fn RoadLog.has_waited(self, waits: [Period], setting: Setting) -> Bool {
  every at: Moment {
    covers(waits, at) == (at <= setting.now and not @was_clear(setting, at))
  }
}

pub fn RoadLog.assess(self, setting: Setting) -> Assessment {
  claim @stands_as(result.standing, setting)
  claim @has_waited(result.waits, setting)

  var replayed = List<NamedLane>(), waits = List<Period>()
  for done, name in @road.lanes {
    invariant replayed.size == done and every i, each in replayed {
      each.name == @road.lanes[i]
        and each.lane.length == @road.length_m
        and shows(each.lane, @events_on(i), setting.class, setting.now)
    }

    // The waits are those of the lanes so far.
    invariant every at: Moment {
      covers(waits, at)
        == (at <= setting.now
          and any i in 0..done { was_waiting(setting, @events_on(i), @road.length_m, at) })
    }

    Replay { lane, waits: lane_waits } = Replay.of(@gather_events(done), @road.length_m, setting)
    waits.extend(lane_waits)

    replayed.push(NamedLane { name, lane })
  }

  standing = setting.assess_road(@road.name, replayed)
  prove every i in 0..@road.lanes.size {
    is_true_to(standing.lanes[i], @events_on(i), @road.length_m, setting)
  } by {
    replay.stands_as_shown(standing.lanes[i], replayed[i].lane, @events_on(i), setting)
  }

  prove every i in 0..@road.lanes.size {
    conditions.lane_needs_pass(setting, replayed[i].lane, setting.now)
      == was_waiting(setting, @events_on(i), @road.length_m, setting.now)
  } by {
    // A lane's stretches need a pass just if its meters do.
    replay.waits_as_shown(replayed[i].lane, @events_on(i), setting, setting.now)
  }

  Assessment { standing, waits }
}
