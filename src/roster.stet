// Keeps which truck has had one route. A wait belongs to a lane, so nothing here can change one.
import sorted { SortedMap }
import ./reports { Refusal }

pub type Roster { trucks_by_start: SortedMap<Moment, Text> }
  claim @trucks_by_start.is_valid()

pub spec fn Roster.is_empty(self) -> Bool { @trucks_by_start.entries().is_empty() }

pub fn Roster.new() -> Roster { Roster { trucks_by_start: SortedMap.new() } }

// A route can't go to two trucks at the same moment.
pub spec fn Roster.has_room_for(self, truck: Str, at: Moment) -> Bool {
  if @trucks_by_start.get(at) is some(other) { other == truck }
}

// Whether this is the roster that it `was`, with just this handover added.
pub spec fn Roster.has_gained(self, was: Roster, truck: Str, at: Moment) -> Bool {
  (@trucks_by_start.get(at) is some(noted) and noted == truck) and every other: Moment {
    other == at or @trucks_by_start.get(other) == was.trucks_by_start.get(other)
  }
}

pub fn Roster.hand_to(edit self, truck: Str, at: Moment) {
  claim succeeds == (old self).has_room_for(truck, at)
  claim if succeeds { @has_gained(old self, truck, at) } else { identical(self, old self) }

  if @trucks_by_start.get(at) is some(other) and other != truck {
    fail Refusal.conflicting_handover(other)
  }

  _ = @trucks_by_start.put(at, truck)
}

// Whether this is the truck of the latest handover so far, or none if there hasn't been one.
pub spec fn Roster.is_latest(self, truck: Text?, now: Moment) -> Bool {
  opaque

  handovers = @trucks_by_start.entries()
  name = truck else return every each in handovers { each.key > now }
  any latest in handovers {
    latest.value == name
      and latest.key <= now
      and every each in handovers { not (latest.key < each.key <= now) }
  }
}

pub fn Roster.truck_at(self, now: Moment) -> Text? {
  claim @is_latest(result, now)

  @trucks_by_start.iter().at_most(now).descending().first()?.value
}
