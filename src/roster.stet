// Keeps which truck has had one route. A wait belongs to a lane, so nothing here can change one.
import sorted { SortedMap }
import ./reports { Refusal }

pub type Roster { trucks_by_start: SortedMap<Moment, Text> }
  claim @trucks_by_start.is_valid()

pub fn Roster.new() -> Roster { Roster { trucks_by_start: SortedMap.new() } }

// A route can't go to two trucks at the same moment.
pub spec fn Roster.has_room_for(self, truck: Str, at: Moment) -> Bool {
  if @trucks_by_start.get(at) is some(other) { other == truck }
}

pub fn Roster.hand_to(edit self, truck: Str, at: Moment) {
  claim succeeds == (old self).has_room_for(truck, at)

  if @trucks_by_start.get(at) is some(other) and other != truck {
    fail Refusal.conflicting_handover(other)
  }

  _ = @trucks_by_start.put(at, truck)
}

pub fn Roster.truck_at(self, now: Moment) -> Text? {
  @trucks_by_start.iter().at_most(now).descending().first()?.value
}
