// Keeps which truck has had one route. A wait belongs to a lane, so nothing here can change one.
import sorted { SortedMap }
import ./reports { Refusal }

pub type Roster { trucks_by_start: SortedMap<Moment, Text> }

pub fn Roster.new() -> Roster { Roster { trucks_by_start: SortedMap.new() } }

pub fn Roster.hand_to(edit self, truck: Str, at: Moment) {
  if @trucks_by_start.get(at) is some(other) and other != truck {
    fail Refusal.conflicting_handover(other)
  }

  _ = @trucks_by_start.put(at, truck)
}

pub fn Roster.truck_at(self, now: Moment) -> Text? {
  @trucks_by_start.iter().at_most(now).descending().first()?.value
}
