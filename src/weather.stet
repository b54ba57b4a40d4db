// Keeps one zone's weather reports in time order, however they arrive.
import sorted { SortedMap }
import ./reports { Refusal }
import ./snow { Accumulation, Fall }

pub type Weather { falls_by_start: SortedMap<Moment, Fall> }

pub fn Weather.new() -> Weather { Weather { falls_by_start: SortedMap.new() } }

// A repeat changes nothing. Any other overlap is refused, since it could count the same snow twice.
pub fn Weather.add_fall(edit self, fall: Fall) {
  // No two of the falls overlap, so only the last one to start before this one ends can reach it.
  for (_, other) in @falls_by_start.iter().less_than(fall.to).descending().pairs() {
    if other == fall { return }
    if other.to > fall.from { fail Refusal.overlapping_snowfall(other.from, other.to) }
    break
  }

  _ = @falls_by_start.put(fall.from, fall)
}

pub fn Weather.snow(self) -> Accumulation {
  var snow = Accumulation.new()
  for fall in @falls_by_start.values() { snow.add(fall) }
  snow
}
