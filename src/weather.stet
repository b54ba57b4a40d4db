// Keeps one zone's weather reports in time order, however they arrive.
import sorted { SortedMap }
import ./reports { Refusal }
import ./salt { Reading }
import ./snow { Accumulation, Fall }
import ./units { Celsius }

pub type Weather {
  falls_by_start: SortedMap<Moment, Fall>,
  temperatures: SortedMap<Moment, Celsius>,
}

pub fn Weather.new() -> Weather {
  Weather { falls_by_start: SortedMap.new(), temperatures: SortedMap.new() }
}

// A repeat changes nothing. Any other overlap is refused, since it could count the same snow twice.
pub fn Weather.add_fall(edit self, fall: Fall) {
  // No two of the falls overlap, so only the last one to start before this one ends can reach it.
  for (_, other) in @falls_by_start.iter().less_than(fall.to).descending().pairs() {
    if other == fall { return }
    if other.to > fall.from { fail Refusal.overlapping_snowfall(other.from, other.to) }
    break
  }

  _ = @falls_by_start.put(fall.from, fall)
}

pub fn Weather.falls(self) -> List<Fall> { @falls_by_start.values() }

pub fn Weather.snow(self) -> Accumulation {
  var snow = Accumulation.new()
  for fall in @falls() { snow.add(fall) }
  snow
}

// Of two readings for the same moment, the colder counts, whichever came first.
pub fn Weather.add_reading(edit self, reading: Reading) {
  edit celsius = @temperatures.get_or_insert(reading.at, reading.celsius)
  celsius = min(celsius, reading.celsius)
}

pub fn Weather.readings_until(self, now: Moment) -> List<Reading> {
  @temperatures.iter().at_most(now).map((at, celsius) => Reading { at, celsius })
}
