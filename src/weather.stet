// Keeps one zone's weather reports in time order, however they arrive.
import sorted { SortedMap }
import ./reports { Refusal }
import ./salt { Reading }
import ./snow { Accumulation, Fall }
import ./units { Celsius }

pub type Weather {
  falls_by_start: SortedMap<Moment, Fall>,
  temperatures: SortedMap<Moment, Celsius>,
}
  claim @falls_by_start.is_valid() and @temperatures.is_valid()
  claim every entry in @falls_by_start.entries() { entry.key == entry.value.from }

  // No snow is counted twice.
  claim every a in @falls_by_start.entries() {
    every b in @falls_by_start.entries() { not clash(a.value, b.value) }
  }

spec fn clash(a: Fall, b: Fall) -> Bool { a != b and a.from < b.to and b.from < a.to }

pub spec fn Weather.noted_falls(self) -> [Fall] {
  @falls_by_start.entries().map(entry => entry.value)
}

pub spec fn Weather.has_room_for(self, fall: Fall) -> Bool {
  every other in @noted_falls() { not clash(other, fall) }
}

// Whether this is the weather that it `was`, with just this snowfall added, unless it's a repeat.
pub spec fn Weather.has_gained_fall(self, was: Weather, fall: Fall) -> Bool {
  identical(@temperatures, was.temperatures) and every other: Fall {
    @noted_falls().has(other) == (other == fall or was.noted_falls().has(other))
  }
}

pub fn Weather.new() -> Weather {
  Weather { falls_by_start: SortedMap.new(), temperatures: SortedMap.new() }
}

// A repeat changes nothing. Any other overlap is refused, since it could count the same snow twice.
pub fn Weather.add_fall(edit self, fall: Fall) {
  claim succeeds == (old self).has_room_for(fall)
  claim if succeeds { @has_gained_fall(old self, fall) } else { identical(self, old self) }

  // No two of the falls overlap, so only the last one to start before this one ends can reach it.
  for (_, other) in @falls_by_start.iter().less_than(fall.to).descending().pairs() {
    if other == fall { return }
    if other.to > fall.from { fail Refusal.overlapping_snowfall(other.from, other.to) }
    break
  }

  _ = @falls_by_start.put(fall.from, fall)
}

pub fn Weather.falls(self) -> List<Fall> { @falls_by_start.values() }

// Whether this is the latest end of the reports that have begun, even dry ones, but no later than
// `now`. It's none just if no report has begun.
pub spec fn Weather.is_reported_until(self, until: Moment?, now: Moment) -> Bool {
  opaque

  last = until else return every fall in @noted_falls() { fall.from > now }
  (any fall in @noted_falls() { fall.from <= now and last == min(fall.to, now) })
    and every fall in @noted_falls() { fall.from > now or min(fall.to, now) <= last }
}

pub fn Weather.reported_until(self, now: Moment) -> Moment? {
  claim @is_reported_until(result, now)

  // No two of the falls overlap, so the last one to begin is the last to end.
  latest = try @falls_by_start.iter().at_most(now).descending().first()
  min(latest.value.to, now)
}

pub fn Weather.snow(self) -> Accumulation {
  claim result.falls() == @noted_falls()

  var snow = Accumulation.new()
  for fall in @falls() { snow.add(fall) }
  snow
}

// Of two readings for the same moment, the colder counts, whichever came first.
pub spec fn Weather.has_gained_reading(self, was: Weather, reading: Reading) -> Bool {
  colder = min(reading.celsius, was.temperatures.get(reading.at) else reading.celsius)
  identical(@falls_by_start, was.falls_by_start)
    and @temperatures.get(reading.at) == colder
    and every at: Moment {
      at == reading.at or @temperatures.get(at) == was.temperatures.get(at)
    }
}

pub fn Weather.add_reading(edit self, reading: Reading) {
  claim @has_gained_reading(old self, reading)

  edit celsius = @temperatures.get_or_insert(reading.at, reading.celsius)
  celsius = min(celsius, reading.celsius)
}

pub fn Weather.readings_until(self, now: Moment) -> List<Reading> {
  // It has each reading so far, and no other.
  claim every reading: Reading {
    result.has(reading) == (reading.at <= now and @temperatures.get(reading.at) == reading.celsius)
  }

  claim every i in 0..result.size {
    every j in i..result.size { result[i].at <= result[j].at }
  }

  @temperatures.iter().at_most(now).map((at, celsius) => Reading { at, celsius })
}
