// Checks where on its road a report says that it was, and keeps that in one form.
import ./plan { Road }
import ./reports { Refusal }
import ./units { Meters, Name, Span }

// A stretch of some of a road's lanes, however they were written.
pub data Place { span: Span, lanes: LaneSet }

// Whether a road has these lanes, and a stretch between these two distances.
pub spec fn fits(road: Road, lane_names: [Name], start: Meters, end: Meters) -> Bool {
  start != end
    and start <= road.length_m
    and end <= road.length_m
    and every name in lane_names { road.lanes.has(name) }
}

// The two distances may come in either order.
pub spec fn place_of(road: Road, lane_names: [Name], start: Meters, end: Meters) -> Place? {
  if start == end { return none }
  span = Span { from_m: min(start, end), to_m: max(start, end) }
  Place { span, lanes: lanes_named(road, lane_names) }
}

pub fn Place.new(road: Road, lane_names: [Name], start: Meters, end: Meters) -> Place {
  claim succeeds == fits(road, lane_names, start, end)
  claim if succeeds { place_of(road, lane_names, start, end) == result }

  if max(start, end) > road.length_m { fail Refusal.past_the_end(road.length_m) }
  if start == end { fail Refusal.empty_stretch }
  if lane_names.first_where(name => not road.lanes.has(name)) is some(unknown) {
    fail Refusal.unknown_lane(unknown)
  }

  span = Span { from_m: min(start, end), to_m: max(start, end) }
  Place { span, lanes: LaneSet.new(road, lane_names) }
}

// A bit or a Bool for each of a road's lanes. One of these is kept for every report, so it's small,
// and needs no allocation unless the road has more lanes than a u64 has bits.
pub type LaneSet = narrow(u64) | wide(Box<List<Bool>>)

const max_narrow_lanes = 64

spec fn has_bit(bits: u64, i: Int) -> Bool {
  opaque

  0 <= i < max_narrow_lanes and ((bits >> i) & 1) == 1
}

spec fn bits_of(flags: [Bool]) -> u64 {
  require flags.size <= max_narrow_lanes
  claim every i: Int { has_bit(result, i) == (flags.get(i) == true) }

  is_set = flags.last() else return 0
  last = flags.size - 1
  if is_set { bits_of(flags[..last]) | (u64(1) << last) } else { bits_of(flags[..last]) }
}

// Whether it has the lane at this position on its road.
pub spec fn LaneSet.includes(self, lane: Int) -> Bool {
  opaque

  match self {
    :narrow(bits) => has_bit(bits, lane)
    :wide(flags) => flags.get(lane) == true
  }
}

pub fn LaneSet.has(self, lane: Int) -> Bool {
  claim result == @includes(lane)

  match self {
    :narrow(bits) => ((bits >> lane) & 1) == 1
    :wide(flags) => flags.value[lane]
  }
}

// Whether it has room for each of this road's lanes, and includes no other.
pub spec fn LaneSet.is_for(self, road: Road) -> Bool {
  count = road.lanes.size
  match self {
    :narrow(bits) => count <= max_narrow_lanes
      and every i in count..max_narrow_lanes { not has_bit(bits, i) }
    :wide(flags) => flags.size == count
  }
}

spec fn lanes_named(road: Road, names: [Name]) -> LaneSet {
  claim result.is_for(road)
  claim every i, name in road.lanes { result.includes(i) == names.has(name) }

  flags = road.lanes.map(name => names.has(name))
  if flags.size > max_narrow_lanes { :wide(Box.of(flags)) } else { :narrow(bits_of(flags)) }
}

fn LaneSet.new(road: Road, names: [Name]) -> LaneSet {
  claim result == lanes_named(road, names)

  if road.lanes.size > max_narrow_lanes {
    return :wide(Box.of(road.lanes.map(name => names.has(name))))
  }

  var bits: u64 = 0
  for i, name in road.lanes {
    if names.has(name) { bits |= u64(1) << i }
  }

  :narrow(bits)
}
