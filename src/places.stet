// Checks where on its road a report says that it was, and keeps that in one form.
import arrays
import ./plan { Road }
import ./reports { Refusal }
import ./units { Meters, Name, Span }

// A stretch of some of a road's lanes, however they were written.
pub data Place { span: Span, lanes: LaneSet }

// Whether a road has these lanes, and a stretch between these two distances.
pub spec fn fits(road: Road, lane_names: [Name], start: Meters, end: Meters) -> Bool {
  start != end
    and start <= road.length_m
    and end <= road.length_m
    and every name in lane_names { road.lanes.has(name) }
}

// The two distances may come in either order.
pub spec fn place_of(road: Road, lane_names: [Name], start: Meters, end: Meters) -> Place? {
  if start == end { return none }
  span = Span { from_m: min(start, end), to_m: max(start, end) }
  Place { span, lanes: lanes_named(road, lane_names) }
}

pub fn Place.new(road: Road, lane_names: [Name], start: Meters, end: Meters) -> Place {
  claim succeeds == fits(road, lane_names, start, end)
  claim if succeeds { place_of(road, lane_names, start, end) == result }

  if max(start, end) > road.length_m { fail Refusal.past_the_end(road.length_m) }
  if start == end { fail Refusal.empty_stretch }
  if lane_names.first_where(name => not road.lanes.has(name)) is some(unknown) {
    fail Refusal.unknown_lane(unknown)
  }

  span = Span { from_m: min(start, end), to_m: max(start, end) }
  Place { span, lanes: LaneSet.new(road, lane_names) }
}

const max_narrow_lanes = 8

// A Bool for each of a road's lanes. One is kept for every report, so it's small, and needs no
// allocation except on the widest roads.
pub type LaneSet = narrow([Bool; max_narrow_lanes]) | wide(Box<List<Bool>>)

// Whether it has the lane at this position on its road.
pub spec fn LaneSet.includes(self, lane: Int) -> Bool {
  match self {
    :narrow(flags) => flags.get(lane) == true
    :wide(flags) => flags.get(lane) == true
  }
}

pub fn LaneSet.has(self, lane: Int) -> Bool {
  claim result == @includes(lane)

  match self {
    :narrow(flags) => flags[lane]
    :wide(flags) => flags.value[lane]
  }
}

// Whether it has a Bool for each of this road's lanes, and includes no other.
pub spec fn LaneSet.is_for(self, road: Road) -> Bool {
  match self {
    :narrow(flags) => road.lanes.size <= flags.size
      and every i in road.lanes.size..flags.size { not flags[i] }
    :wide(flags) => flags.size == road.lanes.size
  }
}

spec fn lanes_named(road: Road, names: [Name]) -> LaneSet {
  claim result.is_for(road)
  claim every i, name in road.lanes { result.includes(i) == names.has(name) }

  flags = road.lanes.map(name => names.has(name))
  if flags.size > max_narrow_lanes { return :wide(Box.of(flags)) }
  :narrow(arrays.filled_by(i => flags.get(i) == true))
}

fn LaneSet.new(road: Road, names: [Name]) -> LaneSet {
  claim result == lanes_named(road, names)

  if road.lanes.size > max_narrow_lanes {
    return :wide(Box.of(road.lanes.map(name => names.has(name))))
  }

  var flags = [false; max_narrow_lanes]
  for i, name in road.lanes { flags[i] = names.has(name) }
  :narrow(flags)
}
