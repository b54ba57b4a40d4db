// Works out the condition of a stretch, a lane and a road at one moment.
import ./lanes { Finding, Lane, Stretch, Surface }
import ./plan { Class }
import ./salt { SaltWear }
import ./snow { Accumulation, Depth, TotalMillimeters, depth_of, millimeters_of, rounds_down_to }
import ./units { Meters, Millimeters }

// All that a road's condition depends on, apart from what was done to its lanes.
pub data Setting { class: read Class, snow: read Accumulation, salt: read SaltWear, now: Moment }

// What an inspection found plus the snow since, or without one, the snow since the plow.
pub spec fn Setting.depth_since(self, plowed_at: Moment?, finding: Finding?, at: Moment) -> Int {
  found = finding else return @snow.depth_since(plowed_at, at)
  depth_of(found.mm) + @snow.depth_since(found.at, at)
}

fn Setting.depth_on(self, surface: Surface) -> Depth {
  found = surface.last_finding else return @snow.depth_since(surface.plowed_at, @now)
  depth_of(found.mm) + @snow.depth_since(found.at, @now)
}

// Whether a surface that has been left alone needs a pass at this moment.
pub spec fn needs_pass(setting: Setting, surface: Surface, at: Moment) -> Bool {
  built_up = setting.depth_since(surface.plowed_at, surface.last_shallow, at)
  built_up >= depth_of(setting.class.plow_at_mm)
    or (surface.found_deep_at is some(found_at) and found_at <= at)
    or (surface.drifted_at is some(drifted_at) and drifted_at <= at)
}

// Returns when a surface started to need a pass, or none if it doesn't need one yet.
pub fn Setting.waiting_since(self, surface: Surface) -> Moment? {
  claim if result is some(since) { since <= @now }
  claim every at: Moment {
    if at <= @now {
      (result is some(since) and since <= at) == needs_pass(self, surface, at)
    }
  }

  plowing_depth = depth_of(@class.plow_at_mm)
  buried_at = match surface.last_shallow {
    some(found) => @snow.reaches(found.at, plowing_depth - depth_of(found.mm))
    none => @snow.reaches(surface.plowed_at, plowing_depth)
  }

  since = try earlier(buried_at, earlier(surface.found_deep_at, surface.drifted_at))
  if since <= @now { since } else { none }
}

fn earlier(a: Moment?, b: Moment?) -> Moment? {
  if a is some(first) and b is some(second) { min(first, second) } else { a else b }
}

// Returns when the salt on a surface will be gone, or none if it has no salt that still works.
fn Setting.salted_until(self, surface: Surface) -> Moment? {
  claim (result is not none) == (surface.salted_at is some(at) and @now < @salt.worn_at(at))
  claim if result is some(until) { surface.salted_at is some(at) and until == @salt.worn_at(at) }

  worn_at = @salt.worn_at(try surface.salted_at)
  if @now < worn_at { worn_at } else { none }
}

pub data StretchStanding {
  from_m: Meters,
  to_m: Meters,
  snow_mm: TotalMillimeters,
  plowed_at: Moment?,
  salted_until: Moment?,
  inspected_at: Moment?,  // It has these two just while its depth rests on an inspection.
  inspected_mm: Millimeters?,
  drifted_at: Moment?,
  waiting_since: Moment?,
}

internal spec fn StretchStanding.describes(self, setting: Setting, surface: Surface) -> Bool {
  opaque

  depth = setting.depth_since(surface.plowed_at, surface.last_finding, setting.now)
  @plowed_at == surface.plowed_at
    and @inspected_at == surface.last_finding?.at
    and @inspected_mm == surface.last_finding?.mm
    and @drifted_at == surface.drifted_at
    and rounds_down_to(depth, @snow_mm)
    and @salted_until == setting.salted_until(surface)
    and every at: Moment {
      (@waiting_since is some(since) and since <= at)
        == needs_pass(setting, surface, min(at, setting.now))
    }
}

fn Setting.assess_stretch(self, stretch: Stretch) -> StretchStanding {
  claim result.from_m == stretch.span.from_m and result.to_m == stretch.span.to_m
  claim result.describes(self, stretch.surface)

  Stretch { span, surface } = stretch
  StretchStanding {
    from_m: span.from_m,
    to_m: span.to_m,
    snow_mm: millimeters_of(@depth_on(surface)),
    plowed_at: surface.plowed_at,
    salted_until: @salted_until(surface),
    inspected_at: surface.last_finding?.at,
    inspected_mm: surface.last_finding?.mm,
    drifted_at: surface.drifted_at,
    waiting_since: @waiting_since(surface),
  }
}

pub type Condition = clear | snowy | drifted

// A lane stands as its worst stretch does.
pub data LaneStanding {
  name: Text,
  condition: Condition,
  snow_mm: TotalMillimeters,
  waiting_since: Moment?,
  salted_m: Meters,
  inspected_m: Meters,
  stretches: List<StretchStanding>,
}

pub spec fn lane_needs_pass(setting: Setting, lane: Lane, at: Moment) -> Bool {
  any stretch in lane.stretches { needs_pass(setting, stretch.surface, at) }
}

internal spec fn LaneStanding.sums_up_its_stretches(self) -> Bool {
  opaque

  has_a_drift = any each in @stretches { each.drifted_at is not none }
  salted_m =
    @stretches.sum(each => if each.salted_until is none { 0 } else { each.to_m - each.from_m })
  inspected_m =
    @stretches.sum(each => if each.inspected_at is none { 0 } else { each.to_m - each.from_m })
  (@condition is :clear or (@condition is :drifted) == has_a_drift)
    and (every each in @stretches { each.snow_mm <= @snow_mm })
    and (any each in @stretches { each.snow_mm == @snow_mm })
    and @salted_m == salted_m
    and @inspected_m == inspected_m
}

internal spec fn LaneStanding.describes(self, setting: Setting, lane: Lane) -> Bool {
  opaque

  // A lane is clear just when none of it needs a pass.
  has_right_condition = (@condition is :clear) == not lane_needs_pass(setting, lane, setting.now)

  // It has been waiting since the first moment at which any of it did.
  has_right_wait = every at: Moment {
    (@waiting_since is some(since) and since <= at)
      == lane_needs_pass(setting, lane, min(at, setting.now))
  }

  has_right_stretches = @stretches.size == lane.stretches.size and every i, shown in @stretches {
    Stretch { span, surface } = lane.stretches[i]
    shown.from_m == span.from_m and shown.to_m == span.to_m and shown.describes(setting, surface)
  }

  has_right_condition and has_right_wait and has_right_stretches and @sums_up_its_stretches()
}

pub fn Setting.assess_lane(self, name: Str, lane: Lane) -> LaneStanding {
  claim result.name == name and result.describes(self, lane)

  stretches = lane.stretches.map(stretch => @assess_stretch(stretch))
  waiting_since = stretches.filter_map(stretch => stretch.waiting_since).min()

  // Each stretch has waited since it first needed a pass.
  prove every at: Moment {
    every i, each in stretches {
      (each.waiting_since is some(since) and since <= at)
        == needs_pass(self, lane.stretches[i].surface, min(at, @now))
    }
  }

  // The earliest of the stretches' waits is the lane's.
  prove every at: Moment {
    (waiting_since is some(since) and since <= at) == lane_needs_pass(self, lane, min(at, @now))
  }

  condition: Condition = if waiting_since is none {
    :clear
  } else if stretches.any(stretch => stretch.drifted_at is not none) {
    :drifted
  } else {
    :snowy
  }

  snow_mm = stretches.map(stretch => stretch.snow_mm).max() else panic("a lane has a stretch")
  salted = stretches.filter(stretch => stretch.salted_until is not none)
  salted_m = salted.sum(stretch => stretch.to_m - stretch.from_m)
  inspected = stretches.filter(stretch => stretch.inspected_at is not none)
  inspected_m = inspected.sum(stretch => stretch.to_m - stretch.from_m)
  LaneStanding { name, condition, snow_mm, waiting_since, salted_m, inspected_m, stretches }
}

pub data RoadStanding { name: Text, is_clear: Bool, lanes: List<LaneStanding> }

pub data NamedLane { name: Text, lane: Lane }

pub fn Setting.assess_road(self, name: Str, road_lanes: [NamedLane]) -> RoadStanding {
  // A road is clear just when no part of any lane needs a pass.
  claim result.is_clear == every each in road_lanes { not lane_needs_pass(self, each.lane, @now) }
  claim result.name == name and result.lanes.size == road_lanes.size
  claim every i, each in road_lanes {
    result.lanes[i].name == each.name and result.lanes[i].describes(self, each.lane)
  }

  standings = road_lanes.map(each => @assess_lane(each.name, each.lane))
  RoadStanding { name, is_clear: standings.all(lane => lane.condition is :clear), lanes: standings }
}
