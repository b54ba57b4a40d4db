// What comes in during a storm, and the reasons why it may be refused.
import json { Json }
import ./plan { LaneNames }
import ./units { Celsius, Meters, Millimeters, Name }

pub type Report =
  | snowfall(Snowfall)
  | temperature(Temperature)
  | pass(Pass)
  | drift(Drift)
  | inspection(Inspection)
  | withdrawal(Inspection)  // Takes back the inspection that says the same, whichever comes first.
  | handover(Handover)

pub Report is Json { tag = :member("type") }

// The snow that fell in a zone over a period.
pub data Snowfall { zone: Name, from: Moment, to: Moment, mm: Millimeters }
  where from < to, "has to end after it starts"

// It holds until the zone's next one.
pub data Temperature { at: Moment, zone: Name, celsius: Celsius }

pub type Blade = up | down

// A truck's run along a road, in either direction. It has no defaults for the lanes, the stretch or
// the blade, so that a pass never gets credit for something that its report left out. If one
// pass is reported with the blade both up and down, only the reports with it up count.
pub data Pass {
  at: Moment,
  truck: Name,
  road: Name,
  lanes: LaneNames,
  from_m: Meters,
  to_m: Meters,
  blade: Blade,
  salt: Bool = false,
}

// Snow that has blown onto a road. Unless it says otherwise, it covers all of every lane.
pub data Drift {
  at: Moment,
  road: Name,
  lanes: LaneNames? = none,
  from_m: Meters = 0,
  to_m: Meters? = none,
}

// The deepest snow that was found on a stretch, drifts included, which is taken as the depth of all
// of it. Like a pass, it runs in either direction, and has no defaults for its place.
pub data Inspection {
  at: Moment,
  road: Name,
  lanes: LaneNames,
  from_m: Meters,
  to_m: Meters,
  mm: Millimeters,
}

// Gives a route to a truck, until its next handover.
pub data Handover { at: Moment, route: Name, truck: Name }

pub type Refusal =
  | unknown_zone(Text)
  | unknown_road(Text)
  | unknown_lane(Text)
  | unknown_route(Text)
  | empty_stretch
  | past_the_end(length_m: Int)
  | overlapping_snowfall(from: Moment, to: Moment)
  | conflicting_handover(truck: Text)

Refusal is Shown {
  fn text(self) -> Text {
    match self {
      :unknown_zone(name) => "the plan has no zone \"{name}\""
      :unknown_road(name) => "the plan has no road \"{name}\""
      :unknown_lane(name) => "the road has no lane \"{name}\""
      :unknown_route(name) => "the plan has no route \"{name}\""
      :empty_stretch => "the stretch starts where it ends"
      :past_the_end(length_m) => "the road is only {length_m} m long"
      :overlapping_snowfall(from, to) => "it overlaps the zone's snowfall from {from} to {to}"
      :conflicting_handover(truck) => "the route was handed to \"{truck}\" at the same moment"
    }
  }
}
