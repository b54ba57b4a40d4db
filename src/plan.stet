// What dispatchers set up before a storm: the roads, and the service that each should get.
import json { Json }
import ./units { Celsius, Meters, Millimeters, Minutes, Name }

pub data Plan {
  classes: List<Class>,
  salt_lifetimes: List<SaltLifetime>,
  zones: List<Name>,
  routes: List<Route>,
  roads: List<Road>,
  storm_gap_minutes: Minutes = 360,  // A lull longer than this or a route's target ends a storm.
}

pub Plan is Json

pub type PlowingDepth = Millimeters where it > 0
pub type Length = Meters where it > 0
pub type LaneNames = List<Name> where it.size > 0, "needs at least one lane"

// Both times are counted from when a lane starts to need a pass.
pub data Class {
  name: Name,
  plow_at_mm: PlowingDepth,
  max_wait_minutes: Minutes,
  supervisor_minutes: Minutes,
} where max_wait_minutes <= supervisor_minutes, "supervisor_minutes is below max_wait_minutes"

// How long salt lasts from this temperature up to that of the next warmer row.
pub data SaltLifetime { at_least_c: Celsius, minutes: Minutes }

pub data Route { name: Name, after_storm_minutes: Minutes }

pub data Road {
  name: Name,
  class: Name,
  zone: Name,
  route: Name,
  length_m: Length,
  lanes: LaneNames,
}

pub type PlanError =
  | repeated(kind: Text, name: Text)
  | repeated_lane(road: Text, lane: Text)
  | unknown(road: Text, kind: Text, name: Text)

PlanError is Shown {
  fn text(self) -> Text {
    match self {
      :repeated(kind, name) => "the {kind} \"{name}\" is listed twice"
      :repeated_lane(road, lane) => "the road \"{road}\" lists the lane \"{lane}\" twice"
      :unknown(road, kind, name) => "the road \"{road}\" has the unknown {kind} \"{name}\""
    }
  }
}

// A plan whose names are unique, and whose roads only name classes, zones and routes that it has.
pub type Network {
  pub readonly classes: Map<Text, Class>,
  pub readonly salt_lifetimes: List<SaltLifetime>,
  pub readonly zones: List<Name>,
  pub readonly routes: Map<Text, Route>,
  pub readonly roads: Map<Text, Road>,
  pub readonly storm_gap: Duration,
}
  claim every name, route in @routes { route.name == name }
  claim every name, road in @roads { road.name == name }
  claim @storm_gap >= 0s

spec fn are_distinct(names: [Text]) -> Bool {
  every j in 0..names.size {
    every i in 0..j { names[i] != names[j] }
  }
}

// Whether nothing is listed twice, and the plan has all that its roads name.
pub spec fn is_consistent(plan: Plan) -> Bool {
  opaque

  are_distinct(plan.classes.map(class => class.name))
    and are_distinct(plan.salt_lifetimes.map(row => row.at_least_c.text()))
    and are_distinct(plan.zones)
    and are_distinct(plan.routes.map(route => route.name))
    and are_distinct(plan.roads.map(road => road.name))
    and every road in plan.roads {
      are_distinct(road.lanes)
        and (any class in plan.classes { class.name == road.class })
        and plan.zones.has(road.zone)
        and any route in plan.routes { route.name == road.route }
    }
}

pub fn Network.new(plan: Plan) -> Network {
  claim succeeds == is_consistent(plan)

  // Nothing in the plan is lost, or hidden by something else of the same name.
  claim if succeeds {
    (every class in plan.classes { result.classes.get(class.name) == class })
      and (every route in plan.routes { result.routes.get(route.name) == route })
      and (every road in plan.roads { result.roads.get(road.name) == road })
      and result.salt_lifetimes == plan.salt_lifetimes
      and result.zones == plan.zones
      and result.storm_gap == plan.storm_gap_minutes * 1m
  }

  check_unique("class", plan.classes.map(class => class.name))
  check_unique("salt temperature", plan.salt_lifetimes.map(row => row.at_least_c.text()))
  check_unique("zone", plan.zones)
  check_unique("route", plan.routes.map(route => route.name))
  check_unique("road", plan.roads.map(road => road.name))

  classes = Map<Text, Class>.of(plan.classes, class => (class.name, class))
  routes = Map<Text, Route>.of(plan.routes, route => (route.name, route))
  zones = Set<Text>.of(plan.zones)
  for road in plan.roads {
    if not classes.has(road.class) { fail PlanError.unknown(road.name, "class", road.class) }
    if not zones.has(road.zone) { fail PlanError.unknown(road.name, "zone", road.zone) }
    if not routes.has(road.route) { fail PlanError.unknown(road.name, "route", road.route) }
    if first_repeat(road.lanes) is some(lane) { fail PlanError.repeated_lane(road.name, lane) }
  }

  Network {
    classes,
    salt_lifetimes: plan.salt_lifetimes,
    zones: plan.zones,
    routes,
    roads: Map<Text, Road>.of(plan.roads, road => (road.name, road)),
    storm_gap: plan.storm_gap_minutes * 1m,
  }
}

pub fn Network.road_named(self, name: Str) -> read Road {
  @roads.get(name) else panic("the name came from this plan")
}

pub fn Network.class_of(self, road: Road) -> read Class {
  @classes.get(road.class) else panic("Network.new checked each road's class")
}

fn check_unique(kind: Str, names: [Text]) {
  if first_repeat(names) is some(name) { fail PlanError.repeated(kind, name) }
}

fn first_repeat(names: [Text]) -> Text? {
  claim (result is none) == are_distinct(names)

  var seen = Set<Text>()
  for done, name in names {
    invariant every other: Text { seen.has(other) == names[..done].has(other) }

    if seen.has(name) { return name }
    seen.add(name)
  }

  none
}
