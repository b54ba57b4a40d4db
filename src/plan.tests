import json
import ./helpers { demo_plan, demo_plan_json }

// Returns what's wrong with the demo's plan once a piece of its text is replaced.
fn problem_with(piece: Str, replacement: Str) -> Text {
  plan = json.decode_strict<Plan>(demo_plan_json.replace(piece, replacement)) catch e {
    return "{e}"
  }

  _ = Network.new(plan) catch e { return "{e}" }
  "nothing"
}

test "a road finds its class" {
  network = Network.new(demo_plan())
  expect network.roads.map((_, road) => network.class_of(road).plow_at_mm.to_int(:down))
    == [20, 50, 20]
  expect network.storm_gap == 6h
}

test problem_with {
  `"name": "local"`, `"name": "arterial"` => `the class "arterial" is listed twice`
  `-10`, `-4.0`                           => `the salt temperature "-4.00" is listed twice`
  `"ridge"]`, `"valley"]`                 => `the zone "valley" is listed twice`
  `"name": "hills"`, `"name": "town"`     => `the route "town" is listed twice`
  `Mill Ln`, `Main St`                    => `the road "Main St" is listed twice`
  `"west"`, `"east"`                      => `the road "Main St" lists the lane "east" twice`
  `"class": "local"`, `"class": "dirt"`   => `the road "Mill Ln" has the unknown class "dirt"`
  `"zone": "ridge"`, `"zone": "peak"`     => `the road "Ridge Rd" has the unknown zone "peak"`
  `"route": "hills"`, `"route": "hill"`   => `the road "Ridge Rd" has the unknown route "hill"`
  `["both"]`, `[]`                        => `"roads[1].lanes": needs at least one lane`
  `Mill Ln`, ` `                          => `"roads[1].name": can't be blank`
  `900`, `0`                              => `"roads[1].length_m": must be at least 1`
  `"plow_at_mm": 20`, `"plow_at_mm": 0`   => `"classes[0].plow_at_mm": must be more than 0`
  `480`, `239`                            => `"classes[1]": supervisor_minutes is below max_wait_minutes`
}
