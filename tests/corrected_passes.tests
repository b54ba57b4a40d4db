// Tries passes that are entered again with the blade up, on the demo's plan, after a storm that
// leaves Main St waiting from 02:00.
import json
import snow_routes { Pass, Report, Standing }
import /src/helpers { at, names, plowing, temperature }
import ./town_helpers { east, in_a_storm, mill_lane_plowed, state, west }

fn main_street_plowed() -> Pass { plowing(at(7), "Main St", ["east", "west"], 0, 4000) }

fn raised(pass: Pass) -> Report { :pass(Pass { ..pass, blade: :up }) }

fn town_after(reports: [Report], now: Moment) -> Standing {
  in_a_storm(reports + [mill_lane_plowed(at(7))], now)
}

test "a pass that's entered again with the blade up no longer clears its road" {
  (down, up) = (Report.pass(main_street_plowed()), raised(main_street_plowed()))
  reworded = json.decode_strict<Report>(
    `{"type": "pass", "at": "2027-01-07T08:00:00+01:00", "truck": "T1", "road": "Main St", "lanes": ["west", "east", "west"], "from_m": 0, "to_m": 4000, "blade": "up"}`
  )
  orders: List<List<Report>> = [[down, up], [up, down], [down, up, down], [down, reworded]]
  for reports in orders {
    shown = town_after(reports, at(9, 1))
    expect state(east(shown)) == (:snowy, 60, at(2)) and state(west(shown)) == (:snowy, 60, at(2))
    expect names(shown.needing_supervisor) == ["Main St east", "Main St west"]
    expect shown.routes[0].storms[0].verdict == :missed
    expect town_after(reports, at(7)) == town_after([], at(7))
  }
}

test "a blade-up report that differs in any one way is another pass" {
  pass = main_street_plowed()
  other = each(
    Pass { ..pass, truck: "T2" },
    Pass { ..pass, at: at(7) + 1s },
    Pass { ..pass, lanes: ["east"] },
    Pass { ..pass, to_m: 2000 },
    Pass { ..pass, from_m: 4000, to_m: 0 },
  )
  shown = town_after([:pass(pass), raised(other)], at(9, 1))
  expect state(east(shown)) == (:clear, 0, none) and state(west(shown)) == (:clear, 0, none)
  storm = shown.routes[0].storms[0]
  expect storm.first_clear_at == at(7) and storm.verdict == :met
}

test "a corrected pass neither spreads nor removes salt, but its correction may spread some" {
  (salt, salted_m) = each((false, 1000), (true, 4000))
  mistake = Pass { ..plowing(at(7), "Main St", ["east"], 0, 4000), salt: true }
  reports: List<Report> = [
    temperature("valley", at(0), -2),
    raised(Pass { ..mistake, at: at(6, 30), to_m: 1000 }),
    :pass(mistake),
    raised(Pass { ..mistake, salt }),
  ]
  lane = east(in_a_storm(reports, at(8)))
  expect lane.snow_mm == 60 and lane.salted_m == salted_m
}
