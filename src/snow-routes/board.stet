// Lays a standing out for a dispatcher to read.
import snow_routes {
  LaneStanding, OverdueLane, RoadStanding, RouteStanding, Standing, StormStanding, ZoneStanding,
}
import time
import unicode

pub fn render(standing: Standing) -> Text {
  clear_count = standing.roads.count(road => road.is_clear)
  trucks = Map<Text, Text>.of(standing.routes, route => (route.name, route.truck else "-"))
  sections: List<Text> = [
    "{show_time(standing.at)} UTC: {clear_count} of {standing.roads.size} roads clear\n",
    overdue_section("Needing a supervisor", standing.needing_supervisor, trucks, standing.at),
    overdue_section("Overdue lanes", standing.overdue, trucks, standing.at),
    section(
      "After-storm targets",
      ["route", "truck", "storm ended", "due", "first clear", "verdict"],
      standing.routes.flat_map(route_rows),
    ),
    section(
      "Snowfall reported",
      ["zone", "up to", "silent for"],
      standing.zones.map(zone => zone_row(zone, standing.at)),
    ),
    section(
      "All lanes",
      ["road", "lane", "condition", "snow", "salted", "inspected", "needs a pass at"],
      standing.roads.flat_map(road_rows),
    ),
  ]

  sections.join("\n")
}

fn section(title: Str, headings: List<Text>, rows: List<List<Text>>) -> Text {
  if rows.is_empty() { return "{title}: none\n" }
  "{title}:\n{unicode.format_table([headings] + rows, [])}"
}

fn overdue_section(title: Str, lanes: [OverdueLane], trucks: Map<Text, Text>, now: Moment) -> Text {
  var rows = List<List<Text>>()
  for lane in lanes {
    truck = trucks.get(lane.route) else panic("a standing lists every route")
    (waited, late) = (show_duration(now - lane.waiting_since), show_duration(now - lane.due_at))
    rows.push([lane.road, lane.lane, lane.route, truck, waited, late])
  }

  section(title, ["road", "lane", "route", "truck", "waited", "overdue by"], rows)
}

fn route_rows(route: RouteStanding) -> List<List<Text>> {
  truck: Text = route.truck else "-"
  if route.storms.is_empty() { return [[route.name, truck, "-", "-", "-", "no storm yet"]] }
  var rows = List<List<Text>>()
  for storm in route.storms {
    (ended, due) = (show_time(storm.ended_at), show_time(storm.due_at))
    rows.push([route.name, truck, ended, due, show_time(storm.first_clear_at), show_verdict(storm)])
  }

  rows
}

fn show_verdict(storm: StormStanding) -> Text {
  verdict = storm.verdict.name.replace("_", " ")
  if storm.may_resume { "{verdict} (unless snow resumes)" } else { verdict }
}

fn zone_row(zone: ZoneStanding, now: Moment) -> List<Text> {
  until = zone.reported_until else return [zone.name, "-", "-"]
  [zone.name, show_time(until), show_duration(now - until)]
}

fn road_rows(road: RoadStanding) -> List<List<Text>> {
  var rows = List<List<Text>>()
  for lane in road.lanes {
    snow = "{lane.snow_mm.text().without_trailing_zeros()} mm"
    (salted, inspected) = (show_length(lane.salted_m), show_length(lane.inspected_m))
    waiting = show_waiting_spans(lane)
    rows.push([road.name, lane.name, lane.condition.name, snow, salted, inspected, waiting])
  }

  rows
}

fn show_length(meters: Int) -> Text {
  if meters == 0 { "-" } else { "{meters} m" }
}

data Span { from_m: Int, to_m: Int }

fn show_waiting_spans(lane: LaneStanding) -> Text {
  var spans = List<Span>()
  for stretch in lane.stretches {
    if stretch.waiting_since is none { continue }
    if spans.last() is some(previous) and previous.to_m == stretch.from_m {
      spans[spans.size - 1] = Span { ..previous, to_m: stretch.to_m }
    } else {
      spans.push(Span { from_m: stretch.from_m, to_m: stretch.to_m })
    }
  }

  if spans.is_empty() { "-" } else { spans.map(span => "{span.from_m}-{span.to_m} m").join(", ") }
}

fn show_time(moment: Moment?) -> Text {
  at = moment else return "-"
  time.format(at).first_bytes("2027-01-07T09:00".size).replace("T", " ")
}

// Rounds up, so that no lane is overdue by "0h 00m".
fn show_duration(duration: Duration) -> Text {
  minutes = duration.round_up(1m) / 1m
  "{minutes / 60}h {(minutes % 60).zero_pad(2)}m"
}
