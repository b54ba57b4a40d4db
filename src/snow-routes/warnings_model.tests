// Works out the warnings that the command should give, from the text of its lines. It calls nothing
// in warnings.stet, so that they can't share a mistake.
import json
import snow_routes { Report }
import time
import /tests/matching_model { is_same_inspection }

// Reads a date from a line's text, so that it needn't know the kinds of report.
pub fn date_in(line: Str) -> Moment? {
  rest = try (line.cut_text(`"to":"`).1 else line.cut_text(`"at":"`).1)
  time.parse(rest.cut('"').0)
}

pub fn expected_date_warning(lines: [Text], now: Moment) -> Text {
  dates = lines.map(line => date_in(line) else now)
  latest = dates.max() else now
  if latest <= now { return "" }
  count = dates.count(date => date > now).with_noun("line is", "lines are")
  number = 1 + (dates.find(latest) else panic("it's one of them"))
  "snow-routes: warning: {count} dated after the moment shown, and the latest is line {number}, dated {latest}\n"
}

pub fn expected_withdrawal_warnings(lines: [Text], reports: [Report]) -> Text {
  var expected = ""
  for i, line in lines {
    if json.try_decode<Report>(line) is some(:withdrawal(withdrawal))
        and not reports.any(
          each => each is :inspection(found) and is_same_inspection(found, withdrawal)
        ) {
      expected.add("snow-routes: warning: line {i + 1}: the withdrawal matches no inspection\n")
    }
  }

  expected
}
