// Finds the lines that were accepted, but may have been mistyped.
import snow_routes { Report }

data DatedLine { number: Int, date: Moment }

// Every line's date is kept, since the present is only read once all the reports have been.
pub type AcceptedLines { dated: List<DatedLine> = [] }

pub fn AcceptedLines.new() -> AcceptedLines { AcceptedLines {} }

pub fn AcceptedLines.add(edit self, number: Int, report: Report) {
  @dated.push(DatedLine { number, date: date_of(report) })
}

fn date_of(report: Report) -> Moment {
  match report {
    :snowfall(snowfall) => snowfall.to
    :temperature(reading) => reading.at
    :pass(pass) => pass.at
    :drift(drift) => drift.at
    :inspection(inspection) | :withdrawal(inspection) => inspection.at
    :handover(handover) => handover.at
  }
}

pub fn AcceptedLines.date_warning(self, now: Moment) -> Text? {
  later = @dated.filter(line => line.date > now)
  latest = try later.max_by(line => (line.date, -line.number))
  count = later.size.with_noun("line is", "lines are")
  "{count} dated after the moment shown, and the latest is line {latest.number}, dated {latest.date}"
}
