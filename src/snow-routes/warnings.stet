// Finds the lines that were accepted, but may have been mistyped.
import snow_routes { County, Inspection, Report }

data DatedLine { number: Int, date: Moment }
data WithdrawalLine { number: Int, withdrawal: Inspection }

// Every line's date is kept, since the present is only read once all the reports have been.
pub type AcceptedLines { dated: List<DatedLine> = [], withdrawals: List<WithdrawalLine> = [] }

pub fn AcceptedLines.new() -> AcceptedLines { AcceptedLines {} }

pub fn AcceptedLines.add(edit self, number: Int, report: Report) {
  @dated.push(DatedLine { number, date: date_of(report) })
  if report is :withdrawal(withdrawal) { @withdrawals.push(WithdrawalLine { number, withdrawal }) }
}

fn date_of(report: Report) -> Moment {
  match report {
    :snowfall(snowfall) => snowfall.to
    :temperature(reading) => reading.at
    :pass(pass) => pass.at
    :drift(drift) => drift.at
    :inspection(inspection) | :withdrawal(inspection) => inspection.at
    :handover(handover) => handover.at
  }
}

// The county has to have recorded all of the lines.
pub fn AcceptedLines.warnings(self, county: County, now: Moment) -> List<Text> {
  unmatched = Set<Inspection>.of(county.unmatched_withdrawals())
  var warnings = List<Text>()
  for line in @withdrawals {
    if unmatched.has(line.withdrawal) {
      warnings.push("line {line.number}: the withdrawal matches no inspection")
    }
  }

  if @date_warning(now) is some(warning) { warnings.push(warning) }
  warnings
}

fn AcceptedLines.date_warning(self, now: Moment) -> Text? {
  later = @dated.filter(line => line.date > now)
  latest = try later.max_by(line => (line.date, -line.number))
  count = later.size.with_noun("line is", "lines are")
  "{count} dated after the moment shown, and the latest is line {latest.number}, dated {latest.date}"
}
