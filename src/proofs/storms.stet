// Why snow that begins after a long enough lull can't move a storm's end, and why a storm goes on
// just while snow falls.
part of storms

// Whether snow stops at this moment, and doesn't resume within the gap.
spec fn stops_at(periods: [Period], end: Moment, gap: Duration) -> Bool {
  (any period in periods { period.last == end })
    and every period in periods { period.last <= end or period.first - end > gap }
}

proof fn ends_where_snow_stops(joined: [Period], periods: [Period], gap: Duration, end: Moment) {
  require gap >= 0s, joins(joined, periods, gap)
  claim (any whole in joined { whole.last == end }) == stops_at(periods, end, gap)

  prove if stops_at(periods, end, gap) {
    not any whole in joined { whole.first <= end + gap < whole.last }
  }
}

proof fn shows_each_end(
  shown: [StormStanding],
  falls: [Fall],
  gap: Duration,
  now: Moment,
  end: Moment,
) {
  require gap >= 0s, shows_storms(shown, falls, gap, now)
  claim (any storm in shown { storm.ended_at == end })
    == (end <= now and stops_at(snowy_periods(falls, now), end, gap))

  snowy = snowy_periods(falls, now)
  prove every joined: List<Period> {
    if joins(joined, snowy, gap) {
      (any whole in joined { whole.last == end }) == stops_at(snowy, end, gap)
    }
  } by {
    ends_where_snow_stops(joined, snowy, gap, end)
  }
}

pub proof fn keeps_its_end(
  before: [StormStanding],
  after: [StormStanding],
  old_falls: [Fall],
  falls: [Fall],
  gap: Duration,
  end: Moment,
  now: Moment,
  later: Moment,
) {
  require gap >= 0s,
    shows_storms(before, old_falls, gap, now),
    shows_storms(after, falls, gap, later)
  require every fall: Fall {
    fall.from - end > gap or falls.has(fall) == old_falls.has(fall)
  }

  require now == later or (now - end > gap and now <= later)
  require any storm in before { storm.ended_at == end }
  claim any storm in after { storm.ended_at == end }

  shows_each_end(before, old_falls, gap, now, end)
  shows_each_end(after, falls, gap, later, end)
}

pub proof fn shows_snow_falling(shown: [StormStanding], falls: [Fall], gap: Duration, now: Moment) {
  require shows_storms(shown, falls, gap, now)
  claim (any storm in shown { storm.ended_at is none })
    == any fall in falls { fall.is_falling(now) }
}
