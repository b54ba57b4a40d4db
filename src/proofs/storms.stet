// Why snow that begins after a long enough lull can't move a storm's end, and why a storm goes on
// just while snow falls.
part of storms

// Whether snow stops at this moment, and doesn't resume within the longest lull.
spec fn stops_at(periods: [Period], end: Moment, longest_lull: Duration) -> Bool {
  (any period in periods { period.last == end })
    and every period in periods { period.last <= end or period.first - end > longest_lull }
}

proof fn ends_where_snow_stops(
  joined: [Period],
  periods: [Period],
  longest_lull: Duration,
  end: Moment,
) {
  require longest_lull >= 0s, joins(joined, periods, longest_lull)
  claim (any whole in joined { whole.last == end }) == stops_at(periods, end, longest_lull)

  prove if stops_at(periods, end, longest_lull) {
    not any whole in joined { whole.first <= end + longest_lull < whole.last }
  }
}

proof fn shows_each_end(
  shown: [StormStanding],
  falls: [Fall],
  longest_lull: Duration,
  now: Moment,
  end: Moment,
) {
  require longest_lull >= 0s, shows_storms(shown, falls, longest_lull, now)
  claim (any storm in shown { storm.ended_at == end })
    == (end <= now and stops_at(snowy_periods(falls, now), end, longest_lull))

  snowy = snowy_periods(falls, now)
  prove every joined: List<Period> {
    if joins(joined, snowy, longest_lull) {
      (any whole in joined { whole.last == end }) == stops_at(snowy, end, longest_lull)
    }
  } by {
    ends_where_snow_stops(joined, snowy, longest_lull, end)
  }
}

pub proof fn keeps_its_end(
  before: [StormStanding],
  after: [StormStanding],
  old_falls: [Fall],
  falls: [Fall],
  longest_lull: Duration,
  end: Moment,
  now: Moment,
  later: Moment,
) {
  require longest_lull >= 0s,
    shows_storms(before, old_falls, longest_lull, now),
    shows_storms(after, falls, longest_lull, later)
  require every fall: Fall {
    fall.from - end > longest_lull or falls.has(fall) == old_falls.has(fall)
  }

  require now == later or (now - end > longest_lull and now <= later)
  require any storm in before { storm.ended_at == end }
  claim any storm in after { storm.ended_at == end }

  shows_each_end(before, old_falls, longest_lull, now, end)
  shows_each_end(after, falls, longest_lull, later, end)
}

pub proof fn shows_snow_falling(
  shown: [StormStanding],
  falls: [Fall],
  longest_lull: Duration,
  now: Moment,
) {
  require shows_storms(shown, falls, longest_lull, now)
  claim (any storm in shown { storm.ended_at is none })
    == any fall in falls { fall.is_falling(now) }
}
