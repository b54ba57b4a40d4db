// Groups a route's snowfall into storms, and judges the route against its target after each.
part proofs/storms

import ./periods { Period, Timeline, covers, join, joins }
import ./snow { Fall }

pub type Verdict =
  | snowing  // The storm hasn't ended, so the target hasn't started.
  | pending  // The route hasn't been clear yet, but there's still time.
  | missed   // The route hasn't been clear yet, and its time is up.
  | met
  | met_late

pub data StormStanding {
  started_at: Moment,
  ended_at: Moment? = none,
  due_at: Moment? = none,
  first_clear_at: Moment? = none,
  verdict: Verdict,
  may_resume: Bool = false,  // If it snowed now, that would be the same storm.
}

// No two of these can hold at once, so a storm's times settle its verdict.
internal spec fn StormStanding.has_right_verdict(self, now: Moment) -> Bool {
  due = @due_at else return @verdict is :snowing
  match @verdict {
    :snowing => false
    :pending => @first_clear_at is none and now <= due
    :missed => @first_clear_at is none and now > due
    :met => @first_clear_at is some(at) and at <= due
    :met_late => @first_clear_at is some(at) and at > due
  }
}

spec fn StormStanding.shows(self, storm: Period, longest_lull: Duration, now: Moment) -> Bool {
  has_ended = storm.last <= now
  @started_at == storm.first
    and @ended_at == (if has_ended { some(storm.last) } else { none })
    and @may_resume == (has_ended and now - storm.last <= longest_lull)
}

// The periods in which snow fell, of those that had started by `now`.
spec fn snowy_periods(falls: [Fall], now: Moment) -> [Period] {
  falls
    .filter(fall => fall.amount != 0 and fall.from <= now)
    .map(fall => Period { first: fall.from, last: fall.to })
}

// Whether these show each of the storms that the falls make, in order, and no other.
pub spec fn shows_storms(
  shown: [StormStanding],
  falls: [Fall],
  longest_lull: Duration,
  now: Moment,
) -> Bool {
  any storms: List<Period> {
    joins(storms, snowy_periods(falls, now), longest_lull)
      and shown.size == storms.size
      and every i, storm in storms { shown[i].shows(storm, longest_lull, now) }
  }
}

// Returns the storms that have started by `now`.
pub fn find_storms(falls: [Fall], longest_lull: Duration, now: Moment) -> List<Period> {
  claim joins(result, snowy_periods(falls, now), longest_lull)

  started = falls.filter(fall => fall.amount > 0 and fall.from <= now)
  join(started.map(fall => Period { first: fall.from, last: fall.to }), longest_lull)
}

// A route's record up to `now`. `waits` covers each moment at which any of its roads wasn't clear.
pub data RouteRecord { target: Duration, storm_gap: Duration, waits: Timeline, now: Moment }

// The longest lull within one of this route's storms. Snow that begins after the target was due has
// to be a new storm, or it would restart the target and erase a miss.
pub fn RouteRecord.longest_lull(self) -> Duration { min(@storm_gap, @target) }

pub fn RouteRecord.judge(self, storm: Period) -> StormStanding {
  // The time that's given is after the storm, and nothing was waiting then.
  claim if result.first_clear_at is some(at) {
    storm.last <= at <= @now and not covers(@waits.periods, at)
  }

  // Once the route has been clear, no later wait can take that away.
  claim every at: Moment {
    if storm.last <= at <= @now and not covers(@waits.periods, at) {
      (result.first_clear_at is some(first) and first <= at)
        and (result.verdict is :met or at > storm.last + @target)
    }
  }

  // The target runs from the storm's end, and not before it has ended.
  spec has_ended = storm.last <= @now
  spec due = storm.last + @target
  claim result.shows(storm, @longest_lull(), @now)
  claim result.due_at == if has_ended { some(due) } else { none }
  claim result.has_right_verdict(@now)

  if @now < storm.last {
    return StormStanding { started_at: storm.first, verdict: :snowing }
  }

  due_at = storm.last + @target
  first_clear_at = @waits.first_free(Period { first: storm.last, last: @now })
  verdict: Verdict = match first_clear_at {
    some(at) => if at <= due_at { :met } else { :met_late }
    none => if @now <= due_at { :pending } else { :missed }
  }

  StormStanding {
    started_at: storm.first,
    ended_at: storm.last,
    due_at,
    first_clear_at,
    verdict,
    may_resume: @now - storm.last <= @longest_lull(),
  }
}
