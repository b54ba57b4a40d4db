// Joins periods of time, and finds the moments between them.

// It includes both of its ends.
pub data Period { first: Moment, last: Moment } where first <= last

pub spec fn covers(periods: [Period], at: Moment) -> Bool {
  any period in periods { period.first <= at <= period.last }
}

// Whether these are in order, and any two are more than `gap` apart.
spec fn are_apart(periods: [Period], gap: Duration) -> Bool {
  every i in 0..periods.size {
    every j in i + 1..periods.size { periods[j].first - periods[i].last > gap }
  }
}

// Whether `joined` is made of these periods, and of just the lulls that are no longer than `gap`.
pub spec fn joins(joined: [Period], periods: [Period], gap: Duration) -> Bool {
  has_them_all = every period in periods {
    any whole in joined { whole.first <= period.first and period.last <= whole.last }
  }

  has_their_ends = every whole in joined {
    (any period in periods { period.first == whole.first })
      and any period in periods { period.last == whole.last }
  }

  has_no_long_lull = every at: Moment {
    if any whole in joined { whole.first <= at < whole.last } {
      any period in periods { period.first <= at and at - period.last < gap }
    }
  }

  has_them_all and has_their_ends and has_no_long_lull and are_apart(joined, gap)
}

// Joins the periods that overlap, and those that are no more than `gap` apart.
pub fn join(periods: [Period], gap: Duration) -> List<Period> {
  require gap >= 0s
  claim joins(result, periods, gap)

  in_order = periods.sorted_by(period => period.first)
  var joined = List<Period>()
  for i, period in in_order {
    // The periods so far have been joined.
    invariant joins(joined, in_order[..i], gap)

    join_next(edit joined, period, gap, proof_only(in_order[..i]))
  }

  joined
}

fn join_next(
  edit joined: List<Period>,
  period: Period,
  gap: Duration,
  earlier: ProofOnly<List<Period>>,
) {
  proved require gap >= 0s and joins(joined, earlier, gap)
  proved require every whole in joined { whole.first <= period.first }
  claim joins(joined, earlier + [period], gap)

  if joined.last() is some(latest) and period.first - latest.last <= gap {
    joined[joined.size - 1] = Period { ..latest, last: max(latest.last, period.last) }
  } else {
    joined.push(period)
  }
}

// The periods are in order, and there's at least one free moment between any two.
pub type Timeline { pub readonly periods: List<Period> }
  claim are_apart(@periods, 1us)

pub fn Timeline.new(periods: [Period]) -> Timeline {
  claim every at: Moment { covers(result.periods, at) == covers(periods, at) }

  Timeline { periods: join(periods, 1us) }
}

// Returns the first moment of the window that no period covers.
pub fn Timeline.first_free(self, window: Period) -> Moment? {
  claim if result is some(free) {
    window.first <= free <= window.last and not covers(@periods, free)
  }

  claim every at: Moment {
    if window.first <= at <= window.last and not covers(@periods, at) {
      result is some(free) and free <= at
    }
  }

  finished = @periods.partition_point(period => period.last < window.first)
  next = @periods.get(finished) else return window.first
  if next.first > window.first { return window.first }
  if next.last < window.last { next.last + 1us } else { none }
}
