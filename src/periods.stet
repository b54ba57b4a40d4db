// Joins periods of time, and finds the moments between them.

// It includes both of its ends.
pub data Period { first: Moment, last: Moment } where first <= last

pub spec fn covers(periods: [Period], at: Moment) -> Bool {
  any period in periods { period.first <= at <= period.last }
}

// The periods are in order, and there's at least one free moment between any two.
pub type Timeline { pub readonly periods: List<Period> = [] }
  claim every i in 0..@periods.size {
    every j in i + 1..@periods.size { @periods[j].first - @periods[i].last > 1us }
  }

// Whether this timeline is made of these periods, and of lulls that are no longer than `gap`.
pub spec fn Timeline.joins(self, periods: [Period], gap: Duration) -> Bool {
  lull = max(gap, 1us)
  has_them_all = every period in periods {
    any joined in @periods { joined.first <= period.first and period.last <= joined.last }
  }

  has_their_ends = every joined in @periods {
    (any period in periods { period.first == joined.first })
      and any period in periods { period.last == joined.last }
  }

  has_no_long_lull = every at: Moment {
    if covers(@periods, at) {
      any period in periods { period.first <= at and at - period.last < lull }
    }
  }

  has_no_short_break = every i in 1..@periods.size {
    @periods[i].first - @periods[i - 1].last > lull
  }

  has_them_all and has_their_ends and has_no_long_lull and has_no_short_break
}

// Joins the periods that overlap or touch, and those that are no more than `gap` apart.
pub fn Timeline.new(periods: [Period], gap: Duration = 0s) -> Timeline {
  claim result.joins(periods, gap)
  claim if gap == 0s {
    every at: Moment { covers(result.periods, at) == covers(periods, at) }
  }

  in_order = periods.sorted_by(period => period.first)
  var timeline = Timeline {}
  for i, period in in_order {
    invariant timeline.joins(in_order[..i], gap)
    invariant if gap == 0s {
      every at: Moment { covers(timeline.periods, at) == covers(in_order[..i], at) }
    }

    timeline.add(period, gap, proof_only(in_order[..i]))
  }

  timeline
}

fn Timeline.add(edit self, period: Period, gap: Duration, earlier: ProofOnly<List<Period>>) {
  proved require @joins(earlier, gap)
  proved require every joined in @periods { joined.first <= period.first }
  claim @joins(earlier + [period], gap)
  claim every joined in @periods { joined.first <= period.first }
  claim if gap == 0s {
    every at: Moment {
      covers(@periods, at) == (covers(old @periods, at) or period.first <= at <= period.last)
    }
  }

  if @periods.last() is some(latest) and period.first - latest.last <= max(gap, 1us) {
    @periods[@periods.size - 1] = Period { ..latest, last: max(latest.last, period.last) }
  } else {
    @periods.push(period)
  }
}

// Returns the first moment of the window that no period covers.
pub fn Timeline.first_free(self, window: Period) -> Moment? {
  claim if result is some(free) {
    window.first <= free <= window.last and not covers(@periods, free)
  }

  claim every at: Moment {
    if window.first <= at <= window.last and not covers(@periods, at) {
      result is some(free) and free <= at
    }
  }

  finished = @periods.partition_point(period => period.last < window.first)
  next = @periods.get(finished) else return window.first
  if next.first > window.first { return window.first }
  if next.last < window.last { next.last + 1us } else { none }
}
