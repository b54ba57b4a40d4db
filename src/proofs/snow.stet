// Why the running totals add up, why snow only builds up, and why snow that's still to come changes
// no depth.
part of snow

// The first `count` falls add up to the finished ones and a part of the next.
proof fn totals_add_up(snow: Accumulation, at: Moment, finished: Int, count: Int) {
  require 0 <= count <= snow.steps.size and 0 <= finished <= snow.steps.size
  require every i, step in snow.steps { (i < finished) == (step.fall.to <= at) }
  claim fallen_in(snow.steps[..count], at)
    == if count > finished {
      snow.steps[finished].total_before + snow.steps[finished].fall.fallen_by(at)
    } else if count > 0 {
      snow.steps[count - 1].total_after
    } else {
      0
    }

  if count > 0 { totals_add_up(snow, at, finished, count - 1) }
}

// Snow only builds up, so none has fallen since a moment that's still to come.
pub proof fn none_before_the_start(snow: Accumulation, start: Moment, at: Moment) {
  require at <= start
  claim snow.depth_since(start, at) <= 0
}

// At least as much snow has fallen since an earlier moment as since a later one.
pub proof fn more_since_earlier(snow: Accumulation, earlier: Moment?, later: Moment, at: Moment) {
  claim if (earlier else later) <= later {
    snow.depth_since(earlier, at) >= snow.depth_since(later, at)
  }
}

// Snow that hasn't begun adds nothing to a depth.
pub proof fn later_snow_adds_nothing(a: Accumulation, b: Accumulation, start: Moment?, at: Moment) {
  require every fall: Fall { fall.from > at or a.falls().has(fall) == b.falls().has(fall) }
  require (start else at) <= at
  claim a.depth_since(start, at) == b.depth_since(start, at)

  same_falls_same_total(a, b, at)
  same_falls_same_total(a, b, start else at)
}

proof fn same_falls_same_total(a: Accumulation, b: Accumulation, at: Moment) {
  require every fall: Fall { fall.from > at or a.falls().has(fall) == b.falls().has(fall) }
  claim a.falls().sum(fall => fall.fallen_by(at)) == b.falls().sum(fall => fall.fallen_by(at))

  // Each total is that of the falls which have begun, and those are the same list.
  begun_a = a.falls().filter(fall => fall.from <= at)
  begun_b = b.falls().filter(fall => fall.from <= at)
  same_members_sorted(begun_a, begun_b, (x, y) => x.from < y.from)
  only_begun_falls_count(a.falls(), at)
  only_begun_falls_count(b.falls(), at)  // The same goes for the other total.
}

proof fn only_begun_falls_count(falls: [Fall], at: Moment) {
  claim falls.filter(fall => fall.from <= at).sum(fall => fall.fallen_by(at))
    == falls.sum(fall => fall.fallen_by(at))
}
