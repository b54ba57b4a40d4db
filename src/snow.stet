// Adds up the snow that falls in one zone.
part proofs/snow

import ./units { Millimeters }

// A depth in trillionths of a millimeter. It's this fine so that rounding part of a snowfall
// doesn't move the moment at which a lane starts waiting.
pub type Depth = i128

const depth_per_hundredth_mm: Depth = 10_000_000_000

pub fn depth_of(amount: Millimeters) -> Depth {
  // Snow is shown as the depth that was reported.
  claim millimeters_of(result).units == amount.units

  amount.units * depth_per_hundredth_mm
}

// A sum of snowfalls, which may be more than any one of them can be.
pub type TotalMillimeters = Decimal(2)

pub spec fn rounds_down_to(depth: Int, shown: TotalMillimeters) -> Bool {
  if depth >= 0 {
    0 <= depth - shown.units * depth_per_hundredth_mm < depth_per_hundredth_mm
  }
}

// Rounds down, so that a lane which is still clear never shows its plowing depth.
pub fn millimeters_of(depth: Depth) -> TotalMillimeters {
  TotalMillimeters.units(Int(depth / depth_per_hundredth_mm))
}

// Snow that falls at an even rate over a period.
pub data Fall { from: Moment, to: Moment, amount: Millimeters } where from < to

pub spec fn Fall.is_falling(self, at: Moment) -> Bool { @amount > 0 and @from <= at < @to }

fn Fall.fallen_by(self, at: Moment) -> Depth {
  claim 0 <= result <= depth_of(@amount)

  // It's the same share of the snow as of the period, rounded down.
  spec period = (@to - @from).micros()
  spec passed = (min(max(at, @from), @to) - @from).micros()
  claim result * period <= depth_of(@amount) * passed < (result + 1) * period

  if at <= @from { return 0 }
  if at >= @to { return depth_of(@amount) }
  depth_of(@amount) * (at - @from).micros() / (@to - @from).micros()
}

// Returns the first moment at which this much has fallen.
fn Fall.reaches(self, depth: Depth) -> Moment {
  require 0 < depth <= depth_of(@amount)
  claim @from < result <= @to
  claim every at: Moment { (result <= at) == (@fallen_by(at) >= depth) }

  whole = depth_of(@amount)
  @from + Int((depth * (@to - @from).micros() + whole - 1) / whole) * 1us
}

data Step { fall: Fall, total_before: Depth, total_after: Depth }
  where total_before >= 0 and total_after == total_before + depth_of(fall.amount)

// A zone's snowfalls in time order, with running totals so that a lookup is a binary search.
pub type Accumulation { steps: List<Step> = [] }
  claim every i, step in @steps {
    step.total_before == if i == 0 { 0 } else { @steps[i - 1].total_after }
  }
  claim every i in 0..@steps.size {
    every j in i + 1..@steps.size {
      @steps[i].fall.to <= @steps[j].fall.from and @steps[i].total_after <= @steps[j].total_before
    }
  }

pub fn Accumulation.new() -> Accumulation { Accumulation {} }

pub spec fn Accumulation.falls(self) -> [Fall] { @steps.map(step => step.fall) }

pub fn Accumulation.add(edit self, fall: Fall) {
  require @steps.is_empty() or @steps[@steps.size - 1].fall.to <= fall.from
  claim @falls() == (old self).falls() + [fall]

  total_before = @total()
  @steps.push(Step { fall, total_before, total_after: total_before + depth_of(fall.amount) })
}

fn Accumulation.total(self) -> Depth { @steps.last()?.total_after else 0 }

fn Accumulation.total_by(self, at: Moment) -> Depth {
  claim result == fallen_in(@steps, at)

  finished = @steps.partition_point(each => each.fall.to <= at)
  proof totals_add_up(self, at, finished, @steps.size)
  step = @steps.get(finished) else return @total()
  step.total_before + step.fall.fallen_by(at)
}

// Returns the snow that falls from `start`, such as the time of a pass or an inspection, until
// `now`. With no start, it counts from the first snowfall.
pub fn Accumulation.depth_since(self, start: Moment?, now: Moment) -> Depth {
  // It's all that has fallen, less what had fallen by the start.
  claim result
    == @falls().sum(fall => fall.fallen_by(now))
      - if start is some(at) { @falls().sum(fall => fall.fallen_by(at)) } else { 0 }

  @total_by(now) - @total_at_start(start)
}

// Returns the first moment at which this much snow has fallen since `start`.
pub fn Accumulation.reaches(self, start: Moment?, depth: Depth) -> Moment? {
  require depth > 0
  claim every now: Moment {
    (result is some(at) and at <= now) == (@depth_since(start, now) >= depth)
  }

  total = @total_at_start(start) + depth
  step = try @steps.get(@steps.partition_point(each => each.total_after < total))
  step.fall.reaches(total - step.total_before)
}

fn Accumulation.total_at_start(self, start: Moment?) -> Depth {
  if start is some(at) { @total_by(at) } else { 0 }
}

spec fn fallen_in(steps: [Step], at: Moment) -> Int { steps.sum(step => step.fall.fallen_by(at)) }
