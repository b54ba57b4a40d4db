// Wears salt away at the rate that a zone's temperature sets.
part proofs/salt

import ./plan { SaltLifetime }
import ./units { Celsius }

pub data Reading { at: Moment, celsius: Celsius }

// Salt does nothing when it's colder than every row of the table.
fn lifetime_at(rows: [SaltLifetime], celsius: Celsius) -> Duration {
  claim if every row in rows { celsius < row.at_least_c } {
    result == 0s
  } else {
    any row in rows {
      row.at_least_c <= celsius
        and result == row.minutes * 1m
        and every other in rows { not (row.at_least_c < other.at_least_c <= celsius) }
    }
  }

  reached = rows.filter(row => row.at_least_c <= celsius)
  warmest = reached.max_by(row => row.at_least_c) else return 0s
  warmest.minutes * 1m
}

type Lifetime = Duration where it >= 0s

data Change { at: Moment, lifetime: Lifetime }

// How long fresh salt would last in one zone: `initial` at first, and then as each change says.
pub type SaltWear { initial: Lifetime, changes: List<Change> }
  claim every i in 0..@changes.size {
    every j in i..@changes.size { @changes[i].at <= @changes[j].at }
  }

// Before the first reading, the table's shortest lifetime applies.
pub fn SaltWear.new(rows: [SaltLifetime], readings: [Reading]) -> SaltWear {
  proved require every i in 0..readings.size {
    every j in i..readings.size { readings[i].at <= readings[j].at }
  }

  var changes = readings.map(reading => {
    Change { at: reading.at, lifetime: lifetime_at(rows, reading.celsius) }
  })

  changes.dedup_by(change => change.lifetime)
  SaltWear { initial: rows.map(row => row.minutes * 1m).min() else 0s, changes }
}

spec fn SaltWear.lifetime_when(self, at: Moment) -> Lifetime {
  @changes.last_where(change => change.at <= at)?.lifetime else @initial
}

// Returns when salt is gone, supposing that the last reading holds. When the lifetime changes, the
// salt keeps its share: half of four hours becomes half of two.
pub fn SaltWear.worn_at(self, spread_at: Moment) -> Moment {
  claim never panics
  claim result >= spread_at

  // It lasts for between the shortest and the longest of the lifetimes from when it was spread,
  // less a microsecond of rounding for each change.
  spec first = @lifetime_when(spread_at)
  spec later = @changes.map(change => if change.at > spread_at { change.lifetime } else { first })
  spec shortest = min(first, later.min() else first)
  spec longest = max(first, later.max() else first)
  claim spread_at + (shortest - @changes.size * 1us) <= result <= spread_at + longest

  // No thaw brings salt back once it has been too cold to work.
  claim every change in @changes {
    if change.at > spread_at and change.lifetime == 0s { result <= change.at }
  }

  passed = @changes.partition_point(change => change.at <= spread_at)
  var lifetime = @changes[..passed].last()?.lifetime else @initial

  // This keeps the time that's left, since a long lifetime can end after the last Moment.
  var since = spread_at, left: Duration = lifetime
  for done, change in @changes[passed..] {
    invariant 0s <= left <= lifetime and shortest <= lifetime <= longest
    invariant since == if done == 0 { spread_at } else { @changes[passed + done - 1].at }

    // It has at least the share that the shortest would leave.
    invariant is_at_least(left, lifetime, shortest, (since - spread_at).micros() + done)

    // And it has at most the share that the longest would.
    invariant is_at_most(left, lifetime, longest, (since - spread_at).micros())

    used = change.at - since
    if used >= left { break }
    kept = same_share(left - used, lifetime, change.lifetime)
    spec age = (since - spread_at).micros()
    proof stays_at_least(left, used, lifetime, kept, change.lifetime, shortest, age + done)
    proof stays_at_most(left, used, lifetime, kept, change.lifetime, longest, age)

    left = kept
    since = change.at
    lifetime = change.lifetime
  }

  since + left
}

fn same_share(left: Duration, from: Lifetime, to: Lifetime) -> Duration {
  require 0s < left <= from
  claim 0s <= result <= to and is_same_share(left, from, result, to)

  kept = left.micros().mul_div(to.micros(), from.micros(), :down)
    else panic("salt that's left is a share of a lifetime")
  kept * 1us
}
