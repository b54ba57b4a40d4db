// Wears salt away at the rate that a zone's temperature sets.
import ./plan { SaltLifetime }
import ./units { Celsius }

pub data Reading { at: Moment, celsius: Celsius }

// Salt does nothing when it's colder than every row of the table.
fn lifetime_at(rows: [SaltLifetime], celsius: Celsius) -> Duration {
  reached = rows.filter(row => row.at_least_c <= celsius)
  warmest = reached.max_by(row => row.at_least_c) else return 0s
  warmest.minutes * 1m
}

data Change { at: Moment, lifetime: Duration }

// How long fresh salt would last in one zone: `initial` at first, and then as each change says.
pub type SaltWear { initial: Duration, changes: List<Change> }

// The readings have to be in time order. Before the first, the table's shortest lifetime applies.
pub fn SaltWear.new(rows: [SaltLifetime], readings: [Reading]) -> SaltWear {
  var changes = readings.map(reading => {
    Change { at: reading.at, lifetime: lifetime_at(rows, reading.celsius) }
  })

  changes.dedup_by(change => change.lifetime)
  SaltWear { initial: rows.map(row => row.minutes * 1m).min() else 0s, changes }
}

// Returns when salt is gone, supposing that the last reading holds. When the lifetime changes, the
// salt keeps its share: half of four hours becomes half of two.
pub fn SaltWear.worn_at(self, spread_at: Moment) -> Moment {
  passed = @changes.partition_point(change => change.at <= spread_at)
  var lifetime = @changes[..passed].last()?.lifetime else @initial
  var worn_at = spread_at + lifetime
  for change in @changes[passed..] {
    if change.at >= worn_at { break }
    left = (worn_at - change.at).micros()
        .mul_div(change.lifetime.micros(), lifetime.micros(), :down)
      else panic("salt that's left is a share of a lifetime")
    worn_at = change.at + left * 1us
    lifetime = change.lifetime
  }

  worn_at
}
