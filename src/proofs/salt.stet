// Why salt lasts for between the shortest and the longest of its lifetimes.
part of salt

// Whether `kept` is the same share of `to` as `left` is of `from`, rounded down.
spec fn is_same_share(left: Duration, from: Duration, kept: Duration, to: Duration) -> Bool {
  0 <= left.micros() * to.micros() - kept.micros() * from.micros() < from.micros()
}

// These compare the time and the share that are left with what a lifetime that stayed `steady`
// would leave after `age` microseconds.
spec fn is_at_least(left: Duration, lifetime: Duration, steady: Duration, age: Int) -> Bool {
  left.micros() >= steady.micros() - age
    and left.micros() * steady.micros() >= (steady.micros() - age) * lifetime.micros()
}

spec fn is_at_most(left: Duration, lifetime: Duration, steady: Duration, age: Int) -> Bool {
  left.micros() <= steady.micros() - age
    and left.micros() * steady.micros() <= (steady.micros() - age) * lifetime.micros()
}

proof fn stays_at_least(
  left: Duration,
  used: Duration,
  from: Duration,
  kept: Duration,
  to: Duration,
  steady: Duration,
  age: Int,
) {
  require 0s <= used < left <= from, 0s <= steady <= from, steady <= to, kept >= 0s, age >= 0
  require is_at_least(left, from, steady, age), is_same_share(left - used, from, kept, to)
  claim is_at_least(kept, to, steady, age + used.micros() + 1)
}

proof fn stays_at_most(
  left: Duration,
  used: Duration,
  from: Duration,
  kept: Duration,
  to: Duration,
  steady: Duration,
  age: Int,
) {
  require 0s <= used < left <= from <= steady, 0s <= to <= steady
  require is_at_most(left, from, steady, age), is_same_share(left - used, from, kept, to)
  claim is_at_most(kept, to, steady, age + used.micros())
}
