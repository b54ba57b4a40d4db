// What the tests share.

// Returns the moment that's this many minutes into 2027-01-07, UTC.
pub fn minute(minutes: Int) -> Moment { Moment.from_seconds(1_799_280_000) + minutes * 1m }
