// The quantities that plans and reports are written in.

// A depth of snow. The bound is far above any real snowfall, and keeps the sums from overflowing.
pub type Millimeters = Decimal(2) where 0 <= it <= 100_000
