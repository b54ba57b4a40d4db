// The quantities that plans and reports are written in.

pub type Name = Text where not it.is_blank(), "can't be blank"
pub type Minutes = Int where it >= 0
pub type Celsius = Decimal(2) where it >= -273.15

// A depth of snow. The bound is far above any real snowfall, and keeps the sums from overflowing.
pub type Millimeters = Decimal(2) where 0 <= it <= 100_000

// A distance along a road, from its start.
pub type Meters = Int where it >= 0

// The part of a road from one distance up to, but not including, another.
pub data Span { from_m: Meters, to_m: Meters } where from_m < to_m

pub fn Span.has(self, meter: Int) -> Bool { @from_m <= meter < @to_m }

pub spec fn Span.overlaps(self, other: Span) -> Bool {
  @from_m < other.to_m and other.from_m < @to_m
}
