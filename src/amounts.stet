// Weights, money and counts, all exact. The limits on what one request may state are far above a
// factory's needs, and keep totals from overflowing.
import time { Date }

// To the gram. Every ingredient is weighed, since proportions need a common unit.
pub type Kg = Decimal(3)

pub type Usd = Decimal(2)

// The price of a kilogram or of a tub, which may need fractions of a cent.
pub type Rate = Decimal(4)

pub type Percent = Decimal(1)

pub type Weight = Kg where 0 <= it <= 100_000
pub type PositiveWeight = Kg where 0 < it <= 100_000
pub type Cost = Usd where 0 <= it <= 10_000_000
pub type Price = Rate where 0 <= it <= 10_000
pub type TrimPercent = Percent where 0 <= it <= 90
pub type Tubs = Int where 0 <= it <= 1_000_000
pub type PositiveTubs = Int where 1 <= it <= 1_000_000

// Postgres has no year 0.
pub type Day = Date where 1 <= it.year <= 9999
