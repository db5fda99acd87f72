// Masses and percentages. Both are exact, so nothing is rounded unless the code says how.

pub const max_mg = 1_000_000_000_000  // a thousand tonnes

pub type Mg = Int where 0 <= it <= max_mg
pub type PositiveMg = Int where 1 <= it <= max_mg
pub type MgChange = Int where -max_mg <= it <= max_mg

pub type Percent = Decimal(2)

pub const whole = 10_000  // 100%, in a Percent's units

// The part of a step's input, by mass, that becomes product.
pub type Yield = Percent where 0 < it <= 100

pub type Share = Percent where 0 <= it <= 100

// How much more than a goal to plan for, in case of poor yields.
pub type Margin = Percent where 0 <= it <= 100
