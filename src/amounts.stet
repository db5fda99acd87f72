// Masses and percentages. Both are exact, so nothing is rounded unless the code says how.

pub const max_mg = 1_000_000_000_000  // a thousand tonnes

pub type Mg = Int where 0 <= it <= max_mg
pub type MgChange = Int where -max_mg <= it <= max_mg
