// A step turns its inputs into one product.
import ./amounts { Yield }
import ./names { Name }

pub const max_inputs = 20

// Proportions by mass, such as 3 parts of one input to 1 of another.
pub type Parts = Int where 1 <= it <= 1_000_000
pub type Inputs = Map<Name, Parts> where 1 <= it.size <= max_inputs

// `id` tells a step from an earlier one that made the same product.
pub data Step { id: Text, inputs: Inputs, expected_yield: Yield }
