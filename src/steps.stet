// A step turns its inputs into one product.
import ./amounts { Mg, Yield }
import ./names { Name }

pub const max_inputs = 20

// Proportions by mass, such as 3 parts of one input to 1 of another.
pub type Parts = Int where 1 <= it <= 1_000_000
pub type Inputs = Map<Name, Parts> where 1 <= it.size <= max_inputs

// `id` tells a step from an earlier one that made the same product.
pub data Step { id: Text, inputs: Inputs, expected_yield: Yield }

pub fn Step.total_parts(self) -> Int { @inputs.values().sum() }

// How much of an input it takes to run a step at `scale`, which is the mass of all its inputs
// together. It's rounded up, so that no run is small enough to get an input for nothing.
pub fn input_at(scale: Mg, parts: Parts, total_parts: Int) -> Mg {
  require parts <= total_parts
  claim (result - 1) * total_parts < scale * parts <= result * total_parts
  claim if scale > 0 { result > 0 }

  (scale * parts).ceil_div(total_parts)
}

expect input_at(1_000, 3, 4) == 750
expect input_at(1_001, 1, 4) == 251
