// A run is one chemist's attempt at a step.
import ./amounts { Mg, PositiveMg }
import ./steps { Terms }

// `chemist` is a person's id. A reported run has `terms`, unless a version that didn't keep them
// took its report.
pub data Run {
  makes: Text,
  scale: PositiveMg,
  chemist: Text,
  claimed_at: Moment,
  status: Status = :open,
  terms: Terms? = none,
} where (status.obtained() else 0) <= scale

pub type Status = open | reported(obtained: Mg) | released

pub fn Status.obtained(self) -> Mg? {
  if self is :reported(mg) { mg } else { none }
}
