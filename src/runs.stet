// A run is one chemist's attempt at a step.
import ./amounts { Mg, PositiveMg }

// `chemist` is a person's id.
pub data Run {
  makes: Text,
  scale: PositiveMg,
  chemist: Text,
  claimed_at: Moment,
  status: Status = :open,
} where (status.obtained() else 0) <= scale

pub type Status = open | reported(obtained: Mg) | released

pub fn Status.obtained(self) -> Mg? {
  if self is :reported(mg) { mg } else { none }
}
