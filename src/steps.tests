import json

// Each run is its scale and what it gave.
fn estimate_after(expected_yield: Yield, runs: [(PositiveMg, Mg)]) -> Yield {
  var step = Step { id: "", inputs: json.decode<Inputs>(`{"ore":1}`), expected_yield }
  for (scale, obtained) in runs { step = step.with_run(scale, obtained) }
  step.estimated_yield()
}

test "the estimate moves from the leader's figure toward the results" {
  expect estimate_after(80, []) == 80
  expect estimate_after(80, [(100, 40)]) == 60
  expect estimate_after(80, [(100, 40), (100, 40), (100, 40)]) == 50
  expect estimate_after(80, [(100, 100)]) == 90
}

test "a run's weight is fixed when it's reported" {
  expect estimate_after(50, [(10, 0), (9_990, 4_995)]) == 33.34
  expect estimate_after(50, [(9_990, 4_995), (10, 0)]) == 49.98
}

test "a run too small to weigh anything leaves the estimate as it was" {
  expect estimate_after(0.02, [(10_001, 0), (1, 1)]) == 0.01
  expect estimate_after(0.02, [(10_000, 0), (1, 1)]) == 0.02
}

type Scale = Int where 1 <= it <= 1_000_000
data Outcome { scale: Scale, obtained: Mg } where obtained <= scale

test "a run a hundredth the size of an earlier one moves the estimate by half a point at most" (
  expected_yield: Yield,
  earlier: List<Outcome>,
  tiny: Outcome,
) {
  var runs = List<(PositiveMg, Mg)>()
  runs.push((100 * tiny.scale, 50 * tiny.scale))
  for run in earlier { runs.push((run.scale, run.obtained)) }
  before = estimate_after(expected_yield, runs)

  runs.push((tiny.scale, tiny.obtained))
  expect (estimate_after(expected_yield, runs).units - before.units).abs() <= 50
}

test "failures never take the estimate to nothing" {
  expect estimate_after(0.01, [(5, 0), (5, 0), (5, 0)]) == 0.01
}

test "a small failure after a large success lowers the estimate" {
  expect estimate_after(20, [(10_000, 8_000), (5, 0)]) < estimate_after(20, [(10_000, 8_000)])
}
