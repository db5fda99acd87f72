import json

// Each run is its scale and what it gave.
fn estimate_after(expected_yield: Yield, runs: [(PositiveMg, Mg)]) -> Yield {
  var step = Step { id: "", inputs: json.decode<Inputs>(`{"ore":1}`), expected_yield }
  for (scale, obtained) in runs { step.history = step.history.with_run(scale, obtained) }
  step.estimated_yield()
}

test "the estimate moves from the leader's figure toward the results" {
  expect estimate_after(80, []) == 80
  expect estimate_after(80, [(100, 40)]) == 60
  expect estimate_after(80, [(100, 40), (100, 40), (100, 40)]) == 50
  expect estimate_after(80, [(100, 100)]) == 90
}

test "a small failed trial hardly counts beside a large run" {
  expect estimate_after(50, [(10, 0), (9_990, 4_995)]) == 49.97
}

test "failures never take the estimate to nothing" {
  expect estimate_after(0.01, [(5, 0), (5, 0), (5, 0)]) == 0.01
}
