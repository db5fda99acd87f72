// Completes what an earlier version saved.
import server/rules
import ./amounts { Mg }
import ./state { database, State }
import ./steps { History, Step }

// Gives each step that lacks one the largest scale of its reported runs. Call it before serving.
pub fn finish() {
  state = database.state()
  if not state.steps.all().values().any(step => step.history.lacks_largest_scale()) { return }

  // This reads every run, which could take longer than a change should.
  largest = largest_scales(state)
  database.change(rules.no_caller(), (draft, _) => fill_in(edit draft, largest))
}

fn fill_in(edit state: State, largest: Map<Text, Mg>) {
  claim only_fills_in(old state, state)

  for makes in state.steps.all().keys() {
    var step = state.steps.get(makes) else panic("the step was just listed")
    if not step.history.lacks_largest_scale() { continue }
    step.history.largest_scale = largest.get(step.id) else panic("a step's runs are never removed")
    state.steps.put(makes, step)
  }
}

spec fn only_fills_in(before: State, after: State) -> Bool {
  after.steps.has_same_origin(before.steps) and every makes: Text {
    identical(after.steps.row(makes), before.steps.row(makes))
      or (before.steps.row(makes) is some(was)
        and after.steps.row(makes) is some(now)
        and was.history.lacks_largest_scale()
        and identical(was, Step { ..now, history: History { ..now.history, largest_scale: 0 } }))
  }
}

// By the step's id, which a run's portions have. A run's product alone wouldn't tell the step from
// an earlier one that was removed.
fn largest_scales(state: State) -> Map<Text, Mg> {
  var largest = Map<Text, Mg>()
  for row in state.portions.all() {
    portion = row.value()
    if portion.fate is not :used { continue }
    run = state.runs.get(row.key().0) else panic("a portion has a run")
    largest[portion.step_id] = max(largest.get(portion.step_id) else 0, run.scale)
  }

  largest
}
