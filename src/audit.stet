// What's true of the whole lab at every moment. rules.stet looks at one change at a time, so a gap
// between its rules could let the books drift. These are stated without it, and `State.rules` has
// every change proved to keep them.
import ./books
import ./runs { Run }
import ./state { State }

const hundred_percent = 10_000  // in a Percent's units

pub spec fn is_sound(state: State) -> Bool {
  only_open_runs_hold_stock(state)
    and open_runs_hold_their_inputs(state)
    and totals_are_right(state)
    and successes_were_reported(state)
}

pub proof fn a_new_lab_is_sound() { claim is_sound(State {}) }

pub spec fn only_open_runs_hold_stock(state: State) -> Bool {
  every key: (Text, Text) {
    if state.portions.row(key) is some(portion) and portion.fate is :reserved {
      state.runs.row(key.0) is some(run) and run.status is :open
    }
  }
}

pub spec fn open_runs_hold_their_inputs(state: State) -> Bool {
  every id: Text {
    if state.runs.row(id) is some(run) and run.status is :open {
      state.steps.row(run.makes) is some(step)
        and every input, _ in step.inputs { books.holds_due(state, id, step, run.scale, input) }
    }
  }
}

pub spec fn totals_are_right(state: State) -> Bool {
  every name: Text {
    (state.materials.row(name)?.on_hand else 0)
        == state.ledger.sum(entry => if entry.material == name { entry.change } else { 0 })
      and (state.materials.row(name)?.reserved else 0)
        == state.portions.sum(portion => if portion.material == name and portion.fate is :reserved {
          portion.mg
        } else {
          0
        })
  }
}

pub spec fn successes_were_reported(state: State) -> Bool {
  every makes: Text, step_id: Text {
    successes_on_record(state, makes, step_id) <= successes_in_runs(state, makes, step_id)
  }
}

pub spec fn is_step(state: State, makes: Str, step_id: Str) -> Bool {
  state.steps.row(makes) is some(step) and step.id == step_id
}

pub spec fn successes_on_record(state: State, makes: Str, step_id: Str) -> Int {
  step = state.steps.row(makes) else return 0
  if step.id == step_id { step.history.successes } else { 0 }
}

pub spec fn successes_in_runs(state: State, makes: Str, step_id: Str) -> Int {
  claim result >= 0

  state.runs.sum(run => if could_be_success(run, makes, step_id) { 1 } else { 0 })
}

// A success gives at least a quarter of the expected yield, as the run stands after any
// corrections. Of one with no terms, all that's known is whether it gave anything.
spec fn could_be_success(run: Run, makes: Str, step_id: Str) -> Bool {
  :reported(mg) = run.status else return false
  run.makes == makes
    and mg > 0
    and if run.terms is some(terms) {
      terms.step_id == step_id
        and 4 * mg * hundred_percent >= run.scale * terms.expected_yield.units
    }
}
