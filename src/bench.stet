// A run's life: it's claimed, and then reported or released.
import error
import server/saved_state { Tx }
import ./amounts { PositiveMg }
import ./runs { Run }
import ./state { State }
import ./steps
import ./stock { Portion }
import ./stockroom

const max_open_runs = 10_000

// Reserves the inputs of the step that makes this material, and returns the new run's id.
pub fn start_run(edit state: State, edit tx: Tx, makes: Str, scale: PositiveMg) -> Text {
  step = state.steps.get(makes) else fail error.not_found("no step makes that")
  if state.runs.all_by(it => it.open).count() >= max_open_runs {
    fail error.conflict("a lab has at most {max_open_runs} open runs", code: "too_many_runs")
  }

  id = tx.new_id()
  for material, parts in step.inputs {
    mg = steps.input_at(scale, parts, step.total_parts())
    stockroom.reserve(edit state, id, Portion { material, step_id: step.id, mg }) catch e {
      fail error.with_field(e, "inputs.{material}")
    }
  }

  state.runs.insert(id, Run { makes, scale, chemist: tx.user_id, claimed_at: tx.now })
  id
}
