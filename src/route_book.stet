// The lab's routes. Each material is made by at most one step, so together they form one graph, and
// a product's route is the part of it that leads to that product.
import error
import graph
import server/saved_state { Tx }
import ./amounts { Yield }
import ./books
import ./state { State }
import ./steps { Inputs, Step }
import ./stockroom

pub const max_steps = 1_000

// Adds a step, and any material that's new. Entering a step again only changes its expected yield.
pub fn enter(edit state: State, edit tx: Tx, product: Str, inputs: Inputs, expected_yield: Yield) {
  claim if succeeds { books.stock_adds_up(old state, state) }
  claim if succeeds { books.keep_steps(old state, state) }

  if state.steps.get(product) is some(step) {
    if step.inputs != inputs {
      fail error.conflict("a step with other inputs makes this already", code: "already_made")
    }

    state.steps.put(product, Step { ..step, expected_yield })
    return
  }

  if state.steps.size() >= max_steps {
    fail error.conflict("a lab has at most {max_steps} steps", code: "too_many_steps")
  }

  state.steps.insert(product, Step { id: tx.new_id(), inputs, expected_yield })
  add_if_new(edit state, product)
  for name, _ in inputs { add_if_new(edit state, name) }
}

fn add_if_new(edit state: State, name: Str) {
  if not state.materials.has(name) { stockroom.add_material(edit state, name) }
}

pub fn remove(edit state: State, product: Str) {
  _ = error.found(state.steps.get(product))
  if state.runs.count_by(it => it.open, product) > 0 {
    fail error.conflict("this step has open runs", code: "in_use")
  }

  state.steps.remove(product)
}

// These products and all that goes into them, each after its own inputs. Returns none if one of
// those is made from itself.
pub fn materials_for(state: State, products: [Text]) -> List<Text>? {
  names = graph.reachable(products, name => inputs_of(state, name)).keys()
  edges = names.flat_map(name => inputs_of(state, name).map(input => (name, input)))
  match graph.dependency_order(names, edges) {
    :sorted(order) => order
    :cycle(_) => none
  }
}

fn inputs_of(state: State, product: Str) -> List<Text> {
  step = state.steps.get(product) else return []
  step.inputs.map((name, _) => Text(name))
}
