// Works backward from wanted amounts to the jobs and purchases that would reach them.
//
// Materials are known here by their positions in a list, in which each comes after its inputs.
import ./amounts { max_mg, Mg, PositiveMg, Yield }
import ./steps { Parts }

// `supply` is what's free, plus what open runs should give. A material with no recipe is bought.
pub data Node { supply: Int, recipe: Recipe? = none }
pub data Recipe { estimate: Yield, feeds: List<Feed>, total_parts: Int }
pub data Feed { node: Size, parts: Parts }

// A material that there's too little of, and the scale of the job that makes it up, if it has a
// recipe.
pub data Order { node: Size, shortfall: Int, scale: PositiveMg? }

// Returns the orders, last step first. `wanted` has an amount for each node.
pub fn plan(nodes: [Node], wanted: [Int]) -> List<Order> {
  require wanted.size == nodes.size

  var needed = copy wanted, orders = List<Order>()
  for at, node in reverse nodes {
    shortfall = needed[at] - node.supply
    if shortfall <= 0 { continue }
    recipe = node.recipe else {
      orders.push(Order { node: at, shortfall, scale: none })
      continue
    }

    // Low yields compound, so a long route can call for more than any run could hold. The job is
    // then the largest run, which leaves some of the shortfall.
    scale = steps.scale_for(shortfall, recipe.estimate) else max_mg
    add_inputs(edit needed, recipe, scale)
    orders.push(Order { node: at, shortfall, scale })
  }

  orders
}

fn add_inputs(edit needed: List<Int>, recipe: Recipe, scale: PositiveMg) {
  for feed in recipe.feeds {
    needed[feed.node] += steps.input_at(scale, feed.parts, recipe.total_parts)
  }
}

// Whether jobs alone would reach these amounts, with nothing bought.
pub fn can_reach(nodes: [Node], wanted: [Int]) -> Bool {
  plan(nodes, wanted).all(order => {
    nodes[order.node].recipe is some(recipe)
      and order.scale is some(scale)
      and steps.product_at(scale, recipe.estimate) >= order.shortfall
  })
}

pub data Target { node: Size, wanted: Mg }

// Returns an amount for each node, which is as much of its target as can be reached with nothing
// bought. Where targets compete for a material, the earlier one is served first.
pub fn on_course(nodes: [Node], targets: [Target]) -> List<Int> {
  var amounts = List.filled(nodes.size, 0)
  for target in targets { raise_toward(nodes, edit amounts, target) }
  amounts
}

// A binary search. Pushing the stock forward through the steps would be quicker, but wouldn't know
// how to divide a material between two branches of a route that meet again.
fn raise_toward(nodes: [Node], edit amounts: List<Int>, target: Target) {
  var reached = 0, too_much = target.wanted + 1

  // Most goals are wholly on course, so the whole is tried first.
  var guess: Int = target.wanted
  while reached + 1 < too_much {
    amounts[target.node] = guess
    if can_reach(nodes, amounts) { reached = guess } else { too_much = guess }
    guess = (reached + too_much) / 2
  }

  amounts[target.node] = reached
}
