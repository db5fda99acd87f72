// Works backward from wanted amounts to the jobs and purchases that would reach them.
//
// Materials are known here by their positions in a list, in which each comes after its inputs.
import ./amounts { max_mg, PositiveMg, Yield }
import ./steps { Parts }

// `supply` is what's free, plus what open runs should give. A material with no recipe is bought.
pub data Node { supply: Int, recipe: Recipe? = none }
pub data Recipe { estimate: Yield, feeds: List<Feed>, total_parts: Int }
pub data Feed { node: Size, parts: Parts }

// A material that there's too little of, and the scale of the job that makes it up, if it has a
// recipe.
pub data Order { node: Size, shortfall: Int, scale: PositiveMg? }

// Returns the orders, last step first. `wanted` has an amount for each node.
pub fn plan(nodes: [Node], wanted: [Int]) -> List<Order> {
  require wanted.size == nodes.size

  var needed = copy wanted, orders = List<Order>()
  for at, node in reverse nodes {
    shortfall = needed[at] - node.supply
    if shortfall <= 0 { continue }
    recipe = node.recipe else {
      orders.push(Order { node: at, shortfall, scale: none })
      continue
    }

    // Low yields compound, so a long route can call for more than any run could hold. The job is
    // then the largest run, which leaves some of the shortfall.
    scale = steps.scale_for(shortfall, recipe.estimate) else max_mg
    add_inputs(edit needed, recipe, scale)
    orders.push(Order { node: at, shortfall, scale })
  }

  orders
}

fn add_inputs(edit needed: List<Int>, recipe: Recipe, scale: PositiveMg) {
  for feed in recipe.feeds {
    needed[feed.node] += steps.input_at(scale, feed.parts, recipe.total_parts)
  }
}
