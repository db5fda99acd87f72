// Enlarges a plan's jobs and purchases, to allow for the goals' margins. Each list of orders here
// has the same materials as the planner's, last step first.
import ./amounts { Margin, max_mg, Mg, whole }
import ./planner { Node, Order }
import ./steps

pub fn margin_mg(wanted: Mg, margin: Margin) -> Mg { (wanted * margin.units).ceil_div(whole) }

expect margin_mg(801, 40) == 321
expect margin_mg(1, 0.01) == 1
expect margin_mg(max_mg, 100) == max_mg

// The orders with each job at its full scale. `aims` has each node's wanted amount plus its margin.
pub fn at_full_scale(nodes: [Node], least: [Order], aims: [Int], is_held: [Bool]) -> List<Order> {
  var used = List.filled(nodes.size, 0), full = List<Order>()
  for order in least {
    at = order.node
    recipe = nodes[at].recipe else {
      full.push(order)
      continue
    }

    var scale = order.scale else panic("a material with a recipe isn't bought")
    if not is_held[at] {
      scale = steps.scale_for(used[at] + aims[at] - nodes[at].supply, recipe.estimate) else max_mg
    }

    for feed in recipe.feeds {
      used[feed.node] += steps.input_at(scale, feed.parts, recipe.total_parts)
    }

    full.push(Order { ..order, scale })
  }

  full
}
