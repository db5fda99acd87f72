// Enlarges a plan's jobs and purchases, to allow for the goals' margins. Each list of orders here
// has the same materials as the planner's, last step first.
import ./amounts { Margin, max_mg, Mg, PositiveMg, whole }
import ./planner { Feed, Node, Order, Recipe }
import ./steps

pub fn margin_mg(wanted: Mg, margin: Margin) -> Mg { (wanted * margin.units).ceil_div(whole) }

expect margin_mg(801, 40) == 321
expect margin_mg(1, 0.01) == 1
expect margin_mg(max_mg, 100) == max_mg

// The orders with each job at its full scale. `aims` has each node's wanted amount plus its margin.
pub fn at_full_scale(nodes: [Node], least: [Order], aims: [Int], is_held: [Bool]) -> List<Order> {
  var used = List.filled(nodes.size, 0), full = List<Order>()
  for order in least {
    at = order.node
    recipe = nodes[at].recipe else {
      full.push(order)
      continue
    }

    var scale = order.scale else panic("a material with a recipe isn't bought")
    if not is_held[at] {
      scale = steps.scale_for(used[at] + aims[at] - nodes[at].supply, recipe.estimate) else max_mg
    }

    for feed in recipe.feeds {
      used[feed.node] += steps.input_at(scale, feed.parts, recipe.total_parts)
    }

    full.push(Order { ..order, scale })
  }

  full
}

// How much more of an input a job would need, to reach its full scale.
pub data Lack { node: Size, mg: Int }

// `lacks` has a list for each node.
pub data Growth { orders: List<Order>, lacks: List<List<Lack>> }

// Grows the jobs toward their full scales, first step first, and then the purchases to match.
pub fn grow(nodes: [Node], least: [Order], full: [Mg], wanted: [Int], aims: [Int]) -> Growth {
  var is_bought = List.filled(nodes.size, false)
  for order in least { is_bought[order.node] = order.scale is none }

  var orders = copy least, lacks = List.filled(nodes.size, List<Lack>())
  for turn, order in reverse least {
    scale = order.scale else continue
    if scale == full[order.node] { continue }
    recipe = nodes[order.node].recipe else panic("a job has a recipe")
    room = room_left(nodes, orders[..turn] + orders[turn + 1..], wanted)
    (orders[turn].scale, lacks[order.node]) = fit(recipe, scale, full[order.node], room, is_bought)
  }

  left = balance(nodes, orders).left
  for edit order in orders {
    if order.scale is none { order.shortfall += aims[order.node] - left[order.node] }
  }

  Growth { orders, lacks }
}

// The largest scale whose inputs there's room for. A job keeps those of its least scale in any
// case.
fn fit(
  recipe: Recipe,
  least: PositiveMg,
  full: PositiveMg,
  room: [Int],
  is_bought: [Bool],
) -> (PositiveMg, List<Lack>) {
  require least <= full

  var scale = full, lacks = List<Lack>()
  for Feed { node, parts, .. } in recipe.feeds {
    usable = max(room[node], steps.input_at(least, parts, recipe.total_parts))
    lacking = steps.input_at(full, parts, recipe.total_parts) - usable
    if is_bought[node] or lacking <= 0 { continue }
    lacks.push(Lack { node, mg: lacking })
    scale = steps.scale_within(scale, usable, parts, recipe.total_parts)
  }

  (scale, lacks)
}

// How much of each material one more job could take, and still leave these orders their inputs, and
// enough for their trials and for what's wanted.
fn room_left(nodes: [Node], others: [Order], wanted: [Int]) -> List<Int> {
  Balance { left, for_trials } = balance(nodes, others)
  List.filled_by(nodes.size, at => left[at] - max(wanted[at], for_trials[at]))
}

// What would be left of each material after some orders, and what their trials need to be left.
pub data Balance { left: List<Int>, for_trials: List<Int> }

pub fn balance(nodes: [Node], orders: [Order]) -> Balance {
  var gathered = nodes.map(node => Int(node.supply))
  var used = List.filled(nodes.size, 0), for_trials = List.filled(nodes.size, 0)
  for order in orders {
    recipe = nodes[order.node].recipe else {
      gathered[order.node] += order.shortfall
      continue
    }

    scale = order.scale else panic("a material with a recipe isn't bought")
    gathered[order.node] += steps.product_at(scale, recipe.estimate)
    planner.add_inputs(edit used, edit for_trials, recipe, scale)
  }

  Balance { left: List.filled_by(nodes.size, at => gathered[at] - used[at]), for_trials }
}
