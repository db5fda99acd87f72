// Enlarges a plan's jobs and purchases, to allow for the goals' margins. Each list of orders here
// has the same materials as the planner's, last step first.
part proofs/margins

import ./amounts { Margin, max_mg, Mg, PositiveMg, whole }
import ./outcome { for_trials, intake, stock_after, taken }
import ./planner { Feed, Node, Order, Recipe }
import ./steps

pub fn margin_mg(wanted: Mg, margin: Margin) -> Mg {
  claim (result - 1) * whole < wanted * margin.units <= result * whole

  (wanted * margin.units).ceil_div(whole)
}

expect margin_mg(801, 40) == 321
expect margin_mg(1, 0.01) == 1
expect margin_mg(max_mg, 100) == max_mg

// The board's jobs and purchases, first step first. `margins_left` has how much of each node's
// margin there would be once all of them were done.
pub data Work { jobs: List<GrownJob>, purchases: List<GrownPurchase>, margins_left: List<Mg> }

pub data GrownJob {
  node: Size,
  shortfall: Int,
  least: Mg,
  scale: PositiveMg,
  full: Mg,
  lacks: List<Lack>,
} where least <= scale <= full

pub data GrownPurchase { node: Size, least: Int, mg: Int }

// How much more of an input a job would need, to reach its full scale.
pub data Lack { node: Size, mg: Int }

pub fn enlarge(nodes: [Node], least_orders: [Order]) -> Work {
  proved require outcome.is_in_order(nodes) and outcome.is_last_first(least_orders)

  full = planner.scales_of(at_full_scale(nodes, least_orders), nodes.size)
  Growth { orders, lacks } = grow(nodes, least_orders, full)

  var jobs = List<GrownJob>(), purchases = List<GrownPurchase>()
  for turn, order in reverse least_orders {
    Order { node, shortfall, .. } = order
    if order.scale is some(least) and orders[turn].scale is some(scale) {
      jobs.push(GrownJob { node, shortfall, least, scale, full: full[node], lacks: lacks[node] })
    } else {
      purchases.push(GrownPurchase { node, least: shortfall, mg: orders[turn].shortfall })
    }
  }

  Work { jobs, purchases, margins_left: margins_after(nodes, orders) }
}

fn margins_after(nodes: [Node], orders: [Order]) -> List<Mg> {
  left = balance(nodes, orders).left
  List.filled_by(nodes.size, at => (left[at] - nodes[at].wanted).clamp(0, nodes[at].margin))
}

// The orders with each job at its full scale.
fn at_full_scale(nodes: [Node], least: [Order]) -> List<Order> {
  proved require outcome.is_in_order(nodes) and outcome.is_last_first(least)
  claim result.size == least.size
  claim every turn, order in result {
    order.node == least[turn].node
      and order.node < nodes.size
      and if nodes[order.node].is_held() or nodes[order.node].recipe is none {
        order == least[turn]
      } else {
        is_just_enough(nodes, order, taken(nodes, result, order.node) + aim_at(nodes, order.node))
      }
  }

  var used = List.filled(nodes.size, 0), full = List<Order>()
  for done, order in least {
    invariant used.size == nodes.size and full.size == done
    invariant every i in 0..nodes.size { used[i] == taken(nodes, full, i) }
    invariant every turn, its in full {
      its.node == least[turn].node
        and its.node < nodes.size
        and if nodes[its.node].is_held() or nodes[its.node].recipe is none {
          its == least[turn]
        } else {
          is_just_enough(nodes, its, used[its.node] + aim_at(nodes, its.node))
        }
    }

    at = order.node
    recipe = nodes[at].recipe else {
      full.push(order)
      continue
    }

    var scale = order.scale else panic("a material with a recipe isn't bought")
    if not recipe.is_held {
      scale =
        steps.scale_for(used[at] + nodes[at].aim() - nodes[at].supply, recipe.estimate) else max_mg
    }

    add_intake(edit used, recipe, scale)
    full.push(Order { ..order, scale })
  }

  full
}

fn add_intake(edit used: List<Int>, recipe: Recipe, scale: Mg) {
  claim used.size == (old used).size
  claim every at in 0..used.size { used[at] == (old used)[at] + intake(recipe, scale, at) }
  claim every at in 0..used.size {
    if every feed in recipe.feeds { feed.node != at } { used[at] == (old used)[at] }
  }

  for feed in recipe.feeds {
    used[feed.node] += steps.input_at(scale, feed.parts, recipe.total_parts)
  }
}

// What's wanted of a material, with its margin.
spec fn aim_at(nodes: [Node], at: Int) -> Int {
  node = nodes.get(at) else return 0
  node.wanted + node.margin
}

// The job brings its material up to what's needed, or is the largest run, and no smaller one would.
spec fn is_just_enough(nodes: [Node], order: Order, needed: Int) -> Bool {
  node = nodes.get(order.node) else return false
  node.recipe is some(recipe)
    and order.scale is some(scale)
    and node.supply + outcome.product(recipe, scale - 1) < needed
    and (node.supply + outcome.product(recipe, scale) == needed or scale == max_mg)
}

// `lacks` has a list for each node.
data Growth { orders: List<Order>, lacks: List<List<Lack>> }

// Grows the jobs toward their full scales, first step first, and then the purchases to match.
fn grow(nodes: [Node], least: [Order], full: [Mg]) -> Growth {
  require least.all(
    order => order.node < nodes.size and (order.scale is none) == (nodes[order.node].recipe is none)
  )
  proved require outcome.is_last_first(least)
  claim are_grown(least, result.orders, full)

  // Growing takes nothing that a goal or a trial needs, and just enough is bought.
  claim every at in 0..nodes.size {
    is_purchase(least, at) or is_unharmed(nodes, least, result.orders, at)
  }

  claim every order in least {
    if order.scale is none {
      stock_after(nodes, result.orders, order.node) == aim_at(nodes, order.node)
    }
  }

  var is_bought = List.filled(nodes.size, false)
  for order in least {
    invariant every at in 0..nodes.size {
      if is_bought[at] { is_purchase(least, at) }
    }

    is_bought[order.node] = order.scale is none
  }

  var orders = copy least, lacks = List.filled(nodes.size, List<Lack>())
  for turn, order in reverse least {
    invariant are_grown(least, orders, full) and every i in 0..turn { orders[i] == least[i] }

    // No turn does any harm, so all of them together do none.
    invariant every at in 0..nodes.size { is_bought[at] or is_unharmed(nodes, least, orders, at) }

    if order.scale is some(scale) and scale != full[order.node] {
      lacks[order.node] = grow_job(nodes, edit orders, turn, full[order.node], is_bought)
    }
  }

  buy_enough(nodes, edit orders)
  Growth { orders, lacks }
}

// These are the same jobs and purchases, with each job between its least and full scales.
spec fn are_grown(least: [Order], orders: [Order], full: [Mg]) -> Bool {
  orders.size == least.size and every turn, order in orders {
    order.node == least[turn].node
      and (order.scale is none) == (least[turn].scale is none)
      and (least[turn].scale else 0) <= (order.scale else 0)
      and (order.scale == least[turn].scale
        or (order.scale else 0) <= (full.get(order.node) else 0))
  }
}

spec fn is_purchase(orders: [Order], at: Int) -> Bool {
  any order in orders { order.node == at and order.scale is none }
}

// As much of what's wanted of a material is left as before, and so is any stock for its trials.
spec fn is_unharmed(nodes: [Node], before: [Order], after: [Order], at: Int) -> Bool {
  wanted = nodes.get(at)?.wanted else 0
  stock_after(nodes, after, at) >= min(stock_after(nodes, before, at), wanted)
    and if stock_after(nodes, before, at) >= for_trials(nodes, before, at) {
      stock_after(nodes, after, at) >= for_trials(nodes, after, at)
    }
}

fn grow_job(
  nodes: [Node],
  edit orders: List<Order>,
  turn: Size,
  full: PositiveMg,
  is_bought: [Bool],
) -> List<Lack> {
  require turn < orders.size and is_bought.size == nodes.size
  spec was = old orders
  claim orders.size == was.size and every i in 0..was.size { i == turn or orders[i] == was[i] }
  claim orders[turn].node == was[turn].node
  claim was[turn].scale is some(before)
    and orders[turn].scale is some(after)
    and before <= after <= full
  claim every at in 0..nodes.size { is_bought[at] or is_unharmed(nodes, was, orders, at) }

  job = orders[turn]
  least = job.scale else panic("a job has a scale")
  recipe = nodes[job.node].recipe else panic("a job has a recipe")
  if not are_distinct(recipe.feeds) { panic("a step lists each input once") }

  others = orders[..turn] + orders[turn + 1..]
  room = room_left(nodes, others)
  (scale, lacks) = fit(recipe, least, full, room, is_bought)
  orders[turn].scale = scale

  prove every i in 0..recipe.feeds.size, j in 0..i { recipe.feeds[i].node != recipe.feeds[j].node }
  prove orders[..turn] + orders[turn + 1..] == others
  prove every at in 0..nodes.size { is_bought[at] or is_unharmed(nodes, was, orders, at) } by {
    split_off(nodes, was, turn, at)
    split_off(nodes, orders, turn, at)
    take_more(recipe, least, scale, room, is_bought, at)
    prove outcome.product(recipe, least) <= outcome.product(recipe, scale)
  }

  lacks
}

fn are_distinct(feeds: [Feed]) -> Bool {
  every i in 0..feeds.size, j in 0..i { feeds[i].node != feeds[j].node }
}

// The largest scale whose inputs there's room for. A job keeps those of its least scale in any
// case.
fn fit(
  recipe: Recipe,
  least: PositiveMg,
  full: PositiveMg,
  room: [Int],
  is_bought: [Bool],
) -> (PositiveMg, List<Lack>) {
  require least <= full
  claim least <= result.0 <= full
  claim every feed in recipe.feeds { fits(recipe, feed, least, result.0, room, is_bought) }
  claim result.0 == full
    or any feed in recipe.feeds { not fits(recipe, feed, least, result.0 + 1, room, is_bought) }
  claim result.1.is_empty() == (result.0 == full)

  var scale = full, lacks = List<Lack>()
  for done, feed in recipe.feeds {
    invariant least <= scale <= full and lacks.is_empty() == (scale == full)
    invariant every its in recipe.feeds[..done] { fits(recipe, its, least, scale, room, is_bought) }

    // If the scale has been cut, one more milligram would be too much for some input.
    invariant scale == full
      or any its in recipe.feeds { not fits(recipe, its, least, scale + 1, room, is_bought) }

    Feed { node, parts, .. } = feed
    usable = max(room[node], steps.input_at(least, parts, recipe.total_parts))
    lacking = steps.input_at(full, parts, recipe.total_parts) - usable
    if is_bought[node] or lacking <= 0 { continue }
    lacks.push(Lack { node, mg: lacking })
    spec before = scale
    scale = steps.scale_within(scale, usable, parts, recipe.total_parts)
    prove every its in recipe.feeds[..done] {
      fits(recipe, its, least, scale, room, is_bought)
    } by {
      less_takes_less(scale, before, its.parts, recipe.total_parts)
    }

    prove fits(recipe, feed, least, scale, room, is_bought)
  }

  (scale, lacks)
}

// At this scale, a job takes no more of an input than it did at its least, or there's room for it.
spec fn fits(
  recipe: Recipe,
  feed: Feed,
  least: Int,
  scale: Int,
  room: [Int],
  is_bought: [Bool],
) -> Bool {
  (is_bought.get(feed.node) else false)
    or (scale * feed.parts).ceil_div(recipe.total_parts)
      <= max((least * feed.parts).ceil_div(recipe.total_parts), room.get(feed.node) else 0)
}

// Sets each purchase to what leaves just the amount that's aimed for.
fn buy_enough(nodes: [Node], edit orders: List<Order>) {
  proved require outcome.is_last_first(orders)
  proved require every order in orders {
    order.node < nodes.size and (order.scale is none) == (nodes[order.node].recipe is none)
  }

  spec was = old orders
  claim orders.size == was.size and every turn, order in orders {
    order.node == was[turn].node and order.scale == was[turn].scale
  }

  claim every order in was {
    if order.scale is none {
      stock_after(nodes, orders, order.node) == aim_at(nodes, order.node)
    }
  }

  claim every at in 0..nodes.size {
    is_purchase(was, at)
      or (stock_after(nodes, orders, at) == stock_after(nodes, was, at)
        and for_trials(nodes, orders, at) == for_trials(nodes, was, at))
  }

  left = balance(nodes, orders).left
  for turn in 0..orders.size {
    invariant every i in 0..was.size {
      if was[i].scale is none {
        stock_after(nodes, orders, was[i].node)
          == if i < turn { aim_at(nodes, was[i].node) } else { left[was[i].node] }
      }
    }

    Order { node, scale, .. } = orders[turn]
    if scale is none { orders[turn].shortfall += nodes[node].aim() - left[node] }
  }

  prove every at in 0..nodes.size {
    for_trials(nodes, orders, at) == for_trials(nodes, was, at)
  } by {
    same_trials(nodes, was, orders, at)
  }
}

// How much of each material one more job could take, and still leave these orders their inputs, and
// enough for their trials and for what's wanted.
pub fn room_left(nodes: [Node], others: [Order]) -> List<Int> {
  claim result.size == nodes.size
  claim every at in 0..nodes.size {
    result[at]
      == outcome.gathered(nodes, others, at) - outcome.demand(nodes, others, nodes[at].wanted, at)
  }

  Balance { left, kept } = balance(nodes, others)
  List.filled_by(nodes.size, at => left[at] - max(nodes[at].wanted, kept[at]))
}

// What would be left of each material after some orders, and how much has to be `kept` for their
// trials.
data Balance { left: List<Int>, kept: List<Int> }

fn balance(nodes: [Node], orders: [Order]) -> Balance {
  claim result.left.size == nodes.size and result.kept.size == nodes.size
  claim every at in 0..nodes.size { result.left[at] == stock_after(nodes, orders, at) }
  claim every at in 0..nodes.size { result.kept[at] == for_trials(nodes, orders, at) }

  var gathered = nodes.map(node => Int(node.supply))
  var used = List.filled(nodes.size, 0), kept = List.filled(nodes.size, 0)
  for done, order in orders {
    invariant every i in 0..nodes.size { gathered[i] == outcome.gathered(nodes, orders[..done], i) }
    invariant every i in 0..nodes.size { used[i] == taken(nodes, orders[..done], i) }
    invariant every i in 0..nodes.size { kept[i] == for_trials(nodes, orders[..done], i) }

    recipe = nodes[order.node].recipe else {
      gathered[order.node] += order.shortfall
      continue
    }

    scale = order.scale else panic("a material with a recipe isn't bought")
    gathered[order.node] += steps.product_at(scale, recipe.estimate)
    planner.add_inputs(edit used, edit kept, recipe, scale)
  }

  Balance { left: List.filled_by(nodes.size, at => gathered[at] - used[at]), kept }
}
