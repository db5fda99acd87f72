// What a plan's orders would do to the stock, at the estimated yields. The planner's claims are
// stated in these terms, which call none of its arithmetic.
import ./amounts { max_mg, whole }
import ./planner { Feed, Node, Order, Recipe }

pub spec fn product(recipe: Recipe, scale: Int) -> Int { scale * recipe.estimate.units / whole }

// What a run at this scale takes of the material at `at`.
pub spec fn intake(recipe: Recipe, scale: Int, at: Int) -> Int {
  recipe.feeds.sum(feed => if feed.node == at {
    (scale * feed.parts).ceil_div(recipe.total_parts)
  } else {
    0
  })
}

pub spec fn recipe_of(nodes: [Node], order: Order) -> Recipe? { nodes.get(order.node)?.recipe }

pub spec fn takes(nodes: [Node], order: Order, at: Int) -> Int {
  recipe = recipe_of(nodes, order) else return 0
  intake(recipe, order.scale else 0, at)
}

// An order for a material with no recipe is a purchase.
pub spec fn gives(nodes: [Node], order: Order, at: Int) -> Int {
  if order.node != at { return 0 }
  recipe = recipe_of(nodes, order) else return order.shortfall
  product(recipe, order.scale else 0)
}

pub spec fn taken(nodes: [Node], orders: [Order], at: Int) -> Int {
  orders.sum(order => takes(nodes, order, at))
}

pub spec fn given(nodes: [Node], orders: [Order], at: Int) -> Int {
  orders.sum(order => gives(nodes, order, at))
}

// How much of a material has to be left after all of these orders, for each one's trial to be
// allowed even if it comes last.
pub spec fn for_trials(nodes: [Node], orders: [Order], at: Int) -> Int {
  claim every order in orders { for_order(nodes, order, at) <= result }
  claim result == 0 or any order in orders { for_order(nodes, order, at) == result }

  last = orders.last() else return 0
  max(for_trials(nodes, orders[..orders.size - 1], at), for_order(nodes, last, at))
}

pub spec fn for_order(nodes: [Node], order: Order, at: Int) -> Int {
  recipe = recipe_of(nodes, order) else return 0
  for_feeds(recipe.feeds, recipe.total_parts, order.scale else 0, at)
}

pub spec fn for_feeds(feeds: [Feed], total_parts: Int, scale: Int, at: Int) -> Int {
  require total_parts > 0
  claim result >= 0
  claim every feed in feeds { for_feed(feed, total_parts, scale, at) <= result }
  claim result == 0 or any feed in feeds { for_feed(feed, total_parts, scale, at) == result }

  last = feeds.last() else return 0
  earlier = for_feeds(feeds[..feeds.size - 1], total_parts, scale, at)
  max(earlier, for_feed(last, total_parts, scale, at))
}

// The trial's stock, less the part of it that the job itself goes on to take.
pub spec fn for_feed(feed: Feed, total_parts: Int, scale: Int, at: Int) -> Int {
  require total_parts > 0

  if feed.node == at {
    feed.trial_stock - (scale * feed.parts).ceil_div(total_parts)
  } else {
    0
  }
}

pub spec fn has_no_limits(node: Node) -> Bool {
  recipe = node.recipe else return true
  recipe.max_scale == max_mg and every feed in recipe.feeds { feed.trial_stock == 0 }
}

pub spec fn keep_to_max_scales(nodes: [Node], orders: [Order]) -> Bool {
  every order in orders {
    if recipe_of(nodes, order) is some(recipe) { (order.scale else 0) <= recipe.max_scale }
  }
}

// How much of a material there has to be, for what's wanted of it and for these orders.
pub spec fn demand(nodes: [Node], orders: [Order], wanted: Int, at: Int) -> Int {
  taken(nodes, orders, at) + max(wanted, for_trials(nodes, orders, at))
}

// What orders should add to a material, if this much is needed: just what's missing, or as much of
// that as the largest run gives.
pub spec fn top_up(node: Node, needed: Int) -> Int {
  missing = max(needed - node.supply, 0)
  if node.recipe is some(recipe) { min(missing, product(recipe, max_mg)) } else { missing }
}

// It's a purchase only if nothing makes the material, and a smaller job would give less.
pub spec fn is_lean(nodes: [Node], order: Order) -> Bool {
  recipe = recipe_of(nodes, order) else return order.scale is none and order.shortfall > 0
  order.scale is some(scale) and product(recipe, scale - 1) < product(recipe, scale)
}

// Each material comes after its inputs.
pub spec fn is_in_order(nodes: [Node]) -> Bool {
  every at, node in nodes {
    if node.recipe is some(recipe) {
      every feed in recipe.feeds { feed.node < at }
    }
  }
}

// The stock before any job takes from it.
pub spec fn gathered(nodes: [Node], orders: [Order], at: Int) -> Int {
  (nodes.get(at)?.supply else 0) + given(nodes, orders, at)
}

pub spec fn stock_after(nodes: [Node], orders: [Order], at: Int) -> Int {
  gathered(nodes, orders, at) - taken(nodes, orders, at)
}

pub spec fn is_last_first(orders: [Order]) -> Bool {
  every i in 0..orders.size, j in 0..i { orders[i].node < orders[j].node }
}

// These orders buy nothing, keep within their largest scales, and leave enough in stock for their
// trials and for these amounts.
pub spec fn makes(nodes: [Node], orders: [Order], amounts: [Int]) -> Bool {
  amounts.size == nodes.size
    and is_last_first(orders)
    and orders.all(order => {
      recipe_of(nodes, order) is some(recipe) and (order.scale else 0) <= recipe.max_scale
    })
    and every at in 0..nodes.size {
      stock_after(nodes, orders, at) >= for_trials(nodes, orders, at)
    }
    and every at in 0..nodes.size { stock_after(nodes, orders, at) >= amounts[at] }
}

// A job still has the stock for its trial when every other job has taken its inputs first.
pub proof fn no_trial_is_stranded(
  nodes: [Node],
  orders: [Order],
  amounts: [Int],
  turn: Int,
  feed: Feed,
) {
  require makes(nodes, orders, amounts), 0 <= turn < orders.size, feed.node < nodes.size
  require recipe_of(nodes, orders[turn]) is some(recipe) and recipe.feeds.has(feed)

  spec others = orders[..turn] + orders[turn + 1..]
  claim gathered(nodes, orders, feed.node) - taken(nodes, others, feed.node) >= feed.trial_stock
}

// If the orders are carried out from the end of the list and leave no material overdrawn, then no
// job lacks an input when its turn comes.
pub proof fn no_job_goes_short(nodes: [Node], orders: [Order], turn: Int, at: Int) {
  require is_in_order(nodes), is_last_first(orders), 0 <= turn < orders.size, 0 <= at < nodes.size
  require stock_after(nodes, orders, at) >= 0
  claim takes(nodes, orders[turn], at) == 0
    or takes(nodes, orders[turn], at) <= stock_after(nodes, orders[turn + 1..], at)

  // An input comes before the job's product, so its own order has been carried out already.
  if takes(nodes, orders[turn], at) != 0 { prove at < orders[turn].node }
}
