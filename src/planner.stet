// Works backward from wanted amounts to the jobs and purchases that would reach them.
//
// Materials are known here by their positions in a list, in which each comes after its inputs.
import ./amounts { max_mg, Mg, PositiveMg, Yield }
import ./outcome { demand, for_trials, given, taken, top_up }
import ./steps { Parts }

// `supply` is what's free, plus what open runs should give. A material with no recipe is bought.
// `wanted` and `margin` are those of its goal, if it has one. The board walks all of the nodes
// thousands of times, and in the largest lab most have no recipe, so that is boxed.
pub data Node { supply: Size, recipe: Box<Recipe>? = none, wanted: Mg = 0, margin: Mg = 0 }

pub fn Node.aim(self) -> Int { @wanted + @margin }

pub fn Node.is_held(self) -> Bool { @recipe is some(recipe) and recipe.is_held }

pub fn Node.without_limits(self) -> Node {
  claim outcome.has_no_limits(result)

  Recipe { estimate, feeds, total_parts, .. } = @recipe else return self
  plain_feeds = feeds.map(feed => Feed { node: feed.node, parts: feed.parts })
  Node { ..self, recipe: Box.of(Recipe { estimate, feeds: plain_feeds, total_parts }) }
}

// `max_scale`, `is_held` and each feed's `trial_stock` are limits on what's on course, and a recipe
// starts with none. `max_scale` is the largest job that may count toward that.
pub data Recipe {
  estimate: Yield,
  feeds: List<Feed>,
  total_parts: Int,
  max_scale: Mg = max_mg,
  is_held: Bool = false,
} where total_parts > 0 and (max_scale == 0 or not is_held)

// A held job has no trial to allow for, and none of it counts. It still takes its inputs.
pub fn Recipe.hold(edit self) {
  @max_scale = 0
  @is_held = true
}

// There has to be `trial_stock` of the input once the other jobs have taken theirs, however little
// this job takes, or its step couldn't be tried.
pub data Feed { node: Size, parts: Parts, trial_stock: Mg = 0 }

// A material that there's too little of, and the scale of the job that makes it up, if it has a
// recipe.
pub data Order { node: Size, shortfall: Int, scale: PositiveMg? }

// The scale of each node's job, which is 0 if it has none.
pub fn scales_of(orders: [Order], node_count: Size) -> List<Mg> {
  var scales = List<Mg>.filled(node_count, 0)
  for order in orders {
    if order.scale is some(scale) { scales[order.node] = scale }
  }

  scales
}

pub fn is_in_order(nodes: [Node]) -> Bool {
  claim if result { outcome.is_in_order(nodes) }

  every at, node in nodes {
    if node.recipe is some(recipe) { recipe.feeds.all(feed => feed.node < at) } else { true }
  }
}

// The board's own jobs and purchases, at their least. `plan` is private, so the board can't get
// around this.
pub fn order_for_goals(nodes: [Node]) -> List<Order> {
  proved require outcome.is_in_order(nodes)
  proved require every node in nodes { outcome.has_no_limits(node) }
  claim result == plan(nodes, nodes.map(node => Int(node.wanted)))

  // With no limits the plan never stops early, so only the largest run can leave a material short.
  claim every at, node in nodes {
    given(nodes, result, at) == top_up(node, demand(nodes, result, node.wanted, at))
  }

  // Nothing that's ordered is left over, for a trial or anything else.
  claim every order in result {
    outcome.stock_after(nodes, result, order.node) <= nodes[order.node].wanted
  }

  plan(nodes, nodes.map(node => Int(node.wanted)))
}

// Returns the orders, last step first. `wanted` has an amount for each node. A plan that needs a
// job over its `max_scale` is no use, so this saves time by stopping at that job.
fn plan(nodes: [Node], wanted: [Int]) -> List<Order> {
  require wanted.size == nodes.size
  proved require outcome.is_in_order(nodes)
  spec stopped_at = stopping_point(nodes, result)

  // Each material gets enough for what's wanted and for the jobs that take it, and no more.
  claim every at in stopped_at..nodes.size {
    given(nodes, result, at) == top_up(nodes[at], demand(nodes, result, wanted[at], at))
  }

  claim every order in result { order.node < nodes.size and outcome.is_lean(nodes, order) }
  claim every order in result {
    order.shortfall
      == demand(nodes, result, wanted[order.node], order.node) - nodes[order.node].supply
  }

  claim outcome.is_last_first(result)

  // So nothing ends up short, unless it would take more than the largest run, and nothing that's
  // ordered is left over, unless a trial calls for all of it.
  claim every at in stopped_at..nodes.size {
    outcome.stock_after(nodes, result, at) >= wanted[at]
      or (nodes[at].recipe is some(recipe)
        and given(nodes, result, at) == outcome.product(recipe, max_mg))
  }

  claim every order in result {
    outcome.stock_after(nodes, result, order.node)
      <= max(wanted[order.node], for_trials(nodes, result, order.node))
  }

  var used = List.filled(nodes.size, 0), kept = List.filled(nodes.size, 0), orders = List<Order>()
  for at, node in reverse nodes {
    invariant used.size == nodes.size and kept.size == nodes.size
    invariant every i in 0..nodes.size { used[i] == taken(nodes, orders, i) }
    invariant every i in 0..nodes.size { kept[i] == for_trials(nodes, orders, i) }
    invariant every i in 0..at { given(nodes, orders, i) == 0 }
    invariant every i in at..nodes.size {
      given(nodes, orders, i) == top_up(nodes[i], used[i] + max(wanted[i], kept[i]))
    }

    invariant every order in orders {
      at <= order.node < nodes.size
        and outcome.is_lean(nodes, order)
        and order.shortfall + nodes[order.node].supply
          == used[order.node] + max(wanted[order.node], kept[order.node])
    }

    invariant outcome.is_last_first(orders) and outcome.keep_to_max_scales(nodes, orders)

    shortfall = used[at] + max(wanted[at], kept[at]) - node.supply
    if shortfall <= 0 { continue }
    recipe = node.recipe else {
      orders.push(Order { node: at, shortfall, scale: none })
      continue
    }

    // Low yields compound, so a long route can call for more than any run could hold. The job is
    // then the largest run, which leaves some of the shortfall.
    scale = steps.scale_for(shortfall, recipe.estimate) else max_mg
    add_inputs(edit used, edit kept, recipe, scale)
    orders.push(Order { node: at, shortfall, scale })
    if scale > recipe.max_scale { break }
  }

  orders
}

// The earliest material that a plan got to.
spec fn stopping_point(nodes: [Node], orders: [Order]) -> Int {
  if outcome.keep_to_max_scales(nodes, orders) { 0 } else { orders.last()?.node else 0 }
}

// `kept` is what has to be left for trials once every job is done. A job's own inputs are still
// there when it's tried, and trials don't add up, since each step's share is taken of the same
// stock.
pub fn add_inputs(edit used: List<Int>, edit kept: List<Int>, recipe: Recipe, scale: PositiveMg) {
  proved require kept.all(mg => mg >= 0)
  claim used.size == (old used).size and kept.size == (old kept).size
  claim every at in 0..used.size {
    used[at] == (old used)[at] + outcome.intake(recipe, scale, at)
  }

  claim every at in 0..used.size {
    if every feed in recipe.feeds { feed.node != at } { used[at] == (old used)[at] }
  }

  claim every at in 0..kept.size {
    kept[at] == max((old kept)[at], outcome.for_feeds(recipe.feeds, recipe.total_parts, scale, at))
  }

  for feed in recipe.feeds {
    mg = steps.input_at(scale, feed.parts, recipe.total_parts)
    used[feed.node] += mg
    kept[feed.node] = max(kept[feed.node], feed.trial_stock - mg)
  }
}

// The plan for these amounts, if its jobs alone would reach them, with none over its `max_scale`.
fn jobs_to_reach(nodes: [Node], wanted: [Int]) -> List<Order>? {
  proved require outcome.is_in_order(nodes)
  claim if result is some(jobs) { outcome.makes(nodes, jobs, wanted) }
  claim (result is not none) == outcome.makes(nodes, plan(nodes, wanted), wanted)

  orders = plan(nodes, wanted)

  // A job that gives less than its shortfall leaves a wanted amount or a trial short.
  prove every order in orders {
    makes_up_shortfall(nodes, order) or not outcome.makes(nodes, orders, wanted)
  } by {
    prove given(nodes, orders, order.node) >= order.shortfall
      or outcome.stock_after(nodes, orders, order.node) < wanted[order.node]
      or outcome.stock_after(nodes, orders, order.node) < for_trials(nodes, orders, order.node)
  }

  if orders.all(order => makes_up_shortfall(nodes, order)) { orders } else { none }
}

// The order is a job within its `max_scale`, and gives all that's missing.
fn makes_up_shortfall(nodes: [Node], order: Order) -> Bool {
  nodes[order.node].recipe is some(recipe)
    and order.scale is some(scale)
    and scale <= recipe.max_scale
    and steps.product_at(scale, recipe.estimate) >= order.shortfall
}

// An amount for each node, and the jobs that those take.
pub data Forecast { amounts: List<Int>, jobs: List<Order> }

// As much of each goal as can be reached with nothing bought. `goals` has their nodes, and where
// they compete for a material, the earlier one is served first.
pub fn on_course(nodes: [Node], goals: [Size]) -> Forecast {
  proved require outcome.is_in_order(nodes)
  claim outcome.makes(nodes, result.jobs, result.amounts)
  claim every at, amount in result.amounts {
    amount == 0 or (goals.has(at) and 0 < amount <= nodes[at].wanted)
  }

  var amounts = List.filled(nodes.size, 0), jobs = List<Order>()
  for goal in goals { raise_toward(nodes, edit amounts, edit jobs, goal) }

  Forecast { amounts, jobs }
}

// A binary search. Pushing the stock forward through the steps would be quicker, but wouldn't know
// how to divide a material between two branches of a route that meet again.
fn raise_toward(nodes: [Node], edit amounts: List<Int>, edit jobs: List<Order>, goal: Size) {
  require goal < amounts.size and goal < nodes.size
  proved require outcome.is_in_order(nodes)
  proved require outcome.makes(nodes, jobs, amounts) and (amounts.get(goal) else 0) >= 0
  spec was = old amounts
  claim outcome.makes(nodes, jobs, amounts)
  claim amounts == was.with_item_at(goal, amounts[goal])
  claim 0 <= amounts[goal] <= nodes[goal].wanted

  // It stops short only where the plan for a milligram more would fail.
  claim amounts[goal] == nodes[goal].wanted
    or jobs_to_reach(nodes, was.with_item_at(goal, amounts[goal] + 1)) is none

  wanted = nodes[goal].wanted
  var reached = 0, too_much = wanted + 1

  // Most goals are wholly on course, so the whole is tried first.
  var guess: Int = wanted
  while reached + 1 < too_much {
    invariant if reached + 1 < too_much { reached < guess < too_much }

    // The search keeps one amount that can be made, and one that's past the goal or out of reach.
    invariant outcome.makes(nodes, jobs, was.with_item_at(goal, reached))
      and (too_much > wanted or jobs_to_reach(nodes, was.with_item_at(goal, too_much)) is none)

    amounts[goal] = guess
    if jobs_to_reach(nodes, amounts) is some(found) {
      (reached, jobs) = (guess, found)
    } else {
      too_much = guess
    }

    guess = (reached + too_much) / 2
  }

  amounts[goal] = reached
}
