// The job board. It's worked out afresh from the stock, the open runs and the estimates each time
// that it's read, so jobs grow, shrink and vanish with no stored plan to fall behind.
import json { Json }
import ./amounts { Margin, Mg, PositiveMg, Yield }
import ./bench
import ./margins
import ./offers { Risk }
import ./outcome
import ./planner { Feed, Node, Order, Recipe }
import ./route_book
import ./state { State }
import ./steps { Step }

// Goals are in the order that they were set, and each job comes after those that feed it.
pub data Board is Json { goals: List<Progress>, jobs: List<Job>, to_buy: List<Purchase> }

pub data Progress {
  product: Text,
  wanted_mg: Mg,
  margin_percent: Margin,
  in_stock_mg: Mg,
  in_progress_mg: Int,    // what the open runs of the last step should give
  on_course_mg: Int,      // how much of the goal should be reached with nothing bought
  planned_margin_mg: Mg,  // how much of the margin would be left once all of the work was done
}

// The work on one step that nobody has claimed yet.
pub data Job {
  makes: Text,
  shortfall_mg: Int,
  estimated_yield_percent: Yield,
  least_scale_mg: Mg,  // what the wanted amounts need
  scale_mg: Mg,
  full_scale_mg: Mg,  // what they and their margins call for
  inputs_mg: Map<Text, Mg>,
  margin_lacks_mg: Map<Text, Int>,  // how much more of each input the full scale would take
  claimable_mg: Mg,                 // how much of the scale is on offer now
  covered_mg: Mg,                   // how much of the scale goes toward what's on course
  status: Readiness,
}

// A job waits for its inputs, and is held if its trial share of all that's coming is too small.
pub type Readiness = ready | waiting | held

pub data Purchase { material: Text, least_mg: Int, mg: Int } where least_mg <= mg

pub fn draw_up(state: State) -> Board {
  goals = state.goals.all().to_list().sorted_by(((_, goal)) => goal.id)
  names = route_book.materials_for(state, goals.map(((product, _)) => product))
    else panic("no saved route is circular")
  var positions = Map<Text, Size>()
  for at, name in names { positions[name] = at }

  nodes = names.map(name => node_for(state, name, positions))
  if not planner.is_in_order(nodes) { panic("each material is listed after its inputs") }

  targets = goals.map(((product, _)) => positions[product])
  orders = planner.order_for_goals(nodes)
  limited = with_limits(state, names, nodes, orders)
  forecast = planner.on_course(limited, targets)
  covered = scales_of(forecast.jobs, names.size)

  is_held = limited.map(node => node.recipe is none)
  full = scales_of(margins.at_full_scale(nodes, orders, is_held), names.size)

  // A held job has no trial to allow for, but it still takes its inputs.
  with_trials = List.filled_by(names.size, at => if is_held[at] { nodes[at] } else { limited[at] })
  growth = margins.grow(with_trials, orders, full)

  var jobs = List<Job>(), to_buy = List<Purchase>()
  for turn, order in reverse orders {
    (at, name, grown) = (order.node, names[order.node], growth.orders[turn])
    if order.scale is some(least) and grown.scale is some(scale) {
      scales = Scales { covered: covered[at], least, grown: scale, full: full[at] }
      lacks = Map.of(growth.lacks[at], lack => (names[lack.node], lack.mg))
      jobs.push(job_for(state, name, order.shortfall, scales, lacks, is_held[at]))
    } else {
      to_buy.push(Purchase { material: name, least_mg: order.shortfall, mg: grown.shortfall })
    }
  }

  risks = offers.risks(with_trials, orders, is_held)
  limit_offers(state, Needs { names, positions, nodes, targets }, risks, edit jobs)

  left = margins.balance(nodes, growth.orders).left
  progress = goals.map(((product, goal)) => {
    at = positions[product]
    Progress {
      product,
      wanted_mg: goal.wanted,
      margin_percent: goal.margin,
      in_stock_mg: state.material(product).free(),
      in_progress_mg: in_progress(state, product),
      on_course_mg: forecast.amounts[at],
      planned_margin_mg: (left[at] - goal.wanted).clamp(0, nodes[at].margin),
    }
  })

  Board { goals: progress, jobs, to_buy }
}

// What the board is worked out from.
data Needs { names: [Text], positions: read Map<Text, Size>, nodes: [Node], targets: [Size] }

// Stops each job's offer at its least scale, unless its margin is known to cost no goal anything.
fn limit_offers(state: State, needs: Needs, risks: [Risk], edit jobs: List<Job>) {
  proved require outcome.is_in_order(needs.nodes)
  proved require every node in needs.nodes { outcome.calls_for_no_trial(node) }

  var tries_left = offers.max_tries(needs.nodes, needs.targets.size)
  for edit job in jobs {
    at = needs.positions[job.makes]
    if job.claimable_mg <= job.least_scale_mg or risks[at] is :safe { continue }
    if risks[at] is :in_doubt and tries_left > 0 {
      tries_left -= 1
      with_least = on_course_after(state, needs, at, job.least_scale_mg)
      with_margin = on_course_after(state, needs, at, job.claimable_mg)
      if needs.targets.all(goal => with_margin[goal] >= with_least[goal]) { continue }
    }

    job.claimable_mg = job.least_scale_mg
  }
}

// How much of each material would be on course, once the job at `at` was claimed at this scale.
// That has to be at least its least, so that the step is left with no job to need a trial.
fn on_course_after(state: State, needs: Needs, at: Size, scale: Mg) -> List<Int> {
  proved require outcome.is_in_order(needs.nodes)
  proved require every node in needs.nodes { outcome.calls_for_no_trial(node) }

  recipe = needs.nodes[at].recipe else panic("a job has a recipe")
  var nodes = copy needs.nodes
  nodes[at].supply += steps.product_at(scale, recipe.estimate)
  for feed in recipe.feeds {
    nodes[feed.node].supply -= steps.input_at(scale, feed.parts, recipe.total_parts)
  }

  orders = planner.order_for_goals(nodes)
  planner.on_course(with_limits(state, needs.names, nodes, orders), needs.targets).amounts
}

// The nodes, with the limits on what's on course: the least scale of each job, and the stock
// that each step's trial calls for. A step is held, and so loses its recipe, if there would be less
// than that even once all of the orders had come in.
fn with_limits(state: State, names: [Text], take nodes: List<Node>, orders: [Order]) -> List<Node> {
  proved require outcome.is_in_order(nodes)
  claim outcome.is_in_order(result)

  var planned = nodes.map(node => Int(node.supply))
  for order in orders { planned[order.node] += order.shortfall }

  scales = scales_of(orders, nodes.size)
  for at, name in names {
    step = state.steps.get(name) else continue
    var recipe = nodes[at].recipe.take() else panic("a step has a recipe")
    recipe.max_scale = scales[at]

    // A trial that's under way is taken to succeed.
    is_tried = step.has_succeeded() or state.runs.count_by(it => it.open, name) > 0
    nodes[at].recipe = if is_tried {
      recipe
    } else {
      with_trial(state, step, recipe, names, planned)
    }
  }

  nodes
}

// Returns none if the step is held.
fn with_trial(
  state: State,
  step: Step,
  take recipe: Recipe,
  names: [Text],
  planned: [Int],
) -> Recipe? {
  claim if result is some(limited) {
    limited.feeds.size == (old recipe).feeds.size
      and every at, feed in limited.feeds { feed.node == (old recipe).feeds[at].node }
  }

  for edit feed in recipe.feeds {
    input = names[feed.node]
    feed.trial_stock = try state.material(input).stock_for_trial(state.drawn_by(step.id, input))
    if feed.trial_stock > planned[feed.node] { return none }
  }

  recipe
}

// The scale of each node's job, which is 0 if it has none.
fn scales_of(orders: [Order], node_count: Size) -> List<Mg> {
  var scales = List<Mg>.filled(node_count, 0)
  for order in orders {
    if order.scale is some(scale) { scales[order.node] = scale }
  }

  scales
}

fn node_for(state: State, name: Str, positions: Map<Text, Size>) -> Node {
  claim outcome.calls_for_no_trial(result)

  var node = Node { supply: state.material(name).free() + in_progress(state, name) }
  if state.goals.get(name) is some(goal) {
    node.wanted = goal.wanted
    node.margin = margins.margin_mg(goal.wanted, goal.margin)
  }

  if state.steps.get(name) is some(step) {
    node.recipe = Recipe {
      estimate: step.estimated_yield(),
      feeds: step.inputs.map((input, parts) => Feed { node: positions[input], parts }),
      total_parts: step.total_parts(),
    }
  }

  node
}

// What the open runs that make this material should give.
fn in_progress(state: State, name: Str) -> Int {
  step = state.steps.get(name) else return 0
  estimate = step.estimated_yield()
  state.runs
    .all_with_key(it => it.open, name)
    .values()
    .sum(run => steps.product_at(run.scale, estimate))
}

data Scales { covered: Mg, least: Mg, grown: PositiveMg, full: Mg }
  where covered <= least <= grown <= full

fn job_for(
  state: State,
  makes: Str,
  shortfall: Int,
  scales: Scales,
  take lacks: Map<Text, Int>,
  is_held: Bool,
) -> Job {
  // This finds all that could be claimed of the job now, and nothing that would be refused.
  claim result.claimable_mg <= result.scale_mg
  claim if result.claimable_mg > 0 { bench.can_claim(state, makes, result.claimable_mg) }
  claim if result.claimable_mg < result.scale_mg {
    not bench.can_claim(state, makes, result.claimable_mg + 1)
  }

  step = state.steps.get(makes) else panic("only a step has a job")
  (scale, total_parts) = (scales.grown, step.total_parts())
  var inputs_mg = Map<Text, Mg>(), claimable: Mg = scale
  for input, parts in step.inputs {
    invariant claimable <= scale
    invariant every done, its_parts in step.inputs {
      _rest.has(done) or claimable * its_parts <= state.usable_by(step, done) * total_parts
    }

    invariant claimable == scale or any short, its_parts in step.inputs {
      not bench.can_draw(state, step, short, ((claimable + 1) * its_parts).ceil_div(total_parts))
    }

    inputs_mg[input] = steps.input_at(scale, parts, total_parts)
    claimable = steps.scale_within(claimable, state.usable_by(step, input), parts, total_parts)
  }

  Job {
    makes,
    shortfall_mg: shortfall,
    estimated_yield_percent: step.estimated_yield(),
    least_scale_mg: scales.least,
    scale_mg: scale,
    full_scale_mg: scales.full,
    inputs_mg,
    margin_lacks_mg: lacks,
    claimable_mg: claimable,
    covered_mg: scales.covered,
    status: if claimable > 0 { :ready } else if is_held { :held } else { :waiting },
  }
}
