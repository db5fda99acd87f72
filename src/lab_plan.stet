// What the lab's wanted amounts need at their least, and how much of them is on course. This reads
// the lab into the planner's terms, and decides which jobs are held or need a trial.
import ./amounts { Mg }
import ./margins
import ./outcome
import ./planner { Feed, Forecast, Node, Order, Recipe }
import ./route_book
import ./state { State }
import ./steps

// A material is known by its node's position. The nodes have the limits that `least` puts on them.
pub type Plan {
  names: Frozen<List<Text>>,
  pub readonly nodes: List<Node>,
  pub readonly goals: List<Size>,   // oldest first
  pub readonly least: List<Order>,  // last step first
  amounts_on_course: List<Int>,
  covered_scales: List<Mg>,
}
  claim outcome.is_in_order(@nodes) and outcome.is_last_first(@least)

pub fn Plan.name(self, at: Size) -> Str { @names[at] }
pub fn Plan.on_course(self, at: Size) -> Int { @amounts_on_course[at] }
pub fn Plan.covered_scale(self, at: Size) -> Mg { @covered_scales[at] }

pub fn for_goals(state: State) -> Plan {
  oldest_first = state.goals.all().to_list().sorted_by(((_, goal)) => goal.id)
  products = oldest_first.map(((product, _)) => product)
  names = route_book.materials_for(state, products) else panic("no saved route is circular")
  var positions = Map<Text, Size>()
  for at, name in names { positions[name] = at }

  nodes = names.map(name => node_for(state, name, positions))
  if not planner.is_in_order(nodes) { panic("each material is listed after its inputs") }

  work_out(state, Frozen.of(names), nodes, products.map(product => positions[product]))
}

// The plan as it would be once the job at `at` was claimed at this scale. That has to be at least
// its least, so that the step is left with no job to need a trial.
pub fn Plan.after_claim(self, state: State, at: Size, scale: Mg) -> Plan {
  recipe = @nodes[at].recipe else panic("a job has a recipe")

  // The claim changes which jobs there are, and so their limits have to be worked out again.
  var nodes = @nodes.map(node => node.without_limits())
  nodes[at].supply += steps.product_at(scale, recipe.estimate)
  for feed in recipe.feeds {
    nodes[feed.node].supply -= steps.input_at(scale, feed.parts, recipe.total_parts)
  }

  work_out(state, @names, nodes, @goals)
}

fn work_out(
  state: State,
  take names: Frozen<List<Text>>,
  take nodes: List<Node>,
  take goals: List<Size>,
) -> Plan {
  proved require outcome.is_in_order(nodes)
  proved require every node in nodes { outcome.has_no_limits(node) }

  least = planner.order_for_goals(nodes)
  set_limits(state, names, edit nodes, least)
  Forecast { amounts, jobs } = planner.on_course(nodes, goals)
  covered_scales = planner.scales_of(jobs, nodes.size)
  Plan { names, nodes, goals, least, amounts_on_course: amounts, covered_scales }
}

fn node_for(state: State, name: Str, positions: Map<Text, Size>) -> Node {
  claim outcome.has_no_limits(result)

  var node = Node { supply: state.material(name).free() + in_progress(state, name) }
  if state.goals.get(name) is some(goal) {
    node.wanted = goal.wanted
    node.margin = margins.margin_mg(goal.wanted, goal.margin)
  }

  if state.steps.get(name) is some(step) {
    node.recipe = Box.of(Recipe {
      estimate: step.estimated_yield(),
      feeds: step.inputs.map((input, parts) => Feed { node: positions[input], parts }),
      total_parts: step.total_parts(),
    })
  }

  node
}

// What the open runs that make this material should give.
pub fn in_progress(state: State, name: Str) -> Int {
  step = state.steps.get(name) else return 0
  estimate = step.estimated_yield()
  state.runs
    .all_with_key(it => it.open, name)
    .values()
    .sum(run => steps.product_at(run.scale, estimate))
}

// Keeps what's on course within the least jobs, and has it allow for their trials.
fn set_limits(state: State, names: [Text], edit nodes: List<Node>, least: [Order]) {
  proved require outcome.is_in_order(nodes)
  claim outcome.is_in_order(nodes)

  var planned = nodes.map(node => Int(node.supply))
  for order in least { planned[order.node] += order.shortfall }

  for at, scale in planner.scales_of(least, nodes.size) {
    var recipe = nodes[at].recipe.take() else continue
    recipe.max_scale = scale
    if scale > 0 { allow_for_trial(state, names, planned, at, edit recipe) }
    nodes[at].recipe = recipe
  }
}

// Gives each feed the stock that the step's trial calls for, if it needs one. The job is held
// instead if there would be less than that, even once all that's `planned` had come in.
fn allow_for_trial(state: State, names: [Text], planned: [Int], at: Size, edit recipe: Recipe) {
  claim recipe.feeds.size == (old recipe).feeds.size
  claim every i, feed in recipe.feeds { feed.node == (old recipe).feeds[i].node }

  // A trial that's under way is taken to succeed.
  step = state.steps.get(names[at]) else panic("only a step has a job")
  if step.has_succeeded() or state.runs.count_by(it => it.open, names[at]) > 0 { return }

  var feeds = copy recipe.feeds
  for edit feed in feeds {
    input = names[feed.node]
    needed = state.material(input).stock_for_trial(state.drawn_by(step.id, input))
    if needed is some(mg) and mg <= planned[feed.node] {
      feed.trial_stock = mg
    } else {
      return recipe.hold()
    }
  }

  recipe.feeds = feeds
}
