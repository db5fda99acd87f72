// The job board. It's worked out afresh from the stock, the open runs and the estimates each time
// that it's read, so jobs grow, shrink and vanish with no stored plan to fall behind.
import json { Json }
import ./amounts { Margin, Mg, PositiveMg, Yield }
import ./bench
import ./lab_plan { Plan }
import ./margins
import ./offers { Risk }
import ./state { State }
import ./steps

// Goals are in the order that they were set, and each job comes after those that feed it.
pub data Board is Json { goals: List<Progress>, jobs: List<Job>, to_buy: List<Purchase> }

pub data Progress {
  product: Text,
  wanted_mg: Mg,
  margin_percent: Margin,
  in_stock_mg: Mg,
  in_progress_mg: Int,    // what the open runs of the last step should give
  on_course_mg: Int,      // how much of the goal should be reached with nothing bought
  planned_margin_mg: Mg,  // how much of the margin would be left once all of the work was done
}

// The work on one step that nobody has claimed yet.
pub data Job {
  makes: Text,
  shortfall_mg: Int,
  estimated_yield_percent: Yield,
  least_scale_mg: Mg,  // what the wanted amounts need
  scale_mg: Mg,
  full_scale_mg: Mg,  // what they and their margins call for
  inputs_mg: Map<Text, Mg>,
  margin_lacks_mg: Map<Text, Int>,  // how much more of each input the full scale would take
  claimable_mg: Mg,                 // how much of the scale is on offer now
  covered_mg: Mg,                   // how much of the scale goes toward what's on course
  status: Readiness,
}

// A job waits for its inputs, and is held if its trial share of all that's coming is too small.
pub type Readiness = ready | waiting | held

pub data Purchase { material: Text, least_mg: Int, mg: Int } where least_mg <= mg

pub fn draw_up(state: State) -> Board {
  plan = lab_plan.for_goals(state)
  nodes = plan.nodes
  full = lab_plan.scales_of(margins.at_full_scale(nodes, plan.least), nodes.size)
  growth = margins.grow(nodes, plan.least, full)

  var jobs = List<Job>(), to_buy = List<Purchase>()
  risks = offers.risks(nodes, plan.least)
  var tries_left = offers.max_tries(nodes, plan.goals.size)
  for turn, order in reverse plan.least {
    (at, name, grown) = (order.node, plan.name(order.node), growth.orders[turn])
    if order.scale is some(least) and grown.scale is some(scale) {
      scales = Scales { covered: plan.covered_scale(at), least, grown: scale, full: full[at] }
      lacks = Map.of(growth.lacks[at], lack => (Text(plan.name(lack.node)), lack.mg))
      var job = job_for(state, name, order.shortfall, scales, lacks, nodes[at].is_held())
      limit_offer(state, plan, at, risks[at], edit tries_left, edit job)
      jobs.push(job)
    } else {
      to_buy.push(Purchase { material: name, least_mg: order.shortfall, mg: grown.shortfall })
    }
  }

  left = margins.balance(nodes, growth.orders).left
  Board { goals: plan.goals.map(at => progress_of(state, plan, at, left[at])), jobs, to_buy }
}

// `left` is how much of the product there would be once all of the work was done.
fn progress_of(state: State, plan: Plan, at: Size, left: Int) -> Progress {
  product = plan.name(at)
  goal = state.goals.get(product) else panic("the plan has the lab's goals")
  Progress {
    product,
    wanted_mg: goal.wanted,
    margin_percent: goal.margin,
    in_stock_mg: state.material(product).free(),
    in_progress_mg: lab_plan.in_progress(state, product),
    on_course_mg: plan.on_course(at),
    planned_margin_mg: (left - goal.wanted).clamp(0, plan.nodes[at].margin),
  }
}

// Stops a job's offer at its least scale, unless its margin is known to cost no goal anything.
fn limit_offer(
  state: State,
  plan: Plan,
  at: Size,
  risk: Risk,
  edit tries_left: Int,
  edit job: Job,
) {
  if job.claimable_mg <= job.least_scale_mg or risk is :safe { return }
  if risk is :in_doubt and tries_left > 0 {
    tries_left -= 1
    with_least = plan.after_claim(state, at, job.least_scale_mg)
    with_margin = plan.after_claim(state, at, job.claimable_mg)
    if plan.goals.all(goal => with_margin.on_course(goal) >= with_least.on_course(goal)) { return }
  }

  job.claimable_mg = job.least_scale_mg
}

data Scales { covered: Mg, least: Mg, grown: PositiveMg, full: Mg }
  where covered <= least <= grown <= full

fn job_for(
  state: State,
  makes: Str,
  shortfall: Int,
  scales: Scales,
  take lacks: Map<Text, Int>,
  is_held: Bool,
) -> Job {
  // This finds all that could be claimed of the job now, and nothing that would be refused.
  claim result.claimable_mg <= result.scale_mg
  claim if result.claimable_mg > 0 { bench.can_claim(state, makes, result.claimable_mg) }
  claim if result.claimable_mg < result.scale_mg {
    not bench.can_claim(state, makes, result.claimable_mg + 1)
  }

  step = state.steps.get(makes) else panic("only a step has a job")
  (scale, total_parts) = (scales.grown, step.total_parts())
  var inputs_mg = Map<Text, Mg>(), claimable: Mg = scale
  for input, parts in step.inputs {
    invariant claimable <= scale
    invariant every done, its_parts in step.inputs {
      _rest.has(done) or claimable * its_parts <= state.usable_by(step, done) * total_parts
    }

    invariant claimable == scale or any short, its_parts in step.inputs {
      not bench.can_draw(state, step, short, ((claimable + 1) * its_parts).ceil_div(total_parts))
    }

    inputs_mg[input] = steps.input_at(scale, parts, total_parts)
    claimable = steps.scale_within(claimable, state.usable_by(step, input), parts, total_parts)
  }

  Job {
    makes,
    shortfall_mg: shortfall,
    estimated_yield_percent: step.estimated_yield(),
    least_scale_mg: scales.least,
    scale_mg: scale,
    full_scale_mg: scales.full,
    inputs_mg,
    margin_lacks_mg: lacks,
    claimable_mg: claimable,
    covered_mg: scales.covered,
    status: if claimable > 0 { :ready } else if is_held { :held } else { :waiting },
  }
}
