// How much of each job the board offers. That's all that could be claimed of it now, but only up to
// its least scale if its margin could take what a goal needs. A job grows on the supposition that
// all of the purchases and earlier jobs will come in, but a claim takes the stock that's there now.
import ./amounts { Mg, PositiveMg }
import ./bench
import ./lab_plan { Plan }
import ./margins { GrownJob }
import ./state { State }
import ./steps

// Each job's offer, by its node. The jobs that are listed first get the tries.
pub fn for_jobs(state: State, plan: Plan, jobs: [GrownJob]) -> Map<Size, Mg> {
  risks = risks_in(plan)
  var offers = Map<Size, Mg>(), tries_left = max_tries(plan)
  for job in jobs {
    most = largest_claim(state, plan.name(job.node), job.scale)
    is_harmless = most <= job.least or match risks[job.node] {
      :safe => true
      :in_doubt if tries_left > 0 => {
        tries_left -= 1
        costs_no_goal(state, plan, job, most)
      }
      :in_doubt | :depends_on_purchase => false
    }

    offers[job.node] = if is_harmless { most } else { job.least }
  }

  offers
}

// All that could be claimed now of a job at this scale, and nothing that would be refused.
fn largest_claim(state: State, makes: Str, scale: PositiveMg) -> Mg {
  claim result <= scale
  claim if result > 0 { bench.can_claim(state, makes, result) }
  claim if result < scale { not bench.can_claim(state, makes, result + 1) }

  step = state.steps.get(makes) else panic("only a step has a job")
  total_parts = step.total_parts()
  var most: Mg = scale
  for input, parts in step.inputs {
    invariant most <= scale
    invariant every done, its_parts in step.inputs {
      _rest.has(done) or most * its_parts <= state.usable_by(step, done) * total_parts
    }

    // If the scale has been cut, one more milligram would be too much for some input.
    invariant most == scale or any short, its_parts in step.inputs {
      not bench.can_draw(state, step, short, ((most + 1) * its_parts).ceil_div(total_parts))
    }

    most = steps.scale_within(most, state.usable_by(step, input), parts, total_parts)
  }

  most
}

// A try, of whether claiming this much leaves each goal all that claiming the least would.
fn costs_no_goal(state: State, plan: Plan, job: GrownJob, scale: Mg) -> Bool {
  with_least = plan.after_claim(state, job.node, job.least)
  with_margin = plan.after_claim(state, job.node, scale)
  plan.goals.all(goal => with_margin.on_course(goal) >= with_least.on_course(goal))
}

// A try works out what's on course twice, and that walks the routes many times for each goal. This
// many take about as long as the largest board does.
fn max_tries(plan: Plan) -> Int {
  route_size = plan.nodes.sum(node => 1 + (node.recipe?.feeds.size else 0))
  2_000_000 / max(route_size * (plan.goals.size + 1), 1)
}

// From best to worst. Only a try can show whether the margin of a job that's `in_doubt` would cost
// a goal anything.
type Risk = safe | in_doubt | depends_on_purchase

fn worse(a: Risk, b: Risk) -> Risk {
  if Int(a) >= Int(b) { a } else { b }
}

// The risk of each node's job, which is at least that of any of its inputs.
fn risks_in(plan: Plan) -> List<Risk> {
  var risks = doubts_in(plan)
  for order in reverse plan.least {
    at = order.node
    recipe = plan.nodes[at].recipe else {
      risks[at] = :depends_on_purchase
      continue
    }

    for feed in recipe.feeds { risks[at] = worse(risks[at], risks[feed.node]) }
  }

  risks
}

// A job may not get done if it's held, or there's too little of an input for all that's asked of
// it. More of such an input may also let a job start, and so take a newer goal's stock.
fn doubts_in(plan: Plan) -> List<Risk> {
  room = margins.room_left(plan.nodes, plan.least)
  var risks = room.map(mg => if mg < 0 { Risk.in_doubt } else { :safe })
  for at, node in plan.nodes {
    if node.recipe is some(recipe) and recipe.is_held {
      risks[at] = :in_doubt
      for feed in recipe.feeds {
        if plan.nodes[feed.node].recipe is not none { risks[feed.node] = :in_doubt }
      }
    }
  }

  risks
}
