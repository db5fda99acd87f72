// The job board. It's worked out afresh from the stock, the open runs and the estimates each time
// that it's read, so jobs grow, shrink and vanish with no stored plan to fall behind.
import json { Json }
import ./amounts { Margin, Mg, Yield }
import ./lab_plan { Plan }
import ./margins { GrownJob, GrownPurchase }
import ./offers
import ./state { State }
import ./steps

// Goals are in the order that they were set, and each job comes after those that feed it.
pub data Board is Json { goals: List<Progress>, jobs: List<Job>, to_buy: List<Purchase> }

pub data Progress {
  product: Text,
  wanted_mg: Mg,
  margin_percent: Margin,
  in_stock_mg: Mg,
  in_progress_mg: Int,    // what the open runs of the last step should give
  on_course_mg: Int,      // how much of the goal should be reached with nothing bought
  planned_margin_mg: Mg,  // how much of the margin would be left once all of the work was done
}

// The work on one step that nobody has claimed yet.
pub data Job {
  makes: Text,
  shortfall_mg: Int,
  estimated_yield_percent: Yield,
  least_scale_mg: Mg,  // what the wanted amounts need
  scale_mg: Mg,
  full_scale_mg: Mg,  // what they and their margins call for
  inputs_mg: Map<Text, Mg>,
  margin_lacks_mg: Map<Text, Int>,  // how much more of each input the full scale would take
  claimable_mg: Mg,                 // how much of the scale is on offer now
  covered_mg: Mg,                   // how much of the scale goes toward what's on course
  status: Readiness,
} where covered_mg <= least_scale_mg <= scale_mg <= full_scale_mg

// A job waits for its inputs, and is held if its trial share of all that's coming is too small.
pub type Readiness = ready | waiting | held

pub data Purchase { material: Text, least_mg: Int, mg: Int } where least_mg <= mg

pub fn draw_up(state: State) -> Board {
  plan = lab_plan.for_goals(state)
  work = margins.enlarge(plan.nodes, plan.least)
  offered = offers.for_jobs(state, plan, work.jobs)
  Board {
    goals: plan.goals.map(at => progress_for(state, plan, at, work.margins_left[at])),
    jobs: work.jobs.map(job => job_for(plan, job, offered[job.node])),
    to_buy: work.purchases.map(purchase => purchase_for(plan, purchase)),
  }
}

fn progress_for(state: State, plan: Plan, at: Size, planned_margin: Mg) -> Progress {
  product = plan.name(at)
  goal = state.goals.get(product) else panic("the plan has the lab's goals")
  Progress {
    product,
    wanted_mg: goal.wanted,
    margin_percent: goal.margin,
    in_stock_mg: state.material(product).free(),
    in_progress_mg: lab_plan.in_progress(state, product),
    on_course_mg: plan.on_course(at),
    planned_margin_mg: planned_margin,
  }
}

fn job_for(plan: Plan, job: GrownJob, offer: Mg) -> Job {
  recipe = plan.nodes[job.node].recipe else panic("a job has a recipe")
  Job {
    makes: plan.name(job.node),
    shortfall_mg: job.shortfall,
    estimated_yield_percent: recipe.estimate,
    least_scale_mg: job.least,
    scale_mg: job.scale,
    full_scale_mg: job.full,
    inputs_mg: Map.of(recipe.feeds, feed => {
      (Text(plan.name(feed.node)), steps.input_at(job.scale, feed.parts, recipe.total_parts))
    }),
    margin_lacks_mg: Map.of(job.lacks, lack => (Text(plan.name(lack.node)), lack.mg)),
    claimable_mg: offer,
    covered_mg: plan.covered_scale(job.node),
    status: if offer > 0 { :ready } else if recipe.is_held { :held } else { :waiting },
  }
}

fn purchase_for(plan: Plan, purchase: GrownPurchase) -> Purchase {
  Purchase { material: plan.name(purchase.node), least_mg: purchase.least, mg: purchase.mg }
}
