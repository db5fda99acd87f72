// A margin seldom meets a short or held trial in the days of model/, so this draws thousands
// of labs that are likelier to have both, and leaves out the server to save time.
import json
import random { Rng }
import server/saved_state { Tx }
import ./amounts { Margin, Share }
import ./board { draw_up, Job }
import ./route_book
import ./state { Goal, leader_role }
import ./steps { History, Inputs }
import ./stockroom

const materials: List<Text> = ["ore", "base", "acid", "dye", "ink"]
const shares: List<Share> = [1, 2, 5, 10]

// Each step is untried, or has lost a little in failed trials, or has succeeded.
fn draw_step(edit lab: State, edit tx: Tx, edit rng: Rng, at: Size) {
  inputs = rng.sample(materials[..at], rng.between(1, min(at, 2)))
  parts = inputs.map(input => "\"{input}\":{if rng.chance(0.2) { 20 } else { rng.between(1, 3) }}")
  recipe = json.decode<Inputs>("\{{parts.join(",")}}")
  route_book.enter(edit lab, edit tx, materials[at], recipe, if rng.chance(0.5) { 50 } else { 100 })

  has_succeeded = rng.chance(0.5)
  var step = lab.steps.get(materials[at]) else panic("it was just entered")
  for input in inputs { lab.drawn.put((step.id, input), rng.below(4)) }
  if has_succeeded {
    step.history = History { runs: 1, successes: 1, largest_scale: 1 }
  }

  lab.steps.put(materials[at], step)
}

// Ore is delivered last, so that little is spare and nothing is to be bought.
fn draw_lab(edit tx: Tx, edit rng: Rng) -> State {
  var lab = State {}
  for at in 1..materials.size { draw_step(edit lab, edit tx, edit rng, at) }
  for name in materials {
    stockroom.book(edit lab, edit tx, name, rng.below(60), :adjusted(""))
    share = if rng.chance(0.6) { rng.choice(shares) } else { none }
    _ = lab.materials.update(name, material => material.trial_share = share)
  }

  for name in rng.sample(materials[1..], 4) {
    margin: Margin = if rng.chance(0.7) { 100 } else { 0 }
    lab.goals.put(name, Goal { id: tx.new_id(), wanted: rng.between(1, 60), margin })
  }

  lacking = draw_up(lab).to_buy.sum(purchase => purchase.least_mg)
  stockroom.book(edit lab, edit tx, "ore", lacking + rng.below(60), :adjusted(""))
  lab
}

fn on_course_once_claimed(lab: State, edit tx: Tx, makes: Str, scale: Mg) -> List<Int> {
  var claimed = copy lab
  _ = bench.start_run(edit claimed, edit tx, makes, scale)
  draw_up(claimed).goals.map(goal => goal.on_course_mg)
}

// The most of this job that a claim would be given.
fn most_allowed(lab: State, job: Job) -> Mg {
  step = lab.steps.get(job.makes) else panic("only a step has a job")
  limits =
    step.inputs.map((input, parts) => lab.usable_by(step, input) * step.total_parts() / parts)
  min(job.scale_mg, limits.min() else panic("a step has an input"))
}

test "with nothing to buy, a margin is offered just if it costs no goal anything" (seed: u64) {
  set_time_limit(5m)
  var rng = random.new(seed), tx = saved_state.fake_tx("lee", Moment.epoch(), leader_role)
  for _ in 0..100 {
    lab = draw_lab(edit tx, edit rng)
    for job in draw_up(lab).jobs {
      (least, most) = (job.least_scale_mg, most_allowed(lab, job))
      if most <= least { continue }

      at_least = on_course_once_claimed(lab, edit tx, job.makes, least)
      at_most = on_course_once_claimed(lab, edit tx, job.makes, most)
      is_harmless = every at, mg in at_least { at_most[at] >= mg }
      expect job.claimable_mg == if is_harmless { most } else { least }
    }
  }
}
