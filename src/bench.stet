// A run's life: it's claimed, and then reported or released. A report can be corrected.
part proofs/bench

import error
import server/saved_state { Tx }
import ./amounts { max_mg, Mg, MgChange, PositiveMg, whole }
import ./audit
import ./books
import ./rules
import ./runs { Run, Status }
import ./state { leader_role, State }
import ./steps { Step }
import ./stock { Portion }
import ./stockroom

const max_open_runs = 10_000

// Reserves the inputs of the step that makes this material, and returns the new run's id.
pub fn start_run(edit state: State, edit tx: Tx, makes: Str, scale: PositiveMg) -> Text {
  // It's accepted if all of the inputs are there for the taking, and only then.
  claim succeeds == (has_room(old state) and can_claim(old state, makes, scale))
  claim if succeeds {
    state.runs.row(result) is some(run) and run.makes == makes and run.scale == scale
  }

  claim if succeeds { books.stock_adds_up(old state, state) }
  claim if succeeds { rules.trials_keep_to_share(old state, state) }
  claim if succeeds { books.runs_match_portions(old state, state) }
  claim if succeeds { books.histories_match_runs(old state, state) }
  claim if succeeds { books.ledger_matches_runs(old state, state) }
  claim if succeeds and state.steps.row(makes) is some(claimed) {
    every input, _ in claimed.inputs { books.holds_due(state, result, claimed, scale, input) }
  }

  step = state.steps.get(makes) else fail error.not_found("no step makes that")
  if not has_room(state) {
    fail error.conflict("a lab has at most {max_open_runs} open runs", code: "too_many_runs")
  }

  id = tx.new_id()
  for material, parts in step.inputs {
    invariant books.stock_adds_up(old state, state)
    invariant books.gain_fair_portions(old state, state, id, step)
    invariant books.gain_due_portions(old state, state, id, step, scale)
    invariant every input, its_parts in step.inputs {
      if _rest.has(input) {
        state.materials.row(input) == (old state).materials.row(input)
          and state.drawn.row((step.id, input)) == (old state).drawn.row((step.id, input))
      } else {
        can_draw(old state, step, input, (scale * its_parts).ceil_div(step.total_parts()))
      }
    }

    invariant every input, _ in step.inputs {
      _rest.has(input) or books.holds_due(state, id, step, scale, input)
    }

    mg = steps.input_at(scale, parts, step.total_parts())
    take_input(edit state, id, step, material, mg) catch e {
      // This input alone is why the claim can't be made.
      prove mg == (scale * parts).ceil_div(step.total_parts())
      prove not can_draw(old state, step, material, mg)
      fail error.with_field(e, "inputs.{material}")
    }
  }

  state.runs.insert(id, Run { makes, scale, chemist: tx.user_id, claimed_at: tx.now })
  id
}

fn has_room(state: State) -> Bool { state.runs.all_by(it => it.open).count() < max_open_runs }

pub spec fn can_claim(state: State, makes: Str, scale: Int) -> Bool {
  state.steps.row(makes) is some(step) and every input, parts in step.inputs {
    can_draw(state, step, input, (scale * parts).ceil_div(step.total_parts()))
  }
}

// This much is in stock and unreserved, and within any trial share that applies.
pub spec fn can_draw(state: State, step: Step, input: Str, mg: Int) -> Bool {
  material = state.materials.row(input) else return false
  free = material.on_hand - material.reserved
  drawn = state.drawn.row((step.id, input)) else 0
  mg <= free
    and if step.history.successes == 0 and material.trial_share is some(share) {
      (drawn + mg) * whole <= (drawn + free) * share.units
    }
}

fn take_input(edit state: State, run_id: Str, step: Step, material: Str, mg: PositiveMg) {
  claim succeeds == can_draw(old state, step, material, mg)
  claim if succeeds { books.has_fair_share(state, step, material) }
  claim if succeeds {
    state.materials.differs_only_at((old state).materials, material)
      and state.drawn.differs_only_at((old state).drawn, (step.id, material))
  }

  limit = state.usable_by(step, material)

  // More than is free is refused as not in stock, since a larger share wouldn't help.
  if limit < mg <= state.material(material).free() {
    fail error.conflict(
      "this takes {mg} mg, and until the step succeeds it may have only {limit} mg more",
      code: "over_trial_share",
    )
  }

  stockroom.reserve(edit state, run_id, Portion { material, step_id: step.id, mg })
}

// Uses up the run's inputs, and stocks what it gave. A run that failed gave 0.
pub fn report(edit state: State, edit tx: Tx, id: Str, obtained: Mg) {
  spec before = old state
  claim if succeeds { state.runs.row(id)?.status == Status.reported(obtained) }
  claim if succeeds and before.runs.row(id) is some(ended) {
    every name: Text {
      books.on_hand(state, name)
        == books.on_hand(before, name)
          - books.claimed(before, id, name)
          + if name == ended.makes { obtained } else { 0 }
    }
  }

  // It's accepted if the amount is possible, and the stock has room for it.
  claim if may_end(before, old tx, id) and before.runs.row(id) is some(ended) {
    if obtained <= ended.scale
        and before.materials.row(ended.makes) is some(product)
        and product.on_hand + obtained <= max_mg {
      succeeds
    }
  }

  claim if succeeds { books.stock_adds_up(old state, state) }
  claim if succeeds { books.runs_match_portions(old state, state) }
  claim if succeeds { books.histories_match_runs(old state, state) }
  claim if succeeds { books.ledger_matches_runs(old state, state) }
  claim if succeeds { rules.needs_no_leader(old state, state) }
  claim if succeeds and audit.successes_were_reported(old state) {
    audit.successes_were_reported(state)
  }

  run = run_to_end(state, tx, id)
  check_scale(run, obtained)

  step = state.steps.get(run.makes) else panic("a step isn't removed while it has open runs")
  state.runs.put(id, Run { ..run, status: :reported(obtained), terms: step.terms_for(run.scale) })
  stockroom.settle(edit state, edit tx, id, were_used: true)
  if obtained > 0 {
    stockroom.book(edit state, edit tx, run.makes, obtained, :made(id))
  }

  state.steps.put(run.makes, step.with_run(run.scale, obtained))
}

// Changes what a reported run gave, in the stock and in its step's history.
pub fn correct(edit state: State, edit tx: Tx, id: Str, obtained: Mg) {
  spec before = old state
  claim succeeds
    == (may_correct(before, old tx, id)
      and can_restock(before, id, obtained)
      and not takes_needed_success(before, id, obtained))
  claim if succeeds { state.runs.row(id)?.status == Status.reported(obtained) }
  claim if fails or before.runs.row(id)?.status == Status.reported(obtained) {
    identical(state, before)
  }

  claim if succeeds and before.runs.row(id) is some(slip) and slip.status is :reported(typed) {
    every name: Text {
      books.on_hand(state, name)
        == books.on_hand(before, name) + if name == slip.makes { obtained - typed } else { 0 }
    }
  }

  claim if succeeds { books.stock_adds_up(old state, state) }
  claim if succeeds { books.needed_successes_stay(old state, state) }
  claim if succeeds { books.runs_match_portions(old state, state) }
  claim if succeeds { books.histories_match_runs(old state, state) }
  claim if succeeds { books.ledger_matches_runs(old state, state) }
  claim if succeeds and audit.successes_were_reported(old state) {
    audit.successes_were_reported(state)
  }

  Correction { run, change, step } = check_correction(state, tx, id, obtained) else return
  stockroom.book(edit state, edit tx, run.makes, change, :made(id))
  state.runs.put(id, run)
  if step is some(corrected) { state.steps.put(run.makes, corrected) }

  proof need_is_unchanged(before, state, run.makes)
  prove successes_follow_runs(before, state)
}

// The run and its step as they'll be, and the change in its product's stock. There's no step if the
// run's has been removed.
data Correction { run: Run, change: MgChange, step: Step? }

// Makes each of a correction's refusals, in order. Returns none if the amount is the same.
fn check_correction(state: State, tx: Tx, id: Str, obtained: Mg) -> Correction? {
  run = own_run(state, tx, id)
  :reported(typed) =
    run.status else fail error.conflict("this run hasn't been reported", code: "not_reported")
  terms = run.terms
    else fail error.conflict("this run's weight wasn't kept", code: "reported_before_corrections")
  check_scale(run, obtained)
  if obtained == typed { return none }

  // This refuses to take back product that has since been reserved, used or taken out. `book`
  // checks that for all of its callers, but this refusal has to come before the one for a trial
  // share.
  change = obtained - typed
  stockroom.check_change(state.material(run.makes), change)

  var correction = Correction {
    run: Run { ..run, status: :reported(obtained) },
    change,
    step: none,
  }

  if state.steps.get(run.makes) is some(step) and step.id == terms.step_id {
    if step.inputs.has(run.makes) { panic("no step is made from its own product") }
    corrected = step.with_correction(terms, run.scale, typed, obtained)
    if step.has_succeeded() and not corrected.has_succeeded() {
      check_needs_no_success(state, run.makes, step)
    }

    correction.step = corrected
  }

  correction
}

spec fn may_correct(state: State, tx: Tx, id: Str) -> Bool {
  state.runs.row(id) is some(run)
    and run.terms is not none
    and (run.chemist == tx.user_id or tx.role >= leader_role)
}

// The run is reported, could have given this much, and would leave enough for what's reserved.
spec fn can_restock(state: State, id: Str, obtained: Int) -> Bool {
  run = state.runs.row(id) else return false
  :reported(typed) = run.status else return false
  obtained == typed
    or (obtained <= run.scale
      and state.materials.row(run.makes) is some(product)
      and product.reserved <= product.on_hand + obtained - typed <= max_mg)
}

// The run is its step's only success and would stop being one, while the step needs a success.
spec fn takes_needed_success(state: State, id: Str, obtained: Int) -> Bool {
  run = state.runs.row(id) else return false
  :reported(typed) = run.status else return false
  terms = run.terms else return false
  step = state.steps.row(run.makes) else return false
  step.id == terms.step_id
    and step.history.successes == 1
    and 4 * obtained * whole < run.scale * terms.expected_yield.units <= 4 * typed * whole
    and books.needs_success(state, run.makes, step)
}

// A step that loses its last success is back on its trial shares, and no claim is ever taken back.
fn check_needs_no_success(state: State, makes: Str, step: Step) {
  claim fails == books.needs_success(state, makes, step)

  if state.runs.count_by(it => it.open, makes) == 0 { return }
  for input, _ in step.inputs {
    if state.material(input).is_overdrawn(state.drawn_by(step.id, input)) {
      refusal = error.conflict(
        "with no success the step is over its trial share, so release or report its open runs first",
        code: "over_trial_share",
      )

      fail error.with_field(refusal, "inputs.{input}")
    }
  }
}

fn check_scale(run: Run, obtained: Mg) {
  if obtained > run.scale {
    fail error.bad_request("this run can't give more than {run.scale} mg", code: "over_scale")
  }
}

// Gives up a run whose inputs haven't been touched.
pub fn release(edit state: State, edit tx: Tx, id: Str) {
  claim succeeds == may_end(old state, old tx, id)
  claim if succeeds { state.runs.row(id)?.status == Status.released }
  claim if succeeds { identical(state.ledger, (old state).ledger) }

  claim if succeeds { books.stock_adds_up(old state, state) }
  claim if succeeds { books.runs_match_portions(old state, state) }
  claim if succeeds { books.histories_match_runs(old state, state) }
  claim if succeeds { books.ledger_matches_runs(old state, state) }

  run = run_to_end(state, tx, id)
  state.runs.put(id, Run { ..run, status: :released })
  stockroom.settle(edit state, edit tx, id, were_used: false)
}

pub spec fn may_end(state: State, tx: Tx, id: Str) -> Bool {
  state.runs.row(id) is some(run)
    and run.status is :open
    and (run.chemist == tx.user_id or tx.role >= leader_role)
}

// A leader may act on anyone's run, or a chemist who left would hold its inputs forever.
fn own_run(state: State, tx: Tx, id: Str) -> Run {
  run = error.found(state.runs.get(id))
  if run.chemist != tx.user_id and tx.role < leader_role {
    fail error.forbidden("this is someone else's run", code: "not_yours")
  }

  run
}

fn run_to_end(state: State, tx: Tx, id: Str) -> Run {
  run = own_run(state, tx, id)
  if run.status is not :open {
    fail error.conflict("this run has ended", code: "already_ended")
  }

  run
}
