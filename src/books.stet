// The rules of rules.stet, in forms that a proof can carry from one edit to the next. The prover
// checks that these imply those.
import ./amounts { whole }
import ./rules { Total }
import ./state { State }
import ./steps { History, Step }
import ./stock { Cause, Fate, Portion }

// The ledger only grows, and what's on hand, reserved and drawn moves with the rows that it adds
// up.
pub spec fn stock_adds_up(before: State, after: State) -> Bool {
  ledger_only_grows(before, after)
    and stock_follows_ledger(before, after)
    and reserves_follow_portions(before, after)
    and draws_follow_portions(before, after)
}

pub proof fn balance_stock(before: State, after: State) {
  require stock_follows_ledger(before, after)
  claim rules.stock_balances(before, after)
}

pub proof fn back_portions(before: State, after: State) {
  require reserves_follow_portions(before, after)
  claim rules.portions_are_backed(before, after)
}

pub proof fn add_up_draws(before: State, after: State) {
  require draws_follow_portions(before, after)
  claim rules.draws_add_up(before, after)
}

pub spec fn ledger_only_grows(before: State, after: State) -> Bool {
  every id: Text {
    before.ledger.row(id) is none or identical(after.ledger.row(id), before.ledger.row(id))
  }
}

pub spec fn stock_follows_ledger(before: State, after: State) -> Bool {
  after.materials.has_same_origin(before.materials)
    and after.ledger.has_same_origin(before.ledger)
    and every name: Text {
      after.ledger.sum_change(before.ledger, entry => if entry.material == name {
        entry.change
      } else {
        0
      })
        == (after.materials.row(name)?.on_hand else 0)
          - (before.materials.row(name)?.on_hand else 0)
    }
}

pub spec fn reserves_follow_portions(before: State, after: State) -> Bool {
  after.materials.has_same_origin(before.materials)
    and after.portions.has_same_origin(before.portions)
    and every name: Text {
      after.portions.sum_change(
        before.portions,
        portion => if portion.material == name and portion.fate is :reserved {
          portion.mg
        } else {
          0
        },
      )
        == (after.materials.row(name)?.reserved else 0)
          - (before.materials.row(name)?.reserved else 0)
    }
}

pub spec fn draws_follow_portions(before: State, after: State) -> Bool {
  after.drawn.has_same_origin(before.drawn)
    and after.portions.has_same_origin(before.portions)
    and every key: (Text, Text) {
      after.portions.sum_change(
        before.portions,
        portion => if (portion.step_id, portion.material) == key and portion.fate is not :returned {
          portion.mg
        } else {
          0
        },
      ) == (after.drawn.row(key) else 0) - (before.drawn.row(key) else 0)
    }
}

pub spec fn ledger_matches_runs(before: State, after: State) -> Bool {
  ledger_only_grows(before, after)
    and after.ledger.has_same_origin(before.ledger)
    and after.portions.has_same_origin(before.portions)
    and runs_stay(before, after)
    and every cause: Cause, name: Text {
      cause is :adjusted(_) or is_booked(before, after, cause, name)
    }
}

pub spec fn is_booked(before: State, after: State, cause: Cause, name: Str) -> Bool {
  booked(before, after, cause, name)
    == rules.owed(after, cause, name) - rules.owed(before, cause, name)
}

// What the new lines with this cause come to, in a material's ledger.
pub spec fn booked(before: State, after: State, cause: Cause, name: Str) -> Int? {
  after.ledger.sum_change(before.ledger, entry => rules.change_for(entry, cause, name))
}

pub spec fn runs_stay(before: State, after: State) -> Bool {
  after.runs.has_same_origin(before.runs) and every id: Text {
    before.runs.row(id) is none or after.runs.row(id) is not none
  }
}

pub spec fn runs_match_portions(before: State, after: State) -> Bool {
  after.portions.has_same_origin(before.portions)
    and after.runs.has_same_origin(before.runs)
    and every key: (Text, Text) {
      after.portions.row(key) == before.portions.row(key) or follows_run(before, after, key)
    }
    and every id: Text {
      after.runs.row(id) == before.runs.row(id) or holds_inputs(before, after, id)
    }
}

pub spec fn follows_run(before: State, after: State, key: (Text, Text)) -> Bool {
  now = after.portions.row(key) else return false
  run = after.runs.row(key.0) else return false
  if now.fate != rules.fate_for(run.status) { return false }
  if before.portions.row(key) is some(was) { return was == Portion { ..now, fate: :reserved } }

  step = after.steps.row(run.makes) else return false
  before.runs.row(key.0) is none and holds_due(after, key.0, step, run.scale, key.1)
}

pub spec fn holds_inputs(before: State, after: State, id: Text) -> Bool {
  run = after.runs.row(id) else return false
  if before.runs.row(id) is some(was) {
    return rules.is_correction(was, run) or share_fate(after, id, rules.fate_for(run.status))
  }

  step = after.steps.row(run.makes) else return false
  every input, _ in step.inputs { after.portions.row((id, input)) is not none }
}

pub spec fn share_fate(state: State, run_id: Str, fate: Fate) -> Bool {
  every key: (Text, Text) {
    if key.0 == run_id and state.portions.row(key) is some(portion) { portion.fate == fate }
  }
}

pub spec fn histories_match_runs(before: State, after: State) -> Bool {
  after.steps.has_same_origin(before.steps)
    and runs_stay(before, after)
    and every makes: Text { history_adds_up(before, after, makes) }
}

pub spec fn history_adds_up(before: State, after: State, makes: Str) -> Bool {
  now = after.steps.row(makes) else return true
  earlier = rules.earlier_history(before.steps.row(makes), now)
  every total: Total { total_adds_up(before, after, makes, earlier, now, total) }
}

pub spec fn total_adds_up(
  before: State,
  after: State,
  makes: Str,
  earlier: History,
  now: Step,
  total: Total,
) -> Bool {
  (total is :largest_scale and rules.has_runs_but_no_scale(earlier))
    or after.runs.sum_change(
      before.runs,
      run => total.added_by(run, makes, now.id, earlier.largest_scale),
    ) == total.of(now.history) - total.of(earlier)
}

// No material is added or removed or has its trial share changed, and no adjustment is booked.
pub spec fn stock_needs_no_leader(before: State, after: State) -> Bool {
  every name: Text {
    (after.materials.row(name) is none) == (before.materials.row(name) is none)
      and after.materials.row(name)?.trial_share == before.materials.row(name)?.trial_share
  }
    and every id: Text {
      identical(after.ledger.row(id), before.ledger.row(id))
        or after.ledger.row(id)?.cause is not some(:adjusted(_))
    }
}

pub spec fn on_hand(state: State, name: Str) -> Int { state.materials.row(name)?.on_hand else 0 }

// What a run claimed of a material.
pub spec fn claimed(state: State, run_id: Str, name: Str) -> Int {
  state.portions.row((run_id, name))?.mg else 0
}

// All of this run's portions are settled, and no others change.
pub spec fn settle_run(before: State, after: State, run_id: Str, were_used: Bool) -> Bool {
  after.portions.has_same_origin(before.portions) and every key: (Text, Text) {
    if key.0 == run_id and before.portions.row(key) is not none {
      settle_portion(before, after, key, were_used)
    } else {
      after.portions.row(key) == before.portions.row(key)
    }
  }
}

pub spec fn settle_portion(before: State, after: State, key: (Text, Text), was_used: Bool) -> Bool {
  before.portions.row(key) is some(was)
    and was.fate is :reserved
    and after.portions.row(key) == Portion { ..was, fate: if was_used { :used } else { :returned } }
}

// The only change to the portions is that this run gains some of those that are due to it.
pub spec fn gain_due_portions(
  before: State,
  after: State,
  run_id: Str,
  step: Step,
  scale: Int,
) -> Bool {
  every key: (Text, Text) {
    after.portions.row(key) == before.portions.row(key)
      or (before.portions.row(key) is none
        and key.0 == run_id
        and holds_due(after, run_id, step, scale, key.1))
  }
}

// The run has reserved this input's proportion of its scale, rounded up, on the step's account.
pub spec fn holds_due(state: State, run_id: Str, step: Step, scale: Int, input: Str) -> Bool {
  total_parts = step.inputs.values().sum()
  state.portions.row((run_id, input)) is some(portion)
    and step.inputs.get(input) is some(parts)
    and portion.material == input
    and portion.step_id == step.id
    and portion.fate is :reserved
    and (portion.mg - 1) * total_parts < scale * parts <= portion.mg * total_parts
}

// A step can be added with no history, or have its expected yield revised, and that's all.
pub spec fn keep_steps(before: State, after: State) -> Bool {
  after.steps.has_same_origin(before.steps) and every makes: Text {
    if before.steps.row(makes) is some(was) {
      after.steps.row(makes) is some(now)
        and identical(now, Step { ..was, expected_yield: now.expected_yield })
    } else {
      (after.steps.row(makes)?.history else History {}) == History {}
    }
  }
}

// Each new portion is this run's, and leaves its step within any trial share that applies.
pub spec fn gain_fair_portions(before: State, after: State, run_id: Str, step: Step) -> Bool {
  every key: (Text, Text) {
    if before.portions.row(key) is none and after.portions.row(key) is not none {
      key.0 == run_id and has_fair_share(after, step, key.1)
    }
  }
}

pub spec fn has_fair_share(state: State, step: Step, name: Text) -> Bool {
  state.materials.row(name) is not none
    and (step.history.successes > 0 or is_within_share(state, step.id, name))
}

pub spec fn needed_successes_stay(before: State, after: State) -> Bool {
  after.steps.has_same_origin(before.steps) and every makes: Text {
    if before.steps.row(makes) is some(was) and after.steps.row(makes) is some(now) {
      was.history.successes == 0
        or now.history.successes > 0
        or not needs_success(after, makes, now)
    }
  }
}

// A step needs a success while it has an open run, and is over its trial share of some input.
pub spec fn needs_success(state: State, makes: Str, step: Step) -> Bool {
  open_runs(state, makes) > 0
    and any input, _ in step.inputs { not is_within_share(state, step.id, input) }
}

pub spec fn open_runs(state: State, makes: Str) -> Int {
  state.runs.rows_with(it => it.open, makes).size()
}

pub spec fn is_within_share(state: State, step_id: Str, name: Str) -> Bool {
  material = state.materials.row(name) else return false
  share = material.trial_share else return true
  drawn = state.drawn.row((step_id, name)) else 0
  drawn * whole <= (drawn + material.on_hand - material.reserved) * share.units
}
