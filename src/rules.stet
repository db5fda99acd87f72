// What `State.rules` asks of every change, whichever route made it. These call none of the code
// that makes the changes, so that one slip can't be in both.
import server/saved_state { Tx }
import ./runs { Run }
import ./state { leader_role, State }
import ./steps { Step }
import ./stock { Material }

pub fn stock_balances(before: State, after: State) -> Bool {
  after.ledger.totals_match(
    before.ledger,
    key: entry => entry.material,
    amount: entry => entry.change,
    totals: after.materials,
    totals_before: before.materials,
    total: material => material.on_hand,
  )
}

pub fn ledger_is_fixed(before: State, after: State) -> Bool {
  after.ledger.all_old_rows(before.ledger, _ => false)
}

// A Material can't have more reserved than on hand, so this keeps two runs from holding the same
// milligram.
pub fn portions_are_backed(before: State, after: State) -> Bool {
  after.portions.totals_match(
    before.portions,
    key: portion => portion.material,
    amount: portion => if portion.fate is :reserved { portion.mg } else { 0 },
    totals: after.materials,
    totals_before: before.materials,
    total: material => material.reserved,
  )
}

pub fn draws_add_up(before: State, after: State) -> Bool {
  after.portions.totals_match(
    before.portions,
    key: portion => (portion.step_id, portion.material),
    amount: portion => if portion.fate is :returned { 0 } else { portion.mg },
    totals: after.drawn,
    totals_before: before.drawn,
    total: mg => mg,
  )
}

// After a claim by a step that has never succeeded, what the step has drawn of each scarce input is
// within its share of that plus what's still free.
pub fn trials_keep_to_share(before: State, after: State) -> Bool {
  after.portions.all_changes(before.portions, ((run_id, name), was, _) => {
    if was is not none { return true }
    run = after.runs.get(run_id) else return false
    step = after.steps.get(run.makes) else return false
    material = after.materials.get(name) else return false
    step.history.successes > 0 or is_within_share(material, after.drawn.get((step.id, name)) else 0)
  })
}

pub fn is_within_share(material: Material, drawn: Int) -> Bool {
  share = material.trial_share else return true
  i128(drawn) * 10_000 <= (i128(drawn) + material.on_hand - material.reserved) * share.units
}

pub fn runs_end_once(before: State, after: State, tx: Tx) -> Bool {
  after.runs.all_changes(before.runs, (_, old_run, new_run) => {
    now = new_run else return false
    was = old_run else return now.status is :open and now.chemist == tx.user_id
    was.status is :open
      and was == Run { ..now, status: :open }
      and (was.chemist == tx.user_id or tx.role >= leader_role)
  })
}

pub fn needs_no_leader(before: State, after: State) -> Bool {
  after.materials.all_changes(before.materials, (_, old_material, new_material) => {
    old_material is some(was) and new_material is some(now) and was.trial_share == now.trial_share
  })
    and after.ledger.all_changes(before.ledger, (_, _, now) => now?.cause is not some(:adjusted(_)))
    and after.goals.all_changes(before.goals, (_, _, _) => false)
    and after.steps.all_changes(before.steps, (_, old_step, new_step) => {
      old_step is some(was)
        and new_step is some(now)
        and was == Step { ..now, history: was.history }
    })
}
