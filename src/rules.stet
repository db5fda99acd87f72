// What `State.rules` asks of every change, whichever route made it. These call none of the code
// that makes the changes, so that one slip can't be in both.
import server/saved_state { Tx }
import ./runs { Run }
import ./state { leader_role, State }
import ./steps { Step }

pub fn stock_balances(before: State, after: State) -> Bool {
  after.ledger.totals_match(
    before.ledger,
    key: entry => entry.material,
    amount: entry => entry.change,
    totals: after.materials,
    totals_before: before.materials,
    total: material => material.on_hand,
  )
}

pub fn ledger_is_fixed(before: State, after: State) -> Bool {
  after.ledger.all_old_rows(before.ledger, _ => false)
}

// A Material can't have more reserved than on hand, so this keeps two runs from holding the same
// milligram.
pub fn portions_are_backed(before: State, after: State) -> Bool {
  after.portions.totals_match(
    before.portions,
    key: portion => portion.material,
    amount: portion => if portion.fate is :reserved { portion.mg } else { 0 },
    totals: after.materials,
    totals_before: before.materials,
    total: material => material.reserved,
  )
}

pub fn runs_end_once(before: State, after: State, tx: Tx) -> Bool {
  after.runs.all_changes(before.runs, (_, old_run, new_run) => {
    now = new_run else return false
    was = old_run else return now.status is :open and now.chemist == tx.user_id
    was.status is :open
      and was == Run { ..now, status: :open }
      and (was.chemist == tx.user_id or tx.role >= leader_role)
  })
}

pub fn needs_no_leader(before: State, after: State) -> Bool {
  after.materials.all_changes(before.materials, (_, was, _) => was is not none)
    and after.ledger.all_changes(before.ledger, (_, _, now) => now?.cause is not some(:adjusted(_)))
    and after.steps.all_changes(before.steps, (_, old_step, new_step) => {
      old_step is some(was)
        and new_step is some(now)
        and was == Step { ..now, history: was.history }
    })
}
