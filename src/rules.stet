// What `State.rules` asks of every change, whichever route made it. These call none of the code
// that makes the changes, so that one slip can't be in both.
import ./state { State }

pub fn stock_balances(before: State, after: State) -> Bool {
  after.ledger.totals_match(
    before.ledger,
    key: entry => entry.material,
    amount: entry => entry.change,
    totals: after.materials,
    totals_before: before.materials,
    total: material => material.on_hand,
  )
}

pub fn ledger_is_fixed(before: State, after: State) -> Bool {
  after.ledger.all_old_rows(before.ledger, _ => false)
}

pub fn needs_no_leader(before: State, after: State) -> Bool {
  after.materials.all_changes(before.materials, (_, was, _) => was is not none)
    and after.ledger.size() == before.ledger.size()
    and after.steps.all_changes(before.steps, (_, _, _) => false)
}
