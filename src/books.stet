// The rules of rules.stet, in forms that a proof can carry from one edit to the next. The prover
// checks that these imply those.
import ./amounts { whole }
import ./rules
import ./state { State }
import ./steps { Step }

pub spec fn are_kept(before: State, after: State) -> Bool {
  ledger_only_grows(before, after)
    and stock_follows_ledger(before, after)
    and reserves_follow_portions(before, after)
    and draws_follow_portions(before, after)
}

pub proof fn balance_stock(before: State, after: State) {
  require stock_follows_ledger(before, after)
  claim rules.stock_balances(before, after)
}

pub proof fn back_portions(before: State, after: State) {
  require reserves_follow_portions(before, after)
  claim rules.portions_are_backed(before, after)
}

pub proof fn add_up_draws(before: State, after: State) {
  require draws_follow_portions(before, after)
  claim rules.draws_add_up(before, after)
}

pub spec fn ledger_only_grows(before: State, after: State) -> Bool {
  every id: Text {
    before.ledger.row(id) is none or identical(after.ledger.row(id), before.ledger.row(id))
  }
}

pub spec fn stock_follows_ledger(before: State, after: State) -> Bool {
  after.materials.has_same_origin(before.materials)
    and after.ledger.has_same_origin(before.ledger)
    and every name: Text {
      after.ledger.sum_change(before.ledger, entry => if entry.material == name {
        entry.change
      } else {
        0
      })
        == (after.materials.row(name)?.on_hand else 0)
          - (before.materials.row(name)?.on_hand else 0)
    }
}

pub spec fn reserves_follow_portions(before: State, after: State) -> Bool {
  after.materials.has_same_origin(before.materials)
    and after.portions.has_same_origin(before.portions)
    and every name: Text {
      after.portions.sum_change(
        before.portions,
        portion => if portion.material == name and portion.fate is :reserved {
          portion.mg
        } else {
          0
        },
      )
        == (after.materials.row(name)?.reserved else 0)
          - (before.materials.row(name)?.reserved else 0)
    }
}

pub spec fn draws_follow_portions(before: State, after: State) -> Bool {
  after.drawn.has_same_origin(before.drawn)
    and after.portions.has_same_origin(before.portions)
    and every key: (Text, Text) {
      after.portions.sum_change(
        before.portions,
        portion => if (portion.step_id, portion.material) == key and portion.fate is not :returned {
          portion.mg
        } else {
          0
        },
      ) == (after.drawn.row(key) else 0) - (before.drawn.row(key) else 0)
    }
}

pub spec fn gain_no_portion(before: State, after: State) -> Bool {
  after.portions.has_same_origin(before.portions) and every key: (Text, Text) {
    before.portions.row(key) is not none or after.portions.row(key) is none
  }
}

// Each new portion is this run's, and leaves its step within any trial share that applies.
pub spec fn gain_fair_portions(before: State, after: State, run_id: Str, step: Step) -> Bool {
  every key: (Text, Text) {
    if before.portions.row(key) is none and after.portions.row(key) is not none {
      key.0 == run_id and has_fair_share(after, step, key.1)
    }
  }
}

pub spec fn has_fair_share(state: State, step: Step, name: Text) -> Bool {
  material = state.materials.row(name) else return false
  share = material.trial_share else return true
  drawn = state.drawn.row((step.id, name)) else 0
  step.history.successes > 0
    or drawn * whole <= (drawn + material.on_hand - material.reserved) * share.units
}
