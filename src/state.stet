// The stored data, and the rules that every change to it has to pass.
import server/saved_state { Tx }
import server/store
import ./amounts { Margin, Mg, PositiveMg }
import ./audit
import ./bench
import ./books
import ./rules
import ./runs { Run }
import ./steps { Step }
import ./stock { Entry, Material, Portion }

// A chemist's role is 0, and a leader's is this or higher.
pub const leader_role = 1

pub data EntryIndexes { material: store.Index<Text> }

pub EntryIndexes is store.Indexes<Text, Entry> {
  fn add_keys(edit self, _id: Text, entry: Entry) { @material.add(entry.material) }
}

// `open` has the runs that haven't ended, by what they make.
pub data RunIndexes { open: store.Index<Text> }

pub RunIndexes is store.Indexes<Text, Run> {
  fn add_keys(edit self, _id: Text, run: Run) {
    if run.status is :open { @open.add(run.makes) }
  }
}

// How much of a product the leader wants to have in stock. Ids rise, so they put goals in order of
// age.
pub data Goal { id: Text, wanted: PositiveMg, margin: Margin = 0 }

pub data State {
  materials: store.Table<Text, Material> = store.Table(),  // by name
  ledger: store.Table<Text, Entry, store.InMemory, EntryIndexes> = store.Table(),
  steps: store.Table<Text, Step> = store.Table(),  // by the material that it makes
  goals: store.Table<Text, Goal> = store.Table(),  // by product
  runs: store.Table<Text, Run, store.InMemory, RunIndexes> = store.Table(),
  portions: store.Table<(Text, Text), Portion> = store.Table(),  // by run and material

  // All that a step has reserved or used of an input, by the step's id and the material.
  drawn: store.Table<(Text, Text), Int> = store.Table(),
}

pub State is store.Tables

// For a name that another row refers to. Materials are never removed.
pub fn State.material(self, name: Str) -> Material {
  @materials.get(name) else panic("a material that's referred to exists")
}

pub fn State.drawn_by(self, step_id: Str, material: Str) -> Int {
  @drawn.get((step_id, material)) else 0
}

// The most of an input that a step may claim now.
pub fn State.usable_by(self, step: Step, input: Str) -> Mg {
  claim every mg: PositiveMg { (mg <= result) == bench.can_draw(self, step, input, mg) }

  material = @material(input)
  if step.has_succeeded() {
    material.free()
  } else {
    material.left_for_trials(@drawn_by(step.id, input))
  }
}

pub const database = saved_state.Database<State>.new()

pub State is saved_state.Stored {
  keeps_members = true

  fn rules(before: State, after: State, edit tx: Tx) {
    // A new table won't compile until it's listed here.
    State { materials: _, ledger: _, steps: _, goals: _, runs: _, portions: _, drawn: _ } = after

    proof {
      if books.stock_adds_up(before, after) {
        books.balance_stock(before, after)
        books.back_portions(before, after)
        books.add_up_draws(before, after)
      }
    }

    stock_balances =
      tx.keeps_rule("stock is the sum of its ledger", rules.stock_balances(before, after))
    proved require stock_balances

    ledger_is_fixed =
      tx.keeps_rule("the ledger is never rewritten", rules.ledger_is_fixed(before, after))
    proved require ledger_is_fixed

    portions_are_backed =
      tx.keeps_rule("every portion is backed by stock", rules.portions_are_backed(before, after))
    proved require portions_are_backed

    draws_add_up = tx.keeps_rule("a step's draws add up", rules.draws_add_up(before, after))
    proved require draws_add_up

    trials_keep_to_share =
      tx.keeps_rule("trials keep to their share", rules.trials_keep_to_share(before, after))
    proved require trials_keep_to_share

    runs_end_once = tx.keeps_rule(
      "a run ends once, and only its chemist or a leader changes it",
      rules.runs_end_once(before, after, tx),
    )
    proved require runs_end_once

    portions_follow_runs =
      tx.keeps_rule("a portion follows its run", rules.portions_follow_runs(before, after))
    proved require portions_follow_runs

    runs_hold_their_inputs = tx.keeps_rule(
      "a run holds its inputs until it ends",
      rules.runs_hold_their_inputs(before, after),
    )
    proved require runs_hold_their_inputs

    steps_outlast_runs =
      tx.keeps_rule("a step outlasts its open runs", rules.steps_outlast_runs(before, after))
    proved require steps_outlast_runs

    terms_are_fixed = tx.keeps_rule(
      "a run's terms are those of its first report",
      rules.terms_are_fixed_by_reports(before, after),
    )
    proved require terms_are_fixed

    histories_follow_reports = tx.keeps_rule(
      "a step's history is that of its reported runs",
      rules.histories_follow_reports(before, after),
    )
    proved require histories_follow_reports

    needed_successes_stay = tx.keeps_rule(
      "a step keeps a success while it has an open run and is over its trial share",
      rules.needed_successes_stay(before, after),
    )
    proved require needed_successes_stay

    ledger_follows_runs = tx.keeps_rule(
      "the ledger has what reported runs used and gave",
      rules.ledger_follows_runs(before, after),
    )
    proved require ledger_follows_runs

    role_is_high_enough = tx.keeps_rule(
      "only a leader does a leader's work",
      tx.role >= leader_role or rules.needs_no_leader(before, after),
    )
    proved require role_is_high_enough

    if not tx.skips_proof {
      proved require if audit.is_sound(before) { audit.is_sound(after) }
    }
  }
}
