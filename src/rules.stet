// What `State.rules` asks of every change, whichever route made it. These call none of the code
// that makes the changes, so that one slip can't be in both.
import server/saved_state { Tx }
import ./amounts { Mg, MgChange, PositiveMg }
import ./books
import ./runs { Run, Status }
import ./state { leader_role, State }
import ./steps { History, Step, Terms }
import ./stock { Cause, Entry, Fate, Material, Portion }

// The rules have their own copies of these numbers, for the same reason.
const hundred_percent = 10_000  // in a Percent's units
const weight_of_one = 10_000    // in a Weight's units

pub fn stock_balances(before: State, after: State) -> Bool {
  after.ledger.totals_match(
    before.ledger,
    key: entry => entry.material,
    amount: entry => entry.change,
    totals: after.materials,
    totals_before: before.materials,
    total: material => material.on_hand,
  )
}

pub fn ledger_is_fixed(before: State, after: State) -> Bool {
  after.ledger.all_old_rows(before.ledger, _ => false)
}

// Apart from a leader's adjustments, the ledger has what reported runs used and gave, and no more.
pub fn ledger_follows_runs(before: State, after: State) -> Bool {
  claim if books.ledger_matches_runs(before, after) { result }

  after.ledger.all_changes(before.ledger, (_, _, new_entry) => {
    new_entry is some(entry)
      and (entry.cause is :adjusted(_) or is_booked(before, after, entry.cause, entry.material))
  })
    and after.portions.all_changes(before.portions, ((run_id, name), _, _) => {
      is_booked(before, after, :used(run_id), name)
    })
    and after.runs.all_changes(before.runs, (id, _, new_run) => {
      new_run is some(run) and is_booked(before, after, :made(id), run.makes)
    })
}

fn is_booked(before: State, after: State, cause: Cause, name: Str) -> Bool {
  claim if books.is_booked(before, after, cause, name) { result }

  after.ledger.total_change(before.ledger, entry => change_for(entry, cause, name))
    == owed(after, cause, name) - owed(before, cause, name)
}

pub fn change_for(entry: Entry, cause: Cause, name: Str) -> MgChange {
  if entry.cause == cause and entry.material == name { entry.change } else { 0 }
}

// What a run's lines in a material's ledger should come to.
pub fn owed(state: State, cause: Cause, name: Str) -> MgChange {
  match cause {
    :used(run_id) if state.portions.get((run_id, name)) is some(portion) => {
      if portion.fate is :used { -portion.mg } else { 0 }
    }
    :made(run_id) if state.runs.get(run_id) is some(run) => {
      if run.makes == name and run.status is :reported(mg) { mg } else { 0 }
    }
    else => 0
  }
}

// A Material can't have more reserved than on hand, so this keeps two runs from holding the same
// milligram.
pub fn portions_are_backed(before: State, after: State) -> Bool {
  after.portions.totals_match(
    before.portions,
    key: portion => portion.material,
    amount: portion => if portion.fate is :reserved { portion.mg } else { 0 },
    totals: after.materials,
    totals_before: before.materials,
    total: material => material.reserved,
  )
}

pub table fate_for(status: Status) -> Fate {
  :open        => :reserved
  :reported(_) => :used
  :released    => :returned
}

pub fn portions_follow_runs(before: State, after: State) -> Bool {
  claim if books.runs_match_portions(before, after) { result }

  after.portions.all_changes(before.portions, (key, _, _) => follows_run(before, after, key))
}

// A portion is made along with its run, as that run's due of one input and on its step's account.
// From then on only its fate changes, when its run ends.
fn follows_run(before: State, after: State, key: (Text, Text)) -> Bool {
  claim if books.follows_run(before, after, key) { result }

  (run_id, input) = key
  now = after.portions.get(key) else return false
  run = after.runs.get(run_id) else return false
  if now.fate != fate_for(run.status) { return false }
  if before.portions.get(key) is some(was) { return was == Portion { ..now, fate: :reserved } }

  step = after.steps.get(run.makes) else return false
  not before.runs.has(run_id) and is_due(now, step, run.scale, input)
}

// Whether this is the input's proportion of the scale, rounded up.
pub fn is_due(portion: Portion, step: Step, scale: PositiveMg, input: Str) -> Bool {
  parts = step.inputs.get(input) else return false
  total_parts = step.inputs.values().sum()
  portion.material == input
    and portion.step_id == step.id
    and (i128(portion.mg) - 1) * total_parts < i128(scale) * parts <= i128(portion.mg) * total_parts
}

pub fn runs_hold_their_inputs(before: State, after: State) -> Bool {
  claim if books.runs_match_portions(before, after) { result }

  after.runs.all_changes(before.runs, (id, _, _) => holds_inputs(before, after, id))
}

// A new run has a portion of every input, and one that ends leaves none behind.
fn holds_inputs(before: State, after: State, id: Str) -> Bool {
  claim if books.holds_inputs(before, after, id) { result }

  run = after.runs.get(id) else return false
  if before.runs.get(id) is some(was) {
    return is_correction(was, run)
      or after.portions.all().under(id).values().all(it => it.fate == fate_for(run.status))
  }

  step = after.steps.get(run.makes) else return false
  step.inputs.all((input, _) => after.portions.has((id, input)))
}

pub fn steps_outlast_runs(before: State, after: State) -> Bool {
  after.steps.all_changes(before.steps, (makes, old_step, new_step) => {
    was = old_step else return true
    (new_step is some(now) and is_same_step(was, now))
      or after.runs.count_by(it => it.open, makes) == 0
  })
}

// A run gets its terms from its step as it's reported, and they never change after that.
pub fn terms_are_fixed_by_reports(before: State, after: State) -> Bool {
  after.runs.all_changes(before.runs, (_, old_run, new_run) => {
    now = new_run else return false
    was = old_run else return now.terms is none
    if was.status is not :open or now.status is not :reported(_) { return now.terms == was.terms }

    terms = now.terms else return false
    step = before.steps.get(now.makes) else return false
    terms.step_id == step.id
      and terms.expected_yield == step.expected_yield
      and terms.weight == now.scale * weight_of_one / max(step.history.largest_scale, now.scale)
  })
}

// The trial rule and the estimates both trust a step's history.
pub fn histories_follow_reports(before: State, after: State) -> Bool {
  claim if books.histories_match_runs(before, after) { result }

  after.steps.all_changes(before.steps, (makes, _, _) => history_adds_up(before, after, makes))
    and after.runs.all_changes(before.runs, (_, _, new_run) => {
      new_run is some(run) and history_adds_up(before, after, run.makes)
    })
}

// A step starts with no history, and follows just its own runs as they're reported and corrected.
fn history_adds_up(before: State, after: State, makes: Str) -> Bool {
  claim if books.history_adds_up(before, after, makes) { result }

  now = after.steps.get(makes) else return true
  earlier = earlier_history(before.steps.get(makes), now)
  Total.all.all(total => total_adds_up(before, after, makes, earlier, now, total))
}

// A step that an earlier version saved may be given its largest scale, once, with no report.
fn total_adds_up(
  before: State,
  after: State,
  makes: Str,
  earlier: History,
  now: Step,
  total: Total,
) -> Bool {
  claim if books.total_adds_up(before, after, makes, earlier, now, total) { result }

  (total is :largest_scale and has_runs_but_no_scale(earlier))
    or after.runs.total_change(
      before.runs,
      run => total.added_by(run, makes, now.id, earlier.largest_scale),
    ) == total.of(now.history) - total.of(earlier)
}

pub fn has_runs_but_no_scale(history: History) -> Bool {
  history.runs > 0 and history.largest_scale == 0
}

pub fn earlier_history(old_step: Step?, now: Step) -> History {
  if old_step is some(was) and is_same_step(was, now) { was.history } else { History {} }
}

pub type Total = runs | successes | weight | weighted_yields | largest_scale

pub fn Total.of(self, history: History) -> Size {
  match self {
    :runs => history.runs
    :successes => history.successes
    :weight => history.weight
    :weighted_yields => history.weighted_yields
    :largest_scale => history.largest_scale
  }
}

// What this run adds to the history of this step, which makes this material and has had this
// `largest` scale. A run with no terms was counted by an earlier version, and never changes.
pub fn Total.added_by(self, run: Run, makes: Str, step_id: Str, largest: Mg) -> Int {
  :reported(mg) = run.status else return 0
  terms = run.terms else return 0
  if run.makes != makes or terms.step_id != step_id { return 0 }
  match self {
    :runs => 1
    :successes => if is_success(run.scale, mg, terms) { 1 } else { 0 }
    :weight => terms.weight
    :weighted_yields => terms.weight * (mg * hundred_percent / run.scale)
    :largest_scale => max(run.scale - largest, 0)
  }
}

// A success gives at least a quarter of the expected yield.
fn is_success(scale: PositiveMg, obtained: Mg, terms: Terms) -> Bool {
  4 * obtained * hundred_percent >= scale * terms.expected_yield.units
}

pub fn is_same_step(was: Step, now: Step) -> Bool { was.id == now.id and was.inputs == now.inputs }

pub fn draws_add_up(before: State, after: State) -> Bool {
  after.portions.totals_match(
    before.portions,
    key: portion => (portion.step_id, portion.material),
    amount: portion => if portion.fate is :returned { 0 } else { portion.mg },
    totals: after.drawn,
    totals_before: before.drawn,
    total: mg => mg,
  )
}

// Whenever a step that has never succeeded draws more of a scarce input, by a new portion or an
// edited one, all that it has drawn is within its share of that plus what's still free.
pub fn trials_keep_to_share(before: State, after: State) -> Bool {
  after.portions.all_changes(before.portions, ((run_id, name), old_portion, new_portion) => {
    now = new_portion else return true
    if old_portion is some(was) and draws_no_more(was, now) { return true }

    run = after.runs.get(run_id) else return false
    step = after.steps.get(run.makes) else return false
    material = after.materials.get(name) else return false
    drawn = after.drawn.get((step.id, name)) else 0
    now.step_id == step.id
      and now.material == name
      and (step.history.successes > 0 or is_within_share(material, drawn))
  })
}

// A step could also end up over its share by losing the success that let it draw so much. It needs
// that success until its runs have ended, when there's nothing left to give back.
pub fn needed_successes_stay(before: State, after: State) -> Bool {
  claim if books.needed_successes_stay(before, after) { result }

  after.steps.all_changes(before.steps, (makes, old_step, new_step) => {
    was = old_step else return true
    now = new_step else return true
    was.history.successes == 0
      or now.history.successes > 0
      or after.runs.count_by(it => it.open, makes) == 0
      or now.inputs.all((name, _) => {
        after.materials.get(name) is some(material)
          and is_within_share(material, after.drawn.get((now.id, name)) else 0)
      })
  })
}

pub fn draws_no_more(was: Portion, now: Portion) -> Bool {
  was == Portion { ..now, fate: was.fate } and (was.fate is not :returned or now.fate is :returned)
}

pub fn is_within_share(material: Material, drawn: Int) -> Bool {
  share = material.trial_share else return true
  i128(drawn) * hundred_percent
    <= (i128(drawn) + material.on_hand - material.reserved) * share.units
}

// Once a run has ended, all that can change is the amount that was reported.
pub fn runs_end_once(before: State, after: State, tx: Tx) -> Bool {
  after.runs.all_changes(before.runs, (_, old_run, new_run) => {
    now = new_run else return false
    was = old_run else return now.status is :open and now.chemist == tx.user_id
    (was.status is :open or is_correction(was, now))
      and was == Run { ..now, status: was.status, terms: was.terms }
      and (was.chemist == tx.user_id or tx.role >= leader_role)
  })
}

pub fn is_correction(was: Run, now: Run) -> Bool {
  was.status is :reported(_) and now.status is :reported(_) and was.terms is not none
}

pub fn needs_no_leader(before: State, after: State) -> Bool {
  after.materials.all_changes(before.materials, (_, old_material, new_material) => {
    old_material is some(was) and new_material is some(now) and was.trial_share == now.trial_share
  })
    and after.ledger.all_changes(before.ledger, (_, _, now) => now?.cause is not some(:adjusted(_)))
    and after.goals.all_changes(before.goals, (_, _, _) => false)
    and after.steps.all_changes(before.steps, (_, old_step, new_step) => {
      old_step is some(was)
        and new_step is some(now)
        and was == Step { ..now, history: was.history }
    })
}
