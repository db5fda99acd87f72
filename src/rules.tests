// These break each rule on purpose. The routes never do, so nothing else would notice if a rule
// were weakened or removed.
import json
import server/saved_state { Tx }
import ./amounts { Mg, PositiveMg, Share }
import ./bench
import ./route_book
import ./steps { Inputs, Step, Terms }
import ./state { Goal, leader_role }
import ./stock { Material, Portion }
import ./stockroom

// Ids are made from the time, so each change needs its own.
fn tx_for(person: Str, minute: Int) -> Tx {
  saved_state.fake_tx(
    person,
    Moment.epoch() + 1m * minute,
    if person == "lee" { leader_role } else { 0 },
  )
}

// There's 100 mg of salt, and Ann has claimed 5 mg of it to make dye.
fn sample_lab() -> State {
  var lab = State {}, tx = tx_for("lee", 0)
  route_book.enter(edit lab, edit tx, "dye", json.decode<Inputs>(`{"salt":1}`), 50)
  stockroom.book(edit lab, edit tx, "salt", 100, :adjusted(""))
  tx = tx_for("ann", 1)
  _ = bench.start_run(edit lab, edit tx, "dye", 5)
  lab
}

fn first_run(lab: State) -> Text { lab.runs.all().keys()[0] }

fn dye_step(lab: State) -> Step { lab.steps.get("dye") else panic("the sample has this step") }

fn new_run(scale: PositiveMg) -> Run {
  Run { makes: "dye", scale, chemist: "ann", claimed_at: Moment.epoch() }
}

fn set_status(edit lab: State, status: Status) {
  _ = lab.runs.update(first_run(lab), run => run.status = status)
}

// Ann's run takes 5 mg more, and the totals follow.
fn grow_portion(edit lab: State) {
  _ = lab.portions.update((first_run(lab), "salt"), portion => portion.mg += 5)
  _ = lab.materials.update("salt", salt => salt.reserved += 5)
  lab.drawn.put((dye_step(lab).id, "salt"), 10)
}

// Returns the first rule that this person's edit breaks.
fn broken_by(person: Str, make_edit: fn(edit State, edit Tx)) -> Text? {
  broken_from(sample_lab(), person, make_edit)
}

fn broken_from(before: State, person: Str, make_edit: fn(edit State, edit Tx)) -> Text? {
  var after = copy before, tx = tx_for(person, 9)
  make_edit(edit after, edit tx)
  saved_state.run_rules(before, after, edit tx)
  tx.broken_rule.map(rule => "{rule.text()}")
}

test "stock can't change without a line in the ledger" {
  expect broken_by("lee", (lab, _) => {
    _ = lab.materials.update("salt", salt => salt.on_hand += 1)
  }) == "stock is the sum of its ledger"
}

test "the ledger can't be rewritten" {
  expect broken_by("lee", (lab, _) => {
    for id in lab.ledger.all().keys() { _ = lab.ledger.update(id, entry => entry.author = "bo") }
  }) == "the ledger is never rewritten"
}

const wrongly_booked = "the ledger has what reported runs used and gave"

test "a report books no more and no less than its run used and gave" {
  (material, change) = (each("salt", "dye"), each(-1, 1))
  is_use = each(true, false)
  expect broken_by("ann", (lab, tx) => {
    id = first_run(lab)
    bench.report(edit lab, edit tx, id, 3)
    stockroom.book(edit lab, edit tx, material, change, if is_use { :used(id) } else { :made(id) })
  }) == wrongly_booked
}

test "a report can't leave its inputs or its product out of the books" {
  material = each("salt", "dye")
  expect broken_by("ann", (lab, tx) => {
    bench.report(edit lab, edit tx, first_run(lab), 3)
    for (id, entry) in lab.ledger.all_with_key(it => it.material, material).to_list() {
      if entry.cause is :adjusted(_) { continue }
      lab.ledger.remove(id)
      _ = lab.materials.update(material, stock => stock.on_hand -= entry.change)
    }
  }) == wrongly_booked
}

test "nothing is booked to a run that's open, released or unknown" {
  state = each("open", "released", "unknown")
  expect broken_by("ann", (lab, tx) => {
    if state == "released" { bench.release(edit lab, edit tx, first_run(lab)) }
    id = if state == "unknown" { "r" } else { first_run(lab) }
    stockroom.book(edit lab, edit tx, "salt", -5, :used(id))
  }) == wrongly_booked
}

test "only a leader adjusts stock" {
  person = each("lee", "ann")
  broken =
    broken_by(person, (lab, tx) => stockroom.book(edit lab, edit tx, "salt", 1, :adjusted("")))
  expect (broken is none) == (person == "lee")
}

test "a run can't hold stock that isn't set aside" {
  portion = Portion { material: "salt", step_id: "s", mg: 1 }
  expect broken_by("ann", (lab, _) => lab.portions.insert(("r", "salt"), portion))
    == "every portion is backed by stock"
}

const wrongly_changed = "a run ends once, and only its chemist or a leader changes it"

test "only its chemist or a leader ends a run" {
  person = each("ann", "lee", "bo")
  broken = broken_by(person, (lab, tx) => {
    set_status(edit lab, :released)
    stockroom.settle(edit lab, edit tx, first_run(lab), were_used: false)
  })

  expect broken == if person == "bo" { wrongly_changed } else { none }
}

test "a run can't be removed, resized or opened in another's name" {
  way = each("remove", "resize", "open")
  expect broken_by("lee", (lab, _) => match way {
    "remove" => lab.runs.remove(first_run(lab))
    "resize" => { _ = lab.runs.update(first_run(lab), run => run.scale = 6) }
    else => lab.runs.insert("r", new_run(1))
  }) == wrongly_changed
}

// Ann's run has given 3 mg.
fn reported_lab() -> State {
  var lab = sample_lab(), tx = tx_for("ann", 5)
  bench.report(edit lab, edit tx, first_run(lab), 3)
  lab
}

test "a reported run can't be reopened, released or given a new amount and nothing else" {
  status: Status = each(:open, :released, :reported(4))
  expect broken_from(reported_lab(), "lee", (lab, _) => set_status(edit lab, status))
    == if status is :reported(_) { unearned_history } else { wrongly_changed }
}

test "a run that's released, or was reported with no terms, can't be given an amount" {
  var before = reported_lab()
  if each(true, false) { set_status(edit before, :released) } else { set_terms(edit before, none) }
  expect broken_from(before, "lee", (lab, _) => set_status(edit lab, :reported(4)))
    == wrongly_changed
}

test "only its chemist or a leader corrects a run" {
  person = each("ann", "lee", "bo")
  broken = broken_from(reported_lab(), person, (lab, _) => {
    var as_ann = tx_for("ann", 9)
    bench.correct(edit lab, edit as_ann, first_run(lab), 4)
  })

  expect broken == if person == "bo" { wrongly_changed } else { none }
}

test "a correction books just its difference" {
  (material, change) = (each("salt", "dye"), each(-1, 1))
  expect broken_from(reported_lab(), "ann", (lab, tx) => {
    bench.correct(edit lab, edit tx, first_run(lab), 4)
    stockroom.book(edit lab, edit tx, material, change, :made(first_run(lab)))
  }) == wrongly_booked
}

test "a run can't end and still hold stock" {
  status: Status = each(:released, :reported(0))
  expect broken_by("ann", (lab, _) => set_status(edit lab, status))
    == "a run holds its inputs until it ends"
}

test "a run can't open without holding stock" {
  expect broken_by("ann", (lab, _) => lab.runs.insert("r", new_run(1)))
    == "a run holds its inputs until it ends"
}

test "an open run can't give up its stock" {
  were_used = each(true, false)
  expect broken_by(
    "ann",
    (lab, tx) => stockroom.settle(edit lab, edit tx, first_run(lab), were_used),
  ) == "a portion follows its run"
}

test "a released run's stock isn't used up" {
  expect broken_by("ann", (lab, tx) => {
    set_status(edit lab, :released)
    stockroom.settle(edit lab, edit tx, first_run(lab), were_used: true)
  }) == "a portion follows its run"
}

test "a run holds just its due, on its own step's account" {
  mg: Mg = each(6, 7, 8)
  is_own_step = each(true, false)
  broken = broken_by("ann", (lab, _) => {
    step_id = if is_own_step { dye_step(lab).id } else { "another" }
    lab.runs.insert("r", new_run(7))
    stockroom.reserve(edit lab, "r", Portion { material: "salt", step_id, mg })
  })

  expect broken
    == if not is_own_step {
      "trials keep to their share"
    } else if mg != 7 {
      "a portion follows its run"
    } else {
      none
    }
}

test "a portion can't grow after its claim" {
  expect broken_by("ann", (lab, _) => grow_portion(edit lab)) == "a portion follows its run"
}

test "a step with an open run can't be removed or replaced" {
  way = each("remove", "new id", "new inputs")
  expect broken_by("lee", (lab, _) => match way {
    "remove" => lab.steps.remove("dye")
    "new id" => lab.steps.put("dye", Step { ..dye_step(lab), id: "another" })
    else => lab.steps.put("dye", Step { ..dye_step(lab), inputs: json.decode<Inputs>(`{"ore":1}`) })
  }) == "a step outlasts its open runs"
}

test "a trial can't end up with more than its share" {
  share: Share = each(9.99, 10)
  broken = broken_by("lee", (lab, tx) => {
    _ = bench.start_run(edit lab, edit tx, "dye", 5)
    _ = lab.materials.update("salt", salt => salt.trial_share = share)
  })

  expect broken == if share < 10 { "trials keep to their share" } else { none }
}

test "a trial can't pass its share by enlarging a portion" {
  expect broken_by("lee", (lab, _) => {
    grow_portion(edit lab)
    _ = lab.materials.update("salt", salt => salt.trial_share = 9.99)
  }) == "trials keep to their share"
}

fn set_terms(edit lab: State, terms: Terms?) {
  _ = lab.runs.update(first_run(lab), run => run.terms = terms)
}

const wrong_terms = "a run's terms are those of its first report"

test "a report keeps its step, its weight and the expected yield" {
  due = Terms { step_id: dye_step(sample_lab()).id, weight: 10_000, expected_yield: 50 }
  terms: Terms? = each(
    none,
    Terms { ..due, step_id: "another" },
    Terms { ..due, weight: 9_999 },
    Terms { ..due, expected_yield: 49 },
    due,
  )

  broken = broken_by("ann", (lab, tx) => {
    bench.report(edit lab, edit tx, first_run(lab), 0)
    set_terms(edit lab, terms)
  })

  expect broken == if terms == due { none } else { wrong_terms }
}

test "a run that's open or released gets no terms" {
  is_released = each(true, false)
  expect broken_by("ann", (lab, tx) => {
    if is_released { bench.release(edit lab, edit tx, first_run(lab)) }
    set_terms(edit lab, dye_step(lab).terms_for(5))
  }) == wrong_terms
}

test "a correction can't change a run's terms" {
  expect broken_from(reported_lab(), "ann", (lab, tx) => {
    bench.correct(edit lab, edit tx, first_run(lab), 4)
    set_terms(edit lab, Terms { ..dye_step(lab).terms_for(5), expected_yield: 49 })
  }) == wrong_terms
}

const unearned_history = "a step's history is that of its reported runs"

test "nobody can give a step a success that wasn't reported" {
  expect broken_by(each("ann", "lee"), (lab, _) => {
    _ = lab.steps.update("dye", step => step.history = History { runs: 1, successes: 1 })
  }) == unearned_history
}

test "a report adds just its own result to its step's history" {
  earned = History { runs: 1, weight: 10_000, largest_scale: 5 }
  history = each(
    History {},
    History { ..earned, runs: 2 },
    History { ..earned, successes: 1 },
    History { ..earned, weight: 9_999 },
    History { ..earned, weighted_yields: 1 },
    History { ..earned, largest_scale: 4 },
    History { ..earned, largest_scale: 6 },
    earned,
  )

  broken = broken_by("ann", (lab, tx) => {
    bench.report(edit lab, edit tx, first_run(lab), 0)
    _ = lab.steps.update("dye", step => step.history = history)
  })

  expect broken == if history == earned { none } else { unearned_history }
}

test "a report is a success just if it gives a quarter of the expected yield" {
  obtained: Mg = each(1, 2)
  successes: Size = each(0, 1)
  var before = sample_lab(), claim_tx = tx_for("ann", 5)
  id = bench.start_run(edit before, edit claim_tx, "dye", 16)
  broken = broken_from(before, "ann", (lab, tx) => {
    bench.report(edit lab, edit tx, id, obtained)
    _ = lab.steps.update("dye", step => step.history.successes = successes)
  })

  expect broken == if (successes == 1) == (obtained == 2) { none } else { unearned_history }
}

test "a correction replaces just its own result in its step's history" {
  earned = History { runs: 1, weight: 10_000, largest_scale: 5 }
  history = each(
    dye_step(reported_lab()).history,
    History { ..earned, runs: 2 },
    History { ..earned, successes: 1 },
    History { ..earned, weight: 20_000 },
    History { ..earned, weighted_yields: 1 },
    History { ..earned, largest_scale: 6 },
    earned,
  )

  broken = broken_from(reported_lab(), "ann", (lab, tx) => {
    bench.correct(edit lab, edit tx, first_run(lab), 0)
    _ = lab.steps.update("dye", step => step.history = history)
  })

  expect broken == if history == earned { none } else { unearned_history }
}

test "a correction doesn't count toward a step that took the place of the run's" {
  var before = reported_lab()
  _ = before.steps.update("dye", step => step.id = "another")
  expect broken_from(before, "ann", (lab, tx) => {
    bench.correct(edit lab, edit tx, first_run(lab), 4)
    _ = lab.steps.update("dye", step => step.history.weighted_yields += 10_000 * 2_000)
  }) == unearned_history
}

test "a step can't lose its last success while it has an open run and is over its share" {
  share: Share = each(14.99, 15)
  is_open = each(true, false)
  var before = reported_lab(), claim_tx = tx_for("ann", 6)
  id = bench.start_run(edit before, edit claim_tx, "dye", 10)
  if not is_open { bench.report(edit before, edit claim_tx, id, 0) }
  broken = broken_from(before, "lee", (lab, tx) => {
    bench.correct(edit lab, edit tx, first_run(lab), 0)
    _ = lab.materials.update("salt", salt => salt.trial_share = share)
  })

  expect broken
    == if is_open and share < 15 {
      "a step keeps a success while it has an open run and is over its trial share"
    } else {
      none
    }
}

test "a new step inherits no success" {
  expect broken_by("lee", (lab, _) => {
    lab.steps.put("ink", Step { ..dye_step(lab), history: History { runs: 1, successes: 1 } })
  }) == unearned_history
}

test "what a step has drawn can't be forgotten" {
  expect broken_by("lee", (lab, _) => { _ = lab.drawn.remove_range(:all) })
    == "a step's draws add up"
}

test "only a leader sets a trial share or an expected yield" {
  (person, is_share) = (each("lee", "ann"), each(true, false))
  broken = broken_by(person, (lab, _) => {
    if is_share {
      _ = lab.materials.update("salt", salt => salt.trial_share = 50)
    } else {
      _ = lab.steps.update("dye", step => step.expected_yield = 99)
    }
  })

  expect (broken is none) == (person == "lee")
}

test "only a leader sets a goal" {
  person = each("lee", "ann")
  broken = broken_by(person, (lab, _) => lab.goals.put("dye", Goal { id: "g", wanted: 1 }))
  expect (broken is none) == (person == "lee")
}

test "only a leader adds or removes a step, or adds a material" {
  (person, way) = (each("lee", "ann"), each("add step", "remove step", "add material"))
  broken = broken_by(person, (lab, tx) => match way {
    "add step" => lab.steps.put("ink", dye_step(lab))
    "remove step" => {
      bench.release(edit lab, edit tx, first_run(lab))
      lab.steps.remove("dye")
    }
    else => lab.materials.put("ink", Material {})
  })

  expect broken == if person == "lee" { none } else { "only a leader does a leader's work" }
}
