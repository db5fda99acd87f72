// These break each rule on purpose. The routes never do, so nothing else would notice if a rule
// were weakened or removed.
import json
import server/saved_state { Tx }
import ./amounts { Share }
import ./bench
import ./route_book
import ./steps { Inputs }
import ./state { Goal, leader_role }
import ./stock { Material, Portion }
import ./stockroom

// Ids are made from the time, so each change needs its own.
fn tx_for(person: Str, minute: Int) -> Tx {
  saved_state.fake_tx(
    person,
    Moment.epoch() + 1m * minute,
    if person == "lee" { leader_role } else { 0 },
  )
}

// There's 100 mg of salt, and Ann has claimed 5 mg of it to make dye.
fn sample_lab() -> State {
  var lab = State {}, tx = tx_for("lee", 0)
  route_book.enter(edit lab, edit tx, "dye", json.decode<Inputs>(`{"salt":1}`), 50)
  stockroom.book(edit lab, edit tx, "salt", 100, :adjusted(""))
  tx = tx_for("ann", 1)
  _ = bench.start_run(edit lab, edit tx, "dye", 5)
  lab
}

// Returns the first rule that this person's edit breaks.
fn broken_by(person: Str, make_edit: fn(edit State, edit Tx)) -> Text? {
  before = sample_lab()
  var after = copy before, tx = tx_for(person, 9)
  make_edit(edit after, edit tx)
  saved_state.run_rules(before, after, edit tx)
  tx.broken_rule.map(rule => "{rule.text()}")
}

test "stock can't change without a line in the ledger" {
  expect broken_by("lee", (lab, _) => {
    _ = lab.materials.update("salt", salt => salt.on_hand += 1)
  }) == "stock is the sum of its ledger"
}

test "the ledger can't be rewritten" {
  expect broken_by("lee", (lab, _) => {
    for id in lab.ledger.all().keys() { _ = lab.ledger.update(id, entry => entry.author = "bo") }
  }) == "the ledger is never rewritten"
}

test "only a leader adjusts stock" {
  person = each("lee", "ann")
  broken =
    broken_by(person, (lab, tx) => stockroom.book(edit lab, edit tx, "salt", 1, :adjusted("")))
  expect (broken is none) == (person == "lee")
}

test "a run can't hold stock that isn't set aside" {
  portion = Portion { material: "salt", step_id: "s", mg: 1 }
  expect broken_by("ann", (lab, _) => lab.portions.insert(("r", "salt"), portion))
    == "every portion is backed by stock"
}

test "only its chemist or a leader ends a run" {
  person = each("ann", "lee", "bo")
  broken = broken_by(person, (lab, _) => {
    for id in lab.runs.all().keys() { _ = lab.runs.update(id, run => run.status = :released) }
  })

  expect (broken is none) == (person != "bo")
}

test "a trial can't end up with more than its share" {
  share: Share = each(9.99, 10)
  broken = broken_by("lee", (lab, tx) => {
    _ = bench.start_run(edit lab, edit tx, "dye", 5)
    _ = lab.materials.update("salt", salt => salt.trial_share = share)
  })

  expect broken == if share < 10 { "trials keep to their share" } else { none }
}

test "what a step has drawn can't be forgotten" {
  expect broken_by("lee", (lab, _) => { _ = lab.drawn.remove_range(:all) })
    == "a step's draws add up"
}

test "only a leader sets a trial share or an expected yield" {
  (person, is_share) = (each("lee", "ann"), each(true, false))
  broken = broken_by(person, (lab, _) => {
    if is_share {
      _ = lab.materials.update("salt", salt => salt.trial_share = 50)
    } else {
      _ = lab.steps.update("dye", step => step.expected_yield = 99)
    }
  })

  expect (broken is none) == (person == "lee")
}

test "only a leader sets a goal" {
  person = each("lee", "ann")
  broken = broken_by(person, (lab, _) => lab.goals.put("dye", Goal { id: "g", wanted: 1 }))
  expect (broken is none) == (person == "lee")
}
