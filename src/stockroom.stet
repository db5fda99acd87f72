// Changes to the stock.
import error
import server/saved_state { Tx }
import ./amounts { max_mg, Mg, MgChange }
import ./books
import ./names
import ./state { State }
import ./stock { Cause, Entry, Material, Portion }

// A new material has no stock.
pub fn add_material(edit state: State, name: Str) {
  if not names.fits_a_path(name) {
    fail error.bad_request("that name couldn't be used in a path", code: "bad_name")
  }

  state.materials.insert(name, Material {})
}

// Adds to what's on hand, or takes from it, and writes that in the ledger.
pub fn book(edit state: State, edit tx: Tx, name: Str, change: MgChange, take cause: Cause) {
  claim if succeeds { books.stock_adds_up(old state, state) }
  claim if succeeds { state.materials.differs_only_at((old state).materials, name) }
  claim if succeeds {
    every other_cause: Cause, other: Text {
      books.booked(old state, state, other_cause, other)
        == if other_cause == old cause and other == name { change } else { 0 }
    }
  }

  var material = error.found(state.materials.get(name))
  check_change(material, change)
  material.on_hand += change
  state.materials.put(name, material)
  entry = Entry { material: name, change, cause, author: tx.user_id, at: tx.now }
  state.ledger.insert(tx.new_id(), entry)
}

// Fails unless the stock can take or spare this much.
pub fn check_change(material: Material, change: MgChange) {
  check_free(material, -change)
  if material.on_hand + change > max_mg {
    fail error.conflict("a stock can't be over {max_mg} mg", code: "stock_too_large")
  }
}

// Sets a portion aside for a run.
pub fn reserve(edit state: State, run_id: Str, portion: Portion) {
  require portion.fate is :reserved
  claim if succeeds { books.stock_adds_up(old state, state) }

  var material = state.material(portion.material)
  check_free(material, portion.mg)
  material.reserved += portion.mg
  state.materials.put(portion.material, material)
  state.portions.insert((run_id, portion.material), portion)
  add_to_drawn(edit state, portion, portion.mg)
}

// Ends a run's hold on its portions, which have either been used up or go back on the shelf.
pub fn settle(edit state: State, edit tx: Tx, run_id: Str, were_used: Bool) {
  claim if succeeds { books.stock_adds_up(old state, state) }
  claim if succeeds { books.settle_run(old state, state, run_id, were_used) }
  claim succeeds
  claim if not were_used { identical(state.ledger, (old state).ledger) }
  claim every name: Text {
    books.on_hand(state, name)
      == books.on_hand(old state, name)
        - if were_used { books.claimed(old state, run_id, name) } else { 0 }
  }

  claim books.stock_needs_no_leader(old state, state)
  claim if succeeds {
    every cause: Cause, name: Text { books.is_booked(old state, state, cause, name) }
  }

  keys = state.portions.all().under(run_id).keys()
  for done, key in keys {
    invariant books.stock_adds_up(old state, state)
    invariant every cause: Cause, name: Text { books.is_booked(old state, state, cause, name) }
    invariant if not were_used { identical(state.ledger, (old state).ledger) }
    invariant every name: Text {
      books.on_hand(state, name)
        == books.on_hand(old state, name)
          - if were_used and keys[..done].has((run_id, name)) {
            books.claimed(old state, run_id, name)
          } else {
            0
          }
    }

    invariant books.stock_needs_no_leader(old state, state)
    invariant every other: (Text, Text) {
      if keys[..done].has(other) {
        books.settle_portion(old state, state, other, were_used)
      } else {
        state.portions.row(other) == (old state).portions.row(other)
      }
    }

    portion = state.portions.get(key) else panic("the key was just listed")
    if portion.fate is not :reserved { panic("a run is settled only once") }
    if portion.material != key.1 { panic("a portion is kept under its own material") }

    var material = state.material(portion.material)
    material.reserved -= portion.mg
    state.materials.put(portion.material, material)
    state.portions.put(key, Portion { ..portion, fate: if were_used { :used } else { :returned } })
    if were_used {
      book(edit state, edit tx, portion.material, -portion.mg, :used(run_id))
    } else {
      add_to_drawn(edit state, portion, -portion.mg)
    }
  }
}

fn add_to_drawn(edit state: State, portion: Portion, change: MgChange) {
  total = state.drawn_by(portion.step_id, portion.material) + change
  state.drawn.put((portion.step_id, portion.material), total)
}

fn check_free(material: Material, needed: Int) {
  if needed > material.free() {
    fail error.conflict(
      "this takes {needed} mg, and only {material.free()} mg is in stock and unreserved",
      code: "not_in_stock",
    )
  }
}
