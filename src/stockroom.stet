// Changes to the stock.
import error
import server/saved_state { Tx }
import ./amounts { max_mg, Mg, MgChange }
import ./state { State }
import ./stock { Cause, Entry }

// Adds to what's on hand, or takes from it, and writes that in the ledger.
pub fn book(edit state: State, edit tx: Tx, name: Str, change: MgChange, take cause: Cause) {
  var material = error.found(state.materials.get(name))
  if -change > material.on_hand {
    fail error.conflict("only {material.on_hand} mg is in stock", code: "not_in_stock")
  }

  material.on_hand = Mg.of(material.on_hand + change)
    else fail error.conflict("a stock can't be over {max_mg} mg", code: "stock_too_large")
  state.materials.put(name, material)
  entry = Entry { material: name, change, cause, author: tx.user_id, at: tx.now }
  state.ledger.insert(tx.new_id(), entry)
}
