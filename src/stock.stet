// What the lab holds of each material, and the ledger that accounts for it.
import ./amounts { Mg, MgChange }

pub data Material { on_hand: Mg = 0 }

// A line of the ledger. `author` is a person's id.
pub data Entry { material: Text, change: MgChange, cause: Cause, author: Text, at: Moment }

pub type Cause = adjusted(note: Text)
