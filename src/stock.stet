// What the lab holds of each material, and the ledger that accounts for it.
import ./amounts { Mg, MgChange }

// `reserved` is the part of `on_hand` that open runs have claimed.
pub data Material { on_hand: Mg = 0, reserved: Mg = 0 } where reserved <= on_hand

pub fn Material.free(self) -> Mg { @on_hand - @reserved }

// What one run claimed of one input.
pub data Portion { material: Text, step_id: Text, mg: Mg, fate: Fate = :reserved }

pub type Fate = reserved | used | returned

// A line of the ledger. `author` is a person's id.
pub data Entry { material: Text, change: MgChange, cause: Cause, author: Text, at: Moment }

pub type Cause = adjusted(note: Text) | used(run_id: Text) | made(run_id: Text)
