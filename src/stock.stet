// What the lab holds of each material.
import ./amounts { Mg }

pub data Material { on_hand: Mg = 0 }
