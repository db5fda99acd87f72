// What the lab holds of each material, and the ledger that accounts for it.
import ./amounts { Mg, MgChange, Share, whole }

// `reserved` is the part of `on_hand` that open runs have claimed. A material is scarce if it has a
// `trial_share`.
pub data Material { on_hand: Mg = 0, reserved: Mg = 0, trial_share: Share? = none }
  where reserved <= on_hand

pub fn Material.free(self) -> Mg { @on_hand - @reserved }

// The most that a step which has never succeeded may still claim, if it has `drawn` this much
// already. The share is taken of the stock that would be free if the step had never been tried, so
// neither splitting a claim nor failing again and again gets it any more.
pub fn Material.left_for_trials(self, drawn: Int) -> Mg {
  require drawn >= 0
  claim result <= @free()
  claim if @trial_share is none { result == @free() }
  claim if @trial_share is some(share) {
    (result == 0 or (drawn + result) * whole <= (drawn + @free()) * share.units)
      and (drawn + result + 1) * whole > (drawn + @free()) * share.units
  }

  // Trials can't take the last of a scarce material.
  claim if @trial_share is some(share) and share < 100 and @free() > 0 { result < @free() }

  share = @trial_share else return @free()
  allowed =
    (drawn + @free()).mul_div(share.units, whole, :floor) else panic("a share is at most 100%")

  // The step is over its share if the stock or the share has fallen since it drew.
  max(allowed - drawn, 0)
}

// Whether such a step has drawn more than its share already.
pub fn Material.is_overdrawn(self, drawn: Int) -> Bool {
  share = @trial_share else return false
  i128(drawn) * whole > (i128(drawn) + @free()) * share.units
}

// The least that has to be free for such a step to get a milligram more, or none if no stock would
// be enough.
pub fn Material.stock_for_trial(self, drawn: Int) -> Mg? {
  require drawn >= 0
  claim if @trial_share is none { result == 0 }
  claim if @trial_share is some(share) {
    every free: Mg {
      (result is some(least) and least <= free)
        == ((drawn + 1) * whole <= (drawn + free) * share.units)
    }
  }

  share = @trial_share else return 0
  if share == 0 { return none }
  Mg.of((try (drawn + 1).mul_div(whole, share.units, :ceiling)) - drawn)
}

// What one run claimed of one input.
pub data Portion { material: Text, step_id: Text, mg: Mg, fate: Fate = :reserved }

pub type Fate = reserved | used | returned

// A line of the ledger. `author` is a person's id.
pub data Entry { material: Text, change: MgChange, cause: Cause, author: Text, at: Moment }

pub type Cause = adjusted(note: Text) | used(run_id: Text) | made(run_id: Text)
