// The stored data, and the rules that every change to it has to pass.
import server/saved_state { Tx }
import server/store
import ./stock { Material }

// A chemist's role is 0.
pub const leader_role = 1

pub data State {
  materials: store.Table<Text, Material> = store.Table(),  // by name
}

pub State is store.Tables

pub const database = saved_state.Database<State>.new()

pub State is saved_state.Stored {
  keeps_members = true

  fn rules(before: State, after: State, edit tx: Tx) {
    // A new table won't compile until it's listed here.
    State { materials } = after

    are_kept = materials.all_changes(before.materials, (_, _, now) => now is not none)
    tx.guard_rule("a material is never removed", are_kept)
  }
}
