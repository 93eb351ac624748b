// The stored data, and the rules that every change to it follows.
import server/saved_state { Tx }
import server/store

pub type Title = Text where not it.is_blank() and it.size <= 200, "must have 1 to 200 bytes"

pub data Bridge { name: Title }

pub type State { pub bridges: store.Table<Text, Bridge> = store.Table() }
pub State is store.Tables

pub const database = saved_state.Database<State>.new()

pub State is saved_state.Stored {
  keeps_members = true

  fn rules(before: State, after: State, edit tx: Tx) {
    // A new table won't compile until it's listed here.
    State { bridges } = after

    tx.guard_rule("a bridge is never rewritten", bridges.all_old_rows(before.bridges, _ => false))
  }
}
