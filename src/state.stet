// The stored data, and the rules that every change to it follows.
import server/saved_state { Tx }
import server/store
import ./roles { Role }

pub type Title = Text where not it.is_blank() and it.size <= 200, "must have 1 to 200 bytes"

pub data Bridge { name: Title }

// A person's place on a bridge. It's kept once they've been removed, so that they can't take what
// they have seen to another side.
pub data Seat { name: Text, role: Role, is_active: Bool = true }

pub data SeatIndexes { member: store.Index<Text> }

pub SeatIndexes is store.Indexes<(Text, Text), Seat> {
  fn add_keys(edit self, key: (Text, Text), seat: Seat) {
    if seat.is_active { @member.add(key.1) }
  }
}

pub type State {
  pub bridges: store.Table<Text, Bridge> = store.Table(),
  // by bridge and member
  pub seats: store.Table<(Text, Text), Seat, store.InMemory, SeatIndexes> = store.Table(),
}

pub State is store.Tables

pub const database = saved_state.Database<State>.new()

pub fn State.role(self, bridge: Str, member: Str) -> Role? {
  seat = try @seats.get((bridge, member))
  if seat.is_active { seat.role } else { none }
}

pub State is saved_state.Stored {
  keeps_members = true

  // These run after every change, whichever route made it. If one is broken, nothing is saved.
  fn rules(before: State, after: State, edit tx: Tx) {
    // A new table won't compile until it's listed here.
    State { bridges, seats } = after

    tx.guard_rule("a bridge is never rewritten", bridges.all_old_rows(before.bridges, _ => false))

    roles_are_fixed =
      seats.all_changes(before.seats, (_, was, now) => { was is none or now?.role == was?.role })
    tx.guard_rule("nobody changes sides", roles_are_fixed)

    seated_by_chief = seats.all_changes(before.seats, ((bridge, _), _, _) => {
      not before.bridges.has(bridge) or before.role(bridge, tx.user_id) == :chief
    })

    tx.guard_rule("only a chief engineer appoints or removes people", seated_by_chief)
  }
}
