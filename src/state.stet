// The stored data, and the rules that every change to it has to follow.
import server/saved_state { Tx }
import server/store
import ./names { Name }

pub data Sponsor { name: Name }

pub type State { pub sponsors: store.Table<Text, Sponsor> = store.Table() }
pub State is store.Tables

pub const database = saved_state.Database<State>.new()

pub State is saved_state.Stored {
  keeps_members = true

  fn rules(before: State, after: State, edit tx: Tx) {
    // A new table won't compile until it's listed here.
    State { sponsors } = after

    sponsors_stay = sponsors.all_changes(before.sponsors, (id, _, _) => sponsors.has(id))
    tx.guard_rule("a sponsor is never removed", sponsors_stay)
  }
}
