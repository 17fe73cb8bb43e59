// The stored data, and the rules that every change to it follows.
import server/private_rows { Private }
import server/saved_state { Tx }
import server/store

pub type Title = Text where 1 <= it.size <= 200

pub data Competition { name: Title }

// The owner of each `Private` row is its competition's id.
pub type State { pub competitions: store.Table<Text, Private<Competition>> = store.Table() }
pub State is store.Tables

pub const database = saved_state.Database<State>.new()

pub State is saved_state.Stored {
  keeps_members = true

  fn rules(before: State, after: State, edit tx: Tx) {
    // A new table won't compile until it's listed here.
    State { competitions } = after

    true_owner =
      competitions.all_changes(before.competitions, (id, _, row) => (row?.owner else id) == id)
    tx.guard_rule("a row belongs to the competition in its key", true_owner)
  }
}
