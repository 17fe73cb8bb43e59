// A changeover that a crew is working through, with its record of what's really bolted on.
import server/store
import ./kit { Kit, Label }
import ./layout { all_fit, is_clear, Layout }

// `round` is the one that's being put up.
pub type Job { pub readonly round: Label, pub readonly record: Layout }
pub Job is store.Row

pub fn Job.new(take round: Label, take record: Layout) -> Job { Job { round, record } }

// Each piece is in the stock and on a hole that exists, and no two need the same room.
pub spec fn Job.is_sound(self, kit: Kit) -> Bool {
  all_fit(kit, @record) and is_clear(kit, @record)
}
