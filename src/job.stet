// A changeover that a crew is working through, with its record of what's really bolted on.
import error
import server/store
import ./changeover { Step }
import ./kit { Kit, Label }
import ./layout { all_fit, in_the_way, is_clear, Layout }
import ./round { check_fits }

// `round` is the one that's being put up.
pub type Job { pub readonly round: Label, pub readonly record: Layout }
pub Job is store.Row

pub fn Job.new(take round: Label, take record: Layout) -> Job { Job { round, record } }

// Each piece is in the stock and on a hole that exists, and no two need the same room.
pub spec fn Job.is_sound(self, kit: Kit) -> Bool {
  all_fit(kit, @record) and is_clear(kit, @record)
}

pub type Marks = List<Step> where it.size <= 4_000, "can have at most 4,000 steps"

// Records that `steps` were done, in order, or else refuses them all. They needn't lead to the
// plan, since that's how a slip is undone. Returns the indexes of those that changed nothing, as
// when two people mark one step.
pub fn Job.mark(edit self, kit: Kit, steps: Marks) -> List<Int> {
  for at, step in steps { check_fits(kit, step.piece, step.placement, "steps[{at}]") }
  var record = copy @record, skipped = List<Int>()
  for at, step in steps {
    is_there = record.get(step.piece) == step.placement
    match (step.action, is_there) {
      (:remove, false) | (:install, true) => skipped.push(at)
      (:remove, true) => _ = record.swap_remove(step.piece)
      (:install, false) => {
        check_can_install(kit, record, step, "steps[{at}]")
        record[step.piece] = step.placement
      }
    }
  }

  @record = record
  skipped
}

fn check_can_install(kit: Kit, record: Layout, step: Step, field: Str) {
  if record.has(step.piece) {
    refusal = error.conflict("installs a piece that has another placement", code: "piece_changed")
    fail error.with_field(refusal, field)
  }

  if not in_the_way(kit, record, step.piece, step.placement).is_empty() {
    refusal = error.conflict("installs a piece whose room is taken", code: "in_the_way")
    fail error.with_field(refusal, field)
  }
}
