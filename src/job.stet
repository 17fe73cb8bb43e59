// A changeover that a crew is working through, with its record of what's really bolted on.
import error
import server/store
import ./changeover { Step }
import ./kit { Kit, Label }
import ./layout { all_fit, fits, in_the_way, is_clear, Layout, Placement, would_collide }
import ./layout_checks { check_correction, check_fits }

// `round` is the one that's being put up.
pub type Job { pub readonly round: Label, pub readonly record: Layout }
  claim every method { @round == old @round }

pub Job is store.Row

pub fn Job.new(take round: Label, take record: Layout) -> Job { Job { round, record } }

// Each piece is in the stock and on a hole that exists, and no two need the same room.
pub spec fn Job.is_sound(self, kit: Kit) -> Bool {
  opaque
  all_fit(kit, @record) and is_clear(kit, @record)
}

// Adding to the stock spoils no record.
pub proof fn job_stays_sound(job: Job, kit: Kit, grown: Kit) {
  about job.is_sound(kit), job.is_sound(grown)

  require job.is_sound(kit), grown.extends(kit)

  claim job.is_sound(grown)
}

// Fails if the record would be spoiled by `kit`, in which `piece` is corrected.
pub fn Job.check_correction(self, kit: Kit, piece: Label) {
  claim every was: Kit {
    if kit.corrects(was, piece) and @is_sound(was) { succeeds == @is_sound(kit) }
  }

  check_correction(kit, @record, piece, "job")
}

// Returns where the record has `piece` once `steps` have been marked, starting from `start`.
pub spec fn marked(start: Layout, steps: [Step], piece: Label) -> Placement? {
  last = steps.last() else return start.get(piece)
  found = marked(start, steps[..steps.size - 1], piece)
  if last.piece != piece { return found }
  if last.action is :install { return last.placement }
  if found == last.placement { none } else { found }
}

// It removes a piece that doesn't have that placement, or installs one that does.
spec fn is_skipped(step: Step, earlier: [Step], start: Layout) -> Bool {
  (marked(start, earlier, step.piece) == step.placement) == (step.action is :install)
}

// It installs a piece that has another placement, or whose room is taken.
pub spec fn is_refused(kit: Kit, step: Step, earlier: [Step], start: Layout) -> Bool {
  found = marked(start, earlier, step.piece)
  step.action is :install
    and found != step.placement
    and (found is not none or any other: Label {
      would_collide(kit, step.piece, step.placement, other, marked(start, earlier, other))
    })
}

pub spec fn are_accepted(kit: Kit, steps: [Step], start: Layout) -> Bool {
  every i in 0..steps.size {
    fits(kit, steps[i].piece, steps[i].placement)
      and not is_refused(kit, steps[i], steps[..i], start)
  }
}

pub type Marks = List<Step> where it.size <= 4_000, "can have at most 4,000 steps"

// Records that `steps` were done, in order, or else refuses them all. They needn't lead to the
// plan, since that's how a slip is undone. Returns the indexes of those that changed nothing, as
// when two people mark one step.
pub fn Job.mark(edit self, kit: Kit, steps: Marks) -> List<Int> {
  claim if (old self).is_sound(kit) { @is_sound(kit) }
  claim succeeds == are_accepted(kit, steps, old @record)
  claim if fails { identical(self, old self) }
  claim if succeeds {
    every piece: Label { @record.get(piece) == marked(old @record, steps, piece) }
  }

  claim if succeeds {
    every i: Int {
      result.has(i) == (0 <= i < steps.size and is_skipped(steps[i], steps[..i], old @record))
    }
  }

  for at, step in steps { check_fits(kit, step.piece, step.placement, "steps[{at}]") }
  var record = copy @record, skipped = List<Int>()
  for at, step in steps {
    invariant if @is_sound(kit) { all_fit(kit, record) and is_clear(kit, record) }
    invariant every piece: Label { record.get(piece) == marked(@record, steps[..at], piece) }
    invariant every i in 0..at { not is_refused(kit, steps[i], steps[..i], @record) }
    invariant every i: Int {
      skipped.has(i) == (0 <= i < at and is_skipped(steps[i], steps[..i], @record))
    }

    is_there = record.get(step.piece) == step.placement
    match (step.action, is_there) {
      (:remove, false) | (:install, true) => skipped.push(at)
      (:remove, true) => _ = record.swap_remove(step.piece)
      (:install, false) => {
        check_can_install(kit, record, step, "steps[{at}]")
        record[step.piece] = step.placement
      }
    }
  }

  @record = record
  skipped
}

fn check_can_install(kit: Kit, record: Layout, step: Step, field: Str) {
  claim succeeds
    == (not record.has(step.piece) and every other: Label {
      not would_collide(kit, step.piece, step.placement, other, record.get(other))
    })

  if record.has(step.piece) {
    refusal = error.conflict("installs a piece that has another placement", code: "piece_changed")
    fail error.with_field(refusal, field)
  }

  if not in_the_way(kit, record, step.piece, step.placement).is_empty() {
    refusal = error.conflict("installs a piece whose room is taken", code: "in_the_way")
    fail error.with_field(refusal, field)
  }
}
