// Merging what a tablet did offline into a layout that others have changed since. The stages are:
// 1. `reconcile_all` combines each change with what others did to the same piece.
// 2. `hold_back_blocks_with_unseen_holds` keeps a block up if the tablet missed a hold on it.
// 3. `propose` makes the changes that are left, as if there were room for everything.
// 4. `without_stopped_moves` undoes each move that lacks its room or its block.
// 5. `all_held_back` lists what's left for the chief, with each clash's kind.
part merge/proposal, merge/room, merge/spec

import json { Json }
import ./kit { Kit, Label }
import ./layout {
  all_fit, fits, Footprint, footprint, is_bolted_to, is_clear, Layout, place, Placement,
  would_collide,
}

// What a tablet last saw of a piece, and what it has made of it. None means that it's in storage.
pub data Change is Json { was: Placement?, now: Placement? }

// An upload's changes happen at once, so two holds can swap holes.
pub type Upload = Map<Label, Change>

// Two setters want different things of one piece, or two pieces need the same hole. In a `block`
// clash, a hold is to go on a block that was held back or is in storage, or a block is to be stored
// with a hold that the tablet didn't have on it.
pub type ClashKind = hold | hole | block

// A change that was left for the chief setter to decide.
pub data HeldBack { kind: ClashKind, wanted: Placement? }

// The outcome of a merge. If the plan had no collision, nor has this layout.
pub data Merged { layout: Layout, held_back: Map<Label, HeldBack> }

// Whatever is already in the plan stays, and a change that clashes with it is held back.
pub fn merge(kit: Kit, current: Layout, upload: Upload) -> Merged {
  claim every piece: Label { is_accounted_for(current, upload, result, piece) }
  claim if is_clear(kit, current) { is_clear(kit, result.layout) }
  claim if all_fit(kit, current)
      and every piece, change in upload { fits(kit, piece, change.now) } {
    all_fit(kit, result.layout)
      and every piece, held in result.held_back { fits(kit, piece, held.wanted) }
  }

  claim every group: List<Label> {
    if have_room(kit, current, upload, group) and have_blocks(current, upload, group) {
      every piece in group { result.layout.get(piece) == aim(current, upload, piece) }
    }
  }

  var verdicts = reconcile_all(current, upload)
  hold_back_blocks_with_unseen_holds(edit verdicts, current, upload)
  proposal = propose(current, verdicts)
  prove proposal.is_for(current, upload)
  usable = usable_blocks(upload, proposal)
  layout = without_stopped_moves(kit, current, proposal.layout, usable)
  held_back = all_held_back(proposal, layout, usable)

  prove every block: Label {
    held_back.has(block)
      == (objection(current, upload, block) is not none
        or layout.get(block) != proposal.layout.get(block))
  }

  prove every piece: Label {
    is_accounted_for(current, upload, Merged { layout, held_back }, piece)
  }

  Merged { layout, held_back }
}

// Returns the proposal's objections, and then each of its moves that didn't reach `merged`.
fn all_held_back(proposal: Proposal, merged: Layout, usable: Set<Label>) -> Map<Label, HeldBack> {
  claim every piece: Label {
    result.get(piece)
      == if proposal.layout.get(piece) is some(wanted) and merged.get(piece) != wanted {
        HeldBack { kind: why_stopped(wanted, proposal.layout, merged, usable), wanted }
      } else {
        proposal.objections.get(piece)
      }
  }

  var held_back = copy proposal.objections
  for piece, wanted in proposal.layout {
    if merged.get(piece) != wanted {
      held_back[piece] = HeldBack {
        kind: why_stopped(wanted, proposal.layout, merged, usable),
        wanted,
      }
    }
  }

  held_back
}

// A hold that lacks both its block and its hole has a clash over the block.
fn why_stopped(
  wanted: Placement,
  proposed: Layout,
  merged: Layout,
  usable: Set<Label>,
) -> ClashKind {
  :block(on) = wanted.mount else return :hole
  if usable.has(on.block) and merged.get(on.block) == proposed.get(on.block) {
    :hole
  } else {
    :block
  }
}
