// The stage of a merge that stops each move that lacks its room or its block.
part of merge

// Returns the pieces that may take a new hold, if they're blocks and find room themselves.
fn usable_blocks(upload: Upload, proposal: Proposal) -> Set<Label> {
  claim every block: Label {
    result.has(block)
      == (not proposal.objections.has(block)
        and (proposal.layout.has(block) or names_as_stored(upload, block)))
  }

  var usable = Set.of(proposal.layout.keys())
  for piece, change in upload {
    invariant every block: Label {
      usable.has(block)
        == (proposal.layout.has(block) or (names_as_stored(upload, block) and not _rest.has(block)))
    }

    if change.now is none { usable.add(piece) }
  }

  usable.retain(piece => not proposal.objections.has(piece))
  usable
}

// `have_room` and `have_blocks` again, for a stage that gets the proposal and not the upload.
// `merge` proves its claim about those two from the one about this.
spec fn can_move(
  kit: Kit,
  current: Layout,
  proposed: Layout,
  usable: Set<Label>,
  group: [Label],
) -> Bool {
  every piece in group {
    needed = proposed.get(piece)
    (every other: Label {
      not would_collide(kit, piece, needed, other, proposed.get(other))
        and (group.has(other) or not would_collide(kit, piece, needed, other, current.get(other)))
    })
      and if new_block(current.get(piece), needed) is some(block) {
        usable.has(block) and (group.has(block) or proposed.get(block) == current.get(block))
      }
  }
}

// Returns `proposed`, except that each piece that lacks its room or its block stays where it is
// now.
fn without_stopped_moves(
  kit: Kit,
  current: Layout,
  proposed: Layout,
  usable: Set<Label>,
) -> Layout {
  claim every piece: Label {
    result.get(piece) == proposed.get(piece)
      or (proposed.has(piece) and result.get(piece) == current.get(piece))
  }

  // A hold that keeps its mount on a block is never stopped, and one with a new mount needs its
  // block.
  claim every piece, wanted in proposed {
    if wanted.mount is :block(on) {
      if current.get(piece)?.mount == wanted.mount {
        result.get(piece) == wanted
      } else if result.get(piece) == wanted {
        usable.has(on.block) and result.get(on.block) == proposed.get(on.block)
      }
    }
  }

  claim if is_clear(kit, current) { is_clear(kit, result) }
  claim every group: List<Label> {
    if can_move(kit, current, proposed, usable, group) {
      every piece in group { result.get(piece) == proposed.get(piece) }
    }
  }

  (taken, needed) = (footprints(kit, current), footprints(kit, proposed))
  stopped = stopped_moves(taken, needed, usable)
  var layout = copy proposed
  for piece in stopped { place(edit layout, piece, current.get(piece)) }

  prove every piece: Label {
    layout.get(piece) == if stopped.has(piece) { current.get(piece) } else { proposed.get(piece) }
  }

  prove every piece, placement in layout {
    (if stopped.has(piece) { taken.get(piece) } else { needed.get(piece) })
      == footprint(kit, piece, placement)
  }

  layout
}

type Footprints = Map<Label, Footprint>

fn footprints(kit: Kit, layout: Layout) -> Footprints {
  claim every piece: Label { result.has(piece) == layout.has(piece) }
  claim every piece, placement in layout { result.get(piece) == footprint(kit, piece, placement) }
  claim every piece, _ in layout { kit.pieces.has(piece) }

  var found = Footprints()
  for piece, placement in layout { found[piece] = footprint(kit, piece, placement) }
  found
}

// `can_move` again, for the loop below. That has only footprints, so that it needn't work out a
// piece's room for every pair.
spec fn are_unobstructed(
  current: Footprints,
  proposed: Footprints,
  usable: Set<Label>,
  group: [Label],
) -> Bool {
  every piece, needed in proposed {
    if group.has(piece) {
      (every other, taken in proposed { other == piece or not needed.collides(taken) })
        and (every other, taken in current { group.has(other) or not needed.collides(taken) })
        and if needed is :hole(on) and current.get(piece) != needed {
          usable.has(on.block)
            and (group.has(on.block) or proposed.get(on.block) == current.get(on.block))
        }
    }
  }
}

// Returns the pieces that can't go where they're `proposed`. One that's stopped stays where it was,
// and may block others in turn: those that need its room, and the holds that were to go on it.
fn stopped_moves(current: Footprints, proposed: Footprints, usable: Set<Label>) -> Set<Label> {
  claim every piece in result {
    proposed.has(piece) and proposed.get(piece) != current.get(piece)
  }

  claim every piece, needed in proposed {
    every other: Label {
      ends_at = if result.has(other) { current.get(other) } else { proposed.get(other) }
      if current.get(piece) != needed
          and not result.has(piece)
          and other != piece
          and ends_at is some(taken) {
        not needed.collides(taken)
      }
    }
  }

  claim every piece, needed in proposed {
    if needed is :hole(on) and current.get(piece) != needed and not result.has(piece) {
      usable.has(on.block) and not result.has(on.block)
    }
  }

  claim every group: List<Label> {
    if are_unobstructed(current, proposed, usable, group) {
      every piece in result { not group.has(piece) }
    }
  }

  var moving = proposed.filter((piece, needed) => current.get(piece) != needed)
  var stopped = Set<Label>()

  // What the moves that are left haven't been tried against yet.
  var obstacles = copy proposed
  loop {
    invariant every piece, needed in moving {
      proposed.get(piece) == needed and current.get(piece) != needed
    }

    invariant every piece, needed in proposed {
      moving.has(piece) or stopped.has(piece) or current.get(piece) == needed
    }

    invariant every piece in stopped {
      proposed.has(piece) and proposed.get(piece) != current.get(piece)
    }

    invariant every piece, needed in moving {
      every other: Label {
        ends_at = if stopped.has(other) { current.get(other) } else { proposed.get(other) }
        if other != piece and ends_at is some(taken) and obstacles.get(other) != taken {
          not needed.collides(taken)
        }
      }
    }

    invariant every other, taken in obstacles {
      proposed.get(other) == taken or (current.get(other) == taken and stopped.has(other))
    }

    invariant every group: List<Label> {
      if are_unobstructed(current, proposed, usable, group) {
        every piece in stopped { not group.has(piece) }
      }
    }

    newly_stopped = moving.filter((piece, needed) => {
      (needed is :hole(on) and (not usable.has(on.block) or stopped.has(on.block)))
        or obstacles.any((other, taken) => needed.collides(taken) and other != piece)
    })

    prove every group: List<Label> {
      if are_unobstructed(current, proposed, usable, group) {
        every piece, needed in moving {
          if group.has(piece) and needed is :hole(on) {
            usable.has(on.block) and not stopped.has(on.block)
          }
        }
      }
    }

    prove every group: List<Label> {
      if are_unobstructed(current, proposed, usable, group) {
        every piece, needed in moving {
          every other, taken in obstacles {
            not group.has(piece) or other == piece or not needed.collides(taken)
          }
        }
      }
    }

    prove every group: List<Label> {
      if are_unobstructed(current, proposed, usable, group) {
        every piece, _ in newly_stopped { not group.has(piece) }
      }
    }

    if newly_stopped.is_empty() { return stopped }
    moving.retain((piece, _) => not newly_stopped.has(piece))
    stopped.extend(newly_stopped.keys())
    obstacles = current.filter((piece, _) => newly_stopped.has(piece))
  }
}
