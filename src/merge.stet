// Merging what a tablet did offline into a layout that others have changed since.
import json { Json }
import ./kit { Kit, Label }
import ./layout { Footprint, footprint, is_clear, Layout, place, Placement }

// What a tablet last saw of a piece, and what it has made of it. None means that it's in storage.
pub data Change is Json { was: Placement?, now: Placement? }

// An upload's changes happen at once, so two holds can swap holes.
pub type Upload = Map<Label, Change>

// Two setters want different things of one piece, or two pieces need the same hole.
pub type ClashKind = hold | hole

// A change that was left for the chief setter to decide.
pub data HeldBack { kind: ClashKind, wanted: Placement? }

pub data Merged { layout: Layout, held_back: Map<Label, HeldBack> }

type Verdict = agreed(Placement?) | disputed

// A piece's mount and its angle merge separately, so one setter may move it while another turns it.
fn reconcile(change: Change, current: Placement?) -> Verdict {
  claim if current == change.was { result == :agreed(change.now) }

  // The tablet's own edits are all kept, and so are the edits that it hadn't seen.
  claim if result is :agreed(merged) {
    (change.now?.mount == change.was?.mount or merged?.mount == change.now?.mount)
      and (change.now?.angle == change.was?.angle or merged?.angle == change.now?.angle)
      and (current?.mount == change.was?.mount or merged?.mount == current?.mount)
      and (current?.angle == change.was?.angle or merged?.angle == current?.angle)
  }

  if change.now == change.was or change.now == current { return :agreed(current) }
  if current == change.was { return :agreed(change.now) }
  (some(was), some(now), some(theirs)) = (change.was, change.now, current) else return :disputed
  mount = three_way(was.mount, now.mount, theirs.mount) else return :disputed
  angle = three_way(was.angle, now.angle, theirs.angle) else return :disputed
  :agreed(Placement { mount, angle })
}

fn three_way<T: Equal + Copy>(was: T, ours: T, theirs: T) -> T? {
  if ours == was { theirs } else if theirs == was or theirs == ours { ours } else { none }
}

// Each change is either merged or held back, and no other piece moves.
spec fn is_accounted_for(current: Layout, upload: Upload, merged: Merged) -> Bool {
  every piece: Label {
    if upload.get(piece) is some(change) and not merged.held_back.has(piece) {
      reconcile(change, current.get(piece)) is :agreed(placement)
        and merged.layout.get(piece) == placement
    } else {
      merged.layout.get(piece) == current.get(piece)
    }
  }
}

// Whatever is already in the plan stays, and a change that clashes with it is held back.
pub fn merge(kit: Kit, current: Layout, upload: Upload) -> Merged {
  claim is_accounted_for(current, upload, result)
  claim if is_clear(kit, current) { is_clear(kit, result.layout) }

  Merged { layout: proposed, held_back: disputed } = reconcile_all(current, upload)
  layout = without_collisions(kit, current, proposed)
  var held_back = disputed
  for piece, wanted in proposed {
    if layout.get(piece) != wanted { held_back[piece] = HeldBack { kind: :hole, wanted } }
  }

  Merged { layout, held_back }
}

// Merges each piece by itself, so the layout may have collisions.
fn reconcile_all(current: Layout, upload: Upload) -> Merged {
  claim is_accounted_for(current, upload, result)

  var layout = copy current, held_back = Map<Label, HeldBack>()
  for piece, change in upload {
    invariant every other, _ in held_back { upload.has(other) and not _rest.has(other) }
    invariant every other: Label {
      if upload.get(other) is some(done) and not _rest.has(other) and not held_back.has(other) {
        reconcile(done, current.get(other)) is :agreed(placement) and layout.get(other) == placement
      } else {
        layout.get(other) == current.get(other)
      }
    }

    match reconcile(change, current.get(piece)) {
      :agreed(placement) => place(edit layout, piece, placement)
      :disputed => held_back[piece] = HeldBack { kind: :hold, wanted: change.now }
    }
  }

  Merged { layout, held_back }
}

// Returns `proposed`, except that each piece that doesn't fit there stays where it is now.
fn without_collisions(kit: Kit, current: Layout, proposed: Layout) -> Layout {
  claim every piece: Label {
    result.get(piece) == proposed.get(piece)
      or (proposed.has(piece) and result.get(piece) == current.get(piece))
  }

  claim if is_clear(kit, current) { is_clear(kit, result) }

  (taken, needed) = (footprints(kit, current), footprints(kit, proposed))
  blocked = blocked_moves(taken, needed)
  var layout = copy proposed
  for piece in blocked { place(edit layout, piece, current.get(piece)) }

  prove every piece: Label {
    layout.get(piece) == if blocked.has(piece) { current.get(piece) } else { proposed.get(piece) }
  }

  prove every piece, placement in layout {
    (if blocked.has(piece) { taken.get(piece) } else { needed.get(piece) })
      == footprint(kit, piece, placement)
  }

  layout
}

type Footprints = Map<Label, Footprint>

// Returns the pieces that can't go where they're `proposed`. One that's blocked stays where it was,
// and may block others in turn.
fn blocked_moves(current: Footprints, proposed: Footprints) -> Set<Label> {
  claim every piece in result {
    proposed.has(piece) and proposed.get(piece) != current.get(piece)
  }

  claim every piece, needed in proposed {
    every other: Label {
      ends_at = if result.has(other) { current.get(other) } else { proposed.get(other) }
      if current.get(piece) != needed
          and not result.has(piece)
          and other != piece
          and ends_at is some(taken) {
        not needed.collides(taken)
      }
    }
  }

  var moving = proposed.filter((piece, needed) => current.get(piece) != needed)
  var blocked = Set<Label>()

  // What the moves that are left haven't been tried against yet.
  var obstacles = copy proposed
  while not obstacles.is_empty() {
    invariant every piece, needed in moving {
      proposed.get(piece) == needed and current.get(piece) != needed
    }

    invariant every piece, needed in proposed {
      moving.has(piece) or blocked.has(piece) or current.get(piece) == needed
    }

    invariant every piece in blocked {
      proposed.has(piece) and proposed.get(piece) != current.get(piece)
    }

    invariant every piece, needed in moving {
      every other: Label {
        ends_at = if blocked.has(other) { current.get(other) } else { proposed.get(other) }
        if other != piece and ends_at is some(taken) and obstacles.get(other) != taken {
          not needed.collides(taken)
        }
      }
    }

    stopped = moving.filter((piece, needed) => {
      obstacles.any((other, taken) => needed.collides(taken) and other != piece)
    })

    moving.retain((piece, _) => not stopped.has(piece))
    blocked.extend(stopped.keys())
    obstacles = current.filter((piece, _) => stopped.has(piece))
  }

  blocked
}

fn footprints(kit: Kit, layout: Layout) -> Footprints {
  claim every piece: Label { result.has(piece) == layout.has(piece) }
  claim every piece, placement in layout { result.get(piece) == footprint(kit, piece, placement) }

  var found = Footprints()
  for piece, placement in layout { found[piece] = footprint(kit, piece, placement) }
  found
}
