// What a merge has to do, in terms of the plan and the upload alone. None of this runs.
part of merge

// The tablet and someone else have both changed the piece, and no placement has both their edits.
pub spec fn is_disputed(change: Change, current: Placement?) -> Bool {
  (some(was), some(now), some(theirs)) =
    (change.was, change.now, current) else return all_differ(change.was, change.now, current)

  all_differ(was.mount, now.mount, theirs.mount) or all_differ(was.angle, now.angle, theirs.angle)
}

spec fn all_differ<T: Exact + Equal>(a: T, b: T, c: T) -> Bool { a != b and b != c and a != c }

// The plan's placement, with whichever of its mount and its angle the tablet has edited.
pub spec fn edited(change: Change, current: Placement?) -> Placement? {
  (some(was), some(now), some(theirs)) = (change.was, change.now, current) else {
    return if change.now == change.was { current } else { change.now }
  }

  Placement {
    mount: if now.mount == was.mount { theirs.mount } else { now.mount },
    angle: if now.angle == was.angle { theirs.angle } else { now.angle },
  }
}

// The block on which a hold gets a new mount, if it goes from `was` to `now`.
spec fn new_block(was: Placement?, now: Placement?) -> Label? {
  if now?.mount is some(:block(on)) and now?.mount != was?.mount { on.block } else { none }
}

spec fn names_as_stored(upload: Upload, block: Label) -> Bool {
  upload.get(block) is some(change) and change.now is none
}

spec fn names_on(upload: Upload, hold: Label, block: Label) -> Bool {
  upload.get(hold) is some(change)
    and (is_bolted_to(change.was, block) or is_bolted_to(change.now, block))
}

// The plan has a hold on the block that the upload doesn't name as on it.
spec fn has_unseen_hold(current: Layout, upload: Upload, block: Label) -> Bool {
  any hold, placement in current {
    is_bolted_to(placement, block) and not names_on(upload, hold, block)
  }
}

// Why the piece's change is held back, even if there's room for everything.
pub spec fn objection(current: Layout, upload: Upload, piece: Label) -> HeldBack? {
  (change, was) = (try upload.get(piece), current.get(piece))
  if is_disputed(change, was) { return HeldBack { kind: :hold, wanted: change.now } }
  if was is not none and edited(change, was) is none and has_unseen_hold(current, upload, piece) {
    return HeldBack { kind: :block, wanted: none }
  }

  none
}

// Each change is either merged, or held back with what its setter wanted. No other piece moves.
pub spec fn is_accounted_for(
  current: Layout,
  upload: Upload,
  merged: Merged,
  piece: Label,
) -> Bool {
  (was, now, held) = (current.get(piece), merged.layout.get(piece), merged.held_back.get(piece))
  change = upload.get(piece) else return held is none and now == was
  if is_disputed(change, was) {
    return held == HeldBack { kind: :hold, wanted: change.now } and now == was
  }

  wanted = edited(change, was)
  if was is not none and wanted is none and has_unseen_hold(current, upload, piece) {
    return held == HeldBack { kind: :block, wanted } and now == was
  }

  if new_block(was, wanted) is some(block)
      and (merged.held_back.has(block)
        or not (merged.layout.has(block) or names_as_stored(upload, block))) {
    return held == HeldBack { kind: :block, wanted } and now == was
  }

  (held is none and now == wanted)
    or (held == HeldBack { kind: :hole, wanted } and now == was and wanted != was)
}

// Where the piece would be after the upload, if there were room for everything.
pub spec fn aim(current: Layout, upload: Upload, piece: Label) -> Placement? {
  was = current.get(piece)
  change = upload.get(piece) else return was
  if objection(current, upload, piece) is none { edited(change, was) } else { was }
}

// Nothing else is aimed at the room that these pieces need, and whatever is there now is one of
// them. That covers a move to a free hole, a swap, and a chain of moves that ends at a free hole.
pub spec fn have_room(kit: Kit, current: Layout, upload: Upload, group: [Label]) -> Bool {
  every piece in group {
    every other: Label {
      needed = aim(current, upload, piece)
      not would_collide(kit, piece, needed, other, aim(current, upload, other))
        and (group.has(other) or not would_collide(kit, piece, needed, other, current.get(other)))
    }
  }
}

// Nothing objects to the block's change, and it's aimed at the wall or the upload names it as
// stored.
spec fn is_usable(current: Layout, upload: Upload, block: Label) -> Bool {
  objection(current, upload, block) is none
    and (aim(current, upload, block) is not none or names_as_stored(upload, block))
}

// Each block that one of these pieces is to go on is usable, and either stays put or is one of
// them.
pub spec fn have_blocks(current: Layout, upload: Upload, group: [Label]) -> Bool {
  every piece in group {
    if new_block(current.get(piece), aim(current, upload, piece)) is some(block) {
      is_usable(current, upload, block)
        and (group.has(block) or aim(current, upload, block) == current.get(block))
    }
  }
}

// A tablet that's up to date, and has drawn a wall with no collision, gets just what it drew, so
// long as it names each stored block that it puts a hold on, and each hold on a block that it
// stores.
pub proof fn lone_setter_never_clashes(kit: Kit, current: Layout, upload: Upload, drawn: Layout) {
  require is_clear(kit, drawn)
  require every piece: Label {
    change = upload.get(piece) else Change { was: drawn.get(piece), now: drawn.get(piece) }
    change.was == current.get(piece) and change.now == drawn.get(piece)
  }

  require every piece: Label {
    if new_block(current.get(piece), drawn.get(piece)) is some(block) {
      drawn.has(block) or upload.has(block)
    }
  }

  require every hold, placement in current {
    if placement.mount is :block(on) and current.has(on.block) and not drawn.has(on.block) {
      upload.has(hold)
    }
  }

  claim if merge(kit, current, upload) returns merged {
    every piece: Label {
      merged.layout.get(piece) == drawn.get(piece) and not merged.held_back.has(piece)
    }
  }

  prove every piece: Label { aim(current, upload, piece) == drawn.get(piece) }
  prove have_room(kit, current, upload, upload.keys())
  prove have_blocks(current, upload, upload.keys())
}
