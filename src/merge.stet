// Merging what a tablet did offline into a layout that others have changed since.
import json { Json }
import ./kit { Kit, Label }
import ./layout {
  all_fit, fits, Footprint, footprint, is_bolted_to, is_clear, Layout, place, Placement,
  would_collide,
}

// What a tablet last saw of a piece, and what it has made of it. None means that it's in storage.
pub data Change is Json { was: Placement?, now: Placement? }

// An upload's changes happen at once, so two holds can swap holes.
pub type Upload = Map<Label, Change>

// Two setters want different things of one piece, or two pieces need the same hole. In a `block`
// clash, a hold is to go on a block that was held back or is in storage, or a block is to be stored
// with a hold that the tablet didn't have on it.
pub type ClashKind = hold | hole | block

// A change that was left for the chief setter to decide.
pub data HeldBack { kind: ClashKind, wanted: Placement? }

pub data Merged { layout: Layout, held_back: Map<Label, HeldBack> }

type Verdict = agreed(Placement?) | disputed

// The tablet and someone else have both changed the piece, and no placement has both their edits.
pub spec fn is_disputed(change: Change, current: Placement?) -> Bool {
  (some(was), some(now), some(theirs)) =
    (change.was, change.now, current) else return all_differ(change.was, change.now, current)

  all_differ(was.mount, now.mount, theirs.mount) or all_differ(was.angle, now.angle, theirs.angle)
}

spec fn all_differ<T: Exact + Equal>(a: T, b: T, c: T) -> Bool { a != b and b != c and a != c }

// The plan's placement, with whichever of its mount and its angle the tablet has edited.
pub spec fn edited(change: Change, current: Placement?) -> Placement? {
  (some(was), some(now), some(theirs)) = (change.was, change.now, current) else {
    return if change.now == change.was { current } else { change.now }
  }

  Placement {
    mount: if now.mount == was.mount { theirs.mount } else { now.mount },
    angle: if now.angle == was.angle { theirs.angle } else { now.angle },
  }
}

// A piece's mount and its angle merge separately, so one setter may move it while another turns it.
fn reconcile(change: Change, current: Placement?) -> Verdict {
  claim result
    == if is_disputed(change, current) { :disputed } else { :agreed(edited(change, current)) }
  claim if current == change.was { result == :agreed(change.now) }

  // The tablet's own edits are all kept, and so are the edits that it hadn't seen.
  claim if result is :agreed(merged) {
    (change.now?.mount == change.was?.mount or merged?.mount == change.now?.mount)
      and (change.now?.angle == change.was?.angle or merged?.angle == change.now?.angle)
      and (current?.mount == change.was?.mount or merged?.mount == current?.mount)
      and (current?.angle == change.was?.angle or merged?.angle == current?.angle)
  }

  if change.now == change.was or change.now == current { return :agreed(current) }
  if current == change.was { return :agreed(change.now) }
  (some(was), some(now), some(theirs)) = (change.was, change.now, current) else return :disputed
  mount = three_way(was.mount, now.mount, theirs.mount) else return :disputed
  angle = three_way(was.angle, now.angle, theirs.angle) else return :disputed
  :agreed(Placement { mount, angle })
}

fn three_way<T: Equal + Copy>(was: T, ours: T, theirs: T) -> T? {
  if ours == was { theirs } else if theirs == was or theirs == ours { ours } else { none }
}

// The block on which a hold gets a new mount, if it goes from `was` to `now`.
spec fn new_block(was: Placement?, now: Placement?) -> Label? {
  if now?.mount is some(:block(on)) and now?.mount != was?.mount { on.block } else { none }
}

spec fn names_as_stored(upload: Upload, block: Label) -> Bool {
  upload.get(block) is some(change) and change.now is none
}

spec fn names_on(upload: Upload, hold: Label, block: Label) -> Bool {
  upload.get(hold) is some(change)
    and (is_bolted_to(change.was, block) or is_bolted_to(change.now, block))
}

// The plan has a hold on the block that the upload doesn't name as on it.
spec fn has_unseen_hold(current: Layout, upload: Upload, block: Label) -> Bool {
  any hold, placement in current {
    is_bolted_to(placement, block) and not names_on(upload, hold, block)
  }
}

// Each change is either merged, or held back with what its setter wanted. No other piece moves.
pub spec fn is_accounted_for(
  current: Layout,
  upload: Upload,
  merged: Merged,
  piece: Label,
) -> Bool {
  (was, now, held) = (current.get(piece), merged.layout.get(piece), merged.held_back.get(piece))
  change = upload.get(piece) else return held is none and now == was
  if is_disputed(change, was) {
    return held == HeldBack { kind: :hold, wanted: change.now } and now == was
  }

  wanted = edited(change, was)
  if was is not none and wanted is none and has_unseen_hold(current, upload, piece) {
    return held == HeldBack { kind: :block, wanted } and now == was
  }

  if new_block(was, wanted) is some(block)
      and (merged.held_back.has(block)
        or not (merged.layout.has(block) or names_as_stored(upload, block))) {
    return held == HeldBack { kind: :block, wanted } and now == was
  }

  (held is none and now == wanted)
    or (held == HeldBack { kind: :hole, wanted } and now == was and wanted != was)
}

// Where the piece would be after the upload, if there were room for everything.
pub spec fn aim(current: Layout, upload: Upload, piece: Label) -> Placement? {
  was = current.get(piece)
  change = upload.get(piece) else return was
  if objection(current, upload, piece) is none { edited(change, was) } else { was }
}

// Nothing else is aimed at the room that these pieces need, and whatever is there now is one of
// them. That covers a move to a free hole, a swap, and a chain of moves that ends at a free hole.
pub spec fn have_room(kit: Kit, current: Layout, upload: Upload, group: [Label]) -> Bool {
  every piece in group {
    every other: Label {
      needed = aim(current, upload, piece)
      not would_collide(kit, piece, needed, other, aim(current, upload, other))
        and (group.has(other) or not would_collide(kit, piece, needed, other, current.get(other)))
    }
  }
}

// Nothing objects to the block's change, and it's aimed at the wall or the upload names it as
// stored.
spec fn is_usable(current: Layout, upload: Upload, block: Label) -> Bool {
  objection(current, upload, block) is none
    and (aim(current, upload, block) is not none or names_as_stored(upload, block))
}

// Each block that one of these pieces is to go on is usable, and either stays put or is one of
// them.
pub spec fn have_blocks(current: Layout, upload: Upload, group: [Label]) -> Bool {
  every piece in group {
    if new_block(current.get(piece), aim(current, upload, piece)) is some(block) {
      is_usable(current, upload, block)
        and (group.has(block) or aim(current, upload, block) == current.get(block))
    }
  }
}

// Whatever is already in the plan stays, and a change that clashes with it is held back.
pub fn merge(kit: Kit, current: Layout, upload: Upload) -> Merged {
  claim every piece: Label { is_accounted_for(current, upload, result, piece) }
  claim if is_clear(kit, current) { is_clear(kit, result.layout) }
  claim if all_fit(kit, current)
      and every piece, change in upload { fits(kit, piece, change.now) } {
    all_fit(kit, result.layout)
      and every piece, held in result.held_back { fits(kit, piece, held.wanted) }
  }

  claim every group: List<Label> {
    if have_room(kit, current, upload, group) and have_blocks(current, upload, group) {
      every piece in group { result.layout.get(piece) == aim(current, upload, piece) }
    }
  }

  Merged { layout: proposed, held_back: objections } = reconcile_all(current, upload)
  usable = usable_blocks(upload, proposed, objections)
  layout = without_blocked_moves(kit, current, proposed, usable)
  var held_back = objections
  for piece, wanted in proposed {
    invariant every other: Label {
      held_back.get(other)
        == if proposed.get(other) is some(its)
            and layout.get(other) != its
            and not _rest.has(other) {
              HeldBack { kind: why_blocked(its, proposed, layout, usable), wanted: its }
            } else {
              objection(current, upload, other)
            }
    }

    if layout.get(piece) != wanted {
      held_back[piece] = HeldBack { kind: why_blocked(wanted, proposed, layout, usable), wanted }
    }
  }

  prove every block: Label {
    held_back.has(block)
      == (objection(current, upload, block) is not none or layout.get(block) != proposed.get(block))
  }

  prove every piece: Label {
    is_accounted_for(current, upload, Merged { layout, held_back }, piece)
  }

  Merged { layout, held_back }
}

// A hold that lacks both its block and its hole has a clash over the block.
fn why_blocked(
  wanted: Placement,
  proposed: Layout,
  merged: Layout,
  usable: Set<Label>,
) -> ClashKind {
  :block(on) = wanted.mount else return :hole
  if usable.has(on.block) and merged.get(on.block) == proposed.get(on.block) {
    :hole
  } else {
    :block
  }
}

// A tablet that's up to date, and has drawn a wall with no collision, gets just what it drew, so
// long as it names each stored block that it puts a hold on, and each hold on a block that it
// stores.
pub proof fn lone_setter_never_clashes(kit: Kit, current: Layout, upload: Upload, drawn: Layout) {
  require is_clear(kit, drawn)
  require every piece: Label {
    change = upload.get(piece) else Change { was: drawn.get(piece), now: drawn.get(piece) }
    change.was == current.get(piece) and change.now == drawn.get(piece)
  }

  require every piece: Label {
    if new_block(current.get(piece), drawn.get(piece)) is some(block) {
      drawn.has(block) or upload.has(block)
    }
  }

  require every hold, placement in current {
    if placement.mount is :block(on) and current.has(on.block) and not drawn.has(on.block) {
      upload.has(hold)
    }
  }

  claim if merge(kit, current, upload) returns merged {
    every piece: Label {
      merged.layout.get(piece) == drawn.get(piece) and not merged.held_back.has(piece)
    }
  }

  prove every piece: Label { aim(current, upload, piece) == drawn.get(piece) }
  prove have_room(kit, current, upload, upload.keys())
  prove have_blocks(current, upload, upload.keys())
}

// Merges each piece by itself, so the layout may have collisions.
fn reconcile_all(current: Layout, upload: Upload) -> Merged {
  claim every piece: Label { result.layout.get(piece) == aim(current, upload, piece) }
  claim every piece: Label {
    result.held_back.get(piece) == objection(current, upload, piece)
  }

  must_stay = blocks_with_unseen_holds(current, upload)
  var layout = copy current, held_back = Map<Label, HeldBack>()
  for piece, change in upload {
    invariant every other: Label {
      layout.get(other)
        == if _rest.has(other) { current.get(other) } else { aim(current, upload, other) }
    }

    invariant every other: Label {
      held_back.get(other)
        == if _rest.has(other) { none } else { objection(current, upload, other) }
    }

    match reconcile(change, current.get(piece)) {
      :agreed(none) if current.has(piece) and must_stay.has(piece) => held_back[piece] = HeldBack {
        kind: :block,
        wanted: none,
      }
      :agreed(placement) => place(edit layout, piece, placement)
      :disputed => held_back[piece] = HeldBack { kind: :hold, wanted: change.now }
    }
  }

  Merged { layout, held_back }
}

// Why the piece's change is held back, even if there's room for everything.
pub spec fn objection(current: Layout, upload: Upload, piece: Label) -> HeldBack? {
  (change, was) = (try upload.get(piece), current.get(piece))
  if is_disputed(change, was) { return HeldBack { kind: :hold, wanted: change.now } }
  if was is not none and edited(change, was) is none and has_unseen_hold(current, upload, piece) {
    return HeldBack { kind: :block, wanted: none }
  }

  none
}

fn blocks_with_unseen_holds(current: Layout, upload: Upload) -> Set<Label> {
  claim every block: Label { result.has(block) == has_unseen_hold(current, upload, block) }

  var blocks = Set<Label>()
  for hold, placement in current {
    :block(on) = placement.mount else continue
    is_seen = upload.get(hold) is some(change) and change.names_block(on.block)
    if not is_seen { blocks.add(on.block) }
  }

  blocks
}

fn Change.names_block(self, block: Label) -> Bool {
  (@was is some(was) and was.is_on(block)) or (@now is some(now) and now.is_on(block))
}

// Returns the pieces that may take a new hold, if they're blocks and find room themselves.
fn usable_blocks(upload: Upload, proposed: Layout, objections: Map<Label, HeldBack>) -> Set<Label> {
  claim every block: Label {
    result.has(block)
      == (not objections.has(block) and (proposed.has(block) or names_as_stored(upload, block)))
  }

  var usable = Set.of(proposed.keys())
  for piece, change in upload {
    invariant every block: Label {
      usable.has(block)
        == (proposed.has(block) or (names_as_stored(upload, block) and not _rest.has(block)))
    }

    if change.now is none { usable.add(piece) }
  }

  usable.retain(piece => not objections.has(piece))
  usable
}

spec fn can_move(
  kit: Kit,
  current: Layout,
  proposed: Layout,
  usable: Set<Label>,
  group: [Label],
) -> Bool {
  every piece in group {
    needed = proposed.get(piece)
    (every other: Label {
      not would_collide(kit, piece, needed, other, proposed.get(other))
        and (group.has(other) or not would_collide(kit, piece, needed, other, current.get(other)))
    })
      and if new_block(current.get(piece), needed) is some(block) {
        usable.has(block) and (group.has(block) or proposed.get(block) == current.get(block))
      }
  }
}

// Returns `proposed`, except that each piece that lacks its room or its block stays where it is
// now.
fn without_blocked_moves(
  kit: Kit,
  current: Layout,
  proposed: Layout,
  usable: Set<Label>,
) -> Layout {
  claim every piece: Label {
    result.get(piece) == proposed.get(piece)
      or (proposed.has(piece) and result.get(piece) == current.get(piece))
  }

  // A hold that keeps its mount on a block is never stopped, and one with a new mount needs its
  // block.
  claim every piece, wanted in proposed {
    if wanted.mount is :block(on) {
      if current.get(piece)?.mount == wanted.mount {
        result.get(piece) == wanted
      } else if result.get(piece) == wanted {
        usable.has(on.block) and result.get(on.block) == proposed.get(on.block)
      }
    }
  }

  claim if is_clear(kit, current) { is_clear(kit, result) }
  claim every group: List<Label> {
    if can_move(kit, current, proposed, usable, group) {
      every piece in group { result.get(piece) == proposed.get(piece) }
    }
  }

  (taken, needed) = (footprints(kit, current), footprints(kit, proposed))
  blocked = blocked_moves(taken, needed, usable)
  var layout = copy proposed
  for piece in blocked { place(edit layout, piece, current.get(piece)) }

  prove every piece: Label {
    layout.get(piece) == if blocked.has(piece) { current.get(piece) } else { proposed.get(piece) }
  }

  prove every piece, placement in layout {
    (if blocked.has(piece) { taken.get(piece) } else { needed.get(piece) })
      == footprint(kit, piece, placement)
  }

  layout
}

type Footprints = Map<Label, Footprint>

spec fn are_unobstructed(
  current: Footprints,
  proposed: Footprints,
  usable: Set<Label>,
  group: [Label],
) -> Bool {
  every piece, needed in proposed {
    if group.has(piece) {
      (every other, taken in proposed { other == piece or not needed.collides(taken) })
        and (every other, taken in current { group.has(other) or not needed.collides(taken) })
        and if needed is :hole(on) and current.get(piece) != needed {
          usable.has(on.block)
            and (group.has(on.block) or proposed.get(on.block) == current.get(on.block))
        }
    }
  }
}

// Returns the pieces that can't go where they're `proposed`. One that's blocked stays where it was,
// and may block others in turn: those that need its room, and the holds that were to go on it.
fn blocked_moves(current: Footprints, proposed: Footprints, usable: Set<Label>) -> Set<Label> {
  claim every piece in result {
    proposed.has(piece) and proposed.get(piece) != current.get(piece)
  }

  claim every piece, needed in proposed {
    every other: Label {
      ends_at = if result.has(other) { current.get(other) } else { proposed.get(other) }
      if current.get(piece) != needed
          and not result.has(piece)
          and other != piece
          and ends_at is some(taken) {
        not needed.collides(taken)
      }
    }
  }

  claim every piece, needed in proposed {
    if needed is :hole(on) and current.get(piece) != needed and not result.has(piece) {
      usable.has(on.block) and not result.has(on.block)
    }
  }

  claim every group: List<Label> {
    if are_unobstructed(current, proposed, usable, group) {
      every piece in result { not group.has(piece) }
    }
  }

  var moving = proposed.filter((piece, needed) => current.get(piece) != needed)
  var blocked = Set<Label>()

  // What the moves that are left haven't been tried against yet.
  var obstacles = copy proposed
  loop {
    invariant every piece, needed in moving {
      proposed.get(piece) == needed and current.get(piece) != needed
    }

    invariant every piece, needed in proposed {
      moving.has(piece) or blocked.has(piece) or current.get(piece) == needed
    }

    invariant every piece in blocked {
      proposed.has(piece) and proposed.get(piece) != current.get(piece)
    }

    invariant every piece, needed in moving {
      every other: Label {
        ends_at = if blocked.has(other) { current.get(other) } else { proposed.get(other) }
        if other != piece and ends_at is some(taken) and obstacles.get(other) != taken {
          not needed.collides(taken)
        }
      }
    }

    invariant every other, taken in obstacles {
      proposed.get(other) == taken or (current.get(other) == taken and blocked.has(other))
    }

    invariant every group: List<Label> {
      if are_unobstructed(current, proposed, usable, group) {
        every piece in blocked { not group.has(piece) }
      }
    }

    stopped = moving.filter((piece, needed) => {
      (needed is :hole(on) and (not usable.has(on.block) or blocked.has(on.block)))
        or obstacles.any((other, taken) => needed.collides(taken) and other != piece)
    })

    prove every group: List<Label> {
      if are_unobstructed(current, proposed, usable, group) {
        every piece, needed in moving {
          if group.has(piece) and needed is :hole(on) {
            usable.has(on.block) and not blocked.has(on.block)
          }
        }
      }
    }

    prove every group: List<Label> {
      if are_unobstructed(current, proposed, usable, group) {
        every piece, needed in moving {
          every other, taken in obstacles {
            not group.has(piece) or other == piece or not needed.collides(taken)
          }
        }
      }
    }

    prove every group: List<Label> {
      if are_unobstructed(current, proposed, usable, group) {
        every piece, _ in stopped { not group.has(piece) }
      }
    }

    if stopped.is_empty() { return blocked }
    moving.retain((piece, _) => not stopped.has(piece))
    blocked.extend(stopped.keys())
    obstacles = current.filter((piece, _) => stopped.has(piece))
  }
}

fn footprints(kit: Kit, layout: Layout) -> Footprints {
  claim every piece: Label { result.has(piece) == layout.has(piece) }
  claim every piece, placement in layout { result.get(piece) == footprint(kit, piece, placement) }
  claim every piece, _ in layout { kit.pieces.has(piece) }

  var found = Footprints()
  for piece, placement in layout { found[piece] = footprint(kit, piece, placement) }
  found
}
