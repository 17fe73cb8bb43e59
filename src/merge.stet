// Merging what a tablet did offline into a layout that others have changed since.
import json { Json }
import ./kit { Kit, Label }
import ./layout { Footprint, footprint, Layout, place, Placement }

// What a tablet last saw of a piece, and what it has made of it. None means that it's in storage.
pub data Change is Json { was: Placement?, now: Placement? }

// An upload's changes happen at once, so two holds can swap holes.
pub type Upload = Map<Label, Change>

// Two setters want different things of one piece, or two pieces need the same hole.
pub type ClashKind = hold | hole

// A change that was left for the chief setter to decide.
pub data HeldBack { kind: ClashKind, wanted: Placement? }

pub data Merged { layout: Layout, held_back: Map<Label, HeldBack> }

type Verdict = agreed(Placement?) | disputed

// A piece's mount and its angle merge separately, so one setter may move it while another turns it.
fn reconcile(change: Change, current: Placement?) -> Verdict {
  claim if current == change.was { result == :agreed(change.now) }

  // The tablet's own edits are all kept, and so are the edits that it hadn't seen.
  claim if result is :agreed(merged) {
    (change.now?.mount == change.was?.mount or merged?.mount == change.now?.mount)
      and (change.now?.angle == change.was?.angle or merged?.angle == change.now?.angle)
      and (current?.mount == change.was?.mount or merged?.mount == current?.mount)
      and (current?.angle == change.was?.angle or merged?.angle == current?.angle)
  }

  if change.now == change.was or change.now == current { return :agreed(current) }
  if current == change.was { return :agreed(change.now) }
  (some(was), some(now), some(theirs)) = (change.was, change.now, current) else return :disputed
  mount = three_way(was.mount, now.mount, theirs.mount) else return :disputed
  angle = three_way(was.angle, now.angle, theirs.angle) else return :disputed
  :agreed(Placement { mount, angle })
}

fn three_way<T: Equal + Copy>(was: T, ours: T, theirs: T) -> T? {
  if ours == was { theirs } else if theirs == was or theirs == ours { ours } else { none }
}

// Whatever is already in the plan stays, and a change that clashes with it is held back.
pub fn merge(kit: Kit, current: Layout, upload: Upload) -> Merged {
  claim every piece: Label {
    if upload.get(piece) is some(change) and not result.held_back.has(piece) {
      reconcile(change, current.get(piece)) == :agreed(result.layout.get(piece))
    } else {
      result.layout.get(piece) == current.get(piece)
    }
  }

  var layout = copy current, held_back = Map<Label, HeldBack>()
  for piece, change in upload {
    match reconcile(change, current.get(piece)) {
      :agreed(placement) => place(edit layout, piece, placement)
      :disputed => held_back[piece] = HeldBack { kind: :hold, wanted: change.now }
    }
  }

  for piece in blocked_moves(kit, current, layout) {
    held_back[piece] = HeldBack { kind: :hole, wanted: layout.get(piece) }
    place(edit layout, piece, current.get(piece))
  }

  Merged { layout, held_back }
}

// Returns the pieces that can't go where `proposed` has them. One that's blocked stays where it
// was, and may block others in turn.
fn blocked_moves(kit: Kit, current: Layout, proposed: Layout) -> Set<Label> {
  var obstacles = footprints(kit, proposed)
  var moving = obstacles.filter((piece, _) => proposed.get(piece) != current.get(piece))
  var blocked = Set<Label>()
  while not obstacles.is_empty() {
    stopped = moving.filter((piece, needed) => {
      obstacles.any((other, taken) => needed.collides(taken) and other != piece)
    })

    obstacles.clear()
    for piece, _ in stopped {
      moving.swap_remove(piece)
      blocked.add(piece)
      if current.get(piece) is some(placement) {
        obstacles[piece] = footprint(kit, piece, placement)
      }
    }
  }

  blocked
}

fn footprints(kit: Kit, layout: Layout) -> Map<Label, Footprint> {
  var found = Map<Label, Footprint>()
  for piece, placement in layout { found[piece] = footprint(kit, piece, placement) }
  found
}
