// The stages of a merge that say where each piece would go if there were room for everything.
part of merge

// A disputed change has what its setter wanted.
type Verdict = agreed(Placement?) | disputed(Placement?) | stores_unseen_hold

// These are in the upload's order, which the receipt's clashes keep.
type Verdicts = Map<Label, Verdict>

// The plan with each agreed change made, so its pieces may still collide.
data Proposal { layout: Layout, objections: Map<Label, HeldBack> }

spec fn Proposal.is_for(self, current: Layout, upload: Upload) -> Bool {
  every piece: Label {
    @layout.get(piece) == aim(current, upload, piece)
      and @objections.get(piece) == objection(current, upload, piece)
  }
}

// Judges each change by itself, without looking at any other piece.
fn reconcile_all(current: Layout, upload: Upload) -> Verdicts {
  claim every piece: Label { result.has(piece) == upload.has(piece) }
  claim every piece, change in upload {
    result.get(piece) == verdict_on(change, current.get(piece))
  }

  var verdicts = Verdicts()
  for piece, change in upload { verdicts[piece] = reconcile(change, current.get(piece)) }
  verdicts
}

spec fn verdict_on(change: Change, current: Placement?) -> Verdict {
  if is_disputed(change, current) {
    :disputed(change.now)
  } else {
    :agreed(edited(change, current))
  }
}

// A piece's mount and its angle merge separately, so one setter may move it while another turns it.
fn reconcile(change: Change, current: Placement?) -> Verdict {
  claim result == verdict_on(change, current)
  claim if current == change.was { result == :agreed(change.now) }

  // The tablet's own edits are all kept, and so are the edits that it hadn't seen.
  claim if result is :agreed(merged) {
    (change.now?.mount == change.was?.mount or merged?.mount == change.now?.mount)
      and (change.now?.angle == change.was?.angle or merged?.angle == change.now?.angle)
      and (current?.mount == change.was?.mount or merged?.mount == current?.mount)
      and (current?.angle == change.was?.angle or merged?.angle == current?.angle)
  }

  if change.now == change.was or change.now == current { return :agreed(current) }
  if current == change.was { return :agreed(change.now) }
  (some(was), some(now), some(theirs)) =
    (change.was, change.now, current) else return :disputed(change.now)
  mount = three_way(was.mount, now.mount, theirs.mount) else return :disputed(change.now)
  angle = three_way(was.angle, now.angle, theirs.angle) else return :disputed(change.now)
  :agreed(Placement { mount, angle })
}

fn three_way<T: Equal + Copy>(was: T, ours: T, theirs: T) -> T? {
  if ours == was { theirs } else if theirs == was or theirs == ours { ours } else { none }
}

// Storing a block takes its holds off the wall, so the tablet has to have seen them all.
fn hold_back_blocks_with_unseen_holds(edit verdicts: Verdicts, current: Layout, upload: Upload) {
  claim every piece: Label {
    was = (old verdicts).get(piece)
    is_held_back =
      current.has(piece) and was == :agreed(none) and has_unseen_hold(current, upload, piece)
    verdicts.get(piece) == if is_held_back { :stores_unseen_hold } else { was }
  }

  for block in blocks_with_unseen_holds(current, upload) {
    if current.has(block) and verdicts.get(block) == :agreed(none) {
      verdicts[block] = :stores_unseen_hold
    }
  }
}

fn blocks_with_unseen_holds(current: Layout, upload: Upload) -> Set<Label> {
  claim every block: Label { result.has(block) == has_unseen_hold(current, upload, block) }

  var blocks = Set<Label>()
  for hold, placement in current {
    :block(on) = placement.mount else continue
    is_seen = upload.get(hold) is some(change) and change.names_block(on.block)
    if not is_seen { blocks.add(on.block) }
  }

  blocks
}

fn Change.names_block(self, block: Label) -> Bool {
  (@was is some(was) and was.is_on(block)) or (@now is some(now) and now.is_on(block))
}

fn propose(current: Layout, verdicts: Verdicts) -> Proposal {
  claim every piece: Label {
    (result.layout.get(piece), result.objections.get(piece))
      == outcome_of(verdicts.get(piece), current.get(piece))
  }

  var layout = copy current, objections = Map<Label, HeldBack>()
  for piece, verdict in verdicts {
    invariant every other: Label {
      done = if _rest.has(other) { none } else { verdicts.get(other) }
      (layout.get(other), objections.get(other)) == outcome_of(done, current.get(other))
    }

    match verdict {
      :agreed(placement) => place(edit layout, piece, placement)
      :disputed(wanted) => objections[piece] = HeldBack { kind: :hold, wanted }
      :stores_unseen_hold => objections[piece] = HeldBack { kind: :block, wanted: none }
    }
  }

  Proposal { layout, objections }
}

// Where a verdict leaves a piece that `was` placed so, and any objection to its change.
spec fn outcome_of(verdict: Verdict?, was: Placement?) -> (Placement?, HeldBack?) {
  match verdict {
    none => (was, none)
    some(:agreed(placement)) => (placement, none)
    some(:disputed(wanted)) => (was, HeldBack { kind: :hold, wanted })
    some(:stores_unseen_hold) => (was, HeldBack { kind: :block, wanted: none })
  }
}
