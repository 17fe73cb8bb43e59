// Taking a tablet's upload, and opening a clash for each change that's held back.
part of round

// `merged` and `clashes` name each of an upload's pieces once between them.
pub data Receipt is Json { merged: List<Label>, clashes: List<Clash>, withdrawn: List<Label> }

// Merges the changes that can be, and leaves the rest for the chief. The spec functions that end
// this file spell out its rules.
pub fn Round.upload(edit self, kit: Kit, upload: Upload, upload_id: Str, stamp: Stamp) -> Receipt {
  // It's refused only for a mistake, or if it might open too many clashes.
  claim if fails {
    (any piece, change in upload { not fits(kit, piece, change.now) })
      or (old @clashes).size + merge(kit, old @layout, upload).held_back.size > max_clashes
  }

  claim if fails { identical(self, old self) }

  // The layout. Soundness includes a clear layout, but only the first of these says anything about
  // a round that isn't otherwise sound.
  claim if is_clear(kit, old @layout) { is_clear(kit, @layout) }
  claim if (old self).is_sound(kit) { @is_sound(kit) }
  claim if succeeds { @layout == merge(kit, old @layout, upload).layout }

  // The harms that mustn't happen. The last claim would hold even if `merge` had a bad rule.
  claim if succeeds {
    loses_no_work(upload, stamp.by, old @layout, @layout, result)
  }

  claim if succeeds { strands_no_hold(upload, old @layout, @layout, result.merged) }
  claim takes_down_only_named_pieces(upload, old @layout, @layout)

  // The receipt.
  claim if succeeds { names_each_piece_once(result, upload) }
  claim if succeeds { merges_all_it_can(kit, old @layout, upload, result.merged) }

  // The clashes. Those that were open stay open, and the receipt has any new ones.
  claim @clashes.size >= (old @clashes).size and @clashes[..(old @clashes).size] == old @clashes
  claim if succeeds {
    (every clash in result.clashes { @clashes.has(clash) })
      and every clash in @clashes[(old @clashes).size..] { result.clashes.has(clash) }
  }

  claim every clash in @clashes[(old @clashes).size..] {
    is_for_a_new_change(clash, upload, stamp.by, old self)
      and merge(kit, old @layout, upload).held_back.get(clash.piece)?.kind == clash.kind
  }

  // The tests.
  claim if succeeds { names_withdrawals(result.withdrawn, old @routes, @routes) }
  claim has_exact_tests(
    old @routes,
    @routes,
    survey(kit, old @layout),
    survey(kit, @layout),
    kit.reach,
  )

  // This is weaker than the last, but `State.rules` is in these terms, and isn't proved without it.
  claim @has_no_stale_test(old self, kit)

  for piece, change in upload { check_fits(kit, piece, change.now, "changes.{piece}") }
  outcome = merge(kit, @layout, upload)
  (clashes, opened) = @clashes_for(upload, outcome.held_back, upload_id, stamp)
  if @clashes.size + opened.size > max_clashes {
    fail error.conflict("too many clashes are waiting for the chief setter", code: "over_quota")
  }

  @clashes.append(opened)
  withdrawn = @replace_layout(kit, outcome.layout, stamp)
  Receipt { merged: merged_pieces(upload, outcome.held_back), clashes, withdrawn }
}

fn merged_pieces(upload: Upload, held_back: Map<Label, HeldBack>) -> List<Label> {
  claim every piece: Label {
    is_merged = upload.has(piece) and not held_back.has(piece)
    result.has(piece) == is_merged
      and result.count(it => it == piece) == if is_merged { 1 } else { 0 }
  }

  upload.keys().filter(piece => not held_back.has(piece))
}

// Returns a clash for each change that's held back, and then just those that aren't open yet. A
// tablet that sends the same change again gets the clash that's already open.
fn Round.clashes_for(
  self,
  upload: Upload,
  held_back: Map<Label, HeldBack>,
  upload_id: Str,
  stamp: Stamp,
) -> (List<Clash>, List<Clash>) {
  claim every piece: Label {
    result.0.count(it => it.piece == piece) == if held_back.has(piece) { 1 } else { 0 }
  }

  claim every piece, _ in held_back {
    upload.get(piece) is some(change)
      and any clash in result.0 { stands_for(clash, piece, change, stamp.by) }
  }

  claim every clash in result.0 { @clashes.has(clash) or result.1.has(clash) }
  claim every clash in result.1 {
    result.0.has(clash)
      and held_back.get(clash.piece) == HeldBack { kind: clash.kind, wanted: clash.wanted }
  }

  claim every clash in result.1 {
    upload.get(clash.piece) is some(change)
      and clash.sent == change
      and every open in @clashes { not stands_for(open, clash.piece, change, stamp.by) }
  }

  claim result.1.size <= held_back.size

  var clashes = List<Clash>(), opened = List<Clash>()
  for piece, held in held_back {
    // `held.wanted` won't do for finding a repeat, since it changes with the plan.
    change = upload[piece]
    if @clashes.first_where(it => {
      it.piece == piece
        and it.uploaded.by == stamp.by
        and (it.sent == change or it.wanted == change.now)
    }) is some(open) {
      clashes.push(open)
    } else {
      clash = Clash {
        id: "{upload_id}-{piece}",
        kind: held.kind,
        piece,
        wanted: held.wanted,
        uploaded: stamp,
        sent: change,
      }

      clashes.push(clash)
      opened.push(clash)
    }
  }

  (clashes, opened)
}

// The clash was opened for this very change, or it asks for just what this setter drew. That
// doesn't depend on the plan, so it stays true for as long as the clash is open.
spec fn stands_for(clash: Clash, piece: Label, change: Change, by: Str) -> Bool {
  clash.piece == piece
    and clash.uploaded.by == by
    and (clash.sent == change or clash.wanted == change.now)
}

// Each change is in the plan, or else the plan keeps its piece where it was and a clash stands for
// it. No other piece moves.
spec fn loses_no_work(
  upload: Upload,
  by: Str,
  before: Layout,
  after: Layout,
  receipt: Receipt,
) -> Bool {
  every piece: Label {
    (was, now) = (before.get(piece), after.get(piece))
    match upload.get(piece) {
      none => now == was
      some(change) if receipt.merged.has(piece) =>
        not is_disputed(change, was) and now == edited(change, was)
      some(change) => now == was
        and any clash in receipt.clashes { stands_for(clash, piece, change, by) }
    }
  }
}

// No hold is bolted to a block whose own change wasn't merged, or to a stored block that the upload
// didn't name as stored.
spec fn strands_no_hold(upload: Upload, before: Layout, after: Layout, merged: [Label]) -> Bool {
  every hold, placement in after {
    if placement.mount is :block(on) and before.get(hold)?.mount != placement.mount {
      if upload.get(on.block) is some(change) {
        merged.has(on.block) and (after.has(on.block) or change.now is none)
      } else {
        after.has(on.block)
      }
    }
  }
}

// Nothing leaves the wall unless the upload names it. If a hold leaves on a block, the tablet had
// it on that block.
spec fn takes_down_only_named_pieces(upload: Upload, before: Layout, after: Layout) -> Bool {
  every piece: Label {
    if leaves_wall(before, after, piece) {
      upload.get(piece) is some(change)
        and if after.get(piece)?.mount is some(:block(on)) {
          is_bolted_to(change.was, on.block) or is_bolted_to(change.now, on.block)
        }
    }
  }
}

// The receipt names each of the upload's pieces once, and no others.
spec fn names_each_piece_once(receipt: Receipt, upload: Upload) -> Bool {
  every piece: Label {
    receipt.merged.count(it => it == piece) + receipt.clashes.count(it => it.piece == piece)
      == if upload.has(piece) { 1 } else { 0 }
  }
}

// A change doesn't wait for the chief if nobody disputes it, it stores no unseen hold, and it has
// its room and its block.
spec fn merges_all_it_can(kit: Kit, before: Layout, upload: Upload, merged: [Label]) -> Bool {
  every group: List<Label> {
    if have_room(kit, before, upload, group) and have_blocks(before, upload, group) {
      every piece, _ in upload {
        if group.has(piece) and objection(before, upload, piece) is none { merged.has(piece) }
      }
    }
  }
}

// The clash has what its setter wanted, and is for a change that no open one stood for.
spec fn is_for_a_new_change(clash: Clash, upload: Upload, by: Str, before: Round) -> Bool {
  was = before.layout.get(clash.piece)
  upload.get(clash.piece) is some(change)
    and clash.sent == change
    and clash.wanted == (if is_disputed(change, was) { change.now } else { edited(change, was) })
    and every open in before.clashes { not stands_for(open, clash.piece, change, by) }
}
