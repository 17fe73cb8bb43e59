// Taking a tablet's upload, and opening a clash for each change that's held back.
part of round

// `merged` and `clashes` name each of an upload's pieces once between them.
pub data Receipt is Json { merged: List<Label>, clashes: List<Clash>, withdrawn: List<Label> }

// The clash was opened for this very change, or it asks for just what this setter drew. That
// doesn't depend on the plan, so it stays true for as long as the clash is open.
spec fn stands_for(clash: Clash, piece: Label, change: Change, by: Str) -> Bool {
  clash.piece == piece
    and clash.uploaded.by == by
    and (clash.sent == change or clash.wanted == change.now)
}

// The change is in the plan, or else the plan keeps the piece where it was and a clash stands for
// it.
spec fn is_kept(
  piece: Label,
  change: Change,
  by: Str,
  was: Placement?,
  now: Placement?,
  receipt: Receipt,
) -> Bool {
  if receipt.merged.has(piece) {
    return not is_disputed(change, was) and now == edited(change, was)
  }

  now == was and any clash in receipt.clashes { stands_for(clash, piece, change, by) }
}

pub fn Round.upload(edit self, kit: Kit, upload: Upload, upload_id: Str, stamp: Stamp) -> Receipt {
  claim if is_clear(kit, old @layout) { is_clear(kit, @layout) }
  claim if (old self).is_sound(kit) { @is_sound(kit) }
  claim @has_no_stale_test(old self, kit)
  claim if succeeds { names_withdrawals(result.withdrawn, old @routes, @routes) }
  claim has_exact_tests(
    old @routes,
    @routes,
    survey(kit, old @layout),
    survey(kit, @layout),
    kit.reach,
  )
  claim if succeeds {
    @layout == merge(kit, old @layout, upload).layout
  } else {
    identical(self, old self)
  }

  // No setter's work is lost. Each change reaches the plan or the open clashes, and no other piece
  // moves.
  claim if succeeds {
    every piece: Label {
      (was, now) = ((old @layout).get(piece), @layout.get(piece))
      if upload.get(piece) is some(change) {
        is_kept(piece, change, stamp.by, was, now, result)
      } else {
        now == was
      }
    }
  }

  // No hold is bolted to a block whose own change wasn't merged, or to a stored block that the
  // upload didn't name as stored.
  claim if succeeds {
    every hold, placement in @layout {
      if placement.mount is :block(on) and (old @layout).get(hold)?.mount != placement.mount {
        if upload.get(on.block) is some(change) {
          result.merged.has(on.block) and (@layout.has(on.block) or change.now is none)
        } else {
          @layout.has(on.block)
        }
      }
    }
  }

  // Nothing leaves the wall unless the upload names it. If a hold leaves on a block, the tablet had
  // it on that block.
  claim every piece: Label {
    if leaves_wall(old @layout, @layout, piece) {
      upload.get(piece) is some(change)
        and if @layout.get(piece)?.mount is some(:block(on)) {
          is_bolted_to(change.was, on.block) or is_bolted_to(change.now, on.block)
        }
    }
  }

  claim if succeeds {
    every clash in result.clashes { @clashes.has(clash) }
  }

  // The clashes that were open stay open, and the receipt has any new ones.
  claim @clashes.size >= (old @clashes).size and @clashes[..(old @clashes).size] == old @clashes
  claim if succeeds {
    every clash in @clashes[(old @clashes).size..] { result.clashes.has(clash) }
  }

  // A new clash has what its setter wanted, and is for a change that no open one stood for.
  claim every clash in @clashes[(old @clashes).size..] {
    was = (old @layout).get(clash.piece)
    upload.get(clash.piece) is some(change)
      and clash.sent == change
      and clash.wanted == (if is_disputed(change, was) { change.now } else { edited(change, was) })
      and every open in old @clashes { not stands_for(open, clash.piece, change, stamp.by) }
  }

  claim every clash in @clashes[(old @clashes).size..] {
    merge(kit, old @layout, upload).held_back.get(clash.piece)?.kind == clash.kind
  }

  // The receipt names each of the upload's pieces once, and no others.
  claim if succeeds {
    every piece: Label {
      result.merged.count(it => it == piece) + result.clashes.count(it => it.piece == piece)
        == if upload.has(piece) { 1 } else { 0 }
    }
  }

  // A change doesn't wait for the chief if nobody disputes it, it stores no unseen hold, and it has
  // its room and its block.
  claim if succeeds {
    every group: List<Label> {
      if have_room(kit, old @layout, upload, group) and have_blocks(old @layout, upload, group) {
        every piece, _ in upload {
          if group.has(piece) and objection(old @layout, upload, piece) is none {
            result.merged.has(piece)
          }
        }
      }
    }
  }

  // It's refused only for a mistake, or if it might open too many clashes.
  claim if fails {
    (any piece, change in upload { not fits(kit, piece, change.now) })
      or (old @clashes).size + merge(kit, old @layout, upload).held_back.size > max_clashes
  }

  for piece, change in upload { check_fits(kit, piece, change.now, "changes.{piece}") }
  outcome = merge(kit, @layout, upload)
  (clashes, opened) = @clashes_for(upload, outcome.held_back, upload_id, stamp)
  if @clashes.size + opened.size > max_clashes {
    fail error.conflict("too many clashes are waiting for the chief setter", code: "over_quota")
  }

  @clashes.append(opened)
  withdrawn = @replace_layout(kit, outcome.layout, stamp)
  Receipt { merged: merged_pieces(upload, outcome.held_back), clashes, withdrawn }
}

fn merged_pieces(upload: Upload, held_back: Map<Label, HeldBack>) -> List<Label> {
  claim every piece: Label {
    is_merged = upload.has(piece) and not held_back.has(piece)
    result.has(piece) == is_merged
      and result.count(it => it == piece) == if is_merged { 1 } else { 0 }
  }

  upload.keys().filter(piece => not held_back.has(piece))
}

// Returns a clash for each change that's held back, and then just those that aren't open yet. A
// tablet that sends the same change again gets the clash that's already open.
fn Round.clashes_for(
  self,
  upload: Upload,
  held_back: Map<Label, HeldBack>,
  upload_id: Str,
  stamp: Stamp,
) -> (List<Clash>, List<Clash>) {
  claim every piece: Label {
    result.0.count(it => it.piece == piece) == if held_back.has(piece) { 1 } else { 0 }
  }

  claim every piece, _ in held_back {
    upload.get(piece) is some(change)
      and any clash in result.0 { stands_for(clash, piece, change, stamp.by) }
  }

  claim every clash in result.0 { @clashes.has(clash) or result.1.has(clash) }
  claim every clash in result.1 {
    result.0.has(clash)
      and held_back.get(clash.piece) == HeldBack { kind: clash.kind, wanted: clash.wanted }
  }

  claim every clash in result.1 {
    upload.get(clash.piece) is some(change)
      and clash.sent == change
      and every open in @clashes { not stands_for(open, clash.piece, change, stamp.by) }
  }

  claim result.1.size <= held_back.size

  var clashes = List<Clash>(), opened = List<Clash>()
  for piece, held in held_back {
    // `held.wanted` won't do for finding a repeat, since it changes with the plan.
    change = upload[piece]
    if @clashes.first_where(it => {
      it.piece == piece
        and it.uploaded.by == stamp.by
        and (it.sent == change or it.wanted == change.now)
    }) is some(open) {
      clashes.push(open)
    } else {
      clash = Clash {
        id: "{upload_id}-{piece}",
        kind: held.kind,
        piece,
        wanted: held.wanted,
        uploaded: stamp,
        sent: change,
      }

      clashes.push(clash)
      opened.push(clash)
    }
  }

  (clashes, opened)
}
