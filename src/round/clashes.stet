// The chief setter's two ways to settle a clash.
part of round

// Closes a clash, and leaves the plan as it is.
pub fn Round.reject(edit self, clash_id: Str) {
  claim if (old @clashes).find_where(it => it.id == clash_id) is some(at) {
    succeeds and @clashes == (old @clashes)[..at] + (old @clashes)[at + 1..]
  } else {
    fails and @clashes == old @clashes
  }

  claim identical(@routes, old @routes)
  claim every kit: Kit {
    if (old self).is_sound(kit) { @is_sound(kit) }
  }

  _ = @clashes.remove(@find_clash(clash_id))
}

// Each piece that an accept takes down is looked for in this list, while all other writers wait.
pub type Removals = List<Label> where it.size <= max_pieces, "can have at most 2,000 pieces"

pub data Settlement is Json { removed: List<Label>, carried: List<Label>, withdrawn: List<Label> }

spec fn is_carried_out(kit: Kit, clash: Clash, was: Layout, now: Layout, removed: [Label]) -> Bool {
  every piece: Label {
    is_in_the_way = would_collide(kit, clash.piece, clash.wanted, piece, was.get(piece))
    removed.has(piece) == is_in_the_way
      and now.get(piece)
        == if piece == clash.piece {
          clash.wanted
        } else if is_in_the_way {
          none
        } else {
          was.get(piece)
        }
  }
}

// Closes a clash by making its change, and puts the pieces that are in the way into storage. The
// plan may have changed since the chief looked, so the clash's piece has to be as it was `seen`,
// and whatever else would come down, even on a block, has to be among `may_remove`.
pub fn Round.accept(
  edit self,
  kit: Kit,
  clash_id: Str,
  seen: Placement?,
  may_remove: Removals,
  stamp: Stamp,
) -> Settlement {
  claim if is_clear(kit, old @layout) { is_clear(kit, @layout) }
  claim if (old self).is_sound(kit) { @is_sound(kit) }
  claim @has_no_stale_test(old self, kit)
  claim if succeeds { names_withdrawals(result.withdrawn, old @routes, @routes) }
  claim has_exact_tests(
    old @routes,
    @routes,
    survey(kit, old @layout),
    survey(kit, @layout),
    kit.reach,
  )

  // It's refused only if there's no such clash, its piece isn't as the chief saw it, or they didn't
  // name a piece that's in the way or would be carried off.
  claim succeeds
    == ((old @clashes).first_where(it => it.id == clash_id) is some(clash)
      and (old @layout).get(clash.piece) == seen
      and every other, its in old @layout {
        if would_collide(kit, clash.piece, clash.wanted, other, its)
            or would_carry(kit, old @layout, clash.piece, clash.wanted, other) {
          may_remove.has(other)
        }
      })

  claim if fails { identical(self, old self) }

  // Just that clash closes, its change is made, and just the pieces in its way come off.
  claim if succeeds {
    (old @clashes).find_where(it => it.id == clash_id) is some(at)
      and @clashes == (old @clashes)[..at] + (old @clashes)[at + 1..]
      and is_carried_out(kit, (old @clashes)[at], old @layout, @layout, result.removed)
  }

  // Nothing is replaced unless the chief named it: the placement that they saw, or a piece to
  // remove.
  claim every piece: Label {
    (was, now) = ((old @layout).get(piece), @layout.get(piece))
    now == was
      or (now is none and may_remove.has(piece))
      or (was == seen
        and any clash in old @clashes { clash.id == clash_id and clash.piece == piece })
  }

  // Nor does anything else leave the wall unless they named it, even on a block.
  claim every piece: Label {
    if leaves_wall(old @layout, @layout, piece) {
      may_remove.has(piece)
        or any clash in old @clashes { clash.id == clash_id and clash.piece == piece }
    }
  }

  // `carried` has just the other holds that leave the wall, and stay on their blocks.
  claim if succeeds and (old self).is_sound(kit) {
    (old @clashes).first_where(it => it.id == clash_id) is some(clash) and every hold: Label {
      result.carried.has(hold)
        == (hold != clash.piece and leaves_wall(old @layout, @layout, hold) and @layout.has(hold))
    }
  }

  position = @find_clash(clash_id)
  Clash { piece, wanted, .. } = @clashes[position]
  if @layout.get(piece) != seen {
    fail error.conflict("the piece isn't where current says", code: "piece_changed")
  }

  Displaced { in_the_way: removed, carried } = displaced_by(kit, @layout, piece, wanted)
  if (removed + carried).first_where(other => not may_remove.has(other)) is some(other) {
    refusal = error.conflict("is in the way, and isn't listed in remove", code: "in_the_way")
    fail error.with_field(refusal, "placements.{other}")
  }

  layout = with_room_made(kit, @layout, piece, wanted)
  _ = @clashes.remove(position)
  Settlement { removed, carried, withdrawn: @replace_layout(kit, layout, stamp) }
}

fn Round.find_clash(self, id: Str) -> Int { error.found(@clashes.find_where(it => it.id == id)) }
