// The chief setter's two ways to settle a clash.
part of round

// Closes a clash, and leaves the plan as it is.
pub fn Round.reject(edit self, clash_id: Str) {
  claim if (old @clashes).find_where(it => it.id == clash_id) is some(at) {
    succeeds and @clashes == (old @clashes)[..at] + (old @clashes)[at + 1..]
  } else {
    fails and @clashes == old @clashes
  }

  claim identical(@routes, old @routes)
  claim every kit: Kit {
    if (old self).is_sound(kit) { @is_sound(kit) }
  }

  _ = @clashes.remove(@find_clash(clash_id))
}

// Each piece that an accept takes down is looked for in this list, while all other writers wait.
pub type Removals = List<Label> where it.size <= max_pieces, "can have at most 2,000 pieces"

pub data Settlement is Json { removed: List<Label>, carried: List<Label>, withdrawn: List<Label> }

// Closes a clash by making its change, and puts the pieces that are in the way into storage. The
// plan may have changed since the chief looked, so the clash's piece has to be as it was `seen`,
// and whatever else would come down, even on a block, has to be among `may_remove`.
pub fn Round.accept(
  edit self,
  kit: Kit,
  clash_id: Str,
  seen: Placement?,
  may_remove: Removals,
  stamp: Stamp,
) -> Settlement {
  // It's refused exactly if there's no such clash, or the chief didn't agree to all that it does.
  claim succeeds
    == ((old @clashes).first_where(it => it.id == clash_id) is some(clash)
      and has_consent(kit, clash, old @layout, seen, may_remove))
  claim if fails { identical(self, old self) }

  // The layout. As for an upload, only the first of these covers a round that isn't sound.
  claim if is_clear(kit, old @layout) { is_clear(kit, @layout) }
  claim if (old self).is_sound(kit) { @is_sound(kit) }

  // Just that clash closes, and its change is made.
  claim if succeeds {
    (old @clashes).find_where(it => it.id == clash_id) is some(at)
      and @clashes == (old @clashes)[..at] + (old @clashes)[at + 1..]
      and is_carried_out(kit, (old @clashes)[at], old @layout, @layout, result.removed)
  }

  claim if succeeds and (old self).is_sound(kit) {
    (old @clashes).first_where(it => it.id == clash_id) is some(clash)
      and names_carried_holds(result.carried, clash, old @layout, @layout)
  }

  // The harms that mustn't happen. These follow from the claims above, but don't use
  // `would_collide` or `would_carry`, so they'd catch a mistake in those.
  claim replaces_only_what_was_named(old self, @layout, clash_id, seen, may_remove)
  claim takes_down_only_what_was_named(old self, @layout, clash_id, may_remove)

  // The tests.
  claim if succeeds { names_withdrawals(result.withdrawn, old @routes, @routes) }
  claim has_exact_tests(
    old @routes,
    @routes,
    survey(kit, old @layout),
    survey(kit, @layout),
    kit.reach,
  )

  // This is weaker than the last, but `State.rules` is in these terms, and isn't proved without it.
  claim @has_no_stale_test(old self, kit)

  position = @find_clash(clash_id)
  Clash { piece, wanted, .. } = @clashes[position]
  if @layout.get(piece) != seen {
    fail error.conflict("the piece isn't where current says", code: "piece_changed")
  }

  Displaced { in_the_way: removed, carried } = displaced_by(kit, @layout, piece, wanted)
  if (removed + carried).first_where(other => not may_remove.has(other)) is some(other) {
    refusal = error.conflict("is in the way, and isn't listed in remove", code: "in_the_way")
    fail error.with_field(refusal, "placements.{other}")
  }

  layout = with_room_made(kit, @layout, piece, wanted)
  _ = @clashes.remove(position)
  Settlement { removed, carried, withdrawn: @replace_layout(kit, layout, stamp) }
}

fn Round.find_clash(self, id: Str) -> Int { error.found(@clashes.find_where(it => it.id == id)) }

// The clash's piece is as the chief saw it, and they named each piece that's in the way or would be
// carried off.
spec fn has_consent(
  kit: Kit,
  clash: Clash,
  layout: Layout,
  seen: Placement?,
  may_remove: [Label],
) -> Bool {
  layout.get(clash.piece) == seen and every other, its in layout {
    if would_collide(kit, clash.piece, clash.wanted, other, its)
        or would_carry(kit, layout, clash.piece, clash.wanted, other) {
      may_remove.has(other)
    }
  }
}

// The clash's piece is as wanted, and just the pieces in its way are `removed`.
spec fn is_carried_out(kit: Kit, clash: Clash, was: Layout, now: Layout, removed: [Label]) -> Bool {
  every piece: Label {
    is_in_the_way = would_collide(kit, clash.piece, clash.wanted, piece, was.get(piece))
    removed.has(piece) == is_in_the_way
      and now.get(piece)
        == if piece == clash.piece {
          clash.wanted
        } else if is_in_the_way {
          none
        } else {
          was.get(piece)
        }
  }
}

// `carried` has just the other holds that leave the wall, and stay on their blocks.
spec fn names_carried_holds(carried: [Label], clash: Clash, was: Layout, now: Layout) -> Bool {
  every hold: Label {
    carried.has(hold) == (hold != clash.piece and leaves_wall(was, now, hold) and now.has(hold))
  }
}

spec fn Round.has_clash_over(self, piece: Label, clash_id: Str) -> Bool {
  any clash in @clashes { clash.id == clash_id and clash.piece == piece }
}

// No placement changes unless the chief named it: the one that they saw, or a piece to remove.
spec fn replaces_only_what_was_named(
  before: Round,
  after: Layout,
  clash_id: Str,
  seen: Placement?,
  may_remove: [Label],
) -> Bool {
  every piece: Label {
    (was, now) = (before.layout.get(piece), after.get(piece))
    now == was
      or (now is none and may_remove.has(piece))
      or (was == seen and before.has_clash_over(piece, clash_id))
  }
}

// Nothing but the clash's own piece leaves the wall unless the chief named it, even on a block.
spec fn takes_down_only_what_was_named(
  before: Round,
  after: Layout,
  clash_id: Str,
  may_remove: [Label],
) -> Bool {
  every piece: Label {
    if leaves_wall(before.layout, after, piece) {
      may_remove.has(piece) or before.has_clash_over(piece, clash_id)
    }
  }
}
