// One round's plan. Its fields are private to this module, so every edit comes through here.
import error
import json { Json }
import server/store
import ./kit { Kit, Label, max_pieces, Reach }
import ./layout {
  all_fit, Displaced, displaced_by, fits, in_the_way, is_bolted_to, is_clear, Layout, leaves_wall,
  Placement, with_room_made, would_carry, would_collide,
}
import ./layout_checks { check_correction, check_fits }
import ./merge {
  Change, ClashKind, edited, have_blocks, have_room, HeldBack, is_disputed, merge, objection,
  Upload,
}
import ./route { Pieces, Route, Stamp }
import ./scene { is_same_arrangement, Scene, survey }

pub const max_clashes = 2_000
pub const max_routes = 100

// A setter's change that's waiting for the chief. `wanted` is none if it takes the piece off.
pub data Clash {
  id: Text,
  kind: ClashKind,
  piece: Label,
  wanted: Placement?,
  uploaded: Stamp,

  // The change as the tablet sent it, by which a repeat is known. Older clashes don't have it.
  sent: Change? = none,
}

pub Clash is Json { skip sent }
pub Clash is store.Row

pub type Routes = Map<Label, Route>

pub type Round {
  pub readonly layout: Layout,
  pub readonly routes: Routes,
  pub readonly clashes: List<Clash>,
}
  // These each claim that they withdraw the tests that they disturb.
  claim every method except [upload, accept, replace_layout] { identical(@layout, old @layout) }
  claim every method except [upload, accept, reject] { @clashes == old @clashes }
  claim every method except [set_route, remove_route] {
    every name: Label { @routes.get(name)?.pieces == (old @routes).get(name)?.pieces }
  }
  claim every method except [record_test] {
    every name, route in @routes {
      if route.is_tested() {
        (old @routes).get(name) is some(was) and was.is_tested() and was.pieces == route.pieces
      }
    }
  }

pub Round is store.Row

// A crew could build the plan, and the chief could accept any clash: each piece is in the stock and
// on a hole that exists, and no two in the plan need the same room.
pub spec fn Round.is_sound(self, kit: Kit) -> Bool {
  all_fit(kit, @layout)
    and is_clear(kit, @layout)
    and (every clash in @clashes { fits(kit, clash.piece, clash.wanted) })
    and every _, route in @routes {
      every piece in route.pieces { kit.pieces.has(piece) }
    }
}

// Adding to the stock spoils no round.
pub proof fn stays_sound(round: Round, kit: Kit, grown: Kit) {
  about round.is_sound(kit), round.is_sound(grown)

  require round.is_sound(kit), grown.extends(kit)

  claim round.is_sound(grown)
}

pub fn Round.new() -> Round {
  claim every kit: Kit { result.is_sound(kit) }

  Round { layout: Map(), routes: Map(), clashes: [] }
}

// Returns a new round that starts from this one's wall and routes. Those have to be tested again.
pub fn Round.successor(self) -> Round {
  claim every _, route in result.routes { not route.is_tested() }
  claim identical(result.layout, @layout) and result.clashes.is_empty()
  claim every kit: Kit {
    if @is_sound(kit) { result.is_sound(kit) }
  }

  routes = Map.of_pairs(@routes.map((name, route) => (name, Route(route.pieces))))
  Round { layout: @layout, routes, clashes: [] }
}

// They have the same placements, routes' lists and clashes, so only their tests may differ.
pub fn Round.has_same_plan(self, other: Round) -> Bool {
  @layout == other.layout
    and @clashes == other.clashes
    and @routes.all((name, route) => other.routes.get(name)?.pieces == route.pieces)
    and other.routes.all((name, _) => @routes.has(name))
}

// A route stays tested just if nothing within its reach has changed.
spec fn has_exact_tests(was: Routes, now: Routes, before: Scene, after: Scene, reach: Int) -> Bool {
  every name: Label {
    if was.get(name) is some(route) {
      now.get(name) is some(edited)
        and edited.pieces == route.pieces
        and edited.is_tested()
          == (route.is_tested() and is_same_arrangement(before, after, route.pieces, reach))
    } else {
      not now.has(name)
    }
  }
}

spec fn names_withdrawals(names: [Label], was: Routes, now: Routes) -> Bool {
  every name: Label {
    names.has(name) == (was.get(name)?.is_tested() == true and now.get(name)?.is_tested() == false)
  }
}

// While the layout and the kit stay the same, a route may be newly tested.
pub spec fn Round.has_no_stale_test(self, was: Round, kit: Kit) -> Bool {
  identical(@layout, was.layout) or @has_undisturbed_tests(kit, was, kit)
}

// This is the round `was`, once it has been taken from `old_kit` to `kit`.
pub spec fn Round.is_remeasured(self, kit: Kit, was: Round, old_kit: Kit) -> Bool {
  identical(@layout, was.layout)
    and @has_same_plan(was)
    and @has_undisturbed_tests(kit, was, old_kit)
    and if was.is_sound(old_kit) { @is_sound(kit) }
}

// Each tested route was already tested with these pieces, and everything within its reach has the
// position and the size that it had with `old_kit`.
pub spec fn Round.has_undisturbed_tests(self, kit: Kit, was: Round, old_kit: Kit) -> Bool {
  if survey(old_kit, was.layout) returns before {
    if survey(kit, @layout) returns after {
      every name, route in @routes {
        if route.is_tested() {
          was.routes.get(name) is some(earlier)
            and earlier.is_tested()
            and earlier.pieces == route.pieces
            and is_same_arrangement(before, after, route.pieces, kit.reach)
        }
      }
    }
  }
}

// Returns the routes whose tests it withdrew, now that the wall has gone from `before` to `after`.
fn Round.withdraw_tests(
  edit self,
  before: Scene,
  after: Scene,
  reach: Reach,
  stamp: Stamp,
) -> List<Label> {
  claim names_withdrawals(result, old @routes, @routes)
  claim has_exact_tests(old @routes, @routes, before, after, reach)

  var routes = Routes()
  for name, route in @routes { routes[name] = route.after_edit(before, after, reach, stamp) }

  withdrawn =
    routes.keys().filter(name => @routes[name].is_tested() and not routes[name].is_tested())
  @routes = routes
  withdrawn
}

// Every edit of the layout ends here. Returns the routes whose tests it withdrew.
fn Round.replace_layout(edit self, kit: Kit, take layout: Layout, stamp: Stamp) -> List<Label> {
  claim identical(@layout, old layout) and @clashes == old @clashes
  claim names_withdrawals(result, old @routes, @routes)
  claim has_exact_tests(
    old @routes,
    @routes,
    survey(kit, old @layout),
    survey(kit, @layout),
    kit.reach,
  )

  withdrawn = @withdraw_tests(survey(kit, @layout), survey(kit, layout), kit.reach, stamp)
  @layout = layout
  withdrawn
}

// Takes the round from the kit `was` to `kit`, in which `piece` is corrected, and returns the
// routes whose tests that withdrew. Nothing may be moved to suit it, so this fails if it needs
// another piece's room. `field` is the round's name in a refusal.
pub fn Round.remeasure(
  edit self,
  was: Kit,
  kit: Kit,
  piece: Label,
  field: Str,
  stamp: Stamp,
) -> List<Label> {
  claim if kit.corrects(was, piece) and (old self).is_sound(was) {
    succeeds == (old self).is_sound(kit)
  }

  claim if fails { identical(self, old self) }
  claim if succeeds { names_withdrawals(result, old @routes, @routes) }
  claim if succeeds {
    has_exact_tests(old @routes, @routes, survey(was, @layout), survey(kit, @layout), kit.reach)
  }

  // It needn't be saved again unless a test was withdrawn.
  claim if succeeds and kit.corrects(was, piece) {
    @is_remeasured(kit, old self, was)
      and if result.is_empty() { (old self).is_remeasured(kit, old self, was) }
  }

  check_correction(kit, @layout, piece, field)
  @withdraw_tests(survey(was, @layout), survey(kit, @layout), kit.reach, stamp)
}

// `merged` and `clashes` name each of an upload's pieces once between them.
pub data Receipt is Json { merged: List<Label>, clashes: List<Clash>, withdrawn: List<Label> }

// The clash was opened for this very change, or it asks for just what this setter drew. That
// doesn't depend on the plan, so it stays true for as long as the clash is open.
spec fn stands_for(clash: Clash, piece: Label, change: Change, by: Str) -> Bool {
  clash.piece == piece
    and clash.uploaded.by == by
    and (clash.sent == change or clash.wanted == change.now)
}

// The change is in the plan, or else the plan keeps the piece where it was and a clash stands for
// it.
spec fn is_kept(
  piece: Label,
  change: Change,
  by: Str,
  was: Placement?,
  now: Placement?,
  receipt: Receipt,
) -> Bool {
  if receipt.merged.has(piece) {
    return not is_disputed(change, was) and now == edited(change, was)
  }

  now == was and any clash in receipt.clashes { stands_for(clash, piece, change, by) }
}

pub fn Round.upload(edit self, kit: Kit, upload: Upload, upload_id: Str, stamp: Stamp) -> Receipt {
  claim if is_clear(kit, old @layout) { is_clear(kit, @layout) }
  claim if (old self).is_sound(kit) { @is_sound(kit) }
  claim @has_no_stale_test(old self, kit)
  claim if succeeds { names_withdrawals(result.withdrawn, old @routes, @routes) }
  claim has_exact_tests(
    old @routes,
    @routes,
    survey(kit, old @layout),
    survey(kit, @layout),
    kit.reach,
  )
  claim if succeeds {
    @layout == merge(kit, old @layout, upload).layout
  } else {
    identical(self, old self)
  }

  // No setter's work is lost. Each change reaches the plan or the open clashes, and no other piece
  // moves.
  claim if succeeds {
    every piece: Label {
      (was, now) = ((old @layout).get(piece), @layout.get(piece))
      if upload.get(piece) is some(change) {
        is_kept(piece, change, stamp.by, was, now, result)
      } else {
        now == was
      }
    }
  }

  // No hold is bolted to a block whose own change wasn't merged, or to a stored block that the
  // upload didn't name as stored.
  claim if succeeds {
    every hold, placement in @layout {
      if placement.mount is :block(on) and (old @layout).get(hold)?.mount != placement.mount {
        if upload.get(on.block) is some(change) {
          result.merged.has(on.block) and (@layout.has(on.block) or change.now is none)
        } else {
          @layout.has(on.block)
        }
      }
    }
  }

  // Nothing leaves the wall unless the upload names it. If a hold leaves on a block, the tablet had
  // it on that block.
  claim every piece: Label {
    if leaves_wall(old @layout, @layout, piece) {
      upload.get(piece) is some(change)
        and if @layout.get(piece)?.mount is some(:block(on)) {
          is_bolted_to(change.was, on.block) or is_bolted_to(change.now, on.block)
        }
    }
  }

  claim if succeeds {
    every clash in result.clashes { @clashes.has(clash) }
  }

  // The clashes that were open stay open, and the receipt has any new ones.
  claim @clashes.size >= (old @clashes).size and @clashes[..(old @clashes).size] == old @clashes
  claim if succeeds {
    every clash in @clashes[(old @clashes).size..] { result.clashes.has(clash) }
  }

  // A new clash has what its setter wanted, and is for a change that no open one stood for.
  claim every clash in @clashes[(old @clashes).size..] {
    was = (old @layout).get(clash.piece)
    upload.get(clash.piece) is some(change)
      and clash.sent == change
      and clash.wanted == (if is_disputed(change, was) { change.now } else { edited(change, was) })
      and every open in old @clashes { not stands_for(open, clash.piece, change, stamp.by) }
  }

  claim every clash in @clashes[(old @clashes).size..] {
    merge(kit, old @layout, upload).held_back.get(clash.piece)?.kind == clash.kind
  }

  // The receipt names each of the upload's pieces once, and no others.
  claim if succeeds {
    every piece: Label {
      result.merged.count(it => it == piece) + result.clashes.count(it => it.piece == piece)
        == if upload.has(piece) { 1 } else { 0 }
    }
  }

  // A change doesn't wait for the chief if nobody disputes it, it stores no unseen hold, and it has
  // its room and its block.
  claim if succeeds {
    every group: List<Label> {
      if have_room(kit, old @layout, upload, group) and have_blocks(old @layout, upload, group) {
        every piece, _ in upload {
          if group.has(piece) and objection(old @layout, upload, piece) is none {
            result.merged.has(piece)
          }
        }
      }
    }
  }

  // It's refused only for a mistake, or if it might open too many clashes.
  claim if fails {
    (any piece, change in upload { not fits(kit, piece, change.now) })
      or (old @clashes).size + merge(kit, old @layout, upload).held_back.size > max_clashes
  }

  for piece, change in upload { check_fits(kit, piece, change.now, "changes.{piece}") }
  outcome = merge(kit, @layout, upload)
  (clashes, opened) = @clashes_for(upload, outcome.held_back, upload_id, stamp)
  if @clashes.size + opened.size > max_clashes {
    fail error.conflict("too many clashes are waiting for the chief setter", code: "over_quota")
  }

  @clashes.append(opened)
  withdrawn = @replace_layout(kit, outcome.layout, stamp)
  Receipt { merged: merged_pieces(upload, outcome.held_back), clashes, withdrawn }
}

fn merged_pieces(upload: Upload, held_back: Map<Label, HeldBack>) -> List<Label> {
  claim every piece: Label {
    is_merged = upload.has(piece) and not held_back.has(piece)
    result.has(piece) == is_merged
      and result.count(it => it == piece) == if is_merged { 1 } else { 0 }
  }

  upload.keys().filter(piece => not held_back.has(piece))
}

// Returns a clash for each change that's held back, and then just those that aren't open yet. A
// tablet that sends the same change again gets the clash that's already open.
fn Round.clashes_for(
  self,
  upload: Upload,
  held_back: Map<Label, HeldBack>,
  upload_id: Str,
  stamp: Stamp,
) -> (List<Clash>, List<Clash>) {
  claim every piece: Label {
    result.0.count(it => it.piece == piece) == if held_back.has(piece) { 1 } else { 0 }
  }

  claim every piece, _ in held_back {
    upload.get(piece) is some(change)
      and any clash in result.0 { stands_for(clash, piece, change, stamp.by) }
  }

  claim every clash in result.0 { @clashes.has(clash) or result.1.has(clash) }
  claim every clash in result.1 {
    result.0.has(clash)
      and held_back.get(clash.piece) == HeldBack { kind: clash.kind, wanted: clash.wanted }
  }

  claim every clash in result.1 {
    upload.get(clash.piece) is some(change)
      and clash.sent == change
      and every open in @clashes { not stands_for(open, clash.piece, change, stamp.by) }
  }

  claim result.1.size <= held_back.size

  var clashes = List<Clash>(), opened = List<Clash>()
  for piece, held in held_back {
    // `held.wanted` won't do for finding a repeat, since it changes with the plan.
    change = upload[piece]
    if @clashes.first_where(it => {
      it.piece == piece
        and it.uploaded.by == stamp.by
        and (it.sent == change or it.wanted == change.now)
    }) is some(open) {
      clashes.push(open)
    } else {
      clash = Clash {
        id: "{upload_id}-{piece}",
        kind: held.kind,
        piece,
        wanted: held.wanted,
        uploaded: stamp,
        sent: change,
      }

      clashes.push(clash)
      opened.push(clash)
    }
  }

  (clashes, opened)
}

// Closes a clash, and leaves the plan as it is.
pub fn Round.reject(edit self, clash_id: Str) {
  claim if (old @clashes).find_where(it => it.id == clash_id) is some(at) {
    succeeds and @clashes == (old @clashes)[..at] + (old @clashes)[at + 1..]
  } else {
    fails and @clashes == old @clashes
  }

  claim identical(@routes, old @routes)
  claim every kit: Kit {
    if (old self).is_sound(kit) { @is_sound(kit) }
  }

  _ = @clashes.remove(@find_clash(clash_id))
}

// Each piece that an accept takes down is looked for in this list, while all other writers wait.
pub type Removals = List<Label> where it.size <= max_pieces, "can have at most 2,000 pieces"

pub data Settlement is Json { removed: List<Label>, carried: List<Label>, withdrawn: List<Label> }

spec fn is_carried_out(kit: Kit, clash: Clash, was: Layout, now: Layout, removed: [Label]) -> Bool {
  every piece: Label {
    is_in_the_way = would_collide(kit, clash.piece, clash.wanted, piece, was.get(piece))
    removed.has(piece) == is_in_the_way
      and now.get(piece)
        == if piece == clash.piece {
          clash.wanted
        } else if is_in_the_way {
          none
        } else {
          was.get(piece)
        }
  }
}

// Closes a clash by making its change, and puts the pieces that are in the way into storage. The
// plan may have changed since the chief looked, so the clash's piece has to be as it was `seen`,
// and whatever else would come down, even on a block, has to be among `may_remove`.
pub fn Round.accept(
  edit self,
  kit: Kit,
  clash_id: Str,
  seen: Placement?,
  may_remove: Removals,
  stamp: Stamp,
) -> Settlement {
  claim if is_clear(kit, old @layout) { is_clear(kit, @layout) }
  claim if (old self).is_sound(kit) { @is_sound(kit) }
  claim @has_no_stale_test(old self, kit)
  claim if succeeds { names_withdrawals(result.withdrawn, old @routes, @routes) }
  claim has_exact_tests(
    old @routes,
    @routes,
    survey(kit, old @layout),
    survey(kit, @layout),
    kit.reach,
  )

  // It's refused only if there's no such clash, its piece isn't as the chief saw it, or they didn't
  // name a piece that's in the way or would be carried off.
  claim succeeds
    == ((old @clashes).first_where(it => it.id == clash_id) is some(clash)
      and (old @layout).get(clash.piece) == seen
      and every other, its in old @layout {
        if would_collide(kit, clash.piece, clash.wanted, other, its)
            or would_carry(kit, old @layout, clash.piece, clash.wanted, other) {
          may_remove.has(other)
        }
      })

  claim if fails { identical(self, old self) }

  // Just that clash closes, its change is made, and just the pieces in its way come off.
  claim if succeeds {
    (old @clashes).find_where(it => it.id == clash_id) is some(at)
      and @clashes == (old @clashes)[..at] + (old @clashes)[at + 1..]
      and is_carried_out(kit, (old @clashes)[at], old @layout, @layout, result.removed)
  }

  // Nothing is replaced unless the chief named it: the placement that they saw, or a piece to
  // remove.
  claim every piece: Label {
    (was, now) = ((old @layout).get(piece), @layout.get(piece))
    now == was
      or (now is none and may_remove.has(piece))
      or (was == seen
        and any clash in old @clashes { clash.id == clash_id and clash.piece == piece })
  }

  // Nor does anything else leave the wall unless they named it, even on a block.
  claim every piece: Label {
    if leaves_wall(old @layout, @layout, piece) {
      may_remove.has(piece)
        or any clash in old @clashes { clash.id == clash_id and clash.piece == piece }
    }
  }

  // `carried` has just the other holds that leave the wall, and stay on their blocks.
  claim if succeeds and (old self).is_sound(kit) {
    (old @clashes).first_where(it => it.id == clash_id) is some(clash) and every hold: Label {
      result.carried.has(hold)
        == (hold != clash.piece and leaves_wall(old @layout, @layout, hold) and @layout.has(hold))
    }
  }

  position = @find_clash(clash_id)
  Clash { piece, wanted, .. } = @clashes[position]
  if @layout.get(piece) != seen {
    fail error.conflict("the piece isn't where current says", code: "piece_changed")
  }

  Displaced { in_the_way: removed, carried } = displaced_by(kit, @layout, piece, wanted)
  if (removed + carried).first_where(other => not may_remove.has(other)) is some(other) {
    refusal = error.conflict("is in the way, and isn't listed in remove", code: "in_the_way")
    fail error.with_field(refusal, "placements.{other}")
  }

  layout = with_room_made(kit, @layout, piece, wanted)
  _ = @clashes.remove(position)
  Settlement { removed, carried, withdrawn: @replace_layout(kit, layout, stamp) }
}

fn Round.find_clash(self, id: Str) -> Int { error.found(@clashes.find_where(it => it.id == id)) }

// A route whose pieces change is a new climb, so it's untested. `seen` is the list that the tablet
// last saw, or none if it saw no such route.
pub fn Round.set_route(edit self, kit: Kit, name: Label, pieces: Pieces, seen: List<Label>?) {
  claim if (old self).is_sound(kit) { @is_sound(kit) }

  // No list or test is replaced, and no deleted route comes back, unless the setter saw it so.
  claim every other: Label {
    was = (old @routes).get(other)
    @routes.get(other) == was or (other == name and was?.pieces == seen)
  }

  claim succeeds
    == (pieces.all(piece => kit.pieces.has(piece))
      and ((old @routes).get(name)?.pieces == pieces or (old @routes).get(name)?.pieces == seen)
      and ((old @routes).has(name) or (old @routes).size < max_routes))
  claim if succeeds { @routes.get(name)?.pieces == pieces }
  claim every other: Label {
    is_new_climb = succeeds and other == name and (old @routes).get(name)?.pieces != pieces
    is_new_climb or @routes.get(other) == (old @routes).get(other)
  }

  for at, piece in pieces { check_fits(kit, piece, none, "pieces[{at}]") }
  current = @routes.get(name)?.pieces
  if current == pieces { return }
  if current != seen {
    fail error.conflict("the route isn't as was says", code: "route_changed")
  }

  if current is none and @routes.size >= max_routes {
    fail error.conflict("the round has too many routes", code: "over_quota")
  }

  @routes[name] = Route(pieces)
}

pub fn Round.remove_route(edit self, name: Label) {
  claim every kit: Kit {
    if (old self).is_sound(kit) { @is_sound(kit) }
  }

  claim succeeds == (old @routes).has(name)
  claim every other: Label {
    @routes.get(other) == if other == name { none } else { (old @routes).get(other) }
  }

  _ = error.found(@routes.swap_remove(name))
}

// `tested` is the layout that was climbed. It may leave out what's beyond the route's reach.
pub fn Round.record_test(
  edit self,
  kit: Kit,
  name: Label,
  pieces: Pieces,
  tested: Layout,
  stamp: Stamp,
) {
  claim if (old self).is_sound(kit) { @is_sound(kit) }
  claim if succeeds {
    @routes.get(name) is some(route)
      and route.is_tested()
      and route.pieces == pieces
      and is_same_arrangement(survey(kit, tested), survey(kit, @layout), pieces, kit.reach)
  }

  // A true report is never refused, and a route that isn't all on the wall is never tested.
  claim succeeds
    == ((old @routes).get(name)?.pieces == pieces
      and all_fit(kit, tested)
      and pieces.all(piece => survey(kit, @layout).has(piece))
      and is_same_arrangement(survey(kit, tested), survey(kit, @layout), pieces, kit.reach))

  claim every other: Label {
    (succeeds and other == name) or @routes.get(other) == (old @routes).get(other)
  }

  var route: Route = error.found(@routes.get(name))
  for piece, placement in tested { check_fits(kit, piece, placement, "placements.{piece}") }
  route.record_test(pieces, survey(kit, tested), survey(kit, @layout), kit.reach, stamp)
  @routes[name] = route
}
