// One round's plan, and how its tests are withdrawn. Only this module and its parts can edit one.
part round/clashes, round/routes, round/uploads

import error
import json { Json }
import server/store
import ./kit { Kit, Label, max_pieces, Reach }
import ./layout {
  all_fit, Displaced, displaced_by, fits, in_the_way, is_bolted_to, is_clear, Layout, leaves_wall,
  Placement, with_room_made, would_carry, would_collide,
}
import ./layout_checks { check_correction, check_fits }
import ./merge {
  Change, ClashKind, edited, have_blocks, have_room, HeldBack, is_disputed, merge, objection,
  Upload,
}
import ./route { Pieces, Route, Stamp }
import ./scene { is_same_arrangement, Scene, survey }

pub const max_clashes = 2_000
pub const max_routes = 100

// A setter's change that's waiting for the chief. `wanted` is none if it takes the piece off.
pub data Clash {
  id: Text,
  kind: ClashKind,
  piece: Label,
  wanted: Placement?,
  uploaded: Stamp,

  // The change as the tablet sent it, by which a repeat is known. Older clashes don't have it.
  sent: Change? = none,
}

pub Clash is Json { skip sent }
pub Clash is store.Row

pub type Routes = Map<Label, Route>

pub type Round {
  pub readonly layout: Layout,
  pub readonly routes: Routes,
  pub readonly clashes: List<Clash>,
}
  // These each claim that they withdraw the tests that they disturb.
  claim every method except [upload, accept, replace_layout] { identical(@layout, old @layout) }
  claim every method except [upload, accept, reject] { @clashes == old @clashes }
  claim every method except [set_route, remove_route] {
    every name: Label { @routes.get(name)?.pieces == (old @routes).get(name)?.pieces }
  }
  claim every method except [record_test] {
    every name, route in @routes {
      if route.is_tested() {
        (old @routes).get(name) is some(was) and was.is_tested() and was.pieces == route.pieces
      }
    }
  }

pub Round is store.Row

// A crew could build the plan, and the chief could accept any clash: each piece is in the stock and
// on a hole that exists, and no two in the plan need the same room.
pub spec fn Round.is_sound(self, kit: Kit) -> Bool {
  all_fit(kit, @layout)
    and is_clear(kit, @layout)
    and (every clash in @clashes { fits(kit, clash.piece, clash.wanted) })
    and every _, route in @routes {
      every piece in route.pieces { kit.pieces.has(piece) }
    }
}

// Adding to the stock spoils no round.
pub proof fn stays_sound(round: Round, kit: Kit, grown: Kit) {
  about round.is_sound(kit), round.is_sound(grown)

  require round.is_sound(kit), grown.extends(kit)

  claim round.is_sound(grown)
}

pub fn Round.new() -> Round {
  claim every kit: Kit { result.is_sound(kit) }

  Round { layout: Map(), routes: Map(), clashes: [] }
}

// Returns a new round that starts from this one's wall and routes. Those have to be tested again.
pub fn Round.successor(self) -> Round {
  claim every _, route in result.routes { not route.is_tested() }
  claim identical(result.layout, @layout) and result.clashes.is_empty()
  claim every kit: Kit {
    if @is_sound(kit) { result.is_sound(kit) }
  }

  routes = Map.of_pairs(@routes.map((name, route) => (name, Route(route.pieces))))
  Round { layout: @layout, routes, clashes: [] }
}

// They have the same placements, routes' lists and clashes, so only their tests may differ.
pub fn Round.has_same_plan(self, other: Round) -> Bool {
  @layout == other.layout
    and @clashes == other.clashes
    and @routes.all((name, route) => other.routes.get(name)?.pieces == route.pieces)
    and other.routes.all((name, _) => @routes.has(name))
}

// A route stays tested just if nothing within its reach has changed.
spec fn has_exact_tests(was: Routes, now: Routes, before: Scene, after: Scene, reach: Int) -> Bool {
  every name: Label {
    if was.get(name) is some(route) {
      now.get(name) is some(edited)
        and edited.pieces == route.pieces
        and edited.is_tested()
          == (route.is_tested() and is_same_arrangement(before, after, route.pieces, reach))
    } else {
      not now.has(name)
    }
  }
}

spec fn names_withdrawals(names: [Label], was: Routes, now: Routes) -> Bool {
  every name: Label {
    names.has(name) == (was.get(name)?.is_tested() == true and now.get(name)?.is_tested() == false)
  }
}

// While the layout and the kit stay the same, a route may be newly tested.
pub spec fn Round.has_no_stale_test(self, was: Round, kit: Kit) -> Bool {
  identical(@layout, was.layout) or @has_undisturbed_tests(kit, was, kit)
}

// This is the round `was`, once it has been taken from `old_kit` to `kit`.
pub spec fn Round.is_remeasured(self, kit: Kit, was: Round, old_kit: Kit) -> Bool {
  identical(@layout, was.layout)
    and @has_same_plan(was)
    and @has_undisturbed_tests(kit, was, old_kit)
    and if was.is_sound(old_kit) { @is_sound(kit) }
}

// Each tested route was already tested with these pieces, and everything within its reach has the
// position and the size that it had with `old_kit`.
pub spec fn Round.has_undisturbed_tests(self, kit: Kit, was: Round, old_kit: Kit) -> Bool {
  if survey(old_kit, was.layout) returns before {
    if survey(kit, @layout) returns after {
      every name, route in @routes {
        if route.is_tested() {
          was.routes.get(name) is some(earlier)
            and earlier.is_tested()
            and earlier.pieces == route.pieces
            and is_same_arrangement(before, after, route.pieces, kit.reach)
        }
      }
    }
  }
}

// Returns the routes whose tests it withdrew, now that the wall has gone from `before` to `after`.
fn Round.withdraw_tests(
  edit self,
  before: Scene,
  after: Scene,
  reach: Reach,
  stamp: Stamp,
) -> List<Label> {
  claim names_withdrawals(result, old @routes, @routes)
  claim has_exact_tests(old @routes, @routes, before, after, reach)

  var routes = Routes()
  for name, route in @routes { routes[name] = route.after_edit(before, after, reach, stamp) }

  withdrawn =
    routes.keys().filter(name => @routes[name].is_tested() and not routes[name].is_tested())
  @routes = routes
  withdrawn
}

// Every edit of the layout ends here. Returns the routes whose tests it withdrew.
fn Round.replace_layout(edit self, kit: Kit, take layout: Layout, stamp: Stamp) -> List<Label> {
  claim identical(@layout, old layout)
  claim names_withdrawals(result, old @routes, @routes)
  claim has_exact_tests(
    old @routes,
    @routes,
    survey(kit, old @layout),
    survey(kit, @layout),
    kit.reach,
  )

  withdrawn = @withdraw_tests(survey(kit, @layout), survey(kit, layout), kit.reach, stamp)
  @layout = layout
  withdrawn
}

// Takes the round from the kit `was` to `kit`, in which `piece` is corrected, and returns the
// routes whose tests that withdrew. Nothing may be moved to suit it, so this fails if it needs
// another piece's room. `field` is the round's name in a refusal.
pub fn Round.remeasure(
  edit self,
  was: Kit,
  kit: Kit,
  piece: Label,
  field: Str,
  stamp: Stamp,
) -> List<Label> {
  claim if kit.corrects(was, piece) and (old self).is_sound(was) {
    succeeds == (old self).is_sound(kit)
  }

  claim if fails { identical(self, old self) }
  claim if succeeds { names_withdrawals(result, old @routes, @routes) }
  claim if succeeds {
    has_exact_tests(old @routes, @routes, survey(was, @layout), survey(kit, @layout), kit.reach)
  }

  // It needn't be saved again unless a test was withdrawn.
  claim if succeeds and kit.corrects(was, piece) {
    @is_remeasured(kit, old self, was)
      and if result.is_empty() { (old self).is_remeasured(kit, old self, was) }
  }

  check_correction(kit, @layout, piece, field)
  @withdraw_tests(survey(was, @layout), survey(kit, @layout), kit.reach, stamp)
}
