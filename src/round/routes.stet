// Setting, deleting and testing a round's routes.
part of round

// A route whose pieces change is a new climb, so it's untested. `seen` is the list that the tablet
// last saw, or none if it saw no such route.
pub fn Round.set_route(edit self, kit: Kit, name: Label, pieces: Pieces, seen: List<Label>?) {
  claim if (old self).is_sound(kit) { @is_sound(kit) }

  // No list or test is replaced, and no deleted route comes back, unless the setter saw it so.
  claim every other: Label {
    was = (old @routes).get(other)
    @routes.get(other) == was or (other == name and was?.pieces == seen)
  }

  claim succeeds
    == (pieces.all(piece => kit.pieces.has(piece))
      and ((old @routes).get(name)?.pieces == pieces or (old @routes).get(name)?.pieces == seen)
      and ((old @routes).has(name) or (old @routes).size < max_routes))
  claim if succeeds { @routes.get(name)?.pieces == pieces }
  claim every other: Label {
    is_new_climb = succeeds and other == name and (old @routes).get(name)?.pieces != pieces
    is_new_climb or @routes.get(other) == (old @routes).get(other)
  }

  for at, piece in pieces { check_fits(kit, piece, none, "pieces[{at}]") }
  current = @routes.get(name)?.pieces
  if current == pieces { return }
  if current != seen {
    fail error.conflict("the route isn't as was says", code: "route_changed")
  }

  if current is none and @routes.size >= max_routes {
    fail error.conflict("the round has too many routes", code: "over_quota")
  }

  @routes[name] = Route(pieces)
}

pub fn Round.remove_route(edit self, name: Label) {
  claim every kit: Kit {
    if (old self).is_sound(kit) { @is_sound(kit) }
  }

  claim succeeds == (old @routes).has(name)
  claim every other: Label {
    @routes.get(other) == if other == name { none } else { (old @routes).get(other) }
  }

  _ = error.found(@routes.swap_remove(name))
}

// `tested` is the layout that was climbed. It may leave out what's beyond the route's reach.
pub fn Round.record_test(
  edit self,
  kit: Kit,
  name: Label,
  pieces: Pieces,
  tested: Layout,
  stamp: Stamp,
) {
  claim if (old self).is_sound(kit) { @is_sound(kit) }
  claim if succeeds {
    @routes.get(name) is some(route)
      and route.is_tested()
      and route.pieces == pieces
      and is_same_arrangement(survey(kit, tested), survey(kit, @layout), pieces, kit.reach)
  }

  // A true report is never refused, and a route that isn't all on the wall is never tested.
  claim succeeds
    == ((old @routes).get(name)?.pieces == pieces
      and all_fit(kit, tested)
      and pieces.all(piece => survey(kit, @layout).has(piece))
      and is_same_arrangement(survey(kit, tested), survey(kit, @layout), pieces, kit.reach))

  claim every other: Label {
    (succeeds and other == name) or @routes.get(other) == (old @routes).get(other)
  }

  var route: Route = error.found(@routes.get(name))
  for piece, placement in tested { check_fits(kit, piece, placement, "placements.{piece}") }
  route.record_test(pieces, survey(kit, tested), survey(kit, @layout), kit.reach, stamp)
  @routes[name] = route
}
