// The wall as a climber meets it: where each piece ends up, and what's within reach of a route.
import ./geometry { Angle, half_diagonal, is_turned, just_covers, Length, Point }
import ./kit { Kit, Label, Reach, Side }
import ./layout { all_fit, fits, footprint, Layout, Placement, shape_of }

// A piece on the wall. `carrier` is the placement of the block that it's on, if any. The other
// fields follow from those two and the kit. `radius` is that of a circle that covers the piece, and
// a block has its `sides` too, since a correction may change them and leave the circle as it was.
pub data Spot {
  placement: Placement,
  carrier: Placement?,
  point: Point,
  angle: Angle,
  radius: Length,
  sides: (Side, Side)?,
}

// This leaves out the holds on a block that's in storage.
pub type Scene = Map<Label, Spot>

pub fn survey(kit: Kit, layout: Layout) -> Scene {
  claim every piece: Label { describes(result.get(piece), kit, layout, piece) }

  var scene = Scene()
  for piece, placement in layout {
    if spot_of(kit, layout, piece, placement) is some(spot) { scene[piece] = spot }
  }

  scene
}

// A piece has a spot just if it's on the wall, and the spot says how it and its block are bolted,
// where that puts it, and how large it is.
spec fn describes(spot: Spot?, kit: Kit, layout: Layout, piece: Label) -> Bool {
  placement = layout.get(piece) else return spot is none
  carrier = if placement.mount is :block(on) { layout.get(on.block) } else { none }
  if placement.mount is :block(_) and carrier is none { return spot is none }
  spot is some(found)
    and found.placement == placement
    and found.carrier == carrier
    and is_positioned(found, kit)
    and is_sized(found, kit, piece)
}

// A piece on the wall is at its hole. One on a block is at that block's hole, and turned with it.
spec fn is_positioned(spot: Spot, kit: Kit) -> Bool {
  spacing = kit.wall.spacing
  match spot.placement.mount {
    :wall(on) => spot.point.x == on.column * spacing
      and spot.point.y == on.row * spacing
      and spot.angle == spot.placement.angle
    :block(on) => {
      carrier = spot.carrier else return false
      :wall(bolt) = carrier.mount else return false
      some(:block(block)) = kit.pieces.get(on.block) else return false
      hole = block.holes.get(on.hole) else return false
      (dx, dy) = (spot.point.x - bolt.column * spacing, spot.point.y - bolt.row * spacing)
      is_turned(hole.x, hole.y, carrier.angle, dx, dy)
        and (spot.angle - carrier.angle).floor_mod(360) == spot.placement.angle
    }
  }
}

spec fn is_sized(spot: Spot, kit: Kit, piece: Label) -> Bool {
  shape = kit.pieces.get(piece) else return false
  match shape {
    :hold(hold) => spot.radius == hold.radius and spot.sides is none
    :block(block) => just_covers(spot.radius, block.width, block.height)
      and spot.sides == (block.width, block.height)
  }
}

fn spot_of(kit: Kit, layout: Layout, piece: Label, placement: Placement) -> Spot? {
  claim if layout.get(piece) == placement { describes(result, kit, layout, piece) }

  shape = shape_of(kit, piece)
  radius: Length = match shape {
    :hold(hold) => hold.radius
    :block(block) => half_diagonal(block.width, block.height)
  }

  sides: (Side, Side)? = if shape is :block(block) { (block.width, block.height) } else { none }

  match placement.mount {
    :wall(on) => Spot {
      placement,
      carrier: none,
      point: on.point(kit),
      angle: placement.angle,
      radius,
      sides,
    }
    :block(on) => {
      carrier = try layout.get(on.block)
      :wall(bolt) = carrier.mount else panic("a block is on a block")
      :block(block) = shape_of(kit, on.block) else panic("a hold is on a hold")
      hole = block.holes[on.hole]
      point = bolt.point(kit).plus_turned(Point { x: hole.x, y: hole.y }, carrier.angle)
      angle = (carrier.angle + placement.angle) % 360
      Spot { placement, carrier, point, angle, radius, sides }
    }
  }
}

// Placing a piece that fits never panics, or overflows.
pub proof fn fitting_piece_can_be_placed(
  kit: Kit,
  layout: Layout,
  piece: Label,
  placement: Placement,
) {
  require all_fit(kit, layout), fits(kit, piece, placement)
  claim spot_of(kit, layout, piece, placement) returns _
  claim footprint(kit, piece, placement) returns _
}

// The piece has the same placement in both layouts, and so has any block that it's on.
pub spec fn is_bolted_alike(a: Layout, b: Layout, piece: Label) -> Bool {
  a.get(piece) == b.get(piece)
    and if a.get(piece)?.mount is some(:block(on)) { a.get(on.block) == b.get(on.block) }
}

// A piece's spot depends only on how it and its block are bolted.
pub proof fn same_bolts_give_same_spot(kit: Kit, a: Layout, b: Layout, piece: Label) {
  require survey(kit, a) returns _, survey(kit, b) returns _
  claim if is_bolted_alike(a, b, piece) { survey(kit, a).get(piece) == survey(kit, b).get(piece) }
}

// The piece's edge is no further than `reach` from the edge of one of the route's pieces.
pub spec fn is_within_reach(scene: Scene, route: [Label], reach: Int, piece: Label) -> Bool {
  spot = scene.get(piece) else return false
  any own in route {
    scene.get(own) is some(anchor) and has_gap_within(anchor, spot, reach)
  }
}

spec fn has_gap_within(a: Spot, b: Spot, reach: Int) -> Bool {
  (a.point.x - b.point.x) * (a.point.x - b.point.x)
      + (a.point.y - b.point.y) * (a.point.y - b.point.y)
    <= (a.radius + reach + b.radius) * (a.radius + reach + b.radius)
}

// Nothing within reach of the route, in either scene, is different in the other.
pub spec fn is_same_arrangement(a: Scene, b: Scene, route: [Label], reach: Int) -> Bool {
  every piece: Label {
    if is_within_reach(a, route, reach, piece) or is_within_reach(b, route, reach, piece) {
      a.get(piece) == b.get(piece)
    }
  }
}

// Small edits can't add up to a change, so it's enough to compare each scene with the last.
pub proof fn edits_dont_add_up(
  tested: Scene,
  last: Scene,
  now: Scene,
  route: [Label],
  reach: Reach,
) {
  require is_same_arrangement(tested, last, route, reach)
  require is_same_arrangement(last, now, route, reach)
  claim is_same_arrangement(tested, now, route, reach)
}

// Whatever the geometry says, a route is disturbed if one of its pieces is bolted differently, or
// the block that carries that piece is.
pub proof fn route_is_bolted_as_it_was(
  kit: Kit,
  was: Layout,
  now: Layout,
  route: [Label],
  own: Label,
) {
  require route.has(own), survey(kit, was).has(own)
  require is_same_arrangement(survey(kit, was), survey(kit, now), route, kit.reach)
  claim now.get(own) == was.get(own)
  claim if was.get(own)?.mount is some(:block(on)) { now.get(on.block) == was.get(on.block) }
}

// Returns the pieces that arrive, leave, move, turn or change size within reach of the route.
pub fn disturbances(before: Scene, after: Scene, route: [Label], reach: Reach) -> List<Label> {
  claim result.is_empty() == is_same_arrangement(before, after, route, reach)
  claim if result.is_empty() {
    every own in route { before.get(own) == after.get(own) }
  }

  var found = differences_near(before, after, route, reach)
  found.add_all(differences_near(after, before, route, reach))
  found.keys().sorted()
}

fn differences_near(scene: Scene, other: Scene, route: [Label], reach: Reach) -> Set<Label> {
  claim every piece: Label {
    result.has(piece)
      == (is_within_reach(scene, route, reach, piece) and scene.get(piece) != other.get(piece))
  }

  anchors: List<Spot> = route.filter_map(own => scene.get(own))
  var found = Set<Label>()
  for piece, spot in scene {
    if other.get(piece) != spot and anchors.any(anchor => anchor.reaches(spot, reach)) {
      found.add(piece)
    }
  }

  found
}

// The spot is within reach of where `plan` has one of the route's pieces.
pub spec fn is_near(spot: Spot?, plan: Scene, route: [Label], reach: Int) -> Bool {
  spot is some(found) and any own in route {
    plan.get(own) is some(anchor) and has_gap_within(anchor, found, reach)
  }
}

// Returns the pieces that `scene` has within reach of where `plan` has the route's.
pub fn near_route(scene: Scene, plan: Scene, route: [Label], reach: Reach) -> Set<Label> {
  claim every piece: Label {
    result.has(piece) == is_near(scene.get(piece), plan, route, reach)
  }

  anchors: List<Spot> = route.filter_map(own => plan.get(own))
  var found = Set<Label>()
  for piece, spot in scene {
    if anchors.any(anchor => anchor.reaches(spot, reach)) { found.add(piece) }
  }

  found
}

fn Spot.reaches(self, other: Spot, reach: Reach) -> Bool {
  claim result == has_gap_within(self, other, reach)

  (dx, dy) = (@point.x - other.point.x, @point.y - other.point.y)
  limit = @radius + reach + other.radius
  dx * dx + dy * dy <= limit * limit
}
