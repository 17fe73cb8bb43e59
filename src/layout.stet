// Where each piece is bolted in one round, and which pieces get in each other's way.
import json { Json }
import ./geometry { Angle, overlaps_what_it_covers, Point, Rectangle }
import ./kit { Block, Hold, Kit, Label, Shape }

pub type Index = Int where 0 <= it < 1_000

pub data OnWall { column: Index, row: Index }

// `hole` is a position in the block's list of holes.
pub data OnBlock { block: Label, hole: Index }

pub type Mount = wall(OnWall) | block(OnBlock)
pub Mount is Json { tag = :member("on") }

// The angle is relative to what the piece is bolted to. So when a block is moved or turned, its
// holds go along, and their placements don't change.
pub data Placement is Json { mount: Mount, angle: Angle = 0 }

// A piece is a key here, so it can't have two placements. One that's absent is in storage.
pub type Layout = Map<Label, Placement>

pub fn place(edit layout: Layout, piece: Label, placement: Placement?) {
  claim every other: Label {
    layout.get(other) == if other == piece { placement } else { (old layout).get(other) }
  }

  if placement is some(given) { layout[piece] = given } else { layout.swap_remove(piece) }
}

pub spec fn is_bolted_to(placement: Placement?, block: Label) -> Bool {
  placement?.mount is some(:block(on)) and on.block == block
}

pub fn Placement.is_on(self, block: Label) -> Bool {
  claim result == is_bolted_to(self, block)

  @mount is :block(on) and on.block == block
}

// The piece is bolted to the wall, or to a block that is.
spec fn is_on_wall(layout: Layout, piece: Label) -> Bool {
  placement = layout.get(piece) else return false
  if placement.mount is :block(on) { layout.has(on.block) } else { true }
}

pub spec fn leaves_wall(was: Layout, now: Layout, piece: Label) -> Bool {
  is_on_wall(was, piece) and not is_on_wall(now, piece)
}

// The piece is in the stock, and is either in storage or on a hole that exists. Only a hold goes on
// a block.
pub spec fn fits(kit: Kit, piece: Label, placement: Placement?) -> Bool {
  shape = kit.pieces.get(piece) else return false
  match placement?.mount {
    none => true
    some(:wall(on)) => on.column < kit.wall.columns and on.row < kit.wall.rows
    some(:block(on)) => shape is :hold(_)
      and kit.pieces.get(on.block) is some(:block(block))
      and on.hole < block.holes.size
  }
}

pub spec fn all_fit(kit: Kit, layout: Layout) -> Bool {
  every piece, placement in layout { fits(kit, piece, placement) }
}

pub type Misfit = unknown_piece | unknown_block | no_such_hole | block_on_block

// Returns why the piece could never be placed like this, whatever else is on the wall.
pub fn misfit(kit: Kit, piece: Label, placement: Placement?) -> Misfit? {
  claim (result is none) == fits(kit, piece, placement)

  shape = kit.pieces.get(piece) else return :unknown_piece
  has_hole = match (try placement).mount {
    :wall(on) => on.column < kit.wall.columns and on.row < kit.wall.rows
    :block(on) => {
      some(:block(block)) = kit.pieces.get(on.block) else return :unknown_block
      if shape is :block(_) { return :block_on_block }
      on.hole < block.holes.size
    }
  }

  if has_hole { none } else { :no_such_hole }
}

pub fn shape_of(kit: Kit, piece: Label) -> read Shape {
  kit.pieces.get(piece) else panic("a placed piece isn't in the kit")
}

pub fn OnWall.point(self, kit: Kit) -> Point {
  Point { x: @column * kit.wall.spacing, y: @row * kit.wall.spacing }
}

// The room that a piece needs: a hole in a block, or an area of the wall.
pub type Footprint = hole(OnBlock) | area(Rectangle)

// A hold on the wall needs only the room for its bolt.
const bolt_width = 10

pub fn footprint(kit: Kit, piece: Label, placement: Placement) -> Footprint {
  footprint_of_shape(kit, shape_of(kit, piece), placement)
}

pub spec fn is_footprint(room: Footprint, kit: Kit, piece: Label, placement: Placement) -> Bool {
  kit.pieces.get(piece) is some(shape) and room == footprint_of_shape(kit, shape, placement)
}

fn footprint_of_shape(kit: Kit, shape: Shape, placement: Placement) -> Footprint {
  match placement.mount {
    :block(on) => :hole(on)
    :wall(on) => {
      middle = on.point(kit)
      :area(match shape {
        :hold(_) => Rectangle { middle, width: bolt_width, height: bolt_width, angle: 0 }
        :block(block) => Rectangle {
          middle,
          width: block.width,
          height: block.height,
          angle: placement.angle,
        }
      })
    }
  }
}

pub fn Footprint.collides(self, other: Footprint) -> Bool {
  match (self, other) {
    (:hole(a), :hole(b)) => a == b
    (:area(a), :area(b)) => a.middle == b.middle or a.overlaps(b)
    else => false
  }
}

// No two pieces need the same room.
pub spec fn is_clear(kit: Kit, layout: Layout) -> Bool {
  every piece, placement in layout {
    every other, its in layout {
      if piece != other
          and kit.pieces.get(piece) is some(shape)
          and kit.pieces.get(other) is some(its_shape) {
        not footprint_of_shape(kit, shape, placement)
          .collides(footprint_of_shape(kit, its_shape, its))
      }
    }
  }
}

// Whatever the geometry says, a clear layout never has two bolts in one hole.
pub proof fn hole_takes_one_piece(kit: Kit, layout: Layout, a: Label, b: Label) {
  require is_clear(kit, layout), kit.pieces.has(a), kit.pieces.has(b), layout.has(a), layout.has(b)
  claim a == b or layout[a].mount != layout[b].mount
}

// What a block covers when it's bolted at `bolt`.
spec fn outline(kit: Kit, shape: Block, bolt: OnWall, angle: Angle) -> Rectangle {
  Rectangle { middle: bolt.point(kit), width: shape.width, height: shape.height, angle }
}

// A block takes every hole that it covers, and none that's more than 10 mm beyond an edge.
pub proof fn block_takes_the_holes_under_it(
  kit: Kit,
  shape: Block,
  bolt: OnWall,
  angle: Angle,
  hold: Hold,
  hole: OnWall,
  hold_angle: Angle,
) {
  spec block_room = footprint_of_shape(kit, :block(shape), Placement { mount: :wall(bolt), angle })
  spec hold_room =
    footprint_of_shape(kit, :hold(hold), Placement { mount: :wall(hole), angle: hold_angle })
  spec area = outline(kit, shape, bolt, angle)
  claim if area.covers(hole.point(kit), 0) { block_room.collides(hold_room) }
  claim if block_room.collides(hold_room) { area.covers(hole.point(kit), 10) }

  if hold_room is :area(square) { overlaps_what_it_covers(area, square) }
}

// Two pieces that are placed like this would need the same room.
pub spec fn would_collide(
  kit: Kit,
  a: Label,
  a_at: Placement?,
  b: Label,
  b_at: Placement?,
) -> Bool {
  a != b
    and a_at is some(a_placement)
    and b_at is some(b_placement)
    and kit.pieces.get(a) is some(a_shape)
    and kit.pieces.get(b) is some(b_shape)
    and footprint_of_shape(kit, a_shape, a_placement)
      .collides(footprint_of_shape(kit, b_shape, b_placement))
}

// Returns the other pieces that would have to come off for `piece` to be placed like this.
pub fn in_the_way(kit: Kit, layout: Layout, piece: Label, placement: Placement?) -> List<Label> {
  claim every other: Label {
    result.has(other) == would_collide(kit, piece, placement, other, layout.get(other))
  }

  needed = footprint(kit, piece, placement else return [])
  var blockers = List<Label>()
  for other, its in layout {
    if other != piece and needed.collides(footprint(kit, other, its)) { blockers.push(other) }
  }

  blockers.sorted()
}

// If `piece` were placed like this, the hold would leave the wall on a block: one that's in the
// way, or `piece` itself as it goes into storage.
pub spec fn would_carry(
  kit: Kit,
  layout: Layout,
  piece: Label,
  placement: Placement?,
  hold: Label,
) -> Bool {
  some(:block(on)) = layout.get(hold)?.mount else return false
  if hold == piece { return false }
  if on.block == piece { return layout.has(piece) and placement is none }
  would_collide(kit, piece, placement, on.block, layout.get(on.block))
}

// What else comes down for a piece to get a placement. The `carried` holds stay on their blocks.
pub data Displaced { in_the_way: List<Label>, carried: List<Label> }

pub fn displaced_by(kit: Kit, layout: Layout, piece: Label, placement: Placement?) -> Displaced {
  claim every other: Label {
    result.in_the_way.has(other) == would_collide(kit, piece, placement, other, layout.get(other))
  }

  claim every hold: Label {
    result.carried.has(hold) == would_carry(kit, layout, piece, placement, hold)
  }

  blockers = in_the_way(kit, layout, piece, placement)
  var stored = Set.of(blockers)
  if placement is none and layout.has(piece) { stored.add(piece) }
  var carried = List<Label>()
  for hold, its in layout {
    if its.mount is :block(on) and stored.has(on.block) and hold != piece { carried.push(hold) }
  }

  Displaced { in_the_way: blockers, carried: carried.sorted() }
}

// Returns the layout with `piece` placed like this, and whatever was in its way put into storage.
pub fn with_room_made(kit: Kit, layout: Layout, piece: Label, placement: Placement?) -> Layout {
  claim result.get(piece) == placement
  claim every other: Label {
    if other != piece {
      is_in_the_way = would_collide(kit, piece, placement, other, layout.get(other))
      result.get(other) == if is_in_the_way { none } else { layout.get(other) }
    }
  }

  claim if is_clear(kit, layout) { is_clear(kit, result) }

  blockers = in_the_way(kit, layout, piece, placement)
  var cleared = layout.filter((other, _) => not blockers.has(other))
  place(edit cleared, piece, placement)
  prove every other, its in cleared {
    other == piece or (layout.get(other) == its and not blockers.has(other))
  }

  cleared
}
