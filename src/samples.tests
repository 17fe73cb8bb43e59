// A small kit and shorthand for placements, which the other tests share.
import random
import ./changeover { Step }
import ./geometry { Angle }
import ./kit { Block, BlockHole, Hold, Kit, Label, Offset, Radius, Shape, Side, Wall }
import ./layout { in_the_way, Index, Layout, OnBlock, OnWall, place, Placement }

pub const holds: List<Label> = ["jug", "crimp", "sloper", "pinch"]
pub const blocks: List<Label> = ["box", "wedge"]

// The wall has a hole every 100 mm, and reach is 500 mm. Each block is 600 mm by 200 mm.
pub fn sample_kit() -> Kit {
  holes: List<BlockHole> = [BlockHole { x: 250, y: 0 }, BlockHole { x: 0, y: 50 }]
  var kit = Kit(Wall { columns: 100, rows: 40, spacing: 100 }, 500)
  kit.add_pieces(Map.of(holds, label => (label, Shape.hold(Hold {}))))
  kit.add_pieces(
    Map.of(blocks, label => (label, Shape.block(Block { width: 600, height: 200, holes })))
  )
  kit
}

pub fn hold_of(radius: Radius) -> Shape { :hold(Hold { radius }) }

pub fn block_of(width: Side, height: Side, holes: [(Offset, Offset)]) -> Shape {
  :block(Block { width, height, holes: holes.map(((x, y)) => BlockHole { x, y }) })
}

pub fn on_wall(column: Index, row: Index, angle: Angle = 0) -> Placement {
  Placement { mount: :wall(OnWall { column, row }), angle }
}

pub fn on_block(block: Label, hole: Index, angle: Angle = 0) -> Placement {
  Placement { mount: :block(OnBlock { block, hole }), angle }
}

pub fn layout_of(take placements: List<(Label, Placement)>) -> Layout { Map.of_pairs(placements) }

// Makes a few edits to `start`, with no collision. There are few holes, so that they often clash.
pub fn random_layout(edit rng: random.Rng, start: Layout = Map()) -> Layout {
  kit = sample_kit()
  pieces = holds + blocks
  var layout = copy start
  for _ in 0..rng.below(if start.is_empty() { 16 } else { 5 }) {
    piece = pieces[rng.below(pieces.size)]
    angle = 90 * rng.below(2)
    placement: Placement? = match rng.below(6) {
      0 => none
      1 | 2 if holds.has(piece) => on_block(blocks[rng.below(2)], rng.below(2), angle)
      else => on_wall(3 * rng.below(6), 3 * rng.below(2), angle)
    }

    if in_the_way(kit, layout, piece, placement).is_empty() { place(edit layout, piece, placement) }
  }

  layout
}

pub fn remove(piece: Label, placement: Placement) -> Step {
  Step { action: :remove, piece, placement }
}

pub fn install(piece: Label, placement: Placement) -> Step {
  Step { action: :install, piece, placement }
}
