// What a competition has to set with: its wall, and its stock of holds and blocks. Lengths are in
// millimetres.
import json { Json }
import server/store

pub const max_pieces = 2_000

const label_bytes = ascii_set_where(c => c is 'a'..='z' | 'A'..='Z' | '0'..='9' | '-' | '_')

// The name of a piece, a round or a route.
pub type Label = Text
  where 1 <= it.size <= 32 and it.bytes.all(b => label_bytes.has(b)),
    "must be 1 to 32 letters, digits, - or _"

pub type Count = Int where 1 <= it <= 1_000
pub type Spacing = Int where 10 <= it <= 1_000
pub type Reach = Int where 1 <= it <= 10_000

// A grid of holes. Column 0 and row 0 are at the bottom left, as a climber sees it.
pub data Wall is Json { columns: Count, rows: Count, spacing: Spacing }

pub type Radius = Int where 0 <= it <= 2_000
pub type Side = Int where 1 <= it <= 10_000
pub type Offset = Int where -5_000 <= it <= 5_000

// `radius` is how far the hold extends from its bolt.
pub data Hold { radius: Radius = 0 }

// Where a hole is, measured from its block's bolt while the block isn't turned.
pub data BlockHole { x: Offset, y: Offset }

// A rectangle with its bolt in the middle.
pub data Block { width: Side, height: Side, holes: List<BlockHole> = [] }
  where holes.size <= 100, "can have at most 100 holes",
    holes.all(hole => 2 * hole.x.abs() <= width and 2 * hole.y.abs() <= height),
    "has a hole outside its edges",
    holes.all(hole => holes.count(other => other == hole) == 1), "has the same hole twice"

pub type Shape = hold(Hold) | block(Block)
pub Shape is Json { tag = :member("kind") }

pub fn Shape.is_same_kind(self, other: Shape) -> Bool { (self is :hold(_)) == (other is :hold(_)) }

spec fn has_same_numbers(was: [BlockHole], now: [BlockHole]) -> Bool {
  now.size >= was.size and every i, hole in was {
    every j, other in now { other != hole or j == i }
  }
}

// Tablets that are offline know a hole only by its number. So a hole may be remeasured and more may
// follow the last, but none may go, or have its position given to another number.
pub fn Shape.keeps_holes(self, earlier: Shape) -> Bool {
  claim if self is :block(now) and earlier is :block(was) {
    result == has_same_numbers(was.holes, now.holes)
  }

  claim if self == earlier or self is :hold(_) { result }

  (:block(now), :block(was)) = (self, earlier) else return true
  if now.holes.size < was.holes.size { return false }
  for number, hole in now.holes {
    if was.holes.get(number) != hole and was.holes.has(hole) { return false }
  }

  true
}

pub type Stock = Map<Label, Shape>

// Plans and tests were made with a Kit, so it only gains pieces, unless one's measurements are
// corrected. Then each of them has to be looked at again.
pub type Kit { pub readonly wall: Wall, pub readonly reach: Reach, pub readonly pieces: Stock }
pub Kit is store.Row

pub fn Kit.new(wall: Wall, reach: Reach) -> Kit { Kit { wall, reach, pieces: Map() } }

pub type AdditionRefusal = label_taken(Label) | too_many

// Adds all of the pieces, or none. A piece that's already there with the same shape is skipped.
pub fn Kit.add_pieces(edit self, added: Stock) {
  claim @wall == old @wall and @reach == old @reach
  claim @extends(old self)
  claim every label: Label {
    @pieces.get(label)
      == ((old @pieces).get(label) else if succeeds { added.get(label) } else { none })
  }

  for label, shape in added {
    if @pieces.get(label) is some(known) and known != shape {
      fail AdditionRefusal.label_taken(label)
    }
  }

  if @pieces.size + added.count((label, _) => not @pieces.has(label)) > max_pieces {
    fail AdditionRefusal.too_many
  }

  for label, shape in added {
    invariant every other: Label {
      @pieces.get(other)
        == ((old @pieces).get(other) else if _rest.has(other) { none } else { added.get(other) })
    }

    @pieces[label] = shape
  }
}

pub type CorrectionRefusal = unknown_piece | kind_differs | holes_changed

// Returns the kit with new measurements for one piece.
pub fn Kit.corrected(self, piece: Label, shape: Shape) -> Kit {
  claim succeeds == match (@pieces.get(piece), shape) {
    (some(:hold(_)), :hold(_)) => true
    (some(:block(was)), :block(now)) => has_same_numbers(was.holes, now.holes)
    else => false
  }

  claim if succeeds {
    result.pieces.get(piece) == shape and result.corrects(self, piece)
  }

  known = @pieces.get(piece) else fail CorrectionRefusal.unknown_piece
  if not shape.is_same_kind(known) { fail CorrectionRefusal.kind_differs }
  if not shape.keeps_holes(known) { fail CorrectionRefusal.holes_changed }
  var kit = copy self
  kit.pieces[piece] = shape
  kit
}

pub fn Kit.keeps_wall_and_reach(self, earlier: Kit) -> Bool {
  @wall == earlier.wall and @reach == earlier.reach
}

// Each of the earlier kit's pieces is still in the stock, and `is_kept(was, now)` of its shapes.
pub fn Kit.keeps_pieces(self, earlier: Kit, is_kept: fn(Shape, Shape) -> Bool) -> Bool {
  earlier.pieces.all((label, was) => @pieces.get(label) is some(now) and is_kept(was, now))
}

// What adding to the stock does: the two kits differ in nothing but this one's new pieces.
pub fn Kit.extends(self, earlier: Kit) -> Bool {
  @keeps_wall_and_reach(earlier) and @keeps_pieces(earlier, (was, now) => now == was)
}

// What a correction does: the two kits differ in nothing but this piece's measurements, and its
// holes keep their numbers.
pub spec fn Kit.corrects(self, was: Kit, piece: Label) -> Bool {
  @wall == was.wall
    and @reach == was.reach
    and @pieces.get(piece) is some(shape)
    and was.pieces.get(piece) is some(known)
    and shape.is_same_kind(known)
    and shape.keeps_holes(known)
    and every other: Label {
      other == piece or @pieces.get(other) == was.pieces.get(other)
    }
}
