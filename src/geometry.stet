// Points, turns and rectangles on the face of the wall. It's all in whole numbers, so that a tie at
// a right angle is exact.

// Degrees, counterclockwise.
pub type Angle = Int where 0 <= it < 360

pub type Length = Int where 0 <= it <= 20_000
pub type Coordinate = Int where -2_000_000 <= it <= 2_000_000

// Millimetres to the right, and up.
pub data Point { x: Coordinate, y: Coordinate }

// Sines and cosines are in millionths.
const one = 1_000_000

type Ratio = Int where -one <= it <= one

const sines: List<Ratio> = List.filled_by(360, degrees => {
  (F64(degrees).to_radians().sin() * F64(one)).round().to_int(-one, one)
    else panic("a sine is within 1")
})

fn sine(angle: Angle) -> Ratio { sines[angle] }
fn cosine(angle: Angle) -> Ratio { sines[(angle + 90) % 360] }

fn nearest_whole(millionths: Int) -> Int { (millionths + one / 2).floor_div(one) }

// (dx, dy) is (x, y) turned counterclockwise by `angle`, to the nearest millimetre.
pub spec fn is_turned(x: Int, y: Int, angle: Angle, dx: Int, dy: Int) -> Bool {
  (sin, cos) = (sines[angle], sines[(angle + 90) % 360])
  -one < 2 * (dx * one - (x * cos - y * sin)) <= one
    and -one < 2 * (dy * one - (x * sin + y * cos)) <= one
}

// Returns the point that's `offset` from this one, once the offset is turned by `angle`.
pub fn Point.plus_turned(self, offset: Point, angle: Angle) -> Point {
  claim is_turned(offset.x, offset.y, angle, result.x - @x, result.y - @y)

  // Right angles are exact, and these don't take the table of sines on trust.
  claim if angle == 0 { result.x == @x + offset.x and result.y == @y + offset.y }
  claim if angle == 90 { result.x == @x - offset.y and result.y == @y + offset.x }
  claim if angle == 180 { result.x == @x - offset.x and result.y == @y - offset.y }
  claim if angle == 270 { result.x == @x + offset.y and result.y == @y - offset.x }

  Point {
    x: @x + nearest_whole(offset.x * cosine(angle) - offset.y * sine(angle)),
    y: @y + nearest_whole(offset.x * sine(angle) + offset.y * cosine(angle)),
  }
}

// A circle of this radius covers the rectangle, and no smaller one does.
pub spec fn just_covers(radius: Int, width: Int, height: Int) -> Bool {
  square = width * width + height * height
  square <= 4 * radius * radius and (radius == 0 or 4 * (radius - 1) * (radius - 1) < square)
}

// Returns the distance from a rectangle's middle to its corners, rounded up.
pub fn half_diagonal(width: Length, height: Length) -> Length {
  claim just_covers(result, width, height)

  square = width * width + height * height
  root = square.isqrt()
  (if root * root == square { root } else { root + 1 }).ceil_div(2)
}

pub data Rectangle { middle: Point, width: Length, height: Length, angle: Angle }

// Rectangles that only touch don't overlap.
pub fn Rectangle.overlaps(self, other: Rectangle) -> Bool {
  not @has_edge_facing_away(other) and not other.has_edge_facing_away(self)
}

// Returns whether `other` is wholly beyond one of this rectangle's edges. Two rectangles are apart
// exactly if that's so of either of them.
fn Rectangle.has_edge_facing_away(self, other: Rectangle) -> Bool {
  (dx, dy) = (other.middle.x - @middle.x, other.middle.y - @middle.y)
  across = (dx * cosine(@angle) + dy * sine(@angle)).abs()
  up = (dy * cosine(@angle) - dx * sine(@angle)).abs()
  turn = (other.angle - @angle).floor_mod(360)
  (cos, sin) = (cosine(turn).abs(), sine(turn).abs())
  2 * across >= @width * one + other.width * cos + other.height * sin
    or 2 * up >= @height * one + other.width * sin + other.height * cos
}

// The point is under the rectangle or at its edge, once each side is moved out by `margin`.
pub spec fn Rectangle.covers(self, point: Point, margin: Int) -> Bool {
  (dx, dy) = (point.x - @middle.x, point.y - @middle.y)
  (sin, cos) = (sines[@angle], sines[(@angle + 90) % 360])
  2 * (dx * cos + dy * sin).abs() <= (@width + 2 * margin) * one
    and 2 * (dy * cos - dx * sin).abs() <= (@height + 2 * margin) * one
}

// An upright square of 10 mm overlaps a rectangle that covers its middle, at any angle, and not one
// whose edge is further off than that.
pub proof fn overlaps_what_it_covers(rectangle: Rectangle, square: Rectangle) {
  require square.width == 10, square.height == 10, square.angle == 0
  claim if rectangle.covers(square.middle, 0) { rectangle.overlaps(square) }
  claim if rectangle.overlaps(square) { rectangle.covers(square.middle, 10) }

  (dx, dy) = (square.middle.x - rectangle.middle.x, square.middle.y - rectangle.middle.y)
  (sin, cos) = (sine(rectangle.angle), cosine(rectangle.angle))

  // Each rectangle is measured along the other's edges, so both turns are needed.
  is_on_the_circle(rectangle.angle)
  is_on_the_circle((0 - rectangle.angle).floor_mod(360))
  if rectangle.covers(square.middle, 0) {
    is_within_shadow(dx, dy, cos, sin, rectangle.width, rectangle.height)
    is_within_shadow(dy, -dx, sin, -cos, rectangle.width, rectangle.height)
  }
}

proof fn is_on_the_circle(angle: Angle) {
  claim sine(angle) * sine(angle) + cosine(angle) * cosine(angle) >= one * (one - 2)
}

// A point in a turned rectangle is no further along an axis than its corners are, but for rounding.
proof fn is_within_shadow(x: Int, y: Int, cos: Ratio, sin: Ratio, width: Length, height: Length) {
  require sin * sin + cos * cos >= one * (one - 2)
  require 2 * (x * cos + y * sin).abs() <= width * one
  require 2 * (y * cos - x * sin).abs() <= height * one
  claim 2 * x.abs() * one < 10 * one + width * cos.abs() + height * sin.abs()

  (across, up) = (x * cos + y * sin, y * cos - x * sin)

  // Turning the point back gives x again, but for rounding.
  prove x * (sin * sin + cos * cos) == across * cos - up * sin
  mul_monotonic(2 * across.abs(), width * one, cos.abs())
  mul_monotonic(2 * up.abs(), height * one, sin.abs())
}
