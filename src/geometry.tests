import random

fn at(x: Coordinate, y: Coordinate) -> Point { Point { x, y } }

test "an offset turns counterclockwise" {
  expect at(10, 20).plus_turned(at(300, 100), 0) == at(310, 120)
  expect at(10, 20).plus_turned(at(300, 100), 90) == at(-90, 320)
  expect at(10, 20).plus_turned(at(300, 100), 180) == at(-290, -80)
  expect at(10, 20).plus_turned(at(300, 100), 270) == at(110, -280)
  expect at(0, 0).plus_turned(at(1_000, 0), 30) == at(866, 500)
}

// The claims take the table of sines on trust, so this walks a long arm around in steps of a
// degree. Only equal steps that all go counterclockwise, once around, bring it back to where it
// began.
test "each degree turns an offset by a 360th of a circle" {
  for angle in 0..360 {
    from = at(0, 0).plus_turned(at(one, 0), angle)
    to = at(0, 0).plus_turned(at(one, 0), (angle + 1) % 360)
    expect (F64(from.x * from.x + from.y * from.y).sqrt() - F64(one)).abs() < 1.0
    step = F64(from.x * to.y - from.y * to.x).atan2(F64(from.x * to.x + from.y * to.y))
    expect (step - 1.0.to_radians()).abs() < 0.000_002
  }
}

expect half_diagonal(600, 800) == 500
expect half_diagonal(600, 200) == 317

test "rectangles may touch" {
  plank = Rectangle { middle: at(0, 0), width: 600, height: 200, angle: 0 }
  expect not plank.overlaps(Rectangle { ..plank, middle: at(600, 0) })
  expect plank.overlaps(Rectangle { ..plank, middle: at(599, 0) })
  expect not plank.overlaps(Rectangle { ..plank, middle: at(0, 400), angle: 90 })
  expect plank.overlaps(Rectangle { ..plank, middle: at(0, 399), angle: 90 })
}

// The model shrinks or grows both rectangles by `margin`, and looks for a point on the outline of
// one that's inside the other.
fn seem_to_overlap(a: Rectangle, b: Rectangle, margin: F64) -> Bool {
  has_outline_in(a, b, margin) or has_outline_in(b, a, margin)
}

fn has_outline_in(a: Rectangle, b: Rectangle, margin: F64) -> Bool {
  (turn_a, turn_b) = (F64(a.angle).to_radians(), F64(b.angle).to_radians())
  for step in -200..=200 {
    along = F64(step) / 200.0
    for (s, t) in [(along, -1.0), (along, 1.0), (-1.0, along), (1.0, along)] {
      (u, v) = (s * (F64(a.width) / 2.0 + margin), t * (F64(a.height) / 2.0 + margin))
      x = F64(a.middle.x - b.middle.x) + u * turn_a.cos() - v * turn_a.sin()
      y = F64(a.middle.y - b.middle.y) + u * turn_a.sin() + v * turn_a.cos()
      is_across = (x * turn_b.cos() + y * turn_b.sin()).abs() <= F64(b.width) / 2.0 + margin + 0.01
      is_up = (y * turn_b.cos() - x * turn_b.sin()).abs() <= F64(b.height) / 2.0 + margin + 0.01
      if is_across and is_up { return true }
    }
  }

  false
}

fn random_rectangle(edit rng: random.Rng) -> Rectangle {
  middle = at(rng.below(300), rng.below(300))
  Rectangle {
    middle,
    width: 10 + rng.below(300),
    height: 10 + rng.below(300),
    angle: rng.below(360),
  }
}

test "overlap agrees with a walk around the outlines" (seed: u64) {
  var rng = random.new(seed)
  (a, b) = (random_rectangle(edit rng), random_rectangle(edit rng))
  expect if a.overlaps(b) { seem_to_overlap(a, b, 1.0) } else { not seem_to_overlap(a, b, -1.0) }
}
