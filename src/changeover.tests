import random
import ./layout { in_the_way }
import ./samples { layout_of, on_block, on_wall, random_layout, sample_kit }

fn summary(from: Layout, to: Layout) -> Text {
  changeover(from, to).map(step => "{step.action.name} {step.piece}").join(", ")
}

test "two holds that swap holes both come off first" {
  from = layout_of([("jug", on_wall(1, 1)), ("crimp", on_wall(2, 2)), ("pinch", on_wall(3, 3))])
  to = layout_of([("jug", on_wall(2, 2)), ("crimp", on_wall(1, 1)), ("pinch", on_wall(3, 3))])
  expect summary(from, to) == "remove crimp, remove jug, install crimp, install jug"
  expect summary(from, from) == ""
}

test "a block that's turned carries the holds that stay on it" {
  from =
    layout_of([("box", on_wall(9, 9)), ("jug", on_block("box", 0)), ("crimp", on_block("box", 1))])
  to = layout_of([
    ("pinch", on_block("box", 1)),
    ("jug", on_block("box", 0)),
    ("box", on_wall(9, 9, 90)),
  ])
  expect summary(from, to) == "remove crimp, remove box, install box, install pinch"
  expect carried_by("box", from, to) == ["jug"]
}

test "a crew can follow each step, and ends with the next round's wall" (seed: u64) {
  var rng = random.new(seed)
  kit = sample_kit()
  from = random_layout(edit rng)
  to = random_layout(edit rng, if seed % 2 == 0 { from } else { Map() })
  var wall = copy from
  for Step { action, piece, placement } in changeover(from, to) {
    expect from.get(piece) != to.get(piece)
    riders = wall.filter((_, its) => its.mount is :block(on) and on.block == piece)
    expect riders.keys().sorted() == carried_by(piece, from, to)
    match action {
      :remove => { expect wall.swap_remove(piece) == placement }
      :install => {
        expect not wall.has(piece) and in_the_way(kit, wall, piece, placement).is_empty()
        wall[piece] = placement
      }
    }
  }

  expect wall == to
}
