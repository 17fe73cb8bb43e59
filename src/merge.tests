import random
import ./layout { in_the_way }
import ./samples { blocks, holds, layout_of, on_block, on_wall, random_layout, sample_kit }

// Returns what a tablet uploads after it has edited `was` into `now`.
fn difference(was: Layout, now: Layout) -> Upload {
  all = Map.of(
    holds + blocks,
    piece => (piece, Change { was: was.get(piece), now: now.get(piece) }),
  )
  all.filter((_, change) => change.was != change.now)
}

fn jug_at(placement: Placement?) -> Layout {
  if placement is some(given) { layout_of([("jug", given)]) } else { Map() }
}

fn merge_jug(was: Placement?, now: Placement?, current: Placement?) -> Merged {
  merge(sample_kit(), jug_at(current), difference(jug_at(was), jug_at(now)))
}

test "one setter's move and another's turn both count" {
  both = Merged { layout: jug_at(on_wall(2, 2, 90)), held_back: Map() }
  expect merge_jug(on_wall(1, 1), on_wall(1, 1, 90), current: on_wall(2, 2)) == both
  expect merge_jug(on_wall(1, 1), on_wall(2, 2), current: on_wall(1, 1, 90)) == both
}

test "two setters who want different things of one hold clash" {
  (was, now, current) = each<(Placement?, Placement?, Placement?)>(
    (none, on_wall(1, 1), on_block("box", 0)),
    (on_wall(1, 1), on_wall(2, 2), on_wall(3, 3)),
    (on_wall(1, 1), on_wall(1, 1, 10), on_wall(1, 1, 20)),
    (on_wall(1, 1), none, on_wall(1, 1, 20)),
    (on_wall(1, 1), on_wall(1, 1, 10), none),
  )

  merged = merge_jug(was, now, current)
  expect merged.layout == jug_at(current)
  expect merged.held_back.get("jug") == HeldBack { kind: :hold, wanted: now }
}

test "two holds can swap holes" {
  was = layout_of([("jug", on_wall(1, 1)), ("crimp", on_wall(2, 2))])
  now = layout_of([("jug", on_wall(2, 2)), ("crimp", on_wall(1, 1))])
  expect merge(sample_kit(), was, difference(was, now)) == Merged { layout: now, held_back: Map() }
}

test "a hold that can't move keeps its hole from the one that was to follow it" {
  was = layout_of([("jug", on_wall(1, 1)), ("crimp", on_wall(2, 2))])
  now = layout_of([("jug", on_wall(2, 2)), ("crimp", on_wall(3, 3))])
  var current = copy was
  current["pinch"] = on_wall(3, 3)

  merged = merge(sample_kit(), current, difference(was, now))
  expect merged.layout == current
  expect merged.held_back.get("jug") == HeldBack { kind: :hole, wanted: on_wall(2, 2) }
  expect merged.held_back.get("crimp") == HeldBack { kind: :hole, wanted: on_wall(3, 3) }
}

test "an upload that puts two holds in one hole has both held back" {
  now = layout_of([("jug", on_wall(1, 1)), ("crimp", on_wall(1, 1))])
  merged = merge(sample_kit(), Map(), difference(Map(), now))
  expect merged.layout.is_empty() and merged.held_back.size == 2
}

test "a tablet that's up to date gets just what it drew" (seed: u64) {
  var rng = random.new(seed)
  (was, now) = (random_layout(edit rng), random_layout(edit rng))
  expect merge(sample_kit(), was, difference(was, now)) == Merged { layout: now, held_back: Map() }
}

test "a merge leaves no collision, and repeating it moves nothing" (seed: u64) {
  var rng = random.new(seed)
  kit = sample_kit()
  was = random_layout(edit rng)
  (now, current) = (random_layout(edit rng, was), random_layout(edit rng, was))
  merged = merge(kit, current, difference(was, now)).layout
  expect merged.all((piece, placement) => in_the_way(kit, merged, piece, placement).is_empty())
  expect merge(kit, merged, difference(was, now)).layout == merged
}
