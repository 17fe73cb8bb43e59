import random
import ./layout { in_the_way }
import ./samples { blocks, holds, layout_of, on_block, on_wall, random_layout, sample_kit }

// Returns what a tablet uploads after it has edited `was` into `now`.
fn difference(was: Layout, now: Layout) -> Upload {
  all = Map.of(
    holds + blocks,
    piece => (piece, Change { was: was.get(piece), now: now.get(piece) }),
  )
  all.filter((_, change) => change.was != change.now)
}

fn jug_at(placement: Placement?) -> Layout {
  if placement is some(given) { layout_of([("jug", given)]) } else { Map() }
}

fn merge_jug(was: Placement?, now: Placement?, current: Placement?) -> Merged {
  merge(sample_kit(), jug_at(current), difference(jug_at(was), jug_at(now)))
}

test "one setter's move and another's turn both count" {
  both = Merged { layout: jug_at(on_wall(2, 2, 90)), held_back: Map() }
  expect merge_jug(on_wall(1, 1), on_wall(1, 1, 90), current: on_wall(2, 2)) == both
  expect merge_jug(on_wall(1, 1), on_wall(2, 2), current: on_wall(1, 1, 90)) == both
}

test "two setters who want different things of one hold clash" {
  (was, now, current) = each<(Placement?, Placement?, Placement?)>(
    (none, on_wall(1, 1), on_block("box", 0)),
    (on_wall(1, 1), on_wall(2, 2), on_wall(3, 3)),
    (on_wall(1, 1), on_wall(1, 1, 10), on_wall(1, 1, 20)),
    (on_wall(1, 1), none, on_wall(1, 1, 20)),
    (on_wall(1, 1), on_wall(1, 1, 10), none),
  )

  merged = merge_jug(was, now, current)
  expect merged.layout == jug_at(current)
  expect merged.held_back.get("jug") == HeldBack { kind: :hold, wanted: now }
}

test "two holds can swap holes" {
  was = layout_of([("jug", on_wall(1, 1)), ("crimp", on_wall(2, 2))])
  now = layout_of([("jug", on_wall(2, 2)), ("crimp", on_wall(1, 1))])
  expect merge(sample_kit(), was, difference(was, now)) == Merged { layout: now, held_back: Map() }
}

test "a hold that can't move keeps its hole from the one that was to follow it" {
  was = layout_of([("jug", on_wall(1, 1)), ("crimp", on_wall(2, 2))])
  now = layout_of([("jug", on_wall(2, 2)), ("crimp", on_wall(3, 3))])
  var current = copy was
  current["pinch"] = on_wall(3, 3)

  merged = merge(sample_kit(), current, difference(was, now))
  expect merged.layout == current
  expect merged.held_back.get("jug") == HeldBack { kind: :hole, wanted: on_wall(2, 2) }
  expect merged.held_back.get("crimp") == HeldBack { kind: :hole, wanted: on_wall(3, 3) }
}

test "an upload that puts two holds in one hole has both held back" {
  now = layout_of([("jug", on_wall(1, 1)), ("crimp", on_wall(1, 1))])
  merged = merge(sample_kit(), Map(), difference(Map(), now))
  expect merged.layout.is_empty() and merged.held_back.size == 2
}

fn kinds(merged: Merged) -> List<Text> {
  merged.held_back.map((piece, held) => "{piece}: {held.kind.name}").sorted()
}

test "a block that can't move stops its new hold, which keeps its hole from another block" {
  was = layout_of([("jug", on_wall(30, 10))])
  now = layout_of([
    ("box", on_wall(10, 10)),
    ("jug", on_block("box", 0)),
    ("wedge", on_wall(30, 10)),
    ("crimp", on_block("wedge", 0)),
  ])
  expect merge(sample_kit(), was, difference(was, now)) == Merged { layout: now, held_back: Map() }

  var current = copy was
  current["pinch"] = on_wall(10, 10)
  merged = merge(sample_kit(), current, difference(was, now))
  expect merged.layout == current
  expect kinds(merged) == ["box: hole", "crimp: block", "jug: block", "wedge: hole"]
}

test "a block can take the place of a hold that moves onto it" {
  was = layout_of([("jug", on_wall(10, 10))])
  now = layout_of([("box", on_wall(10, 10)), ("jug", on_block("box", 0))])
  expect merge(sample_kit(), was, difference(was, now)) == Merged { layout: now, held_back: Map() }
}

test "a clash over a hold comes before one over its block, and that before one over a hole" {
  current = layout_of([("jug", on_wall(1, 1)), ("pinch", on_block("box", 0))])
  now = layout_of([("jug", on_block("box", 0)), ("crimp", on_block("box", 0))])
  expect kinds(merge(sample_kit(), current, difference(Map(), now)))
    == ["crimp: block", "jug: hold"]
}

test "naming a block as on the wall doesn't put a hold on it once it's stored" {
  upload: Upload = Map.of_pairs([
    ("box", Change { was: on_wall(10, 10), now: on_wall(10, 10) }),
    ("jug", Change { was: none, now: on_block("box", 0) }),
  ])
  expect kinds(merge(sample_kit(), Map(), upload)) == ["jug: block"]
}

test "a hold that's only turned, or is already there, merges though its block is held back" {
  was = layout_of([("box", on_wall(10, 10)), ("jug", on_block("box", 0))])
  drawn: List<(Label, Placement)> = [("jug", on_block("box", 0, 45)), ("crimp", on_block("box", 1))]
  now = layout_of(drawn + [("box", on_wall(20, 10))])
  current = layout_of([
    ("box", on_wall(30, 10)),
    ("jug", on_block("box", 0)),
    ("crimp", on_block("box", 1)),
  ])
  merged = merge(sample_kit(), current, difference(was, now))
  expect merged.layout == layout_of(drawn + [("box", on_wall(30, 10))])
  expect kinds(merged) == ["box: hold"]
}

// The box is at column 10, with the jug on it.
fn box_with_jug() -> Layout {
  layout_of([("box", on_wall(10, 10)), ("jug", on_block("box", 0))])
}

fn store_box() -> Upload {
  Map.of_pairs([("box", Change { was: on_wall(10, 10), now: none })])
}

test "a block is stored only if its hold's was or now is on it, in any hole" {
  (was, now, expected) = each<(Placement?, Placement?, List<Text>)>(
    (on_block("box", 0), none, []),
    (on_block("box", 1), on_block("box", 1), []),
    (none, on_block("box", 0), []),
    (none, on_block("box", 1), ["jug: hold"]),
    (none, none, ["box: block"]),
    (on_wall(1, 1), on_wall(1, 1, 90), ["box: block"]),
    (on_block("wedge", 0), on_block("wedge", 0), ["box: block"]),
  )
  var upload = store_box()
  upload["jug"] = Change { was, now }
  expect kinds(merge(sample_kit(), box_with_jug(), upload)) == expected
}

test "a block that stays for an unseen hold takes no new one" {
  var upload = store_box()
  upload["crimp"] = Change { was: none, now: on_block("box", 1) }
  merged = merge(sample_kit(), box_with_jug(), upload)
  expect merged.layout == box_with_jug() and kinds(merged) == ["box: block", "crimp: block"]
}

test "an unseen hold doesn't matter to a block that's disputed, or already stored" {
  (box, expected) = each<(Placement?, List<Text>)>((on_wall(20, 10), ["box: hold"]), (none, []))
  var current = box_with_jug()
  place(edit current, "box", box)
  merged = merge(sample_kit(), current, store_box())
  expect merged.layout == current and kinds(merged) == expected
}

test "disputes and stored blocks are held back in the upload's order, and stopped moves after them" {
  upload: Upload = Map.of_pairs([
    ("crimp", Change { was: none, now: on_wall(10, 10) }),
    ("box", Change { was: on_wall(10, 10), now: none }),
    ("jug", Change { was: none, now: on_wall(1, 1) }),
  ])
  expect merge(sample_kit(), box_with_jug(), upload).held_back.keys() == ["box", "jug", "crimp"]
}

test "a tablet that's up to date, and names its stored blocks and their holds, gets what it drew" (
  seed: u64,
) {
  var rng = random.new(seed)
  (was, now) = (random_layout(edit rng), random_layout(edit rng))
  var upload = difference(was, now)
  for block in blocks {
    if not now.has(block) { upload[block] = Change { was: was.get(block), now: none } }
  }

  for hold, placement in was {
    if placement.mount is :block(on) and was.has(on.block) and not now.has(on.block) {
      upload[hold] = Change { was: placement, now: now.get(hold) }
    }
  }

  expect merge(sample_kit(), was, upload) == Merged { layout: now, held_back: Map() }
}

test "a merge leaves no collision, and repeating it moves nothing" (seed: u64) {
  var rng = random.new(seed)
  kit = sample_kit()
  was = random_layout(edit rng)
  (now, current) = (random_layout(edit rng, was), random_layout(edit rng, was))
  merged = merge(kit, current, difference(was, now)).layout
  expect merged.all((piece, placement) => in_the_way(kit, merged, piece, placement).is_empty())
  expect merge(kit, merged, difference(was, now)).layout == merged
}
