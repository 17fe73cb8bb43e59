import ./kit { Hold, Shape }
import ./layout { place }
import ./samples { layout_of, on_block, on_wall, sample_kit }

fn scene_of(take placements: List<(Label, Placement)>) -> Scene {
  survey(sample_kit(), layout_of(placements))
}

test "a block carries its holds as it moves and turns" {
  jug = ("jug", on_block("box", 0, 300))
  level = scene_of([("box", on_wall(10, 10)), jug])["jug"]
  expect level.point == Point { x: 1_250, y: 1_000 } and level.angle == 300

  turned = scene_of([("box", on_wall(20, 5, 90)), jug])["jug"]
  expect turned.point == Point { x: 2_000, y: 750 } and turned.angle == 30
  expect scene_of([jug]).is_empty()
}

// Returns what disturbs a route of one jug, at column 10 and row 10, when `piece` is moved.
fn disturbed_by(piece: Label, from: Placement?, to: Placement?) -> List<Label> {
  var kit = sample_kit()
  kit.add_pieces(Map.of_pairs([("macro", Shape.hold(Hold { radius: 200 }))]))
  var before = layout_of([("jug", on_wall(10, 10))]), after = copy before
  place(edit before, piece, from)
  place(edit after, piece, to)
  disturbances(survey(kit, before), survey(kit, after), ["jug"], kit.reach)
}

test "a piece disturbs a route by arriving, leaving or turning within reach" {
  expect disturbed_by("crimp", each<Placement?>(none, on_wall(30, 10)), on_wall(12, 10))
    == ["crimp"]
  expect disturbed_by("crimp", on_wall(12, 10), each<Placement?>(none, on_wall(30, 10)))
    == ["crimp"]
  expect disturbed_by("crimp", on_wall(12, 10), on_wall(12, 10, 1)) == ["crimp"]
  expect disturbed_by("jug", on_wall(10, 10), each<Placement?>(none, on_wall(90, 10))) == ["jug"]
  expect disturbed_by("crimp", on_wall(1, 10), on_wall(19, 10)).is_empty()
}

test "reach is measured to a piece's edge, and a tie is within it" {
  expect disturbed_by("crimp", none, on_wall(13, 14)) == ["crimp"]
  expect disturbed_by("crimp", none, on_wall(15, 11)).is_empty()
  expect disturbed_by("macro", none, on_wall(17, 10)) == ["macro"]
  expect disturbed_by("macro", none, on_wall(17, 11)).is_empty()
  expect disturbed_by("box", none, on_wall(18, 10)) == ["box"]
  expect disturbed_by("box", none, on_wall(19, 10)).is_empty()
}

test "turning a block disturbs a route that's on it" {
  jug = ("jug", on_block("box", 1))
  (before, after) =
    (scene_of([("box", on_wall(10, 10)), jug]), scene_of([("box", on_wall(10, 10, 1)), jug]))
  expect disturbances(before, after, ["jug"], 1) == ["box", "jug"]
}
