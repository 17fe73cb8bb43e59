import random
import ./kit { Offset, Shape }
import ./layout { place }
import ./merge { Change }
import ./samples {
  block_of, blocks, hold_of, holds, layout_of, on_block, on_wall, random_layout, sample_kit,
}

fn stamp(by: Str) -> Stamp { Stamp { by, at: Moment.epoch() } }

// Uploads one change from a tablet that last saw the piece in storage.
fn Round.bolt_offline(edit self, by: Str, piece: Label, placement: Placement) -> Receipt {
  upload = Map.of_pairs([(piece, Change { was: none, now: placement })])
  @upload(sample_kit(), upload, "{by}{@clashes.size}", stamp(by))
}

test "a change that's sent again doesn't open a second clash" {
  var round = Round()
  expect round.bolt_offline("ann", "jug", on_wall(1, 1)).merged == ["jug"]
  first = round.bolt_offline("bo", "jug", on_wall(2, 2))
  expect round.bolt_offline("bo", "jug", on_wall(2, 2)) == first
  expect first.merged.is_empty() and round.clashes == first.clashes and round.clashes.size == 1
}

test "a repeat opens no second clash after someone else has turned the hold" {
  var round = Round()
  _ = round.redraw(layout_of([("jug", on_wall(1, 1)), ("crimp", on_wall(2, 2))]))
  move: Upload = Map.of_pairs([("jug", Change { was: on_wall(1, 1), now: on_wall(2, 2) })])
  first = round.upload(sample_kit(), move, "2", stamp("cy"))
  _ = round.redraw(layout_of([("jug", on_wall(1, 1, 90)), ("crimp", on_wall(2, 2))]))
  expect round.upload(sample_kit(), move, "3", stamp("cy")) == first
  expect round.clashes == first.clashes and round.clashes.size == 1
}

// Returns a place in the first few columns, or none for storage.
fn random_place(edit rng: random.Rng, columns: Int) -> Placement? {
  if rng.below(5) == 0 { none } else { on_wall(rng.below(columns), 0, 90 * rng.below(2)) }
}

test "however the plan changes, a change keeps the clash that it got, which has its edits" (
  seed: u64,
) {
  var rng = random.new(seed), round = Round(), got = List<(Change, Clash)>()
  for turn in 0..100 {
    var plan = layout_of([("crimp", on_wall(2, 0))])
    place(edit plan, "jug", random_place(edit rng, 2))
    _ = round.redraw(plan)

    change = Change { was: random_place(edit rng, 2), now: random_place(edit rng, 3) }
    upload: Upload = Map.of_pairs([("jug", change)])
    for clash in round.upload(sample_kit(), upload, "{turn}", stamp("cy")).clashes {
      expect got.all(((earlier, its)) => earlier != change or its == clash)
      expect change.now?.mount == change.was?.mount or clash.wanted?.mount == change.now?.mount
      expect change.now?.angle == change.was?.angle or clash.wanted?.angle == change.now?.angle
      got.push((change, clash))
    }
  }
}

test "an upload is refused once 2,000 clashes are open" {
  var round = Round()
  _ = round.bolt_offline("ann", "jug", on_wall(99, 39))
  for i in 0..2_000 {
    _ = round.bolt_offline("bo", "jug", on_wall(i % 100, i / 100))
  }

  expect round.bolt_offline("bo", "jug", on_wall(0, 30)) fails error.Error { status: 409, .. }
  expect round.clashes.size == 2_000
  expect round.bolt_offline("bo", "crimp", on_wall(0, 30)).merged == ["crimp"]
}

test "rejecting a clash leaves the plan alone" {
  var round = Round()
  _ = round.bolt_offline("ann", "jug", on_wall(1, 1))
  clash = round.bolt_offline("bo", "jug", on_wall(2, 2)).clashes[0]
  round.reject(clash.id)
  expect round.layout == layout_of([("jug", on_wall(1, 1))]) and round.clashes.is_empty()
  expect round.reject(clash.id) fails error.Error { status: 404, .. }
}

test "accepting a clash over a hold moves it" {
  var round = Round()
  _ = round.bolt_offline("ann", "jug", on_wall(1, 1))
  clash = round.bolt_offline("bo", "jug", on_wall(2, 2)).clashes[0]
  expect round.accept(sample_kit(), clash.id, on_wall(1, 1), [], stamp("ann")).removed.is_empty()
  expect round.layout == layout_of([("jug", on_wall(2, 2))]) and round.clashes.is_empty()
}

test "accepting a clash over a hole removes only pieces that the chief named and that are in the way" {
  var round = Round()
  _ = round.bolt_offline("ann", "jug", on_wall(10, 10))
  clash = round.bolt_offline("bo", "box", on_wall(10, 10)).clashes[0]
  _ = round.bolt_offline("ann", "crimp", on_wall(11, 10))
  _ = round.bolt_offline("ann", "pinch", on_wall(30, 10))
  expect round.accept(sample_kit(), clash.id, none, ["jug"], stamp("ann")) fails error.Error {
    status: 409,
    ..,
  }

  expect round.layout.size == 3 and round.clashes == [clash]

  expect round.accept(sample_kit(), clash.id, none, ["jug", "crimp", "pinch"], stamp("ann")).removed
    == ["crimp", "jug"]
  expect round.layout == layout_of([("box", on_wall(10, 10)), ("pinch", on_wall(30, 10))])
}

test "a block that an accept moves keeps its holds on the wall, and one in its way doesn't" {
  var round = Round()
  _ = round.redraw(layout_of([
    ("box", on_wall(10, 10)),
    ("jug", on_block("box", 0)),
    ("wedge", on_wall(30, 10)),
    ("pinch", on_block("wedge", 0)),
    ("crimp", on_block("wedge", 1)),
  ]))
  clash = round.bolt_offline("bo", "box", on_wall(31, 10)).clashes[0]
  expect round.accept(sample_kit(), clash.id, on_wall(10, 10), holds + blocks, stamp("ann"))
    == Settlement { removed: ["wedge"], carried: ["crimp", "pinch"], withdrawn: [] }
}

test "accepting that a block is stored carries nothing if it already is" {
  var round = Round()
  _ = round.redraw(layout_of([("box", on_wall(10, 10)), ("jug", on_block("box", 0))]))
  store: Upload = Map.of_pairs([("box", Change { was: on_wall(10, 10), now: none })])
  clash = round.upload(sample_kit(), store, "2", stamp("cy")).clashes[0]
  _ = round.redraw(layout_of([("jug", on_block("box", 0))]))
  expect round.accept(sample_kit(), clash.id, none, [], stamp("ann")).carried.is_empty()
}

// Returns a round whose route "red" is one jug, at column 10 and row 10, and has been tested.
fn tested_round() -> Round {
  var round = Round()
  _ = round.bolt_offline("ann", "jug", on_wall(10, 10))
  round.set_route(sample_kit(), "red", ["jug"], seen: none)
  round.record_test(sample_kit(), "red", ["jug"], round.layout, stamp("cy"))
  round
}

// Uploads the edits that turn the plan into `wanted`, from a tablet that's up to date.
fn Round.redraw(edit self, wanted: Layout) -> Receipt {
  upload = Map.of(
    holds + blocks,
    piece => (piece, Change { was: @layout.get(piece), now: wanted.get(piece) }),
  )
  @upload(sample_kit(), upload, "1", stamp("bo"))
}

test "a withdrawn test doesn't come back when the edit is undone" {
  var round = tested_round()
  tested = copy round.layout
  expect round.bolt_offline("bo", "crimp", on_wall(12, 10)).withdrawn == ["red"]
  expect round.redraw(tested).withdrawn.is_empty()
  expect round.routes["red"].status is :withdrawn(why)
    and why.disturbed_by == ["crimp"]
    and why.tested.by == "cy"
    and why.withdrawn.by == "bo"
}

test "a change that's held back disturbs a test only once it's accepted" {
  var round = tested_round()
  receipt = round.bolt_offline("bo", "crimp", on_wall(10, 10))
  expect round.routes["red"].is_tested()
  expect round.accept(sample_kit(), receipt.clashes[0].id, none, ["jug"], stamp("ann")).withdrawn
    == ["red"]
}

test "a test doesn't pass to other pieces, or to another round" {
  var round = tested_round()
  expect not round.successor().routes["red"].is_tested()
  round.set_route(sample_kit(), "red", ["jug"], seen: ["jug"])
  expect round.routes["red"].is_tested()
  round.set_route(sample_kit(), "red", ["jug", "crimp"], seen: ["jug"])
  expect round.routes["red"].status == :untested
}

test "a round has at most 100 routes" {
  var round = Round()
  for i in 0..100 { round.set_route(sample_kit(), "r{i}", ["jug"], seen: none) }
  round.set_route(sample_kit(), "r0", ["crimp"], seen: ["jug"])
  expect round.set_route(sample_kit(), "extra", ["jug"], seen: none) fails error.Error {
    status: 409,
    ..,
  }
}

test "however the wall is edited, a tested route is as it was at its test" (seed: u64) {
  var rng = random.new(seed), round = Round()
  kit = sample_kit()
  _ = round.redraw(random_layout(edit rng))
  tested = survey(kit, round.layout)
  var own = tested.keys()
  own.truncate(2)
  if own.is_empty() { return }
  round.set_route(kit, "red", own, seen: none)
  round.record_test(kit, "red", own, round.layout, stamp("cy"))

  // The model measures in floats, and always compares with the wall at the test.
  var is_intact = true
  for _ in 0..4 {
    _ = round.redraw(random_layout(edit rng, round.layout))
    now = survey(kit, round.layout)
    for piece in holds + blocks {
      is_near = [tested.get(piece), now.get(piece)].any(found => {
        spot = found else return false
        own.any(anchor => {
          (dx, dy) =
            (F64(spot.point.x - tested[anchor].point.x), F64(spot.point.y - tested[anchor].point.y))
          (dx * dx + dy * dy).sqrt() - F64(spot.radius + tested[anchor].radius) <= 500.0
        })
      })

      if is_near and tested.get(piece) != now.get(piece) { is_intact = false }
    }

    expect round.routes["red"].is_tested() == is_intact
  }
}

// Corrects one piece of the sample kit, and returns the routes whose tests are withdrawn.
fn Round.correct(edit self, piece: Label, shape: Shape) -> List<Label> {
  kit = sample_kit()
  @remeasure(kit, kit.corrected(piece, shape), piece, "semi", stamp("ann"))
}

test "a correction withdraws a test if it brings a piece within reach, from either side" {
  var round = tested_round()
  expect round.bolt_offline("bo", "crimp", on_wall(17, 10)).withdrawn.is_empty()
  expect round.correct("crimp", hold_of(199)).is_empty()
  expect round.correct("pinch", hold_of(2_000)).is_empty()

  piece = each<Label>("crimp", "jug")
  expect round.correct(piece, hold_of(200)) == ["red"]
  expect round.routes["red"].status is :withdrawn(why)
    and why.disturbed_by == [piece]
    and why.withdrawn.by == "ann"
}

// The route "red" is one jug, on the first hole of a box at column 10, and has been tested.
fn round_tested_on_box() -> Round {
  var round = Round()
  _ = round.redraw(layout_of([("box", on_wall(10, 10)), ("jug", on_block("box", 0))]))
  round.set_route(sample_kit(), "red", ["jug"], seen: none)
  round.record_test(sample_kit(), "red", ["jug"], round.layout, stamp("cy"))
  round
}

test "a block's correction withdraws a test if it moves a hold or an edge, but not for a free hole" {
  var round = round_tested_on_box()
  expect round.correct("box", block_of(600, 200, [(250, 0), (9, 9)])).is_empty()
  expect round.correct("box", block_of(600, 200, [(250, 0), (0, 50), (9, 9)])).is_empty()

  // The last of these has the same circle around its corners.
  (shape, changed) = each<(Shape, Label)>(
    (block_of(600, 200, [(251, 0), (0, 50)]), "jug"),
    (block_of(700, 200, [(250, 0), (0, 50)]), "box"),
    (block_of(600, 201, [(250, 0), (0, 50)]), "box"),
  )
  expect round.correct("box", shape) == ["red"]
  expect round.routes["red"].status is :withdrawn(why) and why.disturbed_by == [changed]
}

test "a block can't grow over a hold or another block, though it may touch a block" {
  var round = round_tested_on_box()
  _ = round.bolt_offline("bo", "crimp", on_wall(10, 13))
  _ = round.bolt_offline("bo", "wedge", on_wall(17, 10))
  round.record_test(sample_kit(), "red", ["jug"], round.layout, stamp("cy"))
  before = copy round
  holes: List<(Offset, Offset)> = [(250, 0), (0, 50)]
  shape = each(block_of(600, 600, holes), block_of(801, 200, holes))
  expect round.correct("box", shape) fails error.Error { code: "in_the_way", .. }
  expect round == before
  expect round.correct("box", block_of(800, 580, holes)) == ["red"]
}
