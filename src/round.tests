import ./merge { Change }
import ./samples { layout_of, on_wall, sample_kit }

fn stamp(by: Str) -> Stamp { Stamp { by, at: Moment.epoch() } }

// Uploads one change from a tablet that last saw the piece in storage.
fn Round.bolt_offline(edit self, by: Str, piece: Label, placement: Placement) -> Receipt {
  upload = Map.of_pairs([(piece, Change { was: none, now: placement })])
  @upload(sample_kit(), upload, "{by}{@clashes.size}", stamp(by))
}

test "a change that's sent again doesn't open a second clash" {
  var round = Round()
  expect round.bolt_offline("ann", "jug", on_wall(1, 1)).merged == ["jug"]
  first = round.bolt_offline("bo", "jug", on_wall(2, 2))
  expect round.bolt_offline("bo", "jug", on_wall(2, 2)) == first
  expect first.merged.is_empty() and round.clashes == first.clashes and round.clashes.size == 1
}

test "an upload is refused once 2,000 clashes are open" {
  var round = Round()
  _ = round.bolt_offline("ann", "jug", on_wall(99, 39))
  for i in 0..2_000 {
    _ = round.bolt_offline("bo", "jug", on_wall(i % 100, i / 100))
  }

  expect round.bolt_offline("bo", "jug", on_wall(0, 30)) fails error.Error { status: 409, .. }
  expect round.clashes.size == 2_000
  expect round.bolt_offline("bo", "crimp", on_wall(0, 30)).merged == ["crimp"]
}

test "rejecting a clash leaves the plan alone" {
  var round = Round()
  _ = round.bolt_offline("ann", "jug", on_wall(1, 1))
  clash = round.bolt_offline("bo", "jug", on_wall(2, 2)).clashes[0]
  round.reject(clash.id)
  expect round.layout == layout_of([("jug", on_wall(1, 1))]) and round.clashes.is_empty()
  expect round.reject(clash.id) fails error.Error { status: 404, .. }
}

test "accepting a clash over a hold moves it" {
  var round = Round()
  _ = round.bolt_offline("ann", "jug", on_wall(1, 1))
  clash = round.bolt_offline("bo", "jug", on_wall(2, 2)).clashes[0]
  expect round.accept(sample_kit(), clash.id, []).is_empty()
  expect round.layout == layout_of([("jug", on_wall(2, 2))]) and round.clashes.is_empty()
}

test "accepting a clash over a hole removes only pieces that the chief named and that are in the way" {
  var round = Round()
  _ = round.bolt_offline("ann", "jug", on_wall(10, 10))
  clash = round.bolt_offline("bo", "box", on_wall(10, 10)).clashes[0]
  _ = round.bolt_offline("ann", "crimp", on_wall(11, 10))
  _ = round.bolt_offline("ann", "pinch", on_wall(30, 10))
  expect round.accept(sample_kit(), clash.id, ["jug"]) fails error.Error { status: 409, .. }
  expect round.layout.size == 3 and round.clashes == [clash]

  expect round.accept(sample_kit(), clash.id, ["jug", "crimp", "pinch"]) == ["crimp", "jug"]
  expect round.layout == layout_of([("box", on_wall(10, 10)), ("pinch", on_wall(30, 10))])
}
