import ./merge { Change }
import ./samples { on_wall, sample_kit }

fn stamp(by: Str) -> Stamp { Stamp { by, at: Moment.epoch() } }

// Uploads one change from a tablet that last saw the piece in storage.
fn Round.bolt_offline(edit self, by: Str, piece: Label, placement: Placement) -> Receipt {
  upload = Map.of_pairs([(piece, Change { was: none, now: placement })])
  @upload(sample_kit(), upload, "{by}{@clashes.size}", stamp(by))
}

test "a change that's sent again doesn't open a second clash" {
  var round = Round()
  expect round.bolt_offline("ann", "jug", on_wall(1, 1)).merged == ["jug"]
  first = round.bolt_offline("bo", "jug", on_wall(2, 2))
  expect round.bolt_offline("bo", "jug", on_wall(2, 2)) == first
  expect first.merged.is_empty() and round.clashes == first.clashes and round.clashes.size == 1
}

test "an upload is refused once 2,000 clashes are open" {
  var round = Round()
  _ = round.bolt_offline("ann", "jug", on_wall(99, 39))
  for i in 0..2_000 {
    _ = round.bolt_offline("bo", "jug", on_wall(i % 100, i / 100))
  }

  expect round.bolt_offline("bo", "jug", on_wall(0, 30)) fails error.Error { status: 409, .. }
  expect round.clashes.size == 2_000
  expect round.bolt_offline("bo", "crimp", on_wall(0, 30)).merged == ["crimp"]
}
