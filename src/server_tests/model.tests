// Generated sessions, which run on both the server and `Round`.
import json
import random
import server/scenarios { kill, start, TestClient }
import ../kit { Kit, Label, Shape }
import ../layout { in_the_way, Layout, Placement, with_room_made }
import ../main { with_server }
import ../merge { Change }
import ../round { Round }
import ../route { Stamp }
import ../samples { block_of, blocks, hold_of, holds, random_layout, sample_kit }
import ../scene { survey }
import ./gym { Gym, set_up_gym }
import ./replies { is_refused }
import ./requests { accept, add_round, correct, reject, report_test, set_route, stock_of, upload }

type Action = upload | accept | reject | test_route | copy_round | correct | crash

type Actions = List<Action> where it.size <= 12

// Expects the server to show `model` as the round at `path`, with the same clashes.
fn expect_same_round(chief: TestClient, path: Str, model: Round, kit: Kit) {
  (plan, open) = (chief.get(path), chief.get("{path}/clashes"))
  expect json.decode<Layout>(plan.json_at("placements")) == model.layout
  for piece, spot in survey(kit, model.layout) {
    position = json.object().put("x", spot.point.x).put("y", spot.point.y).put("angle", spot.angle)
    expect plan.json_at("positions.{piece}") == position.finish()
  }

  for name, route in model.routes {
    expect (plan.text_at("routes.{name}.status.is") == "tested") == route.is_tested()
  }

  expect open.int_at("clashes.size") == model.clashes.size
  for at, clash in model.clashes {
    shown = json.parse(open.json_at("clashes.{at}"))
    expect shown.at("piece").text() == clash.piece and shown.at("kind").text() == clash.kind.name
    expect shown.at("uploaded").at("by").text() == clash.uploaded.by
    if clash.wanted is some(wanted) { expect shown.at("wanted").decode<Placement>() == wanted }
    expect shown.at("in_the_way").decode<List<Label>>()
      == in_the_way(kit, model.layout, clash.piece, clash.wanted)

    // The carried holds are those that would keep their placements, and lose their positions.
    after = with_room_made(kit, model.layout, clash.piece, clash.wanted)
    carried = survey(kit, model.layout).keys().filter(piece => {
      piece != clash.piece and after.has(piece) and not survey(kit, after).has(piece)
    })

    expect shown.at("carried").decode<List<Label>>() == carried.sorted()
  }
}

// A block keeps two holes, since the uploads use both.
fn random_shape(edit rng: random.Rng, piece: Label) -> Shape {
  if holds.has(piece) { return hold_of(200 * rng.below(3)) }
  block_of(500 + 1_500 * rng.below(3), 200 + 1_000 * rng.below(2), [
    (50 * rng.below(6), 0),
    (0, 50),
  ])
}

// Returns the rounds as the correction leaves them, or none if one of them refuses it.
fn remeasured(
  take rounds: List<(Text, Round)>,
  was: Kit,
  kit: Kit,
  piece: Label,
  stamp: Stamp,
) -> List<(Text, Round)>? {
  for edit entry in rounds {
    _ = entry.1.remeasure(was, kit, piece, "", stamp) catch _ { return none }
  }

  rounds
}

// The proofs end at Round's methods. This covers what the handlers pass to them, save and reply.
test "the server keeps the round that Round's methods make" (actions: Actions, seed: u64)
    with scenarios {
  set_time_limit(5m)
  with_server(() => {
    Gym { ann, bo, cup, semi, .. } = set_up_gym(kit: sample_kit())
    pieces = holds + blocks
    var kit = sample_kit(), earlier = List<(Text, Round)>()
    var rng = random.new(seed), model = Round(), path = copy semi
    var seen: List<Layout> = [Map()]
    opening: List<Action> = [:upload, :upload, :test_route]
    for turn, action in opening + actions {
      (setter, by) = if turn % 2 == 0 { (ann, "ann") } else { (bo, "bo") }
      stamp = Stamp { by, at: Moment.epoch() }
      match action {
        :upload => {
          // The tablet starts from any earlier plan.
          was = seen[rng.below(max(seen.size - 1, 1))]
          now = random_layout(edit rng, was)
          changes =
            Map.of(pieces, piece => (piece, Change { was: was.get(piece), now: now.get(piece) }))
          receipt = model.upload(kit, changes, "{turn}", stamp)
          reply = upload(setter, path, changes.map((piece, it) => (piece, it.was, it.now)))
          expect reply.json_at("merged") == json.encode(receipt.merged)
          expect reply.json_at("withdrawn") == json.encode(receipt.withdrawn)
          expect reply.int_at("clashes.size") == receipt.clashes.size
        }
        :accept | :reject => if not model.clashes.is_empty() {
          at = rng.below(model.clashes.size)
          id = copy model.clashes[at].id
          listed_id = ann.get("{path}/clashes").text_at("clashes.{at}.id")
          if action is :accept {
            current: Placement? = model.layout.get(model.clashes[at].piece)
            reply = accept(ann, path, listed_id, current, pieces)
            expect reply.body == json.encode(model.accept(kit, id, current, pieces, stamp))
          } else {
            model.reject(id)
            expect reject(ann, path, listed_id).status() == 204
          }
        }
        :test_route => if rng.choice(survey(kit, model.layout).keys()) is some(piece) {
          model.set_route(kit, piece, [piece], seen: none)
          model.record_test(kit, piece, [piece], model.layout, stamp)
          expect set_route(setter, path, piece, [piece]).status() == 200
          expect report_test(setter, path, piece, [piece], model.layout).status() == 200
        }
        :copy_round => {
          expect add_round(ann, cup, "r{turn}", copy_of: path.cut_last('/').1).status() == 201
          earlier.push((path, model))
          model = model.successor()
          path = "{cup}/rounds/r{turn}"
        }
        :correct => {
          choices = if rng.below(4) == 0 { holds } else { blocks }
          piece = choices[rng.below(choices.size)]
          shape = random_shape(edit rng, piece)
          corrected = kit.corrected(piece, shape)
          reply = correct(ann, cup, piece, shape)
          if remeasured(earlier + [(path, model)], kit, corrected, piece, stamp) is some(rounds) {
            expect reply.status() == 204
            kit = corrected
            earlier = rounds[..rounds.size - 1]
            model = rounds[rounds.size - 1].1
          } else {
            expect is_refused(reply, 409, "in_the_way")
          }

          expect stock_of(ann, cup) == kit.pieces
          for (its_path, round) in earlier { expect_same_round(ann, its_path, round, kit) }
        }
        :crash => {
          kill()
          start([])
        }
      }

      seen.push(model.layout)
      expect_same_round(ann, path, model, kit)
    }
  })
}
