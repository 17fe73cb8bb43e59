// These tests run the real server on a simulated network, disk and clock.
import json
import random
import tasks
import server/access_test { Customer }
import server/request_search
import server/scenarios { Reply, TestClient, anonymous, as_user, kill, start, wait }
import server/two_worlds
import ./kit { Kit, Label, Shape, Stock }
import ./layout { in_the_way, Index, Layout, Placement, with_room_made }
import ./merge { Change }
import ./round { Round }
import ./route { Stamp }
import ./samples {
  block_of, blocks, hold_of, holds, install, layout_of, on_block, on_wall, random_layout, remove,
  sample_kit,
}
import ./scene { survey }
import ./server_tests/gym {
  at_column, full_box, Gym, set_up_gym, set_up_job, set_up_unseen_hold, stock,
}
import ./server_tests/replies { clashes_in, each_step, is_refused, placements_in, steps_in }
import ./server_tests/requests {
  accept, add_pieces, add_round, clash_over, correct, create_competition, found, hire, join, log_in,
  mark, reject, report_test, set_and_test, set_route, sign_up, start_job, status_of, stock_of,
  upload,
}

pub fn with_server(scenario: fn()) { scenarios.run(main, scenario) }

type Action = upload | accept | reject | test_route | copy_round | correct | crash
type Actions = List<Action> where it.size <= 12

// Expects the server to show `model` as the round at `path`, with the same clashes.
fn expect_same_round(chief: TestClient, path: Str, model: Round, kit: Kit) {
  (plan, open) = (chief.get(path), chief.get("{path}/clashes"))
  expect json.decode<Layout>(plan.json_at("placements")) == model.layout
  for piece, spot in survey(kit, model.layout) {
    position = json.object().put("x", spot.point.x).put("y", spot.point.y).put("angle", spot.angle)
    expect plan.json_at("positions.{piece}") == position.finish()
  }

  for name, route in model.routes {
    expect (plan.text_at("routes.{name}.status.is") == "tested") == route.is_tested()
  }

  expect open.int_at("clashes.size") == model.clashes.size
  for at, clash in model.clashes {
    shown = json.parse(open.json_at("clashes.{at}"))
    expect shown.at("piece").text() == clash.piece and shown.at("kind").text() == clash.kind.name
    expect shown.at("uploaded").at("by").text() == clash.uploaded.by
    if clash.wanted is some(wanted) { expect shown.at("wanted").decode<Placement>() == wanted }
    expect shown.at("in_the_way").decode<List<Label>>()
      == in_the_way(kit, model.layout, clash.piece, clash.wanted)

    // The carried holds are those that would keep their placements, and lose their positions.
    after = with_room_made(kit, model.layout, clash.piece, clash.wanted)
    carried = survey(kit, model.layout).keys().filter(piece => {
      piece != clash.piece and after.has(piece) and not survey(kit, after).has(piece)
    })

    expect shown.at("carried").decode<List<Label>>() == carried.sorted()
  }
}

// A block keeps two holes, since the uploads use both.
fn random_shape(edit rng: random.Rng, piece: Label) -> Shape {
  if holds.has(piece) { return hold_of(200 * rng.below(3)) }
  block_of(500 + 1_500 * rng.below(3), 200 + 1_000 * rng.below(2), [
    (50 * rng.below(6), 0),
    (0, 50),
  ])
}

// Returns the rounds as the correction leaves them, or none if one of them refuses it.
fn remeasured(
  take rounds: List<(Text, Round)>,
  was: Kit,
  kit: Kit,
  piece: Label,
  stamp: Stamp,
) -> List<(Text, Round)>? {
  for edit entry in rounds {
    _ = entry.1.remeasure(was, kit, piece, "", stamp) catch _ { return none }
  }

  rounds
}

// The proofs end at Round's methods. This covers what the routes pass to them, save and reply.
test "the server keeps the round that Round's methods make" (actions: Actions, seed: u64)
    with scenarios {
  set_time_limit(5m)
  with_server(() => {
    Gym { ann, bo, cup, semi, .. } = set_up_gym(kit: sample_kit())
    pieces = holds + blocks
    var kit = sample_kit(), earlier = List<(Text, Round)>()
    var rng = random.new(seed), model = Round(), path = copy semi
    var seen: List<Layout> = [Map()]
    opening: List<Action> = [:upload, :upload, :test_route]
    for turn, action in opening + actions {
      (setter, by) = if turn % 2 == 0 { (ann, "ann") } else { (bo, "bo") }
      stamp = Stamp { by, at: Moment.epoch() }
      match action {
        :upload => {
          // The tablet starts from any earlier plan.
          was = seen[rng.below(max(seen.size - 1, 1))]
          now = random_layout(edit rng, was)
          changes =
            Map.of(pieces, piece => (piece, Change { was: was.get(piece), now: now.get(piece) }))
          receipt = model.upload(kit, changes, "{turn}", stamp)
          reply = upload(setter, path, changes.map((piece, it) => (piece, it.was, it.now)))
          expect reply.json_at("merged") == json.encode(receipt.merged)
          expect reply.json_at("withdrawn") == json.encode(receipt.withdrawn)
          expect reply.int_at("clashes.size") == receipt.clashes.size
        }
        :accept | :reject => if not model.clashes.is_empty() {
          at = rng.below(model.clashes.size)
          id = copy model.clashes[at].id
          listed_id = ann.get("{path}/clashes").text_at("clashes.{at}.id")
          if action is :accept {
            current: Placement? = model.layout.get(model.clashes[at].piece)
            reply = accept(ann, path, listed_id, current, pieces)
            expect reply.body == json.encode(model.accept(kit, id, current, pieces, stamp))
          } else {
            model.reject(id)
            expect reject(ann, path, listed_id).status() == 204
          }
        }
        :test_route => if rng.choice(survey(kit, model.layout).keys()) is some(piece) {
          model.set_route(kit, piece, [piece], seen: none)
          model.record_test(kit, piece, [piece], model.layout, stamp)
          expect set_route(setter, path, piece, [piece]).status() == 200
          expect report_test(setter, path, piece, [piece], model.layout).status() == 200
        }
        :copy_round => {
          expect add_round(ann, cup, "r{turn}", copy_of: path.cut_last('/').1).status() == 201
          earlier.push((path, model))
          model = model.successor()
          path = "{cup}/rounds/r{turn}"
        }
        :correct => {
          choices = if rng.below(4) == 0 { holds } else { blocks }
          piece = choices[rng.below(choices.size)]
          shape = random_shape(edit rng, piece)
          corrected = kit.corrected(piece, shape)
          reply = correct(ann, cup, piece, shape)
          if remeasured(earlier + [(path, model)], kit, corrected, piece, stamp) is some(rounds) {
            expect reply.status() == 204
            kit = corrected
            earlier = rounds[..rounds.size - 1]
            model = rounds[rounds.size - 1].1
          } else {
            expect is_refused(reply, 409, "in_the_way")
          }

          expect stock_of(ann, cup) == kit.pieces
          for (its_path, round) in earlier { expect_same_round(ann, its_path, round, kit) }
        }
        :crash => {
          kill()
          start([])
        }
      }

      seen.push(model.layout)
      expect_same_round(ann, path, model, kit)
    }
  })
}

test "someone who has been dismissed can't upload, even by repeating a request" with scenarios {
  with_server(() => {
    Gym { ann, bo, cup, semi, .. } = set_up_gym()
    tablet = bo.with_header("idempotency-key", "k")
    expect upload(tablet, semi, [("a", none, on_wall(1, 1))]).status() == 200
    expect ann.delete("{cup}/setters/bo").status() == 204
    expect upload(tablet, semi, [("a", none, on_wall(1, 1))]).text_at("error") == "already_done"
    expect upload(bo, semi, [("b", none, on_wall(2, 2))]).status() == 404
    expect not placements_in(ann.get(semi)).has("b")
  })
}

// Bo has been dismissed, so he knows the competition's id. The test tries each of the scene's words
// in each input, so one label does for everything.
test "an outsider can't tell what a team does with its plan" with scenarios {
  set_time_limit(5m)
  two_worlds.run(with_server, worlds => {
    ann = sign_up("ann")
    cup = found(ann, "jug")
    bo = hire(ann, cup, "bo")
    expect ann.delete("{cup}/setters/bo").status() == 204
    round = "{cup}/rounds/jug"
    _ = worlds.secretly(owner: ann, outsiders: [bo], () => {
      expect add_pieces(ann, cup, `{"jug":{"kind":"hold"}}`).status() == 204
      expect add_round(ann, cup, "jug").status() == 201
      expect upload(ann, round, [("jug", none, on_wall(1, 1))]).status() == 200
      expect start_job(ann, "{round}/job").status() == 201
      expect mark(ann, "{round}/job", [install("jug", on_wall(1, 1))]).status() == 200
      set_route(ann, round, "jug", ["jug"])
    })

    expect report_test(bo, round, "jug", ["jug"], layout_of([("jug", on_wall(1, 1))])).status()
      == 404
  })
}

// One customer is a competition's team. The next two tests find each route by themselves. If they
// can't make a request work, send that route one here.
fn set_up_customer(name: Str) -> Customer {
  chief = sign_up(name)
  cup = found(chief, "{name}'s cup")
  (setter, spare) = (hire(chief, cup, "{name}-setter"), hire(chief, cup, "{name}-spare"))
  for pieces in [stock, stock.replace("jug", name)] {
    expect add_pieces(setter, cup, pieces).status() == 204
  }

  // It's put back, so that adding the stock still works. The access test finds no request that
  // works if a block is corrected here too.
  for radius in [30, 0] {
    expect correct(chief, cup, "jug", hold_of(radius)).status() == 204
  }

  expect add_round(chief, cup, "{name}-semi").status() == 201
  expect add_round(chief, cup, "{name}-final", copy_of: "{name}-semi").status() == 201

  round = "{cup}/rounds/{name}-semi"

  // The later ones clash with the first.
  for placement in [on_wall(1, 1), on_wall(2, 1), on_wall(3, 1), on_block("box", 0)] {
    expect upload(setter, round, [("jug", none, placement)]).status() == 200
  }

  expect upload(setter, round, [(name, none, on_wall(20, 9))]).status() == 200
  expect set_route(setter, round, "{name}-red", ["jug"]).status() == 200
  expect report_test(setter, round, "{name}-red", ["jug"], layout_of([("jug", on_wall(1, 1))]))
      .status()
    == 200

  expect start_job(chief, "{round}/job", from: "{name}-semi").status() == 201
  moved = [remove("jug", on_wall(1, 1)), install("jug", on_block("box", 0))]
  expect mark(setter, "{round}/job", moved).status() == 200

  // An accept only works once, so it comes last.
  expect upload(setter, round, [("crimp", none, on_wall(50, 9))]).status() == 200
  id = upload(setter, round, [("crimp", none, on_wall(60, 9))]).text_at("clashes.0.id")
  expect accept(chief, round, id, on_wall(50, 9), ["sloper"]).status() == 200

  Customer {
    people: [chief, setter],
    refused: [
      (setter, "/competitions/:id/pieces/:label"),
      (setter, "/competitions/:id/rounds/:name/clashes/*"),
      (setter, "/competitions/:id/rounds/:name/changeover"),
      (setter, "POST DELETE /competitions/:id/rounds/:name/job"),
    ],
    leavers: [(spare, chief.new_request("DELETE", "{cup}/setters/{name}-spare", ""))],
  }
}

test "each route keeps teams apart" with scenarios {
  set_time_limit(5m)

  // A setter may work on several teams, so a chief may name anyone's account.
  access_test.run(with_server, set_up_customer, [
    :shared_input("PUT /competitions/:id/setters/:name", "name"),
  ])
}

test "no sequence of requests breaks a rule" (seed: request_search.Seed) with scenarios {
  set_time_limit(5m)
  request_search.run(with_server, seed, set_up_customer)
}
