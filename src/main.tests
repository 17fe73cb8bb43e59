// The tests that cover every handler at once, which are mostly about who may do what. Those of each
// subject are in server_tests/.
import server/access_test { Customer }
import server/request_search
import server/scenarios
import server/two_worlds
import ./samples { hold_of, install, layout_of, on_block, on_wall, remove }
import ./server_tests/gym { Gym, set_up_gym, stock }
import ./server_tests/replies { placements_in }
import ./server_tests/requests {
  accept, add_pieces, add_round, correct, found, hire, mark, report_test, set_route, sign_up,
  start_job, upload,
}

// Runs the real server on a simulated network, disk and clock.
pub fn with_server(scenario: fn()) { scenarios.run(main, scenario) }

test "someone who has been dismissed can't upload, even by repeating a request" with scenarios {
  with_server(() => {
    Gym { ann, bo, cup, semi, .. } = set_up_gym()
    tablet = bo.with_header("idempotency-key", "k")
    expect upload(tablet, semi, [("a", none, on_wall(1, 1))]).status() == 200
    expect ann.delete("{cup}/setters/bo").status() == 204
    expect upload(tablet, semi, [("a", none, on_wall(1, 1))]).text_at("error") == "already_done"
    expect upload(bo, semi, [("b", none, on_wall(2, 2))]).status() == 404
    expect not placements_in(ann.get(semi)).has("b")
  })
}

// Bo has been dismissed, so he knows the competition's id. The test tries each of the scene's words
// in each input, so one label does for everything.
test "an outsider can't tell what a team does with its plan" with scenarios {
  set_time_limit(5m)
  two_worlds.run(with_server, worlds => {
    ann = sign_up("ann")
    cup = found(ann, "jug")
    bo = hire(ann, cup, "bo")
    expect ann.delete("{cup}/setters/bo").status() == 204
    round = "{cup}/rounds/jug"
    _ = worlds.secretly(owner: ann, outsiders: [bo], () => {
      expect add_pieces(ann, cup, `{"jug":{"kind":"hold"}}`).status() == 204
      expect add_round(ann, cup, "jug").status() == 201
      expect upload(ann, round, [("jug", none, on_wall(1, 1))]).status() == 200
      expect start_job(ann, "{round}/job").status() == 201
      expect mark(ann, "{round}/job", [install("jug", on_wall(1, 1))]).status() == 200
      set_route(ann, round, "jug", ["jug"])
    })

    expect report_test(bo, round, "jug", ["jug"], layout_of([("jug", on_wall(1, 1))])).status()
      == 404
  })
}

// One customer is a competition's team. The next two tests find each handler by themselves. If they
// can't make a request work, send that handler one here.
fn set_up_customer(name: Str) -> Customer {
  chief = sign_up(name)
  cup = found(chief, "{name}'s cup")
  (setter, spare) = (hire(chief, cup, "{name}-setter"), hire(chief, cup, "{name}-spare"))
  for pieces in [stock, stock.replace("jug", name)] {
    expect add_pieces(setter, cup, pieces).status() == 204
  }

  // It's put back, so that adding the stock still works. The access test finds no request that
  // works if a block is corrected here too.
  for radius in [30, 0] {
    expect correct(chief, cup, "jug", hold_of(radius)).status() == 204
  }

  expect add_round(chief, cup, "{name}-semi").status() == 201
  expect add_round(chief, cup, "{name}-final", copy_of: "{name}-semi").status() == 201

  round = "{cup}/rounds/{name}-semi"

  // The later ones clash with the first.
  for placement in [on_wall(1, 1), on_wall(2, 1), on_wall(3, 1), on_block("box", 0)] {
    expect upload(setter, round, [("jug", none, placement)]).status() == 200
  }

  expect upload(setter, round, [(name, none, on_wall(20, 9))]).status() == 200
  expect set_route(setter, round, "{name}-red", ["jug"]).status() == 200
  climbed = layout_of([("jug", on_wall(1, 1))])
  expect report_test(setter, round, "{name}-red", ["jug"], climbed).status() == 200

  expect start_job(chief, "{round}/job", from: "{name}-semi").status() == 201
  moved = [remove("jug", on_wall(1, 1)), install("jug", on_block("box", 0))]
  expect mark(setter, "{round}/job", moved).status() == 200

  // An accept only works once, so it comes last.
  expect upload(setter, round, [("crimp", none, on_wall(50, 9))]).status() == 200
  id = upload(setter, round, [("crimp", none, on_wall(60, 9))]).text_at("clashes.0.id")
  expect accept(chief, round, id, on_wall(50, 9), ["sloper"]).status() == 200

  Customer {
    people: [chief, setter],
    refused: [
      (setter, "/competitions/:id/pieces/:label"),
      (setter, "/competitions/:id/rounds/:name/clashes/*"),
      (setter, "/competitions/:id/rounds/:name/changeover"),
      (setter, "POST DELETE /competitions/:id/rounds/:name/job"),
    ],
    leavers: [(spare, chief.new_request("DELETE", "{cup}/setters/{name}-spare", ""))],
  }
}

test "each handler keeps teams apart" with scenarios {
  set_time_limit(5m)

  // A setter may work on several teams, so a chief may name anyone's account.
  access_test.run(with_server, set_up_customer, [
    :shared_input("PUT /competitions/:id/setters/:name", "name"),
  ])
}

test "no sequence of requests breaks a rule" (seed: request_search.Seed) with scenarios {
  set_time_limit(5m)
  request_search.run(with_server, seed, set_up_customer)
}
