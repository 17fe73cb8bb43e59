// These tests run the real server on a simulated network, disk and clock.
import json
import random
import tasks
import server/access_test { Customer }
import server/request_search
import server/scenarios { Reply, TestClient, anonymous, as_user, kill, start, wait }
import server/two_worlds
import ./kit { Kit, Label, Shape, Stock }
import ./layout { in_the_way, Index, Layout, Placement, with_room_made }
import ./merge { Change }
import ./round { Round }
import ./route { Stamp }
import ./samples {
  block_of, blocks, hold_of, holds, install, layout_of, on_block, on_wall, random_layout, remove,
  sample_kit,
}
import ./scene { survey }
import ./server_tests/gym {
  at_column, full_box, Gym, set_up_gym, set_up_job, set_up_unseen_hold, stock,
}
import ./server_tests/replies { clashes_in, each_step, is_refused, placements_in, steps_in }
import ./server_tests/requests {
  accept, add_pieces, add_round, clash_over, correct, create_competition, found, hire, join, log_in,
  mark, reject, report_test, set_and_test, set_route, sign_up, start_job, status_of, stock_of,
  upload,
}

pub fn with_server(scenario: fn()) { scenarios.run(main, scenario) }

fn semi_holds() -> Layout {
  layout_of([
    ("a", at_column(10)),
    ("b", at_column(50)),
    ("c", at_column(52)),
    ("d", at_column(90)),
  ])
}

// Between the rounds, c and a move, b comes off and d stays. The route green is tested.
fn set_up_holds() -> Gym {
  plan = layout_of([("c", at_column(12)), ("a", at_column(52)), ("d", at_column(90))])
  gym = set_up_job(semi_holds(), plan, [("red", "c"), ("blue", "a"), ("green", "d")])
  expect report_test(gym.bo, gym.final, "green", ["d"], plan).status() == 200
  gym
}

test "a job's steps lead from its own record to the plan as it is now" with scenarios {
  with_server(() => {
    Gym { bo, cy, semi, final, job, .. } = set_up_holds()
    first = bo.get(job)
    expect steps_in(first)
      == "remove c at 52, remove b at 50, remove a at 10, install c at 12, install a at 52"
    expect each_step(first, "ready") == "true true true false false"
    expect each_step(first, "goes_back") == "true false true - -"
    expect first.json_at("built") == `["green"]`

    // Each round gets an edit, and then a clash with it.
    for round in [semi, final] {
      _ = upload(bo, round, [("d", at_column(90), none)])
      _ = upload(cy, round, [("d", at_column(90), at_column(80))])
    }

    view = bo.get(job)
    expect placements_in(view) == semi_holds() and view.int_at("open_clashes") == 1
    expect steps_in(view).starts_with("remove d at 90, remove c at 52")
  })
}

test "a route needs the steps within its reach, and those that they wait for" with scenarios {
  with_server(() => {
    Gym { bo, job, .. } = set_up_holds()
    red = bo.get("{job}?route=red")
    expect steps_in(red) == "remove c at 52, remove a at 10, install c at 12"
    expect each_step(red, "ready") == "true true false"
    expect each_step(red, "goes_back") == "true true -"
    expect placements_in(red) == semi_holds() and red.json_at("built") == `["green"]`
    expect steps_in(bo.get("{job}?route=blue"))
      == "remove c at 52, remove b at 50, remove a at 10, install a at 52"
    expect bo.get("{job}?route=green").json_at("steps") == `[]`
    for unknown in ["pink", "Red", "r%20d"] {
      expect bo.get("{job}?route={unknown}").status() == 404
    }
  })
}

test "the chief starts and ends a competition's one job, which outlasts its source and a restart"
    with scenarios {
  with_server(() => {
    Gym { ann, bo, cup, semi, final, job, .. } = set_up_holds()
    expect bo.get(cup).text_at("job") == "final"
    expect start_job(bo, job).status() == 403 and bo.delete(job).status() == 403
    dee = sign_up("dee")
    expect dee.get(job).status() == 404 and mark(dee, job, []).status() == 404
    expect is_refused(start_job(ann, "{semi}/job"), 409, "job_open")
    expect is_refused(start_job(ann, job), 409, "job_open")
    expect is_refused(ann.delete(final), 409, "job_open")
    expect ann.get("{semi}/job").status() == 404 and ann.delete("{semi}/job").status() == 404
    expect mark(ann, "{semi}/job", []).status() == 404

    expect mark(bo, job, [remove("c", at_column(52))]).status() == 200
    expect ann.delete("{semi}?next=final").status() == 204
    kill()
    start([])
    expect steps_in(bo.get(job))
      == "remove b at 50, remove a at 10, install c at 12, install a at 52"

    expect ann.delete(job).status() == 204
    expect bo.get(job).status() == 404 and ann.delete(job).status() == 404
    expect mark(bo, job, [remove("b", at_column(50))]).status() == 404
    expect not bo.get(cup).contains(`"job"`)
    expect ann.delete(final).status() == 204
  })
}

test "a job starts from a bare wall, or from the round that's named" with scenarios {
  with_server(() => {
    Gym { ann, cup, semi, job, .. } = set_up_holds()
    expect ann.delete(job).status() == 204
    expect start_job(ann, "{cup}/rounds/heats/job").status() == 404
    expect start_job(ann, "{semi}/job", from: "heats").status() == 404
    expect ann.post("{semi}/job", `{"form":"final"}`).status() == 400

    for body in ["", `{}`, `{"from":null}`] {
      bare = ann.post("{semi}/job", body)
      expect bare.json_at("placements") == `{}`
      expect steps_in(bare) == "install a at 10, install b at 50, install c at 52, install d at 90"
      expect each_step(bare, "ready") == "true true true true"
      expect ann.delete("{semi}/job").status() == 204
    }

    for (query, body) in [("", `{"from":"final"}`), ("?from=final", "")] {
      back = ann.post("{semi}/job{query}", body)
      expect steps_in(back)
        == "remove a at 52, remove c at 12, install a at 10, install b at 50, install c at 52"
      expect each_step(back, "ready") == "true true false true false"
      expect ann.delete("{semi}/job").status() == 204
    }
  })
}

test "two setters may mark the same steps, and the last mark leaves the plan's wall"
    with scenarios {
  with_server(() => {
    Gym { bo, cy, final, job, .. } = set_up_holds()
    red = [remove("c", at_column(52)), remove("a", at_column(10)), install("c", at_column(12))]
    first = mark(bo, job, red)
    expect first.json_at("skipped") == `[]` and steps_in(first) == "remove b at 50, install a at 52"
    expect each_step(first, "ready") == "true true" and first.json_at("built") == `["green","red"]`
    expect mark(cy, job, red).body == first.body.replace(`"skipped":[]`, `"skipped":[0,1,2]`)

    // Blue's own piece is in place, but b is still beside it.
    next = mark(cy, job, [install("a", at_column(52))])
    expect steps_in(next) == "remove b at 50" and next.json_at("built") == `["green","red"]`

    last = mark(cy, job, [remove("b", at_column(50))])
    expect last.json_at("steps") == `[]` and placements_in(last) == placements_in(bo.get(final))
    expect last.json_at("built") == `["blue","green","red"]`
  })
}

test "a refusal names its step and records nothing, and a slip can be undone" with scenarios {
  with_server(() => {
    Gym { bo, final, job, .. } = set_up_holds()
    (view, plan) = (bo.get(job).body, bo.get(final).body)
    c_on = install("c", at_column(12))
    for (steps, status, code) in [
      ([remove("b", at_column(50)), c_on], 409, "piece_changed"),
      ([remove("a", at_column(10)), install("a", at_column(52))], 409, "in_the_way"),
      ([c_on, install("a", at_column(100))], 400, "no_such_hole"),
      ([c_on, remove("a", at_column(100))], 400, "no_such_hole"),
      ([c_on, remove("z", at_column(10))], 400, "unknown_piece"),
      ([c_on, install("a", on_block("b", 0))], 400, "unknown_block"),
      ([c_on, install("box", on_block("box", 0))], 400, "block_on_block"),
    ] {
      refused = mark(bo, job, steps)
      expect is_refused(refused, status, code) and refused.text_at("field") == "steps[1]"
      expect bo.get(job).body == view
    }

    slip = mark(bo, job, [remove("d", at_column(90))])
    expect slip.int_at("steps.size") == 6 and slip.json_at("built") == `[]`
    expect bo.get(final).body == plan and plan.contains(`"is":"tested"`)
    expect mark(bo, job, [install("d", at_column(90))]).status() == 200
    expect bo.get(job).body == view
  })
}

test "work from an old list is recorded, and doesn't change the plan" with scenarios {
  with_server(() => {
    Gym { bo, cy, final, job, .. } = set_up_holds()
    _ = upload(bo, final, [("c", at_column(12), at_column(14))])
    view = mark(cy, job, [remove("c", at_column(52)), install("c", at_column(12))])
    expect steps_in(view)
      == "remove b at 50, remove c at 12, remove a at 10, install c at 14, install a at 52"
    expect bo.get(final).json_at("placements.c") == json.encode(at_column(14))
  })
}

// The box moves with a on it, and c takes b's hole there.
fn set_up_box() -> Gym {
  a = ("a", on_block("box", 0))
  set_up_job(
    layout_of([("box", at_column(10)), a, ("b", on_block("box", 1))]),
    layout_of([("box", at_column(30)), a, ("c", on_block("box", 1))]),
  )
}

test "each step of a block's move makes just the next one ready" with scenarios {
  with_server(() => {
    Gym { bo, job, .. } = set_up_box()
    view = bo.get(job)
    expect steps_in(view)
      == "remove b on box, remove box at 10, install box at 30, install c on box"
    expect each_step(view, "carries") == `[] ["a"] ["a"] []`
    expect each_step(view, "ready") == "true false false false"
    for (step, ready) in [
      (remove("b", on_block("box", 1)), "true false false"),
      (remove("box", at_column(10)), "true false"),
      (install("box", at_column(30)), "true"),
      (install("c", on_block("box", 1)), ""),
    ] {
      expect each_step(mark(bo, job, [step]), "ready") == ready
    }
  })
}

test "a block that's taken down early keeps its holds, and waits to go back up" with scenarios {
  with_server(() => {
    Gym { bo, job, .. } = set_up_box()
    early = mark(bo, job, [remove("box", at_column(10))])
    expect placements_in(early) == layout_of([("a", on_block("box", 0)), ("b", on_block("box", 1))])
    expect steps_in(early) == "remove b on box, install box at 30, install c on box"
    expect each_step(early, "ready") == "true false false"
    expect each_step(mark(bo, job, [remove("b", on_block("box", 1))]), "ready") == "true false"
  })
}

// The box starts beyond the reach of green, and leaves with `rider` on it.
fn set_up_rider(rider: Label) -> Gym {
  on_box = (rider, on_block("box", 0))
  d = ("d", at_column(90))
  set_up_job(
    layout_of([("box", at_column(81)), on_box, d]),
    layout_of([("box", at_column(30)), on_box, d]),
    [("green", "d")],
  )
}

test "a hold within reach keeps a route unbuilt, even if its block is beyond reach" with scenarios {
  with_server(() => {
    Gym { bo, job, .. } = set_up_rider("big")
    expect bo.get(job).json_at("built") == `[]`
    expect steps_in(bo.get("{job}?route=green")) == "remove box at 81"
    expect mark(bo, job, [remove("box", at_column(81))]).json_at("built") == `["green"]`
  })
}

test "a route is built from the start if a block and its hold are both beyond reach"
    with scenarios {
  with_server(() => {
    Gym { bo, job, .. } = set_up_rider("a")
    expect bo.get(job).json_at("built") == `["green"]`
    expect bo.get("{job}?route=green").json_at("steps") == `[]`
  })
}

test "a route with a piece that the plan leaves off the wall is never built" with scenarios {
  with_server(() => {
    plan = layout_of([("a", on_block("box", 0))])
    Gym { bo, job, .. } = set_up_job(plan, plan, [("red", "a"), ("blue", "b")])
    view = bo.get(job)
    expect view.json_at("steps") == `[]` and view.json_at("built") == `[]`
  })
}

test "a request marks at most 4,000 steps" with scenarios {
  with_server(() => {
    Gym { bo, job, .. } = set_up_holds()
    (count, status) = each((0, 200), (4_000, 200), (4_001, 400))
    expect mark(bo, job, List.filled(count, remove("b", at_column(50)))).status() == status
  })
}

test "when two setters mark one hole at once, just one gets it" with scenarios {
  with_server(() => {
    Gym { bo, cy, job, .. } = set_up_job()
    pieces: List<Label> = ["a", "b"]
    replies = simulate(only: [], () => tasks.map_index(2, i => {
      mark(if i == 0 { bo } else { cy }, job, [install(pieces[i], at_column(10))])
    }))

    winner = if replies[0].status() == 200 { 0 } else { 1 }
    expect is_refused(replies[1 - winner], 409, "in_the_way")
    expect placements_in(bo.get(job)) == layout_of([(pieces[winner], at_column(10))])
  })
}

test "whatever fails, each request's marks are kept whole or not at all" with scenarios {
  with_server(() => {
    Gym { bo, job, .. } = set_up_job(semi_holds(), Map())
    moves: List<(Label, Index)> = [("a", 10), ("b", 50)]
    replies = simulate(() => tasks.map(moves, ((piece, column)) => {
      mark(bo, job, [remove(piece, at_column(column)), install(piece, at_column(column + 1))])
    }))

    record = placements_in(bo.get(job))
    for at, (piece, column) in moves {
      expect record.get(piece) == at_column(column + 1)
        or (record.get(piece) == at_column(column) and replies[at].end is not :status(200))
    }
  })
}

test "a competition's job is deleted with it" with scenarios {
  with_server(() => {
    Gym { ann, cup, job, .. } = set_up_holds()
    expect ann.delete(cup).status() == 204 and ann.get(job).status() == 404
  })
}

test "when a job's start races with its round's deletion, just one of them happens" with scenarios {
  with_server(() => {
    Gym { ann, final, job, .. } = set_up_holds()
    expect ann.delete(job).status() == 204
    statuses = simulate(only: [], () => tasks.map_index(2, i => {
      if i == 0 { start_job(ann, job).status() } else { ann.delete(final).status() }
    }))

    expect statuses == if ann.get(job).status() == 200 { [201, 409] } else { [404, 204] }
  })
}

test "the chief corrects a piece, which outlasts a restart and is what adding it compares with"
    with scenarios {
  with_server(() => {
    Gym { ann, cup, .. } = set_up_gym()
    var expected = stock_of(ann, cup)
    expected["a"] = hold_of(120)
    for _ in 0..2 {
      expect ann.put("{cup}/pieces/a", `{"kind":"hold","radius":120}`).status() == 204
      expect stock_of(ann, cup) == expected
      kill()
      start([])
      expect stock_of(ann, cup) == expected
    }

    added = `{"a":{"kind":"hold","radius":50}}`
    expect is_refused(add_pieces(ann, cup, added), 409, "label_taken")
    expect add_pieces(ann, cup, added.replace("50", "120")).status() == 204
    expect ann.put("{cup}/pieces/b", `{"kind":"hold"}`).status() == 204
    expect stock_of(ann, cup)["b"] == hold_of(0)
  })
}

test "a corrected hole moves its hold in every round, and changes nothing else" with scenarios {
  with_server(() => {
    a = ("a", on_block("box", 0))
    d = ("d", at_column(90))
    Gym { ann, bo, cup, semi, final, .. } = set_up_gym(
      layout_of([("box", at_column(10)), a, d]),
      layout_of([("box", on_wall(30, 10, 90)), a, d]),
    )
    for round in [semi, final] { set_and_test(bo, round, "green", "d") }
    (old_semi, old_final) = (bo.get(semi), bo.get(final))
    expect old_semi.json_at("positions.a") == `{"x":2200,"y":2000,"angle":0}`
    expect old_final.json_at("positions.a") == `{"x":6000,"y":2200,"angle":90}`

    expect correct(ann, cup, "box", block_of(800, 600, [(250, 0), (-200, 0)])).status() == 204
    expect bo.get(semi).body == old_semi.body.replace(`"x":2200`, `"x":2250`)
    expect bo.get(final).body == old_final.body.replace(`"y":2200`, `"y":2250`)
    list = ann.get("{final}/changeover")
    expect steps_in(list) == "remove box at 10, install box at 30"
    expect each_step(list, "carries") == `["a"] ["a"]`
  })
}

test "a hole that was missed takes a hold once it's corrected" with scenarios {
  with_server(() => {
    Gym { ann, bo, cup, semi, .. } = set_up_gym(layout_of([("box", at_column(10))]))
    expect is_refused(upload(bo, semi, [("b", none, on_block("box", 2))]), 400, "no_such_hole")
    three_holes = block_of(800, 600, [(200, 0), (-200, 0), (0, 200)])
    expect correct(ann, cup, "box", three_holes).status() == 204
    expect upload(bo, semi, [("b", none, on_block("box", 2))]).json_at("merged") == `["b"]`
    expect bo.get(semi).json_at("positions.b") == `{"x":2000,"y":2200,"angle":0}`
  })
}

test "a block takes the holes that its corrected width covers" with scenarios {
  with_server(() => {
    Gym { ann, bo, cup, semi, .. } = set_up_gym(layout_of([("box", at_column(10))]))
    (width, column, clashes) =
      each<(Int, Index, List<Text>)>((600, 12, []), (1_400, 13, ["b: hole"]))
    expect correct(ann, cup, "box", block_of(width, 600, [(200, 0), (-200, 0)])).status() == 204
    receipt = upload(bo, semi, [("b", none, at_column(column))])
    expect clashes_in(receipt) == clashes and receipt.int_at("merged.size") == 1 - clashes.size
  })
}

test "reach is measured to a hold's corrected edge" with scenarios {
  with_server(() => {
    plan = layout_of([("a", at_column(10)), ("b", at_column(17))])
    Gym { ann, bo, cup, semi, .. } = set_up_gym(plan)
    is_corrected = each(true, false)
    if is_corrected { expect correct(ann, cup, "b", hold_of(400)).status() == 204 }
    set_and_test(bo, semi, "red", "a")
    expect upload(bo, semi, [("b", at_column(17), on_wall(17, 10, 5))]).json_at("withdrawn")
      == if is_corrected { `["red"]` } else { `[]` }
  })
}

test "a correction needs the chief, a piece of that kind, and a shape that could be added"
    with scenarios {
  with_server(() => {
    Gym { ann, bo, cup, .. } = set_up_gym()
    before = stock_of(ann, cup)
    for radius in [120, 50] {
      expect is_refused(correct(bo, cup, "a", hold_of(radius)), 403, "chief_only")
    }

    expect correct(sign_up("dee"), cup, "a", hold_of(120)).status() == 404
    expect correct(ann, cup, "zz", hold_of(120)).status() == 404
    expect is_refused(correct(ann, cup, "a", block_of(800, 600, [])), 409, "kind_differs")
    expect is_refused(correct(ann, cup, "box", hold_of(50)), 409, "kind_differs")
    for (piece, body) in [
      ("a", `{"kind":"hold","radius":2001}`),
      ("a", `{"kind":"hold","size":120}`),
      ("a", `{"radius":120}`),
      (
        "box",
        `{"kind":"block","width":300,"height":600,"holes":[{"x":200,"y":0},{"x":-200,"y":0}]}`,
      ),
    ] {
      refused = ann.put("{cup}/pieces/{piece}", body)
      added = add_pieces(ann, cup, "\{\"new\":{body}}")
      expect added.status() == 400 and is_refused(refused, 400, added.text_at("error"))
    }

    expect stock_of(ann, cup) == before
  })
}

test "a correction withdraws the tests that it disturbs, in every round, and a repeat withdraws none"
    with scenarios {
  with_server(() => {
    plan = layout_of([("a", at_column(10)), ("b", at_column(17)), ("d", at_column(90))])
    Gym { ann, bo, cup, semi, final, .. } = set_up_gym(plan, plan)
    for round in [semi, final] {
      set_and_test(bo, round, "red", "a")
      set_and_test(bo, round, "green", "d")
    }

    // Red was never climbed with b at this angle, which didn't matter while b was out of reach.
    turn = upload(bo, semi, [("b", at_column(17), on_wall(17, 10, 5))])
    expect turn.json_at("withdrawn") == `[]`
    expect correct(ann, cup, "b", hold_of(400)).status() == 204
    kill()
    start([])
    for round in [semi, final] {
      expect bo.get(round).json_at("routes.red.status.disturbed_by") == `["b"]`
      expect bo.get(round).text_at("routes.red.status.withdrawn.by") == "ann"
      expect status_of(bo, round, "green") == "tested"
    }

    set_and_test(bo, semi, "red", "a")
    tested = bo.get(semi).body
    expect correct(ann, cup, "b", hold_of(400)).status() == 204 and bo.get(semi).body == tested
  })
}

// This is wide enough to cover the third hole on each side.
fn wide_box() -> Shape { block_of(1_400, 600, [(200, 0), (-200, 0)]) }

test "a correction that one round has no place for names the piece, and changes no round"
    with scenarios {
  with_server(() => {
    box = ("box", at_column(10))
    (spoiled, spared) = each(("semi", "final"), ("final", "semi"))
    Gym { ann, bo, cup, semi, final, .. } = set_up_gym(layout_of([box]), layout_of([box]))
    _ = upload(bo, "{cup}/rounds/{spoiled}", [("b", none, at_column(13))])
    for round in [semi, final] { set_and_test(bo, round, "red", "box") }
    paths: List<Text> = [semi, final, "{cup}/pieces"]
    before = paths.map(path => bo.get(path).body)

    refused = correct(ann, cup, "box", wide_box())
    expect is_refused(refused, 409, "in_the_way")
    expect refused.text_at("field") == "rounds.{spoiled}.placements.b"
    expect paths.map(path => bo.get(path).body) == before

    _ = upload(bo, "{cup}/rounds/{spoiled}", [("b", at_column(13), none)])
    expect correct(ann, cup, "box", wide_box()).status() == 204
    expect status_of(bo, "{cup}/rounds/{spared}", "red") == "withdrawn"
  })
}

test "a correction waits for a job's record to have a place for it too" with scenarios {
  with_server(() => {
    plan = layout_of([("box", at_column(10))])
    Gym { ann, bo, cup, final, job, .. } = set_up_job(plan, plan)
    set_and_test(bo, final, "red", "box")
    expect mark(bo, job, [install("b", at_column(13))]).status() == 200
    refused = correct(ann, cup, "box", wide_box())
    expect is_refused(refused, 409, "in_the_way") and refused.text_at("field") == "job.placements.b"
    expect status_of(bo, final, "red") == "tested"

    expect mark(bo, job, [remove("b", at_column(13))]).status() == 200
    expect correct(ann, cup, "box", wide_box()).status() == 204
    expect placements_in(bo.get(job)) == plan and bo.get(job).json_at("built") == `["red"]`
    expect is_refused(mark(bo, job, [install("b", at_column(13))]), 409, "in_the_way")
  })
}

test "a correction can't drop a hole that a plan, a job's record or a clash uses" with scenarios {
  with_server(() => {
    Gym { ann, bo, cup, semi, job, .. } = set_up_job()
    hole = on_block("box", 1)
    used = match each(0..3) {
      0 => upload(bo, semi, [("box", none, none), ("b", none, hole)])
      1 => mark(bo, job, [install("b", hole)])
      else => upload(bo, semi, [("b", none, hole)])
    }

    expect used.status() == 200
    expect is_refused(
      correct(ann, cup, "box", block_of(800, 600, [(200, 0)])),
      409,
      "holes_changed",
    )
  })
}

test "a correction can't renumber a block's holes, so an offline test still means the same ones"
    with scenarios {
  with_server(() => {
    plan = layout_of([("box", at_column(10)), ("a", on_block("box", 0)), ("b", at_column(13))])
    Gym { ann, bo, cup, semi, .. } = set_up_gym(plan)
    expect set_route(bo, semi, "red", ["a"]).status() == 200
    before = stock_of(ann, cup)

    // The last is also wide enough to cover b.
    for renumbered in [
      block_of(800, 600, [(-300, 200), (200, 0), (-200, 0)]),
      block_of(800, 600, [(-200, 0), (200, 0)]),
      block_of(1_400, 600, [(-200, 0), (200, 0)]),
    ] {
      expect is_refused(correct(ann, cup, "box", renumbered), 409, "holes_changed")
      expect stock_of(ann, cup) == before
      expect bo.get(semi).json_at("positions.a") == `{"x":2200,"y":2000,"angle":0}`
    }

    for x in [200, 250] {
      missed_hole_last = block_of(800, 600, [(x, 0), (-200, 0), (-300, 200)])
      expect correct(ann, cup, "box", missed_hole_last).status() == 204
    }

    expect bo.get(semi).json_at("positions.a") == `{"x":2250,"y":2000,"angle":0}`
    expect report_test(bo, semi, "red", ["a"], plan).status() == 200
  })
}

test "a correction can't drop a free hole, which an offline tablet may be using" with scenarios {
  with_server(() => {
    Gym { ann, bo, cup, semi, .. } = set_up_gym()
    one_hole = block_of(800, 600, [(200, 0)])
    expect is_refused(correct(ann, cup, "box", one_hole), 409, "holes_changed")
    no_holes = `{"kind":"block","width":800,"height":600}`
    expect is_refused(ann.put("{cup}/pieces/box", no_holes), 409, "holes_changed")

    receipt = upload(bo, semi, [
      ("box", none, at_column(10)),
      ("a", none, on_block("box", 1)),
      ("d", none, at_column(90)),
    ])
    expect receipt.json_at("merged") == `["box","a","d"]`
    expect bo.get(semi).json_at("positions.a") == `{"x":1800,"y":2000,"angle":0}`
    expect is_refused(correct(ann, cup, "box", one_hole), 409, "holes_changed")
  })
}

test "when a block's correction races with an upload beside it, just one gets the room"
    with scenarios {
  with_server(() => {
    Gym { ann, bo, cup, semi, .. } = set_up_gym(layout_of([("box", at_column(10))]))
    replies = simulate(only: [], () => tasks.map_index(2, i => {
      if i == 0 { return correct(ann, cup, "box", wide_box()) }
      upload(bo, semi, [("b", none, at_column(13))])
    }))

    if stock_of(bo, cup)["box"] == wide_box() {
      expect replies[0].status() == 204 and clashes_in(replies[1]) == ["b: hole"]
    } else {
      expect is_refused(replies[0], 409, "in_the_way") and replies[1].json_at("merged") == `["b"]`
    }
  })
}

test "whatever fails, a correction and its withdrawals are kept together or not at all"
    with scenarios {
  with_server(() => {
    plan = layout_of([("a", at_column(10))])
    Gym { ann, bo, cup, semi, final, .. } = set_up_gym(plan, plan)
    for round in [semi, final] { set_and_test(bo, round, "red", "a") }
    reply = simulate(() => correct(ann, cup, "a", hold_of(500)))

    is_kept = stock_of(bo, cup)["a"] == hold_of(500)
    expect is_kept or reply.end is not :status(204)
    for round in [semi, final] {
      expect status_of(bo, round, "red") == if is_kept { "withdrawn" } else { "tested" }
    }
  })
}

type Action = upload | accept | reject | test_route | copy_round | correct | crash
type Actions = List<Action> where it.size <= 12

// Expects the server to show `model` as the round at `path`, with the same clashes.
fn expect_same_round(chief: TestClient, path: Str, model: Round, kit: Kit) {
  (plan, open) = (chief.get(path), chief.get("{path}/clashes"))
  expect json.decode<Layout>(plan.json_at("placements")) == model.layout
  for piece, spot in survey(kit, model.layout) {
    position = json.object().put("x", spot.point.x).put("y", spot.point.y).put("angle", spot.angle)
    expect plan.json_at("positions.{piece}") == position.finish()
  }

  for name, route in model.routes {
    expect (plan.text_at("routes.{name}.status.is") == "tested") == route.is_tested()
  }

  expect open.int_at("clashes.size") == model.clashes.size
  for at, clash in model.clashes {
    shown = json.parse(open.json_at("clashes.{at}"))
    expect shown.at("piece").text() == clash.piece and shown.at("kind").text() == clash.kind.name
    expect shown.at("uploaded").at("by").text() == clash.uploaded.by
    if clash.wanted is some(wanted) { expect shown.at("wanted").decode<Placement>() == wanted }
    expect shown.at("in_the_way").decode<List<Label>>()
      == in_the_way(kit, model.layout, clash.piece, clash.wanted)

    // The carried holds are those that would keep their placements, and lose their positions.
    after = with_room_made(kit, model.layout, clash.piece, clash.wanted)
    carried = survey(kit, model.layout).keys().filter(piece => {
      piece != clash.piece and after.has(piece) and not survey(kit, after).has(piece)
    })

    expect shown.at("carried").decode<List<Label>>() == carried.sorted()
  }
}

// A block keeps two holes, since the uploads use both.
fn random_shape(edit rng: random.Rng, piece: Label) -> Shape {
  if holds.has(piece) { return hold_of(200 * rng.below(3)) }
  block_of(500 + 1_500 * rng.below(3), 200 + 1_000 * rng.below(2), [
    (50 * rng.below(6), 0),
    (0, 50),
  ])
}

// Returns the rounds as the correction leaves them, or none if one of them refuses it.
fn remeasured(
  take rounds: List<(Text, Round)>,
  was: Kit,
  kit: Kit,
  piece: Label,
  stamp: Stamp,
) -> List<(Text, Round)>? {
  for edit entry in rounds {
    _ = entry.1.remeasure(was, kit, piece, "", stamp) catch _ { return none }
  }

  rounds
}

// The proofs end at Round's methods. This covers what the routes pass to them, save and reply.
test "the server keeps the round that Round's methods make" (actions: Actions, seed: u64)
    with scenarios {
  set_time_limit(5m)
  with_server(() => {
    Gym { ann, bo, cup, semi, .. } = set_up_gym(kit: sample_kit())
    pieces = holds + blocks
    var kit = sample_kit(), earlier = List<(Text, Round)>()
    var rng = random.new(seed), model = Round(), path = copy semi
    var seen: List<Layout> = [Map()]
    opening: List<Action> = [:upload, :upload, :test_route]
    for turn, action in opening + actions {
      (setter, by) = if turn % 2 == 0 { (ann, "ann") } else { (bo, "bo") }
      stamp = Stamp { by, at: Moment.epoch() }
      match action {
        :upload => {
          // The tablet starts from any earlier plan.
          was = seen[rng.below(max(seen.size - 1, 1))]
          now = random_layout(edit rng, was)
          changes =
            Map.of(pieces, piece => (piece, Change { was: was.get(piece), now: now.get(piece) }))
          receipt = model.upload(kit, changes, "{turn}", stamp)
          reply = upload(setter, path, changes.map((piece, it) => (piece, it.was, it.now)))
          expect reply.json_at("merged") == json.encode(receipt.merged)
          expect reply.json_at("withdrawn") == json.encode(receipt.withdrawn)
          expect reply.int_at("clashes.size") == receipt.clashes.size
        }
        :accept | :reject => if not model.clashes.is_empty() {
          at = rng.below(model.clashes.size)
          id = copy model.clashes[at].id
          listed_id = ann.get("{path}/clashes").text_at("clashes.{at}.id")
          if action is :accept {
            current: Placement? = model.layout.get(model.clashes[at].piece)
            reply = accept(ann, path, listed_id, current, pieces)
            expect reply.body == json.encode(model.accept(kit, id, current, pieces, stamp))
          } else {
            model.reject(id)
            expect reject(ann, path, listed_id).status() == 204
          }
        }
        :test_route => if rng.choice(survey(kit, model.layout).keys()) is some(piece) {
          model.set_route(kit, piece, [piece], seen: none)
          model.record_test(kit, piece, [piece], model.layout, stamp)
          expect set_route(setter, path, piece, [piece]).status() == 200
          expect report_test(setter, path, piece, [piece], model.layout).status() == 200
        }
        :copy_round => {
          expect add_round(ann, cup, "r{turn}", copy_of: path.cut_last('/').1).status() == 201
          earlier.push((path, model))
          model = model.successor()
          path = "{cup}/rounds/r{turn}"
        }
        :correct => {
          choices = if rng.below(4) == 0 { holds } else { blocks }
          piece = choices[rng.below(choices.size)]
          shape = random_shape(edit rng, piece)
          corrected = kit.corrected(piece, shape)
          reply = correct(ann, cup, piece, shape)
          if remeasured(earlier + [(path, model)], kit, corrected, piece, stamp) is some(rounds) {
            expect reply.status() == 204
            kit = corrected
            earlier = rounds[..rounds.size - 1]
            model = rounds[rounds.size - 1].1
          } else {
            expect is_refused(reply, 409, "in_the_way")
          }

          expect stock_of(ann, cup) == kit.pieces
          for (its_path, round) in earlier { expect_same_round(ann, its_path, round, kit) }
        }
        :crash => {
          kill()
          start([])
        }
      }

      seen.push(model.layout)
      expect_same_round(ann, path, model, kit)
    }
  })
}

test "someone who has been dismissed can't upload, even by repeating a request" with scenarios {
  with_server(() => {
    Gym { ann, bo, cup, semi, .. } = set_up_gym()
    tablet = bo.with_header("idempotency-key", "k")
    expect upload(tablet, semi, [("a", none, on_wall(1, 1))]).status() == 200
    expect ann.delete("{cup}/setters/bo").status() == 204
    expect upload(tablet, semi, [("a", none, on_wall(1, 1))]).text_at("error") == "already_done"
    expect upload(bo, semi, [("b", none, on_wall(2, 2))]).status() == 404
    expect not placements_in(ann.get(semi)).has("b")
  })
}

// Bo has been dismissed, so he knows the competition's id. The test tries each of the scene's words
// in each input, so one label does for everything.
test "an outsider can't tell what a team does with its plan" with scenarios {
  set_time_limit(5m)
  two_worlds.run(with_server, worlds => {
    ann = sign_up("ann")
    cup = found(ann, "jug")
    bo = hire(ann, cup, "bo")
    expect ann.delete("{cup}/setters/bo").status() == 204
    round = "{cup}/rounds/jug"
    _ = worlds.secretly(owner: ann, outsiders: [bo], () => {
      expect add_pieces(ann, cup, `{"jug":{"kind":"hold"}}`).status() == 204
      expect add_round(ann, cup, "jug").status() == 201
      expect upload(ann, round, [("jug", none, on_wall(1, 1))]).status() == 200
      expect start_job(ann, "{round}/job").status() == 201
      expect mark(ann, "{round}/job", [install("jug", on_wall(1, 1))]).status() == 200
      set_route(ann, round, "jug", ["jug"])
    })

    expect report_test(bo, round, "jug", ["jug"], layout_of([("jug", on_wall(1, 1))])).status()
      == 404
  })
}

// One customer is a competition's team. The next two tests find each route by themselves. If they
// can't make a request work, send that route one here.
fn set_up_customer(name: Str) -> Customer {
  chief = sign_up(name)
  cup = found(chief, "{name}'s cup")
  (setter, spare) = (hire(chief, cup, "{name}-setter"), hire(chief, cup, "{name}-spare"))
  for pieces in [stock, stock.replace("jug", name)] {
    expect add_pieces(setter, cup, pieces).status() == 204
  }

  // It's put back, so that adding the stock still works. The access test finds no request that
  // works if a block is corrected here too.
  for radius in [30, 0] {
    expect correct(chief, cup, "jug", hold_of(radius)).status() == 204
  }

  expect add_round(chief, cup, "{name}-semi").status() == 201
  expect add_round(chief, cup, "{name}-final", copy_of: "{name}-semi").status() == 201

  round = "{cup}/rounds/{name}-semi"

  // The later ones clash with the first.
  for placement in [on_wall(1, 1), on_wall(2, 1), on_wall(3, 1), on_block("box", 0)] {
    expect upload(setter, round, [("jug", none, placement)]).status() == 200
  }

  expect upload(setter, round, [(name, none, on_wall(20, 9))]).status() == 200
  expect set_route(setter, round, "{name}-red", ["jug"]).status() == 200
  expect report_test(setter, round, "{name}-red", ["jug"], layout_of([("jug", on_wall(1, 1))]))
      .status()
    == 200

  expect start_job(chief, "{round}/job", from: "{name}-semi").status() == 201
  moved = [remove("jug", on_wall(1, 1)), install("jug", on_block("box", 0))]
  expect mark(setter, "{round}/job", moved).status() == 200

  // An accept only works once, so it comes last.
  expect upload(setter, round, [("crimp", none, on_wall(50, 9))]).status() == 200
  id = upload(setter, round, [("crimp", none, on_wall(60, 9))]).text_at("clashes.0.id")
  expect accept(chief, round, id, on_wall(50, 9), ["sloper"]).status() == 200

  Customer {
    people: [chief, setter],
    refused: [
      (setter, "/competitions/:id/pieces/:label"),
      (setter, "/competitions/:id/rounds/:name/clashes/*"),
      (setter, "/competitions/:id/rounds/:name/changeover"),
      (setter, "POST DELETE /competitions/:id/rounds/:name/job"),
    ],
    leavers: [(spare, chief.new_request("DELETE", "{cup}/setters/{name}-spare", ""))],
  }
}

test "each route keeps teams apart" with scenarios {
  set_time_limit(5m)

  // A setter may work on several teams, so a chief may name anyone's account.
  access_test.run(with_server, set_up_customer, [
    :shared_input("PUT /competitions/:id/setters/:name", "name"),
  ])
}

test "no sequence of requests breaks a rule" (seed: request_search.Seed) with scenarios {
  set_time_limit(5m)
  request_search.run(with_server, seed, set_up_customer)
}
