// Correcting a piece's measurements: what that changes, and when it's refused.
import tasks
import server/scenarios { kill, start }
import ../kit { Shape }
import ../layout { Index }
import ../main { with_server }
import ../samples { block_of, hold_of, install, layout_of, on_block, on_wall, remove }
import ./gym { at_column, Gym, set_up_gym, set_up_job }
import ./replies { clashes_in, each_step, is_refused, placements_in, steps_in }
import ./requests {
  add_pieces, correct, mark, report_test, set_and_test, set_route, sign_up, status_of, stock_of,
  upload,
}

// This is wide enough to cover the third hole on each side.
fn wide_box() -> Shape { block_of(1_400, 600, [(200, 0), (-200, 0)]) }

test "the chief corrects a piece, which outlasts a restart and is what adding it compares with"
    with scenarios {
  with_server(() => {
    Gym { ann, cup, .. } = set_up_gym()
    var expected = stock_of(ann, cup)
    expected["a"] = hold_of(120)
    for _ in 0..2 {
      expect ann.put("{cup}/pieces/a", `{"kind":"hold","radius":120}`).status() == 204
      expect stock_of(ann, cup) == expected
      kill()
      start([])
      expect stock_of(ann, cup) == expected
    }

    added = `{"a":{"kind":"hold","radius":50}}`
    expect is_refused(add_pieces(ann, cup, added), 409, "label_taken")
    expect add_pieces(ann, cup, added.replace("50", "120")).status() == 204
    expect ann.put("{cup}/pieces/b", `{"kind":"hold"}`).status() == 204
    expect stock_of(ann, cup)["b"] == hold_of(0)
  })
}

test "a corrected hole moves its hold in every round, and changes nothing else" with scenarios {
  with_server(() => {
    a = ("a", on_block("box", 0))
    d = ("d", at_column(90))
    Gym { ann, bo, cup, semi, final, .. } = set_up_gym(
      layout_of([("box", at_column(10)), a, d]),
      layout_of([("box", on_wall(30, 10, 90)), a, d]),
    )
    for round in [semi, final] { set_and_test(bo, round, "green", "d") }
    (old_semi, old_final) = (bo.get(semi), bo.get(final))
    expect old_semi.json_at("positions.a") == `{"x":2200,"y":2000,"angle":0}`
    expect old_final.json_at("positions.a") == `{"x":6000,"y":2200,"angle":90}`

    expect correct(ann, cup, "box", block_of(800, 600, [(250, 0), (-200, 0)])).status() == 204
    expect bo.get(semi).body == old_semi.body.replace(`"x":2200`, `"x":2250`)
    expect bo.get(final).body == old_final.body.replace(`"y":2200`, `"y":2250`)
    list = ann.get("{final}/changeover")
    expect steps_in(list) == "remove box at 10, install box at 30"
    expect each_step(list, "carries") == `["a"] ["a"]`
  })
}

test "a hole that was missed takes a hold once it's corrected" with scenarios {
  with_server(() => {
    Gym { ann, bo, cup, semi, .. } = set_up_gym(layout_of([("box", at_column(10))]))
    expect is_refused(upload(bo, semi, [("b", none, on_block("box", 2))]), 400, "no_such_hole")
    three_holes = block_of(800, 600, [(200, 0), (-200, 0), (0, 200)])
    expect correct(ann, cup, "box", three_holes).status() == 204
    expect upload(bo, semi, [("b", none, on_block("box", 2))]).json_at("merged") == `["b"]`
    expect bo.get(semi).json_at("positions.b") == `{"x":2000,"y":2200,"angle":0}`
  })
}

test "a block takes the holes that its corrected width covers" with scenarios {
  with_server(() => {
    Gym { ann, bo, cup, semi, .. } = set_up_gym(layout_of([("box", at_column(10))]))
    (width, column, clashes) =
      each<(Int, Index, List<Text>)>((600, 12, []), (1_400, 13, ["b: hole"]))
    expect correct(ann, cup, "box", block_of(width, 600, [(200, 0), (-200, 0)])).status() == 204
    receipt = upload(bo, semi, [("b", none, at_column(column))])
    expect clashes_in(receipt) == clashes and receipt.int_at("merged.size") == 1 - clashes.size
  })
}

test "reach is measured to a hold's corrected edge" with scenarios {
  with_server(() => {
    plan = layout_of([("a", at_column(10)), ("b", at_column(17))])
    Gym { ann, bo, cup, semi, .. } = set_up_gym(plan)
    is_corrected = each(true, false)
    if is_corrected { expect correct(ann, cup, "b", hold_of(400)).status() == 204 }
    set_and_test(bo, semi, "red", "a")
    expect upload(bo, semi, [("b", at_column(17), on_wall(17, 10, 5))]).json_at("withdrawn")
      == if is_corrected { `["red"]` } else { `[]` }
  })
}

test "a correction withdraws the tests that it disturbs, in every round, and a repeat withdraws none"
    with scenarios {
  with_server(() => {
    plan = layout_of([("a", at_column(10)), ("b", at_column(17)), ("d", at_column(90))])
    Gym { ann, bo, cup, semi, final, .. } = set_up_gym(plan, plan)
    for round in [semi, final] {
      set_and_test(bo, round, "red", "a")
      set_and_test(bo, round, "green", "d")
    }

    // Red was never climbed with b at this angle, which didn't matter while b was out of reach.
    turn = upload(bo, semi, [("b", at_column(17), on_wall(17, 10, 5))])
    expect turn.json_at("withdrawn") == `[]`
    expect correct(ann, cup, "b", hold_of(400)).status() == 204
    kill()
    start([])
    for round in [semi, final] {
      expect bo.get(round).json_at("routes.red.status.disturbed_by") == `["b"]`
      expect bo.get(round).text_at("routes.red.status.withdrawn.by") == "ann"
      expect status_of(bo, round, "green") == "tested"
    }

    set_and_test(bo, semi, "red", "a")
    tested = bo.get(semi).body
    expect correct(ann, cup, "b", hold_of(400)).status() == 204 and bo.get(semi).body == tested
  })
}

test "a correction changes what's in a clash's way, and undoing it restores no test"
    with scenarios {
  with_server(() => {
    Gym { ann, bo, cup, semi, .. } = set_up_gym(layout_of([("box", at_column(10))]))
    set_and_test(bo, semi, "red", "box")
    expect clashes_in(upload(bo, semi, [("b", none, at_column(12))])) == ["b: hole"]
    expect ann.get("{semi}/clashes").json_at("clashes.0.in_the_way") == `["box"]`

    for (width, blockers) in [(600, `[]`), (800, `["box"]`)] {
      expect correct(ann, cup, "box", block_of(width, 600, [(200, 0), (-200, 0)])).status() == 204
      expect status_of(bo, semi, "red") == "withdrawn"
      open = ann.get("{semi}/clashes")
      expect clashes_in(open) == ["b: hole"] and open.json_at("clashes.0.in_the_way") == blockers
    }
  })
}

test "a correction needs the chief, a piece of that kind, and a shape that could be added"
    with scenarios {
  with_server(() => {
    Gym { ann, bo, cup, .. } = set_up_gym()
    before = stock_of(ann, cup)
    for radius in [120, 50] {
      expect is_refused(correct(bo, cup, "a", hold_of(radius)), 403, "chief_only")
    }

    expect correct(sign_up("dee"), cup, "a", hold_of(120)).status() == 404
    expect correct(ann, cup, "zz", hold_of(120)).status() == 404
    expect is_refused(correct(ann, cup, "a", block_of(800, 600, [])), 409, "kind_differs")
    expect is_refused(correct(ann, cup, "box", hold_of(50)), 409, "kind_differs")
    for (piece, body) in [
      ("a", `{"kind":"hold","radius":2001}`),
      ("a", `{"kind":"hold","size":120}`),
      ("a", `{"radius":120}`),
      (
        "box",
        `{"kind":"block","width":300,"height":600,"holes":[{"x":200,"y":0},{"x":-200,"y":0}]}`,
      ),
    ] {
      refused = ann.put("{cup}/pieces/{piece}", body)
      added = add_pieces(ann, cup, "\{\"new\":{body}}")
      expect added.status() == 400 and is_refused(refused, 400, added.text_at("error"))
    }

    expect stock_of(ann, cup) == before
  })
}

test "a correction can't drop a hole that a plan, a job's record or a clash uses" with scenarios {
  with_server(() => {
    Gym { ann, bo, cup, semi, job, .. } = set_up_job()
    hole = on_block("box", 1)
    used = match each(0..3) {
      0 => upload(bo, semi, [("box", none, none), ("b", none, hole)])
      1 => mark(bo, job, [install("b", hole)])
      else => upload(bo, semi, [("b", none, hole)])
    }

    expect used.status() == 200
    expect is_refused(
      correct(ann, cup, "box", block_of(800, 600, [(200, 0)])),
      409,
      "holes_changed",
    )
  })
}

test "a correction can't renumber a block's holes, so an offline test still means the same ones"
    with scenarios {
  with_server(() => {
    plan = layout_of([("box", at_column(10)), ("a", on_block("box", 0)), ("b", at_column(13))])
    Gym { ann, bo, cup, semi, .. } = set_up_gym(plan)
    expect set_route(bo, semi, "red", ["a"]).status() == 200
    before = stock_of(ann, cup)

    // The last is also wide enough to cover b.
    for renumbered in [
      block_of(800, 600, [(-300, 200), (200, 0), (-200, 0)]),
      block_of(800, 600, [(-200, 0), (200, 0)]),
      block_of(1_400, 600, [(-200, 0), (200, 0)]),
    ] {
      expect is_refused(correct(ann, cup, "box", renumbered), 409, "holes_changed")
      expect stock_of(ann, cup) == before
      expect bo.get(semi).json_at("positions.a") == `{"x":2200,"y":2000,"angle":0}`
    }

    for x in [200, 250] {
      missed_hole_last = block_of(800, 600, [(x, 0), (-200, 0), (-300, 200)])
      expect correct(ann, cup, "box", missed_hole_last).status() == 204
    }

    expect bo.get(semi).json_at("positions.a") == `{"x":2250,"y":2000,"angle":0}`
    expect report_test(bo, semi, "red", ["a"], plan).status() == 200
  })
}

test "a correction can't drop a free hole, which an offline tablet may be using" with scenarios {
  with_server(() => {
    Gym { ann, bo, cup, semi, .. } = set_up_gym()
    one_hole = block_of(800, 600, [(200, 0)])
    expect is_refused(correct(ann, cup, "box", one_hole), 409, "holes_changed")
    no_holes = `{"kind":"block","width":800,"height":600}`
    expect is_refused(ann.put("{cup}/pieces/box", no_holes), 409, "holes_changed")

    receipt = upload(bo, semi, [
      ("box", none, at_column(10)),
      ("a", none, on_block("box", 1)),
      ("d", none, at_column(90)),
    ])
    expect receipt.json_at("merged") == `["box","a","d"]`
    expect bo.get(semi).json_at("positions.a") == `{"x":1800,"y":2000,"angle":0}`
    expect is_refused(correct(ann, cup, "box", one_hole), 409, "holes_changed")
  })
}

test "a correction that one round has no place for names the piece, and changes no round"
    with scenarios {
  with_server(() => {
    box = ("box", at_column(10))
    (spoiled, spared) = each(("semi", "final"), ("final", "semi"))
    Gym { ann, bo, cup, semi, final, .. } = set_up_gym(layout_of([box]), layout_of([box]))
    _ = upload(bo, "{cup}/rounds/{spoiled}", [("b", none, at_column(13))])
    for round in [semi, final] { set_and_test(bo, round, "red", "box") }
    paths: List<Text> = [semi, final, "{cup}/pieces"]
    before = paths.map(path => bo.get(path).body)

    refused = correct(ann, cup, "box", wide_box())
    expect is_refused(refused, 409, "in_the_way")
    expect refused.text_at("field") == "rounds.{spoiled}.placements.b"
    expect paths.map(path => bo.get(path).body) == before

    _ = upload(bo, "{cup}/rounds/{spoiled}", [("b", at_column(13), none)])
    expect correct(ann, cup, "box", wide_box()).status() == 204
    expect status_of(bo, "{cup}/rounds/{spared}", "red") == "withdrawn"
  })
}

test "a correction waits for a job's record to have a place for it too" with scenarios {
  with_server(() => {
    plan = layout_of([("box", at_column(10))])
    Gym { ann, bo, cup, final, job, .. } = set_up_job(plan, plan)
    set_and_test(bo, final, "red", "box")
    expect mark(bo, job, [install("b", at_column(13))]).status() == 200
    refused = correct(ann, cup, "box", wide_box())
    expect is_refused(refused, 409, "in_the_way") and refused.text_at("field") == "job.placements.b"
    expect status_of(bo, final, "red") == "tested"

    expect mark(bo, job, [remove("b", at_column(13))]).status() == 200
    expect correct(ann, cup, "box", wide_box()).status() == 204
    expect placements_in(bo.get(job)) == plan and bo.get(job).json_at("built") == `["red"]`
    expect is_refused(mark(bo, job, [install("b", at_column(13))]), 409, "in_the_way")
  })
}

test "when a block's correction races with an upload beside it, just one gets the room"
    with scenarios {
  with_server(() => {
    Gym { ann, bo, cup, semi, .. } = set_up_gym(layout_of([("box", at_column(10))]))
    replies = simulate(only: [], () => tasks.map_index(2, i => {
      if i == 0 { return correct(ann, cup, "box", wide_box()) }
      upload(bo, semi, [("b", none, at_column(13))])
    }))

    if stock_of(bo, cup)["box"] == wide_box() {
      expect replies[0].status() == 204 and clashes_in(replies[1]) == ["b: hole"]
    } else {
      expect is_refused(replies[0], 409, "in_the_way") and replies[1].json_at("merged") == `["b"]`
    }
  })
}

test "whatever fails, a correction and its withdrawals are kept together or not at all"
    with scenarios {
  with_server(() => {
    plan = layout_of([("a", at_column(10))])
    Gym { ann, bo, cup, semi, final, .. } = set_up_gym(plan, plan)
    for round in [semi, final] { set_and_test(bo, round, "red", "a") }
    reply = simulate(() => correct(ann, cup, "a", hold_of(500)))

    is_kept = stock_of(bo, cup)["a"] == hold_of(500)
    expect is_kept or reply.end is not :status(204)
    for round in [semi, final] {
      expect status_of(bo, round, "red") == if is_kept { "withdrawn" } else { "tested" }
    }
  })
}
