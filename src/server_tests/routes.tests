// Setting routes, and reporting and withdrawing their tests.
import json
import tasks
import server/scenarios { kill, start }
import ../kit { Label }
import ../main { with_server }
import ../samples { layout_of, on_block, on_wall, sample_kit }
import ./gym { at_column, Gym, set_up_gym }
import ./replies { clashes_in, is_refused, placements_in }
import ./requests { report_test, set_route, status_of, upload }

test "a stale tablet doesn't replace a route's list, or lose its test" with scenarios {
  with_server(() => {
    Gym { bo, cy, semi, .. } = set_up_gym()
    _ = upload(bo, semi, [
      ("a", none, on_wall(10, 10)),
      ("b", none, on_wall(12, 10)),
      ("c", none, on_wall(14, 10)),
    ])
    expect set_route(bo, semi, "red", ["a"]).status() == 200
    expect set_route(bo, semi, "red", ["a", "b"], was: ["a"]).status() == 200
    expect report_test(bo, semi, "red", ["a", "b"], placements_in(bo.get(semi))).status() == 200
    tested = bo.get(semi).json_at("routes.red")
    expect tested.starts_with(`{"pieces":["a","b"],"status":{"is":"tested"`)

    expect is_refused(set_route(cy, semi, "red", ["a", "c"]), 409, "route_changed")
    expect is_refused(set_route(cy, semi, "red", ["a", "c"], was: ["a"]), 409, "route_changed")
    expect is_refused(set_route(cy, semi, "red", ["a", "c"], was: ["b", "a"]), 409, "route_changed")
    expect bo.get(semi).json_at("routes.red") == tested
    expect set_route(cy, semi, "red", ["a", "b"], was: ["a"]).status() == 200
    expect bo.get(semi).json_at("routes.red") == tested

    expect set_route(cy, semi, "red", ["a", "b", "c"], was: ["a", "b"]).status() == 200
    expect bo.get(semi).json_at("routes.red")
      == `{"pieces":["a","b","c"],"status":{"is":"untested"}}`
  })
}

test "a stale tablet doesn't bring back a deleted route" with scenarios {
  with_server(() => {
    Gym { bo, cy, semi, .. } = set_up_gym()
    expect set_route(bo, semi, "red", ["a"]).status() == 200
    expect bo.delete("{semi}/routes/red").status() == 204
    expect is_refused(set_route(cy, semi, "red", ["a", "c"], was: ["a"]), 409, "route_changed")
    expect bo.get(semi).json_at("routes") == `{}`
    expect set_route(cy, semi, "red", ["a", "c"]).status() == 200
  })
}

test "a route's mistakes are reported before its was, and only null means no route" with scenarios {
  with_server(() => {
    Gym { bo, semi, .. } = set_up_gym()
    expect is_refused(set_route(bo, semi, "red", ["z"], was: ["a"]), 400, "unknown_piece")
    expect set_route(bo, semi, "red", [], was: ["a"]).status() == 400
    expect is_refused(set_route(bo, semi, "red", ["a"], was: ["z"]), 409, "route_changed")
    red = "{semi}/routes/red"
    expect is_refused(bo.put(red, `{"pieces":["a"],"was":[]}`), 409, "route_changed")
    expect bo.put(red, `{"pieces":["a"],"was":null}`).status() == 200
  })
}

test "when two tablets set one route at once, the one that loses is told" with scenarios {
  with_server(() => {
    Gym { bo, cy, semi, .. } = set_up_gym()
    lists: List<List<Label>> = [["a", "b"], ["a", "c"]]
    replies = simulate(only: [], () => tasks.map_index(2, i => {
      set_route(if i == 0 { bo } else { cy }, semi, "red", lists[i])
    }))

    winner = if bo.get(semi).json_at("routes.red.pieces") == json.encode(lists[0]) { 0 } else { 1 }
    expect replies[winner].status() == 200
    expect is_refused(replies[1 - winner], 409, "route_changed")
  })
}

test "a test from a tablet that's out of date counts only if the route's surroundings are the same"
    with scenarios {
  with_server(() => {
    Gym { ann, bo, semi, .. } = set_up_gym()
    a = ("a", on_wall(10, 10))
    b = ("b", on_wall(12, 10))
    expect report_test(bo, semi, "red", ["a"], layout_of([a])).status() == 404
    expect set_route(bo, semi, "red", ["a", "nothing"]).text_at("field") == "pieces[1]"
    _ = set_route(bo, semi, "red", ["a"])
    expect report_test(bo, semi, "red", ["a"], Map()).text_at("error") == "route_incomplete"

    _ = upload(ann, semi, [("a", none, a.1), ("b", none, b.1), ("box", none, on_wall(50, 10))])
    expect report_test(bo, semi, "red", ["a"], layout_of([a])).text_at("field") == "placements.b"
    expect report_test(bo, semi, "red", ["a"], layout_of([a, b, ("c", on_wall(9, 9))]))
        .text_at("field")
      == "placements.c"
    expect report_test(bo, semi, "red", ["a"], layout_of([a, ("b", on_block("a", 0))])).status()
      == 400
    expect bo.get(semi).text_at("routes.red.status.is") == "untested"
    expect report_test(bo, semi, "red", ["a"], layout_of([a, b])).text_at("status.is") == "tested"

    _ = set_route(ann, semi, "red", ["a", "b"], was: ["a"])
    expect report_test(bo, semi, "red", ["a"], layout_of([a, b])).text_at("error")
      == "route_differs"
  })
}

test "an open clash doesn't prevent a test, but reordering the route's pieces does" with scenarios {
  with_server(() => {
    plan = layout_of([("a", at_column(10)), ("b", at_column(12))])
    Gym { bo, cy, semi, .. } = set_up_gym(plan)
    expect set_route(bo, semi, "red", ["a", "b"]).status() == 200
    expect clashes_in(upload(cy, semi, [("c", none, at_column(10))])) == ["c: hole"]
    expect report_test(bo, semi, "red", ["a", "b"], plan).status() == 200
    expect bo.get(semi).int_at("open_clashes") == 1

    expect set_route(bo, semi, "red", ["b", "a"], was: ["a", "b"]).status() == 200
    expect status_of(bo, semi, "red") == "untested"
    expect is_refused(report_test(bo, semi, "red", ["a", "b"], plan), 409, "route_differs")
  })
}

// In the sample kit, five columns are exactly the reach.
test "a nearby edit withdraws a test, and a distant one doesn't, even after a restart"
    with scenarios {
  with_server(() => {
    Gym { ann, bo, semi, .. } = set_up_gym(kit: sample_kit())
    _ = upload(bo, semi, [("jug", none, on_wall(10, 10))])
    expect set_route(bo, semi, "red", ["jug"]).text_at("status.is") == "untested"
    expect report_test(bo, semi, "red", ["jug"], layout_of([("jug", on_wall(10, 10))])).status()
      == 200
    kill()
    start([])

    expect upload(ann, semi, [("crimp", none, on_wall(16, 10))]).json_at("withdrawn") == `[]`
    expect ann.get(semi).text_at("routes.red.status.tested.by") == "bo"
    expect upload(ann, semi, [("sloper", none, on_wall(15, 10))]).json_at("withdrawn") == `["red"]`
    expect bo.get(semi).json_at("routes.red.status.disturbed_by") == `["sloper"]`
    expect bo.delete("{semi}/routes/red").status() == 204
      and bo.delete("{semi}/routes/red").status() == 404
  })
}

test "when a test races with a nearby edit, the route doesn't end up tested" with scenarios {
  with_server(() => {
    Gym { ann, bo, semi, .. } = set_up_gym()
    _ = upload(bo, semi, [("a", none, on_wall(10, 10))])
    _ = set_route(bo, semi, "red", ["a"])
    replies = simulate(only: [], () => tasks.map_index(2, i => {
      if i == 0 {
        return report_test(bo, semi, "red", ["a"], layout_of([("a", on_wall(10, 10))]))
      }

      upload(ann, semi, [("b", none, on_wall(11, 10))])
    }))

    expected = if replies[0].status() == 200 { "withdrawn" } else { "untested" }
    expect bo.get(semi).text_at("routes.red.status.is") == expected
  })
}
