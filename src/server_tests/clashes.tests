// The chief setter's list of clashes, and accepting or rejecting one.
import json
import tasks
import server/scenarios { TestClient }
import ../kit { Label }
import ../main { with_server }
import ../samples { layout_of, on_block, on_wall }
import ./gym { at_column, full_box, Gym, set_up_gym, set_up_unseen_hold }
import ./replies { clashes_in, is_refused, placements_in }
import ./requests { accept, clash_over, reject, upload }

// Returns each clash's piece in the chief's list, with what's in its way and what would be carried.
fn costs_in(chief: TestClient, round: Str) -> List<Text> {
  open = chief.get("{round}/clashes")
  List
    .filled_by(open.int_at("clashes.size"), at => {
      (blockers, carried) =
        (open.json_at("clashes.{at}.in_the_way"), open.json_at("clashes.{at}.carried"))
      "{open.text_at("clashes.{at}.piece")} {blockers} {carried}"
    })
    .sorted()
}

test "the chief gets clashes over holds and holes, and settles them" with scenarios {
  with_server(() => {
    Gym { ann, bo, semi, .. } = set_up_gym()
    _ = upload(ann, semi, [("a", none, on_wall(1, 1))])
    _ = upload(bo, semi, [("a", none, on_wall(2, 2)), ("b", none, on_wall(1, 1))])

    open = ann.get("{semi}/clashes")
    expect open.text_at("clashes.0.kind") == "hold"
      and open.text_at("clashes.0.uploaded.by") == "bo"
    expect open.json_at("clashes.0.current") == json.encode(on_wall(1, 1))
    expect open.text_at("clashes.1.kind") == "hole"
      and open.json_at("clashes.1.in_the_way") == `["a"]`
    expect ann.get("{semi}/clashes?skip=1").text_at("clashes.0.piece") == "b"

    (hold, hole) = (open.text_at("clashes.0.id"), open.text_at("clashes.1.id"))
    expect bo.get("{semi}/clashes").status() == 403
    expect reject(bo, semi, hold).status() == 403 and accept(bo, semi, hold).status() == 403
    expect reject(ann, semi, hold).status() == 204
    expect accept(ann, semi, hole).text_at("field") == "placements.a"
    expect accept(ann, semi, hole, remove: ["a"]).json_at("removed") == `["a"]`

    plan = bo.get(semi)
    expect plan.json_at("placements") == json.encode(layout_of([("b", on_wall(1, 1))]))
    expect plan.int_at("open_clashes") == 0
  })
}

test "a repeat reopens a rejected clash, which stays open even once its change is merged"
    with scenarios {
  with_server(() => {
    Gym { ann, bo, cy, semi, .. } = set_up_gym(layout_of([("a", at_column(10))]))
    first = upload(bo, semi, [("b", none, at_column(10))])
    expect clashes_in(first) == ["b: hole"]
    expect reject(ann, semi, first.text_at("clashes.0.id")).status() == 204

    second = upload(bo, semi, [("b", none, at_column(10))])
    expect clashes_in(second) == ["b: hole"]
    expect second.text_at("clashes.0.id") != first.text_at("clashes.0.id")

    expect upload(cy, semi, [("a", at_column(10), none)]).json_at("merged") == `["a"]`
    expect upload(bo, semi, [("b", none, at_column(10))]).json_at("merged") == `["b"]`
    open = ann.get("{semi}/clashes")
    expect clashes_in(open) == ["b: hole"]
    expect open.text_at("clashes.0.id") == second.text_at("clashes.0.id")
    expect open.json_at("clashes.0.current") == json.encode(at_column(10))
    expect open.json_at("clashes.0.in_the_way") == `[]`
  })
}

test "accepting a clash doesn't wipe an edit that the chief never saw" with scenarios {
  with_server(() => {
    Gym { ann, bo, cy, semi, .. } = set_up_gym()
    _ = upload(ann, semi, [("a", none, on_wall(10, 10))])
    _ = upload(cy, semi, [("a", on_wall(10, 10), on_wall(12, 10))])
    expect upload(bo, semi, [("a", on_wall(10, 10), on_wall(14, 10))]).text_at("clashes.0.kind")
      == "hold"
    id = clash_over(ann, semi, "a")
    _ = upload(cy, semi, [("a", on_wall(12, 10), on_wall(12, 10, 30))])

    stale = match each(0..3) {
      0 => accept(ann, semi, id, on_wall(12, 10))
      1 => accept(ann, semi, id)
      else => ann.post("{semi}/clashes/{id}/accept", `{"current":null,"remove":[]}`)
    }

    expect is_refused(stale, 409, "piece_changed")
    plan = ann.get(semi)
    expect plan.json_at("placements.a") == json.encode(on_wall(12, 10, 30))
    expect plan.int_at("open_clashes") == 1

    expect accept(ann, semi, id, on_wall(12, 10, 30)).status() == 200
    expect ann.get(semi).json_at("placements.a") == json.encode(on_wall(14, 10))
  })
}

test "an accept's current is checked before its remove, and may be storage" with scenarios {
  with_server(() => {
    Gym { ann, bo, cy, semi, .. } = set_up_gym()
    _ = upload(cy, semi, [("a", none, on_wall(10, 10)), ("b", none, on_wall(12, 10))])
    id = upload(bo, semi, [("a", on_wall(10, 10), on_wall(12, 10))]).text_at("clashes.0.id")
    _ = upload(cy, semi, [("a", on_wall(10, 10), none)])

    expect is_refused(accept(ann, semi, id, on_wall(10, 10)), 409, "piece_changed")
    expect is_refused(accept(ann, semi, id, on_wall(10, 10), ["b"]), 409, "piece_changed")
    expect is_refused(accept(ann, semi, id), 409, "in_the_way")
    with_null = ann.post("{semi}/clashes/{id}/accept", `{"current":null,"remove":["b"]}`)
    expect with_null.json_at("removed") == `["b"]`
  })
}

test "an accept can't list more pieces than a stock can have" with scenarios {
  with_server(() => {
    Gym { ann, bo, semi, .. } = set_up_gym()
    _ = upload(ann, semi, [("a", none, on_wall(1, 1))])
    id = upload(bo, semi, [("b", none, on_wall(1, 1))]).text_at("clashes.0.id")
    (count, status) = each((2_000, 200), (2_001, 400))
    named: List<Label> = List.filled_by(count, i => if i < count - 1 { "h{i}" } else { "a" })
    expect accept(ann, semi, id, remove: named).status() == status
  })
}

test "an accept doesn't take down holds that were put on a block after the chief looked"
    with scenarios {
  with_server(() => {
    Gym { ann, bo, cy, semi, .. } = set_up_gym(layout_of([("box", at_column(10))]))
    expect clashes_in(upload(bo, semi, [("d", none, at_column(11))])) == ["d: hole"]
    seen = ann.get("{semi}/clashes")
    id = clash_over(ann, semi, "d")
    _ = upload(cy, semi, [("b", none, on_block("box", 1)), ("a", none, on_block("box", 0))])
    plan = ann.get(semi).body

    too_few: List<(List<Label>, Label)> = [(["box"], "a"), (["box", "a"], "b"), (["a"], "box")]
    for (named, missing) in too_few {
      refused = accept(ann, semi, id, remove: named)
      expect is_refused(refused, 409, "in_the_way") and ann.get(semi).body == plan
      expect refused.text_at("field") == "placements.{missing}"
    }

    expect seen.json_at("clashes.0.in_the_way") == `["box"]`
    expect seen.json_at("clashes.0.carried") == `[]`
    expect costs_in(ann, semi) == [`d ["box"] ["a","b"]`]
    expect accept(ann, semi, id, remove: ["box", "a", "b"]).body
      == `{"removed":["box"],"carried":["a","b"],"withdrawn":[]}`
    settled = ann.get(semi)
    expect settled.json_at("positions") == `{"d":{"x":2200,"y":2000,"angle":0}}`
    expect placements_in(settled)
      == layout_of([("a", on_block("box", 0)), ("b", on_block("box", 1)), ("d", at_column(11))])
  })
}

test "accepting a block into storage needs the chief to name its holds" with scenarios {
  with_server(() => {
    Gym { ann, bo, semi, .. } = set_up_unseen_hold()
    _ = upload(bo, semi, [("box", at_column(10), none), ("d", none, at_column(11))])
    id = clash_over(ann, semi, "box")
    expect is_refused(accept(ann, semi, id, at_column(10)), 409, "in_the_way")
    expect costs_in(ann, semi) == [`box [] ["a"]`, `d ["box"] ["a"]`]

    expect accept(ann, semi, id, at_column(10), ["a"]).body
      == `{"removed":[],"carried":["a"],"withdrawn":[]}`
    plan = ann.get(semi)
    expect placements_in(plan) == layout_of([("a", on_block("box", 0))])
    expect plan.json_at("positions") == `{}` and costs_in(ann, semi) == ["d [] []"]
  })
}

test "a hold that takes its own block's room isn't carried off on it" with scenarios {
  with_server(() => {
    Gym { ann, bo, semi, .. } = set_up_gym(full_box())
    expect clashes_in(upload(bo, semi, [("a", on_block("box", 0), at_column(11))])) == ["a: hole"]
    expect costs_in(ann, semi) == [`a ["box"] ["b"]`]
    expect accept(ann, semi, clash_over(ann, semi, "a"), on_block("box", 0), ["box", "b"]).status()
      == 200
    plan = ann.get(semi)
    expect plan.json_at("placements.a") == json.encode(at_column(11))
    expect plan.json_at("positions") == `{"a":{"x":2200,"y":2000,"angle":0}}`
  })
}

test "when an accept races with a reject, the clash is settled once" with scenarios {
  with_server(() => {
    Gym { ann, bo, semi, .. } = set_up_gym()
    _ = upload(ann, semi, [("a", none, on_wall(1, 1))])
    id = upload(bo, semi, [("a", none, on_wall(2, 2))]).text_at("clashes.0.id")
    statuses = simulate(only: [], () => tasks.map_index(2, i => {
      if i == 0 { return accept(ann, semi, id, on_wall(1, 1)).status() }
      reject(ann, semi, id).status()
    }))

    column = ann.get(semi).int_at("placements.a.mount.column")
    expect statuses == if column == 2 { [200, 404] } else { [404, 204] }
  })
}

test "when an accept races with a turn of its piece, the turn isn't lost" with scenarios {
  with_server(() => {
    Gym { ann, bo, cy, semi, .. } = set_up_gym()
    _ = upload(cy, semi, [("a", none, on_wall(12, 10))])
    id = upload(bo, semi, [("a", none, on_wall(14, 10))]).text_at("clashes.0.id")
    replies = simulate(only: [], () => tasks.map_index(2, i => {
      if i == 0 { return accept(ann, semi, id, on_wall(12, 10)) }

      upload(cy, semi, [("a", on_wall(12, 10), on_wall(12, 10, 30))])
    }))

    column = if is_refused(replies[0], 409, "piece_changed") { 12 } else { 14 }
    expect ann.get(semi).json_at("placements.a") == json.encode(on_wall(column, 10, 30))
  })
}

test "when an accept races with a hold for the block in its way, the hold stays on the wall"
    with scenarios {
  with_server(() => {
    Gym { ann, bo, cy, semi, .. } =
      set_up_gym(layout_of([("box", at_column(10)), ("a", at_column(30))]))
    id = upload(bo, semi, [("d", none, at_column(11))]).text_at("clashes.0.id")
    replies = simulate(only: [], () => tasks.map_index(2, i => {
      if i == 0 { return accept(ann, semi, id, remove: ["box"]) }

      upload(cy, semi, [("a", at_column(30), on_block("box", 0))])
    }))

    if ann.get(semi).int_at("positions.a.x") == 2_200 {
      expect is_refused(replies[0], 409, "in_the_way")
    } else {
      expect replies[0].status() == 200 and clashes_in(replies[1]) == ["a: block"]
    }
  })
}
