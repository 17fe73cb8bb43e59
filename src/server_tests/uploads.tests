// Uploads from tablets: first of any piece, then of holds onto blocks, and then of blocks into
// storage.
import json
import tasks
import server/scenarios { kill, start }
import ../kit { Label }
import ../layout { Placement }
import ../main { with_server }
import ../samples { layout_of, on_block, on_wall }
import ./gym { at_column, full_box, Gym, set_up_gym, set_up_unseen_hold }
import ./replies { clashes_in, placements_in }
import ./requests { accept, clash_over, reject, set_and_test, status_of, upload }

test "an upload with a mistake in it changes nothing" with scenarios {
  with_server(() => {
    Gym { bo, semi, .. } = set_up_gym()
    refused = upload(bo, semi, [("a", none, on_wall(1, 1)), ("b", none, on_wall(100, 1))])
    expect refused.text_at("error") == "no_such_hole" and refused.text_at("field") == "changes.b"
    expect upload(bo, semi, [("box", none, on_block("box", 0))]).text_at("error")
      == "block_on_block"

    here = `{"now":{"mount":{"on":"wall","column":1,"row":1}}}`
    twice = "\{\"changes\":\{\"a\":{here},\"a\":{here.replace("1", "2")}}}"
    expect bo.post("{semi}/uploads", twice).status() == 400
    expect bo.get(semi).json_at("placements") == `{}`
  })
}

test "a change that's sent again gets its clash, even after a restart" with scenarios {
  with_server(() => {
    Gym { ann, bo, semi, .. } = set_up_gym()
    _ = upload(ann, semi, [("a", none, on_wall(1, 1, 90)), ("b", none, on_wall(2, 2))])
    first = upload(bo, semi, [("a", on_wall(1, 1), on_wall(2, 2))])
    expect first.json_at("clashes.0.wanted") == json.encode(on_wall(2, 2, 90))
    kill()
    start([])
    expect upload(bo, semi, [("a", on_wall(1, 1), on_wall(2, 2))]).body == first.body
  })
}

test "when two tablets place one hold at once, one wins and the other clashes" with scenarios {
  with_server(() => {
    Gym { ann, bo, semi, .. } = set_up_gym()
    replies = simulate(only: [], () => tasks.map_index(2, i => {
      upload(if i == 0 { ann } else { bo }, semi, [("a", none, on_wall(i, 0))])
    }))

    winner = ann.get(semi).int_at("placements.a.mount.column")
    expect replies[winner].json_at("merged") == `["a"]`
    expect replies[1 - winner].text_at("clashes.0.kind") == "hold"
  })
}

test "whatever fails, an acknowledged upload is kept, and a retry opens no second clash"
    with scenarios {
  with_server(() => {
    Gym { bo, semi, .. } = set_up_gym()
    pieces: List<Label> = ["a", "b"]
    replies =
      simulate(() => tasks.map(pieces, piece => upload(bo, semi, [(piece, none, on_wall(1, 1))])))

    saved = bo.get(semi)
    kept = pieces.count(piece => placements_in(saved).has(piece)) + saved.int_at("open_clashes")
    expect kept >= replies.count(reply => reply.end is :status(200))

    for piece in pieces {
      expect upload(bo, semi, [(piece, none, on_wall(1, 1))]).status() == 200
    }

    plan = bo.get(semi)
    expect pieces.count(piece => placements_in(plan).has(piece)) == 1
      and plan.int_at("open_clashes") == 1
  })
}

test "a hold that's added offline goes along with a block that someone else has moved"
    with scenarios {
  with_server(() => {
    Gym { ann, bo, semi, .. } = set_up_gym()
    _ = upload(ann, semi, [("box", none, on_wall(10, 10))])
    _ = upload(ann, semi, [("box", on_wall(10, 10), on_wall(20, 5, 90))])
    _ = upload(bo, semi, [("a", none, on_block("box", 0, 15))])
    expect ann.get(semi).json_at("positions.a") == `{"x":4000,"y":1200,"angle":105}`

    // It stays on the block in storage.
    a = on_block("box", 0, 15)
    _ = upload(ann, semi, [("box", on_wall(20, 5, 90), none), ("a", a, a)])
    expect ann.get(semi).json_at("positions") == `{}`
    _ = upload(ann, semi, [("box", none, on_wall(10, 10))])
    expect ann.get(semi).json_at("positions.a") == `{"x":2200,"y":2000,"angle":15}`
  })
}

test "a hold still goes on a block that someone else has moved on the wall" with scenarios {
  with_server(() => {
    Gym { bo, cy, semi, .. } = set_up_gym()
    _ = upload(bo, semi, [("box", none, on_wall(10, 10))])
    _ = upload(bo, semi, [("box", on_wall(10, 10), on_wall(30, 10))])
    expect upload(cy, semi, [("a", none, on_block("box", 0))]).json_at("merged") == `["a"]`
    expect cy.get(semi).json_at("positions.a") == `{"x":6200,"y":2000,"angle":0}`
  })
}

test "a turn merges with a move onto a block, and is then relative to the block" with scenarios {
  with_server(() => {
    plan = layout_of([("box", on_wall(10, 10, 90)), ("a", at_column(30))])
    Gym { bo, cy, semi, .. } = set_up_gym(plan)
    _ = upload(cy, semi, [("a", at_column(30), on_block("box", 0))])

    turn = upload(bo, semi, [("a", at_column(30), on_wall(30, 10, 45))])
    expect turn.json_at("merged") == `["a"]`
    merged = bo.get(semi)
    expect placements_in(merged).get("a") == on_block("box", 0, 45)
    expect merged.json_at("positions.a") == `{"x":2000,"y":2200,"angle":135}`
  })
}

test "a hold goes on a stored block only if the upload names the block as stored" with scenarios {
  with_server(() => {
    Gym { cy, semi, .. } = set_up_gym()
    both = upload(cy, semi, [("box", none, none), ("a", none, on_block("box", 0))])
    expect both.json_at("merged") == `["box","a"]`
    turned = upload(cy, semi, [("a", on_block("box", 0), on_block("box", 0, 45))])
    expect turned.json_at("merged") == `["a"]`
    moved = upload(cy, semi, [("a", on_block("box", 0, 45), on_block("box", 1, 45))])
    expect clashes_in(moved) == ["a: block"]
  })
}

test "a hold for a block that's named as stored goes on the wall if someone has put it up"
    with scenarios {
  with_server(() => {
    Gym { bo, cy, semi, .. } = set_up_gym()
    _ = upload(cy, semi, [("box", none, at_column(10)), ("a", none, on_block("box", 0))])
    set_and_test(cy, semi, "red", "a")

    receipt = upload(bo, semi, [("box", none, none), ("b", none, on_block("box", 1))])
    expect receipt.body == `{"merged":["box","b"],"clashes":[],"withdrawn":["red"]}`
    plan = bo.get(semi)
    expect placements_in(plan).get("box") == at_column(10)
    expect plan.json_at("positions.b") == `{"x":1800,"y":2000,"angle":0}`
  })
}

test "a hold doesn't vanish onto a block that someone has just stored" with scenarios {
  with_server(() => {
    Gym { ann, bo, cy, semi, .. } = set_up_gym()
    _ = upload(bo, semi, [("box", none, on_wall(10, 10)), ("a", none, on_wall(20, 10))])
    _ = upload(bo, semi, [("box", on_wall(10, 10), none)])
    for _ in 0..2 {
      receipt =
        upload(cy, semi, [("a", on_wall(20, 10), on_block("box", 0)), ("b", none, on_wall(20, 10))])
      expect receipt.json_at("merged") == `[]`
      expect clashes_in(receipt) == ["a: block", "b: hole"]
      expect clashes_in(ann.get("{semi}/clashes")) == ["a: block", "b: hole"]
      expect ann.get(semi).json_at("placements") == json.encode(layout_of([("a", on_wall(20, 10))]))
    }

    kill()
    start([])
    accepted = accept(ann, semi, clash_over(ann, semi, "a"), on_wall(20, 10))
    expect accepted.status() == 200
    plan = ann.get(semi)
    expect plan.json_at("placements.a") == json.encode(on_block("box", 0))
    expect plan.json_at("positions") == `{}`
  })
}

test "a hold doesn't land in another setter's route when its block is held back" with scenarios {
  with_server(() => {
    Gym { ann, bo, cy, semi, .. } = set_up_gym()
    _ = upload(bo, semi, [("box", none, on_wall(10, 10)), ("a", none, on_block("box", 0))])
    set_and_test(bo, semi, "red", "a")

    receipt = upload(cy, semi, [("box", none, on_wall(80, 10)), ("b", none, on_block("box", 1))])
    expect receipt.json_at("merged") == `[]` and receipt.json_at("withdrawn") == `[]`
    expect clashes_in(receipt) == ["b: block", "box: hold"]
    expect bo.get(semi).text_at("routes.red.status.is") == "tested"

    // Either way of settling the block's clash leaves the hold's open.
    (id, is_accepted) = (clash_over(ann, semi, "box"), each(false, true))
    if is_accepted {
      expect accept(ann, semi, id, on_wall(10, 10)).status() == 200
    } else {
      expect reject(ann, semi, id).status() == 204
    }

    expect clashes_in(ann.get("{semi}/clashes")) == ["b: block"]

    // The hold goes on the block wherever that is by then.
    expect accept(ann, semi, clash_over(ann, semi, "b")).status() == 200
    expect ann.get(semi).int_at("positions.b.x") == if is_accepted { 15_800 } else { 1_800 }
  })
}

test "storing a block doesn't take down a hold that the tablet never saw on it" with scenarios {
  with_server(() => {
    Gym { ann, bo, semi, .. } = set_up_unseen_hold()
    for _ in 0..2 {
      receipt = upload(bo, semi, [("box", at_column(10), none), ("d", none, at_column(11))])
      expect receipt.json_at("merged") == `[]`
      expect clashes_in(receipt) == ["box: block", "d: hole"]
      expect clashes_in(ann.get("{semi}/clashes")) == ["box: block", "d: hole"]
      expect bo.get(semi).json_at("positions.a") == `{"x":2200,"y":2000,"angle":0}`
    }
  })
}

test "naming a hold somewhere else doesn't store its block, and moving a block needs no names"
    with scenarios {
  with_server(() => {
    Gym { bo, cy, semi, .. } = set_up_unseen_hold()
    plan = placements_in(bo.get(semi))
    receipt = upload(bo, semi, [("box", at_column(10), none), ("a", at_column(30), at_column(32))])
    expect clashes_in(receipt) == ["a: hold", "box: block"] and placements_in(bo.get(semi)) == plan

    expect upload(cy, semi, [("box", at_column(10), at_column(50))]).json_at("merged") == `["box"]`
    expect bo.get(semi).json_at("positions.a") == `{"x":10200,"y":2000,"angle":0}`
  })
}

test "a block is stored once the upload names every hold on it" with scenarios {
  with_server(() => {
    Gym { bo, semi, .. } = set_up_gym(full_box())
    set_and_test(bo, semi, "red", "a")
    changes: List<(Label, Placement?, Placement?)> = [
      ("box", at_column(10), none),
      ("a", on_block("box", 0), on_block("box", 0)),
    ]
    first = upload(bo, semi, changes)
    expect first.json_at("merged") == `["a"]` and clashes_in(first) == ["box: block"]
    expect status_of(bo, semi, "red") == "tested"

    second = upload(bo, semi, changes + [("b", on_block("box", 1), at_column(30))])
    expect second.json_at("merged") == `["box","a","b"]`
    expect second.json_at("withdrawn") == `["red"]`
    plan = bo.get(semi)
    expect plan.json_at("placements.a") == json.encode(on_block("box", 0))
    expect plan.json_at("positions") == `{"b":{"x":6000,"y":2000,"angle":0}}`
  })
}

test "when storing a block races with putting a hold on it, the hold stays on the wall"
    with scenarios {
  with_server(() => {
    Gym { bo, cy, semi, .. } = set_up_gym(layout_of([("box", at_column(10)), ("a", at_column(30))]))
    replies = simulate(only: [], () => tasks.map_index(2, i => {
      if i == 0 { return upload(bo, semi, [("box", at_column(10), none)]) }
      upload(cy, semi, [("a", at_column(30), on_block("box", 0))])
    }))

    clashes = clashes_in(replies[0]) + clashes_in(replies[1])
    expect clashes
      == if bo.get(semi).int_at("positions.a.x") == 2_200 { ["box: block"] } else { ["a: block"] }
  })
}
