// The list of steps from one round's wall to the next.
import server/scenarios
import ../main { with_server }
import ../samples { on_block, on_wall }
import ./gym { Gym, set_up_gym }
import ./requests { add_round, upload }

test "the chief gets the steps from one round's wall to the next" with scenarios {
  with_server(() => {
    Gym { ann, bo, cup, semi, final, .. } = set_up_gym()
    _ = upload(bo, semi, [
      ("box", none, on_wall(10, 10)),
      ("a", none, on_block("box", 0)),
      ("b", none, on_wall(1, 1)),
    ])
    _ = ann.delete(final)
    _ = add_round(ann, cup, "final", copy_of: "semi")
    expect ann.get("{final}/changeover").json_at("steps") == `[]`

    _ = upload(bo, final, [("box", on_wall(10, 10), on_wall(20, 10))])
    list = ann.get("{final}/changeover")
    expect list.text_at("from") == "semi" and list.int_at("steps.size") == 2
    expect list.text_at("steps.0.action") == "remove"
      and list.int_at("steps.0.placement.mount.column") == 10
    expect list.text_at("steps.1.action") == "install"
      and list.int_at("steps.1.placement.mount.column") == 20
    expect list.text_at("steps.1.piece") == "box" and list.json_at("steps.1.carries") == `["a"]`

    // The first round starts from a bare wall.
    expect ann.get("{semi}/changeover").int_at("steps.size") == 3
    expect ann.get("{semi}/changeover?from=final").int_at("steps.1.placement.mount.column") == 10
    expect ann.get("{semi}/changeover?from=heats").status() == 404
    expect bo.get("{final}/changeover").status() == 403
  })
}

test "a changeover starts from the round before, even after one is deleted" with scenarios {
  with_server(() => {
    Gym { ann, bo, cup, semi, final, .. } = set_up_gym()
    expect add_round(ann, cup, "extra").status() == 201
    _ = upload(bo, semi, [("a", none, on_wall(1, 1))])
    _ = upload(bo, final, [("b", none, on_wall(1, 1))])
    _ = upload(bo, final, [("b", none, on_wall(2, 2))])
    list = ann.get("{cup}/rounds/extra/changeover")
    expect list.text_at("from") == "final" and list.text_at("steps.0.piece") == "b"
    expect list.int_at("open_clashes") == 1

    expect ann.delete("{final}?next=extra").status() == 204
    later = ann.get("{cup}/rounds/extra/changeover")
    expect later.text_at("from") == "semi" and later.text_at("steps.0.piece") == "a"
    expect later.int_at("open_clashes") == 0
  })
}
