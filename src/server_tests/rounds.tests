// Adding and deleting rounds.
import json
import random
import server/scenarios
import ../kit { Label }
import ../layout { Placement }
import ../main { with_server }
import ../samples { layout_of, on_block, on_wall }
import ./gym { at_column, Gym, set_up_gym, set_up_job }
import ./replies { is_refused, steps_in }
import ./requests { add_round, upload }

test "the chief adds rounds, which may start as copies and then go their own ways" with scenarios {
  with_server(() => {
    Gym { ann, bo, cup, semi, .. } = set_up_gym()
    _ = upload(bo, semi, [("box", none, on_wall(10, 10)), ("a", none, on_block("box", 0))])
    expect add_round(bo, cup, "extra").status() == 403
    expect add_round(ann, cup, "semi").status() == 409
    expect add_round(ann, cup, "extra", copy_of: "heats").status() == 404
    expect add_round(ann, cup, "extra", copy_of: "semi").status() == 201

    _ = upload(bo, "{cup}/rounds/extra", [("a", on_block("box", 0), on_wall(1, 1))])
    expect bo.get("{cup}/rounds/extra").text_at("placements.a.mount.on") == "wall"
    expect bo.get(semi).text_at("placements.a.mount.on") == "block"

    expect bo.delete(semi).status() == 403 and ann.delete("{semi}?next=final").status() == 204
    expect bo.get(semi).status() == 404 and bo.get(cup).json_at("rounds") == `["final","extra"]`
    expect ann.delete(cup).status() == 204
  })
}

test "a round that the next changeover starts from is deleted only if the chief names that one"
    with scenarios {
  with_server(() => {
    Gym { ann, bo, cup, semi, final, .. } =
      set_up_gym(layout_of([("b", at_column(31))]), layout_of([("c", at_column(30))]))
    for query in ["", "?next=semi", "?next=", "?next=Final", "?next=no%20label", "?next=%ff"] {
      expect is_refused(ann.delete("{semi}{query}"), 409, "round_needed")
    }

    expect bo.delete("{semi}?next=final").status() == 403
    expect steps_in(ann.get("{final}/changeover")) == "remove b at 31, install c at 30"

    expect add_round(ann, cup, "extra", copy_of: "final").status() == 201
    expect ann.delete("{cup}/rounds/extra").status() == 204
    expect ann.delete("{semi}?next=final").status() == 204
  })
}

test "next is ignored for an empty or a last round, and older refusals come first" with scenarios {
  with_server(() => {
    query = each("", "?next=heats", "?next=no%20label", "?next=%ff", "?next=a&next=b")
    Gym { ann, bo, cup, semi, final, job, .. } =
      set_up_job(Map(), layout_of([("c", at_column(30))]))
    expect add_round(ann, cup, "extra", copy_of: "final").status() == 201
    expect bo.delete("{final}{query}").status() == 403
    expect ann.delete("{cup}/rounds/heats{query}").status() == 404
    expect is_refused(ann.delete("{final}{query}"), 409, "job_open")
    expect ann.delete(job).status() == 204
    expect is_refused(ann.delete("{final}{query}"), 409, "round_needed")

    expect ann.delete("{semi}{query}").status() == 204
    expect ann.delete("{cup}/rounds/extra{query}").status() == 204
  })
}

// Each round has a piece that no other has, or nothing. So a changeover that removes that piece
// depends on the round, wherever the two are in the order.
test "no changeover loses its removals to a deletion, unless the chief names its round" (seed: u64)
    with scenarios {
  set_time_limit(5m)
  with_server(() => {
    Gym { ann, cup, semi, final, .. } = set_up_gym()
    for round in [semi, final] { expect ann.delete(round).status() == 204 }
    var rng = random.new(seed), names: List<Label> = ["a", "b", "c"]
    rng.shuffle(edit names)
    for name in names {
      expect add_round(ann, cup, name).status() == 201
      placements: List<Placement?> = [none, on_wall(1, 1), on_block("box", 0)]
      placement = placements[rng.below(placements.size)]
      receipt = upload(ann, "{cup}/rounds/{name}", [("box", none, none), (name, none, placement)])
      expect receipt.json_at("clashes") == `[]`
    }

    while rng.choice(names) is some(chosen) {
      deleted: Label = copy chosen
      next: Label? = names.get(rng.below(names.size + 1))
      is_spoiling = names.any(name => {
        steps = steps_in(ann.get("{cup}/rounds/{name}/changeover"))
        steps.contains("remove {deleted}") and next != name
      })

      query = if next is some(name) { "?next={name}" } else { "" }
      reply = ann.delete("{cup}/rounds/{deleted}{query}")
      if is_spoiling {
        expect is_refused(reply, 409, "round_needed")
      } else {
        expect reply.status() == 204
        names.retain(name => name != deleted)
      }

      expect ann.get(cup).json_at("rounds") == json.encode(names)
    }
  })
}
