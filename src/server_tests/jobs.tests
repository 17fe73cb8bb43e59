// Jobs: starting and ending one, its view, the routes that it builds, and its marks.
import json
import tasks
import server/scenarios { kill, start }
import ../kit { Label }
import ../layout { Index, Layout }
import ../main { with_server }
import ../samples { install, layout_of, on_block, remove }
import ./gym { at_column, Gym, set_up_gym, set_up_job }
import ./replies { each_step, is_refused, placements_in, steps_in }
import ./requests { mark, report_test, sign_up, start_job, upload }

fn semi_holds() -> Layout {
  layout_of([
    ("a", at_column(10)),
    ("b", at_column(50)),
    ("c", at_column(52)),
    ("d", at_column(90)),
  ])
}

// Between the rounds, c and a move, b comes off and d stays. The route green is tested.
fn set_up_holds() -> Gym {
  plan = layout_of([("c", at_column(12)), ("a", at_column(52)), ("d", at_column(90))])
  gym = set_up_job(semi_holds(), plan, [("red", "c"), ("blue", "a"), ("green", "d")])
  expect report_test(gym.bo, gym.final, "green", ["d"], plan).status() == 200
  gym
}

// The box moves with a on it, and c takes b's hole there.
fn set_up_box() -> Gym {
  a = ("a", on_block("box", 0))
  set_up_job(
    layout_of([("box", at_column(10)), a, ("b", on_block("box", 1))]),
    layout_of([("box", at_column(30)), a, ("c", on_block("box", 1))]),
  )
}

// The box starts beyond the reach of green, and leaves with `rider` on it.
fn set_up_rider(rider: Label) -> Gym {
  on_box = (rider, on_block("box", 0))
  d = ("d", at_column(90))
  set_up_job(
    layout_of([("box", at_column(81)), on_box, d]),
    layout_of([("box", at_column(30)), on_box, d]),
    [("green", "d")],
  )
}

test "the chief starts and ends a competition's one job, which outlasts its source and a restart"
    with scenarios {
  with_server(() => {
    Gym { ann, bo, cup, semi, final, job, .. } = set_up_holds()
    expect bo.get(cup).text_at("job") == "final"
    expect start_job(bo, job).status() == 403 and bo.delete(job).status() == 403
    dee = sign_up("dee")
    expect dee.get(job).status() == 404 and mark(dee, job, []).status() == 404
    expect is_refused(start_job(ann, "{semi}/job"), 409, "job_open")
    expect is_refused(start_job(ann, job), 409, "job_open")
    expect is_refused(ann.delete(final), 409, "job_open")
    expect ann.get("{semi}/job").status() == 404 and ann.delete("{semi}/job").status() == 404
    expect mark(ann, "{semi}/job", []).status() == 404

    expect mark(bo, job, [remove("c", at_column(52))]).status() == 200
    expect ann.delete("{semi}?next=final").status() == 204
    kill()
    start([])
    expect steps_in(bo.get(job))
      == "remove b at 50, remove a at 10, install c at 12, install a at 52"

    expect ann.delete(job).status() == 204
    expect bo.get(job).status() == 404 and ann.delete(job).status() == 404
    expect mark(bo, job, [remove("b", at_column(50))]).status() == 404
    expect not bo.get(cup).contains(`"job"`)
    expect ann.delete(final).status() == 204
  })
}

test "a job starts from a bare wall, or from the round that's named" with scenarios {
  with_server(() => {
    Gym { ann, cup, semi, job, .. } = set_up_holds()
    expect ann.delete(job).status() == 204
    expect start_job(ann, "{cup}/rounds/heats/job").status() == 404
    expect start_job(ann, "{semi}/job", from: "heats").status() == 404
    expect ann.post("{semi}/job", `{"form":"final"}`).status() == 400

    for body in ["", `{}`, `{"from":null}`] {
      bare = ann.post("{semi}/job", body)
      expect bare.json_at("placements") == `{}`
      expect steps_in(bare) == "install a at 10, install b at 50, install c at 52, install d at 90"
      expect each_step(bare, "ready") == "true true true true"
      expect ann.delete("{semi}/job").status() == 204
    }

    for (query, body) in [("", `{"from":"final"}`), ("?from=final", "")] {
      back = ann.post("{semi}/job{query}", body)
      expect steps_in(back)
        == "remove a at 52, remove c at 12, install a at 10, install b at 50, install c at 52"
      expect each_step(back, "ready") == "true true false true false"
      expect ann.delete("{semi}/job").status() == 204
    }
  })
}

test "a job takes the body's from before the query's, and refusals come in their order"
    with scenarios {
  with_server(() => {
    plan = layout_of([("a", at_column(12))])
    Gym { ann, bo, semi, job, .. } = set_up_gym(layout_of([("a", at_column(10))]), plan)
    expect bo.delete(job).status() == 403

    started = start_job(ann, "{job}?from=semi", from: "final")
    expect started.status() == 201
    expect placements_in(started) == plan and started.json_at("steps") == `[]`
    expect start_job(ann, job, from: "heats").status() == 404
    expect is_refused(ann.delete(semi), 409, "round_needed")
  })
}

test "a competition's job is deleted with it" with scenarios {
  with_server(() => {
    Gym { ann, cup, job, .. } = set_up_holds()
    expect ann.delete(cup).status() == 204 and ann.get(job).status() == 404
  })
}

test "when a job's start races with its round's deletion, just one of them happens" with scenarios {
  with_server(() => {
    Gym { ann, final, job, .. } = set_up_holds()
    expect ann.delete(job).status() == 204
    statuses = simulate(only: [], () => tasks.map_index(2, i => {
      if i == 0 { start_job(ann, job).status() } else { ann.delete(final).status() }
    }))

    expect statuses == if ann.get(job).status() == 200 { [201, 409] } else { [404, 204] }
  })
}

test "a job's steps lead from its own record to the plan as it is now" with scenarios {
  with_server(() => {
    Gym { bo, cy, semi, final, job, .. } = set_up_holds()
    first = bo.get(job)
    expect steps_in(first)
      == "remove c at 52, remove b at 50, remove a at 10, install c at 12, install a at 52"
    expect each_step(first, "ready") == "true true true false false"
    expect each_step(first, "goes_back") == "true false true - -"
    expect first.json_at("built") == `["green"]`

    // Each round gets an edit, and then a clash with it.
    for round in [semi, final] {
      _ = upload(bo, round, [("d", at_column(90), none)])
      _ = upload(cy, round, [("d", at_column(90), at_column(80))])
    }

    view = bo.get(job)
    expect placements_in(view) == semi_holds() and view.int_at("open_clashes") == 1
    expect steps_in(view).starts_with("remove d at 90, remove c at 52")
  })
}

test "each step of a block's move makes just the next one ready" with scenarios {
  with_server(() => {
    Gym { bo, job, .. } = set_up_box()
    view = bo.get(job)
    expect steps_in(view)
      == "remove b on box, remove box at 10, install box at 30, install c on box"
    expect each_step(view, "carries") == `[] ["a"] ["a"] []`
    expect each_step(view, "ready") == "true false false false"
    for (step, ready) in [
      (remove("b", on_block("box", 1)), "true false false"),
      (remove("box", at_column(10)), "true false"),
      (install("box", at_column(30)), "true"),
      (install("c", on_block("box", 1)), ""),
    ] {
      expect each_step(mark(bo, job, [step]), "ready") == ready
    }
  })
}

test "a block that's taken down early keeps its holds, and waits to go back up" with scenarios {
  with_server(() => {
    Gym { bo, job, .. } = set_up_box()
    early = mark(bo, job, [remove("box", at_column(10))])
    expect placements_in(early) == layout_of([("a", on_block("box", 0)), ("b", on_block("box", 1))])
    expect steps_in(early) == "remove b on box, install box at 30, install c on box"
    expect each_step(early, "ready") == "true false false"
    expect each_step(mark(bo, job, [remove("b", on_block("box", 1))]), "ready") == "true false"
  })
}

test "a route needs the steps within its reach, and those that they wait for" with scenarios {
  with_server(() => {
    Gym { bo, job, .. } = set_up_holds()
    red = bo.get("{job}?route=red")
    expect steps_in(red) == "remove c at 52, remove a at 10, install c at 12"
    expect each_step(red, "ready") == "true true false"
    expect each_step(red, "goes_back") == "true true -"
    expect placements_in(red) == semi_holds() and red.json_at("built") == `["green"]`
    expect steps_in(bo.get("{job}?route=blue"))
      == "remove c at 52, remove b at 50, remove a at 10, install a at 52"
    expect bo.get("{job}?route=green").json_at("steps") == `[]`
    for unknown in ["pink", "Red", "r%20d"] {
      expect bo.get("{job}?route={unknown}").status() == 404
    }
  })
}

test "a hold within reach keeps a route unbuilt, even if its block is beyond reach" with scenarios {
  with_server(() => {
    Gym { bo, job, .. } = set_up_rider("big")
    expect bo.get(job).json_at("built") == `[]`
    expect steps_in(bo.get("{job}?route=green")) == "remove box at 81"
    expect mark(bo, job, [remove("box", at_column(81))]).json_at("built") == `["green"]`
  })
}

test "a route is built from the start if a block and its hold are both beyond reach"
    with scenarios {
  with_server(() => {
    Gym { bo, job, .. } = set_up_rider("a")
    expect bo.get(job).json_at("built") == `["green"]`
    expect bo.get("{job}?route=green").json_at("steps") == `[]`
  })
}

test "a route with a piece that the plan leaves off the wall is never built" with scenarios {
  with_server(() => {
    plan = layout_of([("a", on_block("box", 0))])
    Gym { bo, job, .. } = set_up_job(plan, plan, [("red", "a"), ("blue", "b")])
    view = bo.get(job)
    expect view.json_at("steps") == `[]` and view.json_at("built") == `[]`
  })
}

test "two setters may mark the same steps, and the last mark leaves the plan's wall"
    with scenarios {
  with_server(() => {
    Gym { bo, cy, final, job, .. } = set_up_holds()
    red = [remove("c", at_column(52)), remove("a", at_column(10)), install("c", at_column(12))]
    first = mark(bo, job, red)
    expect first.json_at("skipped") == `[]` and steps_in(first) == "remove b at 50, install a at 52"
    expect each_step(first, "ready") == "true true" and first.json_at("built") == `["green","red"]`
    expect mark(cy, job, red).body == first.body.replace(`"skipped":[]`, `"skipped":[0,1,2]`)

    // Blue's own piece is in place, but b is still beside it.
    next = mark(cy, job, [install("a", at_column(52))])
    expect steps_in(next) == "remove b at 50" and next.json_at("built") == `["green","red"]`

    last = mark(cy, job, [remove("b", at_column(50))])
    expect last.json_at("steps") == `[]` and placements_in(last) == placements_in(bo.get(final))
    expect last.json_at("built") == `["blue","green","red"]`
  })
}

test "a refusal names its step and records nothing, and a slip can be undone" with scenarios {
  with_server(() => {
    Gym { bo, final, job, .. } = set_up_holds()
    (view, plan) = (bo.get(job).body, bo.get(final).body)
    c_on = install("c", at_column(12))
    for (steps, status, code) in [
      ([remove("b", at_column(50)), c_on], 409, "piece_changed"),
      ([remove("a", at_column(10)), install("a", at_column(52))], 409, "in_the_way"),
      ([c_on, install("a", at_column(100))], 400, "no_such_hole"),
      ([c_on, remove("a", at_column(100))], 400, "no_such_hole"),
      ([c_on, remove("z", at_column(10))], 400, "unknown_piece"),
      ([c_on, install("a", on_block("b", 0))], 400, "unknown_block"),
      ([c_on, install("box", on_block("box", 0))], 400, "block_on_block"),
    ] {
      refused = mark(bo, job, steps)
      expect is_refused(refused, status, code) and refused.text_at("field") == "steps[1]"
      expect bo.get(job).body == view
    }

    slip = mark(bo, job, [remove("d", at_column(90))])
    expect slip.int_at("steps.size") == 6 and slip.json_at("built") == `[]`
    expect bo.get(final).body == plan and plan.contains(`"is":"tested"`)
    expect mark(bo, job, [install("d", at_column(90))]).status() == 200
    expect bo.get(job).body == view
  })
}

test "a job lists a changeover's step with ready, and a mark can't have those extra fields"
    with scenarios {
  with_server(() => {
    Gym { ann, bo, semi, final, job, .. } = set_up_job(Map(), layout_of([("a", at_column(12))]))
    fields = `"action":"install","piece":"a",`
      + `"placement":{"mount":{"on":"wall","column":12,"row":10},"angle":0},"carries":[]`
    steps = bo.get(job).json_at("steps")
    expect steps == "[\{{fields},\"ready\":true}]"
    expect ann.get("{final}/changeover").json_at("steps") == "[\{{fields}}]"

    expect bo.post("{job}/marks", "\{\"steps\":{steps}}").status() == 400
    expect placements_in(bo.get(job)).is_empty()
    unknown = [remove("z", at_column(10))]
    expect is_refused(mark(bo, job, unknown), 400, "unknown_piece")
    expect mark(bo, "{semi}/job", unknown).status() == 404
  })
}

test "work from an old list is recorded, and doesn't change the plan" with scenarios {
  with_server(() => {
    Gym { bo, cy, final, job, .. } = set_up_holds()
    _ = upload(bo, final, [("c", at_column(12), at_column(14))])
    view = mark(cy, job, [remove("c", at_column(52)), install("c", at_column(12))])
    expect steps_in(view)
      == "remove b at 50, remove c at 12, remove a at 10, install c at 14, install a at 52"
    expect bo.get(final).json_at("placements.c") == json.encode(at_column(14))
  })
}

test "a request marks at most 4,000 steps" with scenarios {
  with_server(() => {
    Gym { bo, job, .. } = set_up_holds()
    (count, status) = each((0, 200), (4_000, 200), (4_001, 400))
    expect mark(bo, job, List.filled(count, remove("b", at_column(50)))).status() == status
  })
}

test "when two setters mark one hole at once, just one gets it" with scenarios {
  with_server(() => {
    Gym { bo, cy, job, .. } = set_up_job()
    pieces: List<Label> = ["a", "b"]
    replies = simulate(only: [], () => tasks.map_index(2, i => {
      mark(if i == 0 { bo } else { cy }, job, [install(pieces[i], at_column(10))])
    }))

    winner = if replies[0].status() == 200 { 0 } else { 1 }
    expect is_refused(replies[1 - winner], 409, "in_the_way")
    expect placements_in(bo.get(job)) == layout_of([(pieces[winner], at_column(10))])
  })
}

test "whatever fails, each request's marks are kept whole or not at all" with scenarios {
  with_server(() => {
    Gym { bo, job, .. } = set_up_job(semi_holds(), Map())
    moves: List<(Label, Index)> = [("a", 10), ("b", 50)]
    replies = simulate(() => tasks.map(moves, ((piece, column)) => {
      mark(bo, job, [remove(piece, at_column(column)), install(piece, at_column(column + 1))])
    }))

    record = placements_in(bo.get(job))
    for at, (piece, column) in moves {
      expect record.get(piece) == at_column(column + 1)
        or (record.get(piece) == at_column(column) and replies[at].end is not :status(200))
    }
  })
}
