// Competitions, their teams and their stock.
import server/scenarios { anonymous, kill, start, wait }
import ../main { with_server }
import ./gym { Gym, set_up_gym, stock }
import ./requests { add_pieces, add_round, create_competition, found, hire, sign_up, stock_of }

test "a competition is created once for each idempotency key, even across a crash" with scenarios {
  with_server(() => {
    ann = sign_up("ann").with_header("idempotency-key", "k")
    id = create_competition(ann, "Cup").text_at("id")
    kill()
    start([])
    expect create_competition(ann, "Cup").text_at("id") == id
    expect create_competition(anonymous(), "Cup").status() == 401
  })
}

test "a chief has at most 100 competitions, which are listed in pages" with scenarios {
  with_server(() => {
    ann = sign_up("ann")
    for i in 0..100 { _ = found(ann, "Cup {i}") }
    expect create_competition(ann, "Cup").text_at("error") == "over_quota"
    next = ann.get("/competitions").text_at("next")
    expect ann.get("/competitions?from={next}").text_at("competitions.49.name") == "Cup 99"
  })
}

test "only the chief deletes a competition" with scenarios {
  with_server(() => {
    ann = sign_up("ann")
    cup = found(ann, "Cup")
    bo = hire(ann, cup, "bo")
    expect bo.delete(cup).status() == 403
    expect ann.delete(cup).status() == 204
    expect ann.get(cup).status() == 404 and bo.get("/competitions").int_at("competitions.size") == 0
  })
}

test "the chief chooses the team, and a setter may leave it" with scenarios {
  with_server(() => {
    (ann, cy) = (sign_up("ann"), sign_up("cy"))
    cup = found(ann, "Cup")
    bo = hire(ann, cup, "bo")
    expect bo.get("/competitions").text_at("competitions.0.role") == "setter"
    expect bo.get(cup).int_at("team.size") == 2
    expect cy.get(cup).status() == 404
    expect bo.put("{cup}/setters/cy", "").status() == 403
    expect bo.delete("{cup}/setters/ann").status() == 403
    expect ann.put("{cup}/setters/nobody", "").status() == 404

    // The chief can't give up the role, even by naming themselves as a setter.
    expect ann.delete("{cup}/setters/ann").status() == 409
    expect ann.put("{cup}/setters/ann", "").status() == 204
    expect ann.get("/competitions").text_at("competitions.0.role") == "chief"

    expect bo.delete("{cup}/setters/bo").status() == 204
    expect bo.get(cup).status() == 404
  })
}

test "a team has at most 100 people" with scenarios {
  set_time_limit(120s)
  with_server(() => {
    ann = sign_up("ann")
    cup = found(ann, "Cup")
    for i in 2..=101 {
      wait(10m)  // Sign-ups have a rate limit.
      _ = sign_up("setter{i}")
      expect ann.put("{cup}/setters/setter{i}", "").status() == if i <= 100 { 204 } else { 409 }
    }
  })
}

test "setters share one stock of pieces" with scenarios {
  with_server(() => {
    ann = sign_up("ann")
    cup = found(ann, "Cup")
    expect add_pieces(hire(ann, cup, "bo"), cup, stock).status() == 204
    expect ann.get("{cup}/pieces").int_at("pieces.box.holes.0.x") == 250

    taken = add_pieces(ann, cup, `{"box":{"kind":"hold"}}`)
    expect taken.status() == 409 and taken.text_at("field") == "pieces.box"
    expect add_pieces(ann, cup, `{"a b":{"kind":"hold"}}`).status() == 400
  })
}

test "a competition has at most 30 rounds and 2,000 pieces" with scenarios {
  with_server(() => {
    Gym { ann, cup, .. } = set_up_gym()
    for i in 3..=31 {
      reply = add_round(ann, cup, "r{i}")
      expect reply.status() == if i <= 30 { 201 } else { 409 }
    }

    more = List
      .filled_by(2_001 - stock_of(ann, cup).size, i => "\"h{i}\":\{\"kind\":\"hold\"}")
      .join(",")
    expect add_pieces(ann, cup, "\{{more}}").text_at("error") == "over_quota"
  })
}
