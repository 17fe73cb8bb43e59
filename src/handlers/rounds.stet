// The handlers that add, show and delete rounds.
import error
import json { Json }
import server/http { Created, Request, Response, SignedIn }
import server/private_rows { Private }
import server/verbs { Verbs }
import ../access
import ../kit { Kit, Label }
import ../layout { Layout }
import ../round { Round }
import ../scene { survey }
import ../state { database, max_rounds }
import ./routes { RouteView, view_of }

pub fn add_handlers(edit router: http.Router<Text>) {
  router.write("POST /competitions/:id/rounds", create)
  router.read("GET /competitions/:id/rounds/:name", show)
  router.write("DELETE /competitions/:id/rounds/:name", delete)
}

data Position { x: Int, y: Int, angle: Int }

// `positions` has just the pieces that are on the wall, and says where they end up.
data Plan is Json {
  name: Text,
  placements: Layout,
  positions: Map<Label, Position>,
  routes: Map<Label, RouteView>,
  open_clashes: Int,
}

fn plan_of(kit: Kit, name: Str, round: Round) -> Plan {
  positions = survey(kit, round.layout).map((piece, spot) => {
    (piece, Position { x: spot.point.x, y: spot.point.y, angle: spot.angle })
  })

  Plan {
    name,
    placements: round.layout,
    positions: Map.of_pairs(positions),
    routes: Map.of_pairs(round.routes.map((label, route) => (label, view_of(route)))),
    open_clashes: round.clashes.size,
  }
}

data NewRound is Json { name: Label, copy_of: Label? }

fn create(caller: SignedIn<Text>, request: Request, id: Str, new: NewRound) -> Response {
  database.write(request, caller, (state, tx) => {
    viewer = access.writer_for(state, tx, id)
    viewer.require_chief()
    var competition = viewer.competition(state)
    if competition.rounds.has(new.name) {
      fail error.conflict("another round has that name", code: "name_taken")
    }

    if competition.rounds.size >= max_rounds {
      fail error.conflict("the competition has too many rounds", code: "over_quota")
    }

    round = if new.copy_of is some(source) {
      viewer.round(state, source).successor()
    } else {
      Round()
    }

    competition.rounds.push(new.name)
    state.competitions.put(id, Private(id, competition))
    state.rounds.insert((id, new.name), Private(id, round))
    Created(plan_of(competition.kit, new.name, round)).respond()
  })
}

fn show(caller: SignedIn<Text>, request: Request, id: Str, name: Str) -> Plan {
  database.read(request, state => {
    viewer = access.viewer_for(state, caller, id)
    plan_of(viewer.competition(state).kit, name, viewer.round(state, name))
  })
}

data Following is http.Query { next: Label }

// A round may still be on the wall, so the chief has to name the one whose changeover would lose
// its removals. A `next` that can't be read names no round, and only matters if one is needed.
fn delete(
  caller: SignedIn<Text>,
  request: Request,
  id: Str,
  name: Str,
  query: http.Later<Following>,
) -> Response {
  named: Label? = query.read().next catch _ { none }
  database.write(request, caller, (state, tx) => {
    viewer = access.writer_for(state, tx, id)
    viewer.require_chief()
    if viewer.job(state) is some(job) and job.round == name {
      fail error.conflict("the round's job has to be ended first", code: "job_open")
    }

    var competition = viewer.competition(state)
    position = error.found(competition.rounds.find_where(round => round == name))
    if competition.rounds.get(position + 1) is some(next)
        and named != next
        and not viewer.round(state, name).layout.is_empty() {
      fail error.conflict(
        "the next round's changeover starts from this one, so name that round in next",
        code: "round_needed",
      )
    }

    _ = competition.rounds.remove(position)
    state.competitions.put(id, Private(id, competition))
    state.rounds.remove((id, name))
    http.empty(204)
  })
}
