// The handlers for rounds, the uploads that edit them, and the changeovers between them.
import error
import json { Json }
import server/http { Created, Request, Response, SignedIn }
import server/private_rows { Private }
import server/verbs { Verbs }
import ../access { Viewer }
import ../changeover { Action, carried_by, changeover, rides_on, Step }
import ../kit { Kit, Label }
import ../layout { Layout, Placement }
import ./limits
import ../merge { Upload }
import ../round { Round }
import ./routes { RouteView, view_of }
import ../scene { survey }
import ../state { database, max_rounds, State }

pub fn add_handlers(edit router: http.Router<Text>) {
  router.write("POST /competitions/:id/rounds", create)
  router.read("GET /competitions/:id/rounds/:name", show)
  router.write("DELETE /competitions/:id/rounds/:name", delete)
  router.read("GET /competitions/:id/rounds/:name/changeover", show_changeover)
  router.with(limits.whole_wall, group => {
    group.write("POST /competitions/:id/rounds/:name/uploads", upload)
  })
}

data Position { x: Int, y: Int, angle: Int }

// `positions` has just the pieces that are on the wall, and says where they end up.
data Plan is Json {
  name: Text,
  placements: Layout,
  positions: Map<Label, Position>,
  routes: Map<Label, RouteView>,
  open_clashes: Int,
}

fn plan_of(kit: Kit, name: Str, round: Round) -> Plan {
  positions = survey(kit, round.layout).map((piece, spot) => {
    (piece, Position { x: spot.point.x, y: spot.point.y, angle: spot.angle })
  })

  Plan {
    name,
    placements: round.layout,
    positions: Map.of_pairs(positions),
    routes: Map.of_pairs(round.routes.map((label, route) => (label, view_of(route)))),
    open_clashes: round.clashes.size,
  }
}

data NewRound is Json { name: Label, copy_of: Label? }

fn create(caller: SignedIn<Text>, request: Request, id: Str, new: NewRound) -> Response {
  database.write(request, caller, (state, tx) => {
    viewer = access.writer_for(state, tx, id)
    viewer.require_chief()
    var competition = viewer.competition(state)
    if competition.rounds.has(new.name) {
      fail error.conflict("another round has that name", code: "name_taken")
    }

    if competition.rounds.size >= max_rounds {
      fail error.conflict("the competition has too many rounds", code: "over_quota")
    }

    round = if new.copy_of is some(source) {
      viewer.round(state, source).successor()
    } else {
      Round()
    }

    competition.rounds.push(new.name)
    state.competitions.put(id, Private(id, competition))
    state.rounds.insert((id, new.name), Private(id, round))
    Created(plan_of(competition.kit, new.name, round)).respond()
  })
}

fn show(caller: SignedIn<Text>, request: Request, id: Str, name: Str) -> Plan {
  database.read(request, state => {
    viewer = access.viewer_for(state, caller, id)
    plan_of(viewer.competition(state).kit, name, viewer.round(state, name))
  })
}

data Following is http.Query { next: Label }

// A round may still be on the wall, so the chief has to name the one whose changeover would lose
// its removals. A `next` that can't be read names no round, and only matters if one is needed.
fn delete(
  caller: SignedIn<Text>,
  request: Request,
  id: Str,
  name: Str,
  query: http.Later<Following>,
) -> Response {
  named: Label? = query.read().next catch _ { none }
  database.write(request, caller, (state, tx) => {
    viewer = access.writer_for(state, tx, id)
    viewer.require_chief()
    if viewer.job(state) is some(job) and job.round == name {
      fail error.conflict("the round's job has to be ended first", code: "job_open")
    }

    var competition = viewer.competition(state)
    position = error.found(competition.rounds.find_where(round => round == name))
    if competition.rounds.get(position + 1) is some(next)
        and named != next
        and not viewer.round(state, name).layout.is_empty() {
      fail error.conflict(
        "the next round's changeover starts from this one, so name that round in next",
        code: "round_needed",
      )
    }

    _ = competition.rounds.remove(position)
    state.competitions.put(id, Private(id, competition))
    state.rounds.remove((id, name))
    http.empty(204)
  })
}

data Changes is Json { changes: Upload }

fn upload(caller: SignedIn<Text>, request: Request, id: Str, name: Str, sent: Changes) -> Response {
  database.write(request, caller, (state, tx) => {
    viewer = access.writer_for(state, tx, id)
    upload_id = tx.new_id()
    receipt = viewer.edit_round(edit state, name, (round, kit) => {
      round.upload(kit, sent.changes, upload_id, access.stamp(tx))
    })

    http.json_of(200, receipt)
  })
}

pub data Start is http.Query { from: Label? }
data StepView { action: Action, piece: Label, placement: Placement, carries: List<Label> }

// `open_clashes` counts those of both rounds. Settling one may change the steps.
data Changeover is Json { from: Label?, to: Text, steps: List<StepView>, open_clashes: Int }

fn show_changeover(
  caller: SignedIn<Text>,
  request: Request,
  id: Str,
  name: Str,
  start: Start,
) -> Changeover {
  database.read(request, state => {
    changeover_to(state, access.viewer_for(state, caller, id), name, start.from)
  })
}

// Returns the round that a changeover to `name` starts from, and its name. Unless the chief names
// another, that's the round before, or else a bare wall.
pub fn starting_point(state: State, viewer: Viewer, name: Str, start: Label?) -> (Label?, Round) {
  claim if succeeds and state.is_valid() { result.1.is_sound(viewer.competition(state).kit) }

  order = viewer.competition(state).rounds
  position = error.found(order.find_where(round => round == name))
  from_name: Label? = start else order.get(position - 1)
  (from_name, if from_name is some(earlier) { viewer.round(state, earlier) } else { Round() })
}

fn changeover_to(state: State, viewer: Viewer, name: Str, start: Label?) -> Changeover {
  claim if succeeds { viewer.role is :chief and result.to == name }
  claim if succeeds {
    order = viewer.competition(state).rounds
    if start is not none {
      result.from == start
    } else if result.from is some(earlier) {
      any i in 1..order.size { order[i - 1] == earlier and order[i] == name }
    } else {
      order.first() is some(first) and first == name
    }
  }

  claim if succeeds {
    from: Layout = if result.from is some(earlier) {
      viewer.round(state, earlier).layout
    } else {
      Map()
    }

    lists_changeover(result.steps, from, viewer.round(state, name).layout)
  }

  viewer.require_chief()
  (from_name, from) = starting_point(state, viewer, name, start)
  to = viewer.round(state, name)
  Changeover {
    from: from_name,
    to: name,
    steps: steps_between(from.layout, to.layout),
    open_clashes: from.clashes.size + to.clashes.size,
  }
}

spec fn lists_changeover(views: [StepView], from: Layout, to: Layout) -> Bool {
  steps = changeover(from, to)
  views.size == steps.size and every i, view in views {
    Step { action: view.action, piece: view.piece, placement: view.placement } == steps[i]
      and every hold: Label {
        view.carries.has(hold) == rides_on(view.piece, hold, from, to)
      }
  }
}

fn steps_between(from: Layout, to: Layout) -> List<StepView> {
  claim lists_changeover(result, from, to)

  changeover(from, to).map(step => StepView {
    action: step.action,
    piece: step.piece,
    placement: step.placement,
    carries: carried_by(step.piece, from, to),
  })
}
