// The handlers by which a crew works through a changeover together.
import error
import format
import json { Json }
import server/http { Created, Request, Response, SignedIn }
import server/private_rows { Private }
import server/verbs { Verbs }
import ../access { Viewer }
import ../changeover { changeover, rides_on, Step }
import ../job { Job, Marks }
import ../kit { Kit, Label }
import ../layout { all_fit, Layout }
import ../round { Round }
import ../route { Pieces }
import ../state { database, State }
import ../work { are_needed, built_routes, is_built, is_ready, needed_by, Task, tasks_left }
import ./limits
import ./steps { Start, starting_point, StepView }

pub fn add_handlers(edit router: http.Router<Text>) {
  router.with(limits.job_view, group => {
    group.write("POST /competitions/:id/rounds/:name/job", start)
    group.read("GET /competitions/:id/rounds/:name/job", show)
  })

  router.write("DELETE /competitions/:id/rounds/:name/job", end)
  router.with(limits.whole_wall, group => {
    group.write("POST /competitions/:id/rounds/:name/job/marks", mark)
  })
}

data View is Json {
  placements: Layout,
  open_clashes: Int,
  steps: List<StepView>,
  built: List<Label>,
}

// Given a route's pieces, this lists just the steps that it needs.
fn view_of(kit: Kit, record: Layout, round: Round, route: Pieces? = none) -> View {
  claim identical(result.placements, record) and result.open_clashes == round.clashes.size
  claim if route is none {
    result.steps.map(view => view.step()) == changeover(record, round.layout)
  }

  claim every view in result.steps {
    view.ready == is_ready(kit, view.step(), record, round.layout)
  }

  claim every view in result.steps {
    view.goes_back == (if view.action is :remove { round.layout.has(view.piece) } else { none })
      and every hold: Label {
        view.carries.has(hold) == rides_on(view.piece, hold, record, round.layout)
      }
  }

  claim if route is some(pieces) and all_fit(kit, record) and all_fit(kit, round.layout) {
    are_needed(kit, result.steps.map(view => view.step()), record, round.layout, pieces)
  }

  claim every name: Label {
    result.built.has(name)
      == (round.routes.get(name) is some(its) and is_built(kit, record, round.layout, its.pieces))
  }

  left = tasks_left(kit, record, round.layout)
  needed = route.map(pieces => needed_by(pieces, left, kit, record, round.layout))
  listed: [Task] = if needed is some(tasks) { tasks } else { left }
  steps = listed.map(task => step_view(task.step, task.is_ready(left), record, round.layout))
  built = built_routes(kit, record, round)
  View { placements: record, open_clashes: round.clashes.size, steps, built }
}

fn step_view(step: Step, ready: Bool, record: Layout, plan: Layout) -> StepView {
  goes_back: Bool? = if step.action is :remove { plan.has(step.piece) } else { none }
  StepView { ..StepView(step, record, plan), goes_back, ready }
}

// Fails with 404 unless the competition's job is on this round.
fn job_on(state: State, viewer: Viewer, name: Str) -> Job {
  job = error.found(viewer.job(state))
  if job.round != name { fail error.not_found() }
  job
}

data NewJob is Json { from: Label? }

// `from` may be in the body, or in the query as it is for a changeover list.
fn start(
  caller: SignedIn<Text>,
  request: Request,
  id: Str,
  name: Label,
  query: Start,
  body: http.Body,
  new: http.Later<NewJob>,
) -> Response {
  named: Label? = if body.bytes.is_empty() { none } else { new.read().from }
  database.write(request, caller, (state, tx) => {
    viewer = access.writer_for(state, tx, id)
    viewer.require_chief()
    (_, from) = starting_point(state, viewer, name, named else query.from)
    if state.jobs.has(id) {
      fail error.conflict("the competition already has a job", code: "job_open")
    }

    state.jobs.insert(id, Private(id, Job(name, from.layout)))
    kit = viewer.competition(state).kit
    Created(view_of(kit, from.layout, viewer.round(state, name))).respond()
  })
}

data Focus is http.Query { route: Text? }

fn show(caller: SignedIn<Text>, request: Request, id: Str, name: Str, focus: Focus) -> View {
  database.read(request, state => {
    viewer = access.viewer_for(state, caller, id)
    (job, round) = (job_on(state, viewer, name), viewer.round(state, name))
    route = focus.route.map(label => error.found(round.routes.get(label)).pieces)
    view_of(viewer.competition(state).kit, job.record, round, route)
  })
}

fn end(caller: SignedIn<Text>, request: Request, id: Str, name: Str) -> Response {
  database.write(request, caller, (state, tx) => {
    viewer = access.writer_for(state, tx, id)
    viewer.require_chief()
    _ = job_on(state, viewer, name)
    state.jobs.remove(id)
    http.empty(204)
  })
}

data Done is Json { steps: Marks }
data Marked is Json { view: format.Flat<View>, skipped: List<Int> }

fn mark(caller: SignedIn<Text>, request: Request, id: Str, name: Str, done: Done) -> Response {
  database.write(request, caller, (state, tx) => {
    viewer = access.writer_for(state, tx, id)
    var job = job_on(state, viewer, name)
    kit = viewer.competition(state).kit
    skipped = job.mark(kit, done.steps)
    view = view_of(kit, job.record, viewer.round(state, name))
    state.jobs.put(id, Private(id, job))
    http.json_of(200, Marked { view: format.Flat(view), skipped })
  })
}
