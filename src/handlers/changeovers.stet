// The handler that lists the steps from one round's wall to another's, for the chief setter.
import json { Json }
import server/http { Request, SignedIn }
import server/verbs { Verbs }
import ../access { Viewer }
import ../changeover { changeover, rides_on, Step }
import ../kit { Label }
import ../layout { Layout }
import ../state { database, State }
import ./steps { Start, starting_point, StepView }

pub fn add_handlers(edit router: http.Router<Text>) {
  router.read("GET /competitions/:id/rounds/:name/changeover", show)
}

// `open_clashes` counts those of both rounds. Settling one may change the steps.
data Changeover is Json { from: Label?, to: Text, steps: List<StepView>, open_clashes: Int }

fn show(caller: SignedIn<Text>, request: Request, id: Str, name: Str, start: Start) -> Changeover {
  database.read(request, state => {
    changeover_to(state, access.viewer_for(state, caller, id), name, start.from)
  })
}

fn changeover_to(state: State, viewer: Viewer, name: Str, start: Label?) -> Changeover {
  claim if succeeds { viewer.role is :chief and result.to == name }
  claim if succeeds {
    order = viewer.competition(state).rounds
    if start is not none {
      result.from == start
    } else if result.from is some(earlier) {
      any i in 1..order.size { order[i - 1] == earlier and order[i] == name }
    } else {
      order.first() is some(first) and first == name
    }
  }

  claim if succeeds {
    from: Layout = if result.from is some(earlier) {
      viewer.round(state, earlier).layout
    } else {
      Map()
    }

    lists_changeover(result.steps, from, viewer.round(state, name).layout)
  }

  viewer.require_chief()
  (from_name, from) = starting_point(state, viewer, name, start)
  to = viewer.round(state, name)
  Changeover {
    from: from_name,
    to: name,
    steps: steps_between(from.layout, to.layout),
    open_clashes: from.clashes.size + to.clashes.size,
  }
}

spec fn lists_changeover(views: [StepView], from: Layout, to: Layout) -> Bool {
  steps = changeover(from, to)
  views.size == steps.size and every i, view in views {
    Step { action: view.action, piece: view.piece, placement: view.placement } == steps[i]
      and view.goes_back is none
      and view.ready is none
      and every hold: Label {
        view.carries.has(hold) == rides_on(view.piece, hold, from, to)
      }
  }
}

fn steps_between(from: Layout, to: Layout) -> List<StepView> {
  claim lists_changeover(result, from, to)

  changeover(from, to).map(step => StepView(step, from, to))
}
