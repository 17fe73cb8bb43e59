// What the handlers for a changeover list and for a job share: which round the steps start from,
// and how a step is shown.
import error
import server/http
import ../access { Viewer }
import ../changeover { Action, carried_by, Step }
import ../kit { Label }
import ../layout { Layout, Placement }
import ../round { Round }
import ../state { State }

pub data Start is http.Query { from: Label? }

// Returns the round that a changeover to `name` starts from, and its name. Unless the chief names
// another, that's the round before, or else a bare wall.
pub fn starting_point(state: State, viewer: Viewer, name: Str, start: Label?) -> (Label?, Round) {
  claim if succeeds and state.is_valid() { result.1.is_sound(viewer.competition(state).kit) }

  order = viewer.competition(state).rounds
  position = error.found(order.find_where(round => round == name))
  from_name: Label? = start else order.get(position - 1)
  (from_name, if from_name is some(earlier) { viewer.round(state, earlier) } else { Round() })
}

pub data StepView {
  action: Action,
  piece: Label,
  placement: Placement,
  carries: List<Label>,

  // Only a job's steps have these, and only its removals have `goes_back`.
  goes_back: Bool? = none,
  ready: Bool? = none,
}

pub fn StepView.new(step: Step, from: Layout, to: Layout) -> StepView {
  StepView {
    action: step.action,
    piece: step.piece,
    placement: step.placement,
    carries: carried_by(step.piece, from, to),
  }
}

pub fn StepView.step(self) -> Step {
  Step { action: @action, piece: @piece, placement: @placement }
}
