// What's left for a crew to do between a job's record and the plan, and what has to wait for what.
import ./changeover { carried_by, changeover, Step }
import ./kit { Kit, Label }
import ./layout { Footprint, footprint, Layout }
import ./round { Round }
import ./scene { near_route, survey }

// `room` is what the step's piece gives up or takes. It's kept because every pair of steps may be
// compared.
pub data Task { step: Step, room: Footprint }

pub fn tasks_left(kit: Kit, record: Layout, plan: Layout) -> List<Task> {
  changeover(record, plan).map(step => {
    Task { step, room: footprint(kit, step.piece, step.placement) }
  })
}

fn Task.waits_for(self, other: Task) -> Bool {
  is_installation = @step.action is :install
  if is_installation and is_on(@step, other.step.piece) { return true }
  if other.step.action is :install { return false }
  is_on(other.step, @step.piece)
    or (is_installation and (other.step.piece == @step.piece or @room.collides(other.room)))
}

fn is_on(step: Step, block: Label) -> Bool {
  step.placement.mount is :block(on) and on.block == block
}

pub fn Task.is_ready(self, left: [Task]) -> Bool { not left.any(other => @waits_for(other)) }

// Returns the tasks that bring something into the route's reach or take it away, and whatever those
// wait for.
pub fn needed_by(
  route: [Label],
  left: [Task],
  kit: Kit,
  record: Layout,
  plan: Layout,
) -> List<Task> {
  planned = survey(kit, plan)
  near_now = near_route(survey(kit, record), planned, route, kit.reach)
  near_in_plan = near_route(planned, planned, route, kit.reach)

  // A task only waits for earlier ones, so one pass from the end finds them all.
  var needed = List<Task>()
  for task in reverse left {
    near = if task.step.action is :remove { near_now } else { near_in_plan }
    if near.has(task.step.piece)
        or carried_by(task.step.piece, record, plan).any(hold => near.has(hold))
        or needed.any(later => later.waits_for(task)) {
      needed.push(task)
    }
  }

  needed.reversed()
}

pub fn built_routes(kit: Kit, record: Layout, round: Round) -> List<Label> {
  (wall, plan) = (survey(kit, record), survey(kit, round.layout))
  round.routes.filter((_, route) => route.is_built(wall, plan, kit.reach)).keys().sorted()
}
