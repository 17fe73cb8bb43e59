// What's left for a crew to do between a job's record and the plan, and what has to wait for what.
part work_proofs

import ./changeover { carried_by, changeover, is_bolted_to, is_listed, stage, Step }
import ./job { are_accepted, marked }
import ./kit { Kit, Label }
import ./layout {
  all_fit, fits, Footprint, footprint, is_clear, is_footprint, Layout, would_collide,
}
import ./round { Round }
import ./scene { near_route, survey }

pub spec fn waits_for(kit: Kit, step: Step, other: Step) -> Bool {
  match (step.action, other.action) {
    (:remove, :remove) => is_bolted_to(other.placement, step.piece)
    (:remove, :install) => false
    (:install, :remove) => is_bolted_to(other.placement, step.piece)
      or other.piece == step.piece
      or would_collide(kit, step.piece, step.placement, other.piece, other.placement)
      or is_bolted_to(step.placement, other.piece)
    (:install, :install) => is_bolted_to(step.placement, other.piece)
  }
}

// It waits for no step that's left.
pub spec fn is_ready(kit: Kit, step: Step, record: Layout, plan: Layout) -> Bool {
  every other: Step {
    if is_listed(other, record, plan) { not waits_for(kit, step, other) }
  }
}

// `room` is what the step's piece gives up or takes. It's kept because every pair of steps may be
// compared.
pub data Task { step: Step, room: Footprint }

pub spec fn Task.has_its_room(self, kit: Kit) -> Bool {
  is_footprint(@room, kit, @step.piece, @step.placement)
}

// There's a task for each step that's left, and no other.
pub spec fn are_tasks_left(tasks: [Task], kit: Kit, record: Layout, plan: Layout) -> Bool {
  (every task in tasks {
    task.has_its_room(kit) and is_listed(task.step, record, plan)
  })
    and every step: Step {
      if is_listed(step, record, plan) {
        any task in tasks { task.step == step }
      }
    }
}

pub fn tasks_left(kit: Kit, record: Layout, plan: Layout) -> List<Task> {
  claim are_tasks_left(result, kit, record, plan)
  claim result.map(task => task.step) == changeover(record, plan)

  changeover(record, plan).map(step => {
    Task { step, room: footprint(kit, step.piece, step.placement) }
  })
}

fn Task.waits_for(self, other: Task) -> Bool {
  claim every kit: Kit {
    if @has_its_room(kit) and other.has_its_room(kit) {
      result == waits_for(kit, @step, other.step)
    }
  }

  is_installation = @step.action is :install
  if is_installation and is_on(@step, other.step.piece) { return true }
  if other.step.action is :install { return false }
  is_on(other.step, @step.piece)
    or (is_installation and (other.step.piece == @step.piece or @room.collides(other.room)))
}

fn is_on(step: Step, block: Label) -> Bool {
  step.placement.mount is :block(on) and on.block == block
}

pub fn Task.is_ready(self, left: [Task]) -> Bool { not left.any(other => @waits_for(other)) }

// Returns the tasks that bring something into the route's reach or take it away, and whatever those
// wait for.
pub fn needed_by(
  route: [Label],
  left: [Task],
  kit: Kit,
  record: Layout,
  plan: Layout,
) -> List<Task> {
  claim every task in result { left.has(task) }

  planned = survey(kit, plan)
  near_now = near_route(survey(kit, record), planned, route, kit.reach)
  near_in_plan = near_route(planned, planned, route, kit.reach)

  // A task only waits for earlier ones, so one pass from the end finds them all.
  var needed = List<Task>()
  for task in reverse left {
    near = if task.step.action is :remove { near_now } else { near_in_plan }
    if near.has(task.step.piece)
        or carried_by(task.step.piece, record, plan).any(hold => near.has(hold))
        or needed.any(later => later.waits_for(task)) {
      needed.push(task)
    }
  }

  needed.reversed()
}

pub fn built_routes(kit: Kit, record: Layout, round: Round) -> List<Label> {
  (wall, plan) = (survey(kit, record), survey(kit, round.layout))
  round.routes.filter((_, route) => route.is_built(wall, plan, kit.reach)).keys().sorted()
}
