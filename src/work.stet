// What's left for a crew to do between a job's record and the plan, and what has to wait for what.
part work_proofs

import ./changeover { carried_by, changeover, is_listed, rides_on, stage, Step }
import ./job { are_accepted, is_refused, marked }
import ./kit { Kit, Label }
import ./layout {
  all_fit, Footprint, footprint, is_bolted_to, is_clear, is_footprint, Layout, Placement,
  would_collide,
}
import ./round { Round }
import ./scene {
  is_bolted_alike, is_near, is_same_arrangement, is_within_reach, near_route,
  same_bolts_give_same_spot, survey,
}

// A block's steps wait for holds to come off it. An installation waits for its own piece, and those
// in its way, to be removed. A hold goes on a block only after that block's steps.
pub spec fn waits_for(kit: Kit, step: Step, other: Step) -> Bool {
  match (step.action, other.action) {
    (:remove, :remove) => is_bolted_to(other.placement, step.piece)
    (:remove, :install) => false
    (:install, :remove) => is_bolted_to(other.placement, step.piece)
      or other.piece == step.piece
      or would_collide(kit, step.piece, step.placement, other.piece, other.placement)
      or is_bolted_to(step.placement, other.piece)
    (:install, :install) => is_bolted_to(step.placement, other.piece)
  }
}

// It waits for no step that's left.
pub spec fn is_ready(kit: Kit, step: Step, record: Layout, plan: Layout) -> Bool {
  every other: Step {
    if is_listed(other, record, plan) { not waits_for(kit, step, other) }
  }
}

// No step waits for a later one, or for itself.
pub spec fn are_in_order(kit: Kit, steps: [Step]) -> Bool {
  every i in 0..steps.size {
    every j in i..steps.size { not waits_for(kit, steps[i], steps[j]) }
  }
}

// `room` is what the step's piece gives up or takes. It's kept because every pair of steps may be
// compared.
pub data Task { step: Step, room: Footprint }

pub spec fn Task.has_its_room(self, kit: Kit) -> Bool {
  is_footprint(@room, kit, @step.piece, @step.placement)
}

// There's a task for each step that's left, and no other.
pub spec fn are_tasks_left(tasks: [Task], kit: Kit, record: Layout, plan: Layout) -> Bool {
  (every task in tasks {
    task.has_its_room(kit) and is_listed(task.step, record, plan)
  })
    and every step: Step {
      if is_listed(step, record, plan) {
        any task in tasks { task.step == step }
      }
    }
}

pub fn tasks_left(kit: Kit, record: Layout, plan: Layout) -> List<Task> {
  claim are_tasks_left(result, kit, record, plan)
  claim result.map(task => task.step) == changeover(record, plan)
  claim if all_fit(kit, record) and all_fit(kit, plan) {
    are_in_order(kit, result.map(task => task.step))
  }

  steps = changeover(record, plan)
  proof changeover_is_in_order(kit, record, plan, steps)
  steps.map(step => {
    Task { step, room: footprint(kit, step.piece, step.placement) }
  })
}

fn Task.waits_for(self, other: Task) -> Bool {
  claim every kit: Kit {
    if @has_its_room(kit) and other.has_its_room(kit) {
      result == waits_for(kit, @step, other.step)
    }
  }

  is_installation = @step.action is :install
  if is_installation and @step.placement.is_on(other.step.piece) { return true }
  if other.step.action is :install { return false }
  other.step.placement.is_on(@step.piece)
    or (is_installation and (other.step.piece == @step.piece or @room.collides(other.room)))
}

pub fn Task.is_ready(self, left: [Task]) -> Bool { not left.any(other => @waits_for(other)) }

// The step takes its piece, or a hold that it carries, from or to a position within reach of where
// the plan has the route's pieces.
spec fn comes_near(kit: Kit, step: Step, record: Layout, plan: Layout, route: [Label]) -> Bool {
  opaque
  scene = if step.action is :remove { survey(kit, record) } else { survey(kit, plan) }
  any piece: Label {
    (piece == step.piece or rides_on(step.piece, piece, record, plan))
      and is_near(scene.get(piece), survey(kit, plan), route, kit.reach)
  }
}

// These are just the steps that come near the route, and whatever one of these waits for.
pub spec fn are_needed(
  kit: Kit,
  steps: [Step],
  record: Layout,
  plan: Layout,
  route: [Label],
) -> Bool {
  are_in_order(kit, steps) and every step: Step {
    steps.has(step)
      == (is_listed(step, record, plan)
        and (comes_near(kit, step, record, plan, route)
          or any later in steps { waits_for(kit, later, step) }))
  }
}

// Returns the tasks that bring something into the route's reach or take it away, and whatever those
// wait for.
pub fn needed_by(
  route: [Label],
  left: [Task],
  kit: Kit,
  record: Layout,
  plan: Layout,
) -> List<Task> {
  spec is_whole_list =
    are_tasks_left(left, kit, record, plan) and are_in_order(kit, left.map(task => task.step))
  claim every task in result { left.has(task) }
  claim if is_whole_list {
    are_needed(kit, result.map(task => task.step), record, plan, route)
  }

  planned = survey(kit, plan)
  near_now = near_route(survey(kit, record), planned, route, kit.reach)
  near_in_plan = near_route(planned, planned, route, kit.reach)

  // A task only waits for earlier ones, so one pass from the end finds them all.
  var needed = List<Task>()
  for at, task in reverse left {
    invariant every found in needed {
      any i in at..left.size { left[i] == found }
    }

    invariant if is_whole_list {
      every i in 0..needed.size {
        every j in i..needed.size { not waits_for(kit, needed[j].step, needed[i].step) }
      }
    }

    invariant if is_whole_list {
      every i in at..left.size {
        needed.has(left[i])
          == (comes_near(kit, left[i].step, record, plan, route)
            or any later in needed { waits_for(kit, later.step, left[i].step) })
      }
    }

    near = if task.step.action is :remove { near_now } else { near_in_plan }
    is_near_route = moves_any_of(near, task.step, record, plan)
    if is_near_route or needed.any(later => later.waits_for(task)) { needed.push(task) }
  }

  needed.reversed()
}

fn moves_any_of(pieces: Set<Label>, step: Step, record: Layout, plan: Layout) -> Bool {
  claim result == any piece: Label {
    (piece == step.piece or rides_on(step.piece, piece, record, plan)) and pieces.has(piece)
  }

  pieces.has(step.piece) or carried_by(step.piece, record, plan).any(hold => pieces.has(hold))
}

// A test of the route on the record would be accepted. `Round.record_test` claims the same terms.
pub spec fn is_built(kit: Kit, record: Layout, plan: Layout, route: [Label]) -> Bool {
  route.all(piece => survey(kit, plan).has(piece))
    and is_same_arrangement(survey(kit, record), survey(kit, plan), route, kit.reach)
}

pub fn built_routes(kit: Kit, record: Layout, round: Round) -> List<Label> {
  claim every name: Label {
    result.has(name)
      == (round.routes.get(name) is some(route)
        and is_built(kit, record, round.layout, route.pieces))
  }

  (wall, plan) = (survey(kit, record), survey(kit, round.layout))
  var built = List<Label>()
  for name, route in round.routes {
    if route.is_built(wall, plan, kit.reach) { built.push(name) }
  }

  built.sorted()
}
