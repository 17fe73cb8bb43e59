// What's left for a crew to do between a job's record and the plan, and what has to wait for what.
import ./changeover { changeover, Step }
import ./kit { Kit, Label }
import ./layout { Footprint, footprint, Layout }
import ./round { Round }
import ./scene { survey }

// `room` is what the step's piece gives up or takes. It's kept because every pair of steps may be
// compared.
pub data Task { step: Step, room: Footprint }

pub fn tasks_left(kit: Kit, record: Layout, plan: Layout) -> List<Task> {
  changeover(record, plan).map(step => {
    Task { step, room: footprint(kit, step.piece, step.placement) }
  })
}

fn Task.waits_for(self, other: Task) -> Bool {
  is_installation = @step.action is :install
  if is_installation and is_on(@step, other.step.piece) { return true }
  if other.step.action is :install { return false }
  is_on(other.step, @step.piece)
    or (is_installation and (other.step.piece == @step.piece or @room.collides(other.room)))
}

fn is_on(step: Step, block: Label) -> Bool {
  step.placement.mount is :block(on) and on.block == block
}

pub fn Task.is_ready(self, left: [Task]) -> Bool { not left.any(other => @waits_for(other)) }

pub fn built_routes(kit: Kit, record: Layout, round: Round) -> List<Label> {
  (wall, plan) = (survey(kit, record), survey(kit, round.layout))
  round.routes.filter((_, route) => route.is_built(wall, plan, kit.reach)).keys().sorted()
}
