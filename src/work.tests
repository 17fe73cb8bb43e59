import ./samples { layout_of, on_block, on_wall, sample_kit }

fn ready_steps(record: Layout, plan: Layout) -> Text {
  left = tasks_left(sample_kit(), record, plan)
  ready = left.filter(task => task.is_ready(left))
  ready.map(task => "{task.step.action.name} {task.step.piece}").join(", ")
}

test "a block waits for a hold that it will cover, and not for one that's beside it" {
  plan = layout_of([("box", on_wall(10, 10))])
  expect ready_steps(layout_of([("jug", on_wall(13, 10))]), plan) == "remove jug"
  expect ready_steps(layout_of([("jug", on_wall(14, 10))]), plan) == "remove jug, install box"
}

test "a block from storage waits for its old holds to come off, and its new ones wait for it" {
  plan = layout_of([("box", on_wall(10, 10)), ("crimp", on_block("box", 1))])
  expect ready_steps(layout_of([("jug", on_block("box", 0))]), plan) == "remove jug"
  expect ready_steps(Map(), plan) == "install box"
}

test "on a block that stays, a hold waits only for the one in its hole" {
  box = ("box", on_wall(10, 10))
  record = layout_of([box, ("jug", on_block("box", 0))])
  plan = layout_of([box, ("crimp", on_block("box", 0)), ("pinch", on_block("box", 1))])
  expect ready_steps(record, plan) == "remove jug, install pinch"
}

test "a hold waits for a block to come down, even if that then stays in storage" {
  record = layout_of([("box", on_wall(10, 10))])
  expect ready_steps(record, layout_of([("jug", on_block("box", 0))])) == "remove box"
}

// Returns what a route of one jug needs.
fn needed_steps(record: Layout, plan: Layout) -> Text {
  needed = needed_by(["jug"], tasks_left(sample_kit(), record, plan), sample_kit(), record, plan)
  needed.map(task => "{task.step.action.name} {task.step.piece}").join(", ")
}

test "a route needs what its steps wait for, however far away and indirectly" {
  record = layout_of([
    ("wedge", on_wall(16, 10)),
    ("crimp", on_block("wedge", 0)),
    ("box", on_wall(80, 10)),
    ("pinch", on_block("box", 1)),
  ])
  plan = layout_of([
    ("box", on_wall(11, 10)),
    ("jug", on_block("box", 1)),
    ("wedge", on_wall(50, 10)),
    ("sloper", on_wall(80, 10)),
  ])
  expect needed_steps(record, plan)
    == "remove crimp, remove pinch, remove box, remove wedge, install box, install jug"
}

test "a route doesn't need what's near the place that its piece is leaving" {
  record = layout_of([("jug", on_wall(10, 10)), ("crimp", on_wall(11, 10))])
  expect needed_steps(record, layout_of([("jug", on_wall(50, 10))])) == "remove jug, install jug"
  expect needed_steps(record, Map()) == ""
}
