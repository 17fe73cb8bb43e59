import ./samples { install, layout_of, on_block, on_wall, remove, sample_kit }

fn job_with_box() -> Job {
  Job("final", layout_of([("box", on_wall(10, 10)), ("jug", on_block("box", 0))]))
}

test "a mark is skipped unless it changes the record, as the marks before it have left that" {
  var job = job_with_box()
  skipped = job.mark(sample_kit(), [
    remove("crimp", on_wall(1, 1)),
    install("crimp", on_wall(1, 1)),
    install("crimp", on_wall(1, 1)),
    remove("crimp", on_wall(1, 1, 90)),
    remove("crimp", on_wall(1, 1)),
    remove("jug", on_block("box", 1)),
  ])
  expect skipped == [0, 2, 3, 5] and job == job_with_box()
}

test "a piece that's only turned has another placement, and that comes before its room" {
  var job = job_with_box()
  step = each(install("jug", on_block("box", 0, 90)), install("jug", on_wall(10, 10)))
  expect job.mark(sample_kit(), [step]) fails error.Error { code: "piece_changed", .. }
}

test "a hold stays on a removed block, and keeps its hole" {
  var job = job_with_box()
  _ = job.mark(sample_kit(), [remove("box", on_wall(10, 10)), install("pinch", on_block("box", 1))])
  expect job.record == layout_of([("jug", on_block("box", 0)), ("pinch", on_block("box", 1))])
  expect job.mark(sample_kit(), [install("crimp", on_block("box", 0))]) fails error.Error {
    code: "in_the_way",
    ..,
  }
}
