// The proofs that a crew that follows a job's view is never stuck.
part of work

// While steps are left, the first is ready. With none left, the record is the plan.
pub proof fn first_step_is_ready(kit: Kit, record: Layout, plan: Layout) {
  require all_fit(kit, record), all_fit(kit, plan)
  claim if changeover(record, plan) returns steps {
    if steps.first() is some(first) { is_ready(kit, first, record, plan) } else { record == plan }
  }

  if changeover(record, plan) returns steps {
    prove every j in 0..steps.size { not waits_for(kit, steps[0], steps[j]) } by {
      waits_only_for_earlier(kit, record, plan, steps, 0, j)
    }
  }
}

proof fn waits_only_for_earlier(
  kit: Kit,
  record: Layout,
  plan: Layout,
  steps: [Step],
  i: Int,
  j: Int,
) {
  require all_fit(kit, record), all_fit(kit, plan), 0 <= i <= j < steps.size
  require every step in steps { is_listed(step, record, plan) }
  require every k in 1..steps.size { stage(steps[k - 1]) <= stage(steps[k]) }
  claim not waits_for(kit, steps[i], steps[j])

  stages_rise(steps, i, j)
}

proof fn stages_rise(steps: [Step], i: Int, j: Int) {
  require 0 <= i <= j < steps.size
  require every k in 1..steps.size { stage(steps[k - 1]) <= stage(steps[k]) }
  claim stage(steps[i]) <= stage(steps[j])

  if i < j { stages_rise(steps, i, j - 1) }
}

// `after` is the record once `steps` have been marked.
spec fn is_outcome(after: Layout, record: Layout, steps: [Step]) -> Bool {
  every piece: Label { after.get(piece) == marked(record, steps, piece) }
}

// Marking any ready step is accepted, and leaves just the others.
pub proof fn ready_step_leaves_the_others(
  kit: Kit,
  record: Layout,
  plan: Layout,
  step: Step,
  after: Layout,
) {
  require all_fit(kit, record), all_fit(kit, plan), is_clear(kit, plan)
  require is_listed(step, record, plan), is_ready(kit, step, record, plan)
  claim are_accepted(kit, [step], record)
  claim if is_outcome(after, record, [step]) {
    every other: Step {
      is_listed(other, after, plan) == (is_listed(other, record, plan) and other != step)
    }
  }

  prove every piece, placement in record {
    plan.get(piece) == placement
      or not waits_for(kit, step, Step { action: :remove, piece, placement })
  }
}
