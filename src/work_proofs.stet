// The proofs that a crew that follows a job's view is never stuck, and gets its routes built.
part of work

// While steps are left, the first is ready. With none left, the record is the plan.
pub proof fn first_step_is_ready(kit: Kit, record: Layout, plan: Layout) {
  require all_fit(kit, record), all_fit(kit, plan)
  claim if changeover(record, plan) returns steps {
    if steps.first() is some(first) { is_ready(kit, first, record, plan) } else { record == plan }
  }

  if changeover(record, plan) returns steps { changeover_is_in_order(kit, record, plan, steps) }
}

// A step only waits for those of an earlier stage.
proof fn changeover_is_in_order(kit: Kit, record: Layout, plan: Layout, steps: [Step]) {
  require every step in steps { is_listed(step, record, plan) }
  require every k in 1..steps.size { stage(steps[k - 1]) <= stage(steps[k]) }
  claim if all_fit(kit, record) and all_fit(kit, plan) { are_in_order(kit, steps) }

  prove every i in 0..steps.size {
    every j in i..steps.size { stage(steps[i]) <= stage(steps[j]) }
  } by {
    stages_rise(steps, i, j)
  }
}

proof fn stages_rise(steps: [Step], i: Int, j: Int) {
  require 0 <= i <= j < steps.size
  require every k in 1..steps.size { stage(steps[k - 1]) <= stage(steps[k]) }
  claim stage(steps[i]) <= stage(steps[j])

  if i < j { stages_rise(steps, i, j - 1) }
}

// `after` is the record once `steps` have been marked.
spec fn is_outcome(after: Layout, record: Layout, steps: [Step]) -> Bool {
  every piece: Label { after.get(piece) == marked(record, steps, piece) }
}

// Marking any ready step is accepted, and leaves just the others.
pub proof fn ready_step_leaves_the_others(
  kit: Kit,
  record: Layout,
  plan: Layout,
  step: Step,
  after: Layout,
) {
  require all_fit(kit, record), all_fit(kit, plan), is_clear(kit, plan)
  require is_listed(step, record, plan), is_ready(kit, step, record, plan)
  claim are_accepted(kit, [step], record)
  claim if is_outcome(after, record, [step]) {
    every other: Step {
      is_listed(other, after, plan) == (is_listed(other, record, plan) and other != step)
    }
  }

  prove every piece, placement in record {
    plan.get(piece) == placement
      or not waits_for(kit, step, Step { action: :remove, piece, placement })
  }
}

// A route is built only if everything within its reach, in the record or in the plan, is bolted on
// as planned, and so is any block that carries such a piece.
pub proof fn built_route_is_as_planned(
  kit: Kit,
  record: Layout,
  plan: Layout,
  route: [Label],
  piece: Label,
) {
  require survey(kit, record) returns _, survey(kit, plan) returns _
  require is_built(kit, record, plan, route)
  require route.has(piece)
    or is_within_reach(survey(kit, record), route, kit.reach, piece)
    or is_within_reach(survey(kit, plan), route, kit.reach, piece)
  claim record.has(piece) and record.get(piece) == plan.get(piece)
  claim if record.get(piece)?.mount is some(:block(on)) {
    record.has(on.block) and record.get(on.block) == plan.get(on.block)
  }
}

// Where `piece` ends up once `steps`, which are some of those that are left, have been done.
spec fn once_done(steps: [Step], record: Layout, plan: Layout, piece: Label) -> Placement? {
  if steps.any(step => step.piece == piece and step.action is :install) { return plan.get(piece) }
  if steps.any(step => step.piece == piece) { none } else { record.get(piece) }
}

proof fn listed_steps_are_done(steps: [Step], record: Layout, plan: Layout, piece: Label) {
  require every step in steps { is_listed(step, record, plan) }
  claim marked(record, steps, piece) == once_done(steps, record, plan, piece)

  if not steps.is_empty() {
    listed_steps_are_done(steps[..steps.size - 1], record, plan, piece)
  }
}

// Each step is one that's left, and whatever it waits for is among these.
spec fn are_self_contained(kit: Kit, steps: [Step], record: Layout, plan: Layout) -> Bool {
  every step in steps {
    is_listed(step, record, plan) and every other: Step {
      if is_listed(other, record, plan) and waits_for(kit, step, other) { steps.has(other) }
    }
  }
}

proof fn step_in_order_is_free(kit: Kit, steps: [Step], record: Layout, plan: Layout, at: Int) {
  require is_clear(kit, plan),
    are_self_contained(kit, steps, record, plan),
    are_in_order(kit, steps)
  require 0 <= at < steps.size
  claim not is_refused(kit, steps[at], steps[..at], record)

  prove every piece: Label {
    marked(record, steps[..at], piece) == once_done(steps[..at], record, plan, piece)
  } by {
    listed_steps_are_done(steps[..at], record, plan, piece)
  }

  prove every piece, placement in record {
    removal = Step { action: :remove, piece, placement }
    if plan.get(piece) != placement and waits_for(kit, steps[at], removal) {
      steps[..at].has(removal)
    }
  }
}

// Marking the steps that a route needs is accepted, and builds it if the plan has all its pieces on
// the wall.
pub proof fn needed_steps_build_the_route(
  kit: Kit,
  record: Layout,
  plan: Layout,
  route: [Label],
  steps: [Step],
  after: Layout,
) {
  require all_fit(kit, record), all_fit(kit, plan), is_clear(kit, plan)
  require survey(kit, record) returns _, survey(kit, plan) returns _, survey(kit, after) returns _
  require are_needed(kit, steps, record, plan, route), is_outcome(after, record, steps)
  claim are_accepted(kit, steps, record)
  claim if route.all(own => survey(kit, plan).has(own)) { is_built(kit, after, plan, route) }

  prove every at in 0..steps.size { not is_refused(kit, steps[at], steps[..at], record) } by {
    step_in_order_is_free(kit, steps, record, plan, at)
  }

  prove every piece: Label { after.get(piece) == once_done(steps, record, plan, piece) } by {
    listed_steps_are_done(steps, record, plan, piece)
  }

  prove every piece: Label {
    (now, planned) = (survey(kit, after).get(piece), survey(kit, plan).get(piece))
    if is_near(now, survey(kit, plan), route, kit.reach)
        or is_near(planned, survey(kit, plan), route, kit.reach) {
      now == planned
    }
  } by {
    near_piece_ends_as_planned(kit, record, plan, route, steps, after, piece)
  }
}

// Once the needed steps are done, a piece is as planned if it's near the route, or is meant to be.
proof fn near_piece_ends_as_planned(
  kit: Kit,
  record: Layout,
  plan: Layout,
  route: [Label],
  steps: [Step],
  after: Layout,
  piece: Label,
) {
  require all_fit(kit, record), all_fit(kit, plan)
  require survey(kit, record) returns _, survey(kit, plan) returns _, survey(kit, after) returns _
  require are_needed(kit, steps, record, plan, route)
  require every other: Label { after.get(other) == once_done(steps, record, plan, other) }

  spec planned = survey(kit, plan)
  spec spot = survey(kit, after).get(piece)
  claim if is_near(planned.get(piece), planned, route, kit.reach) { spot == planned.get(piece) }
  claim if is_near(spot, planned, route, kit.reach) { spot == planned.get(piece) }

  same_bolts_give_same_spot(kit, after, plan, piece)
  same_bolts_give_same_spot(kit, after, record, piece)
  near_plan_ends_as_planned(kit, record, plan, route, steps, after, piece)
  end_is_old_or_planned(kit, record, plan, steps, after, piece)
  near_record_is_cleared(kit, record, plan, route, steps, after, piece)
}

// What the plan has near the route is installed, and so is its block.
proof fn near_plan_ends_as_planned(
  kit: Kit,
  record: Layout,
  plan: Layout,
  route: [Label],
  steps: [Step],
  after: Layout,
  piece: Label,
) {
  require survey(kit, record) returns _, survey(kit, plan) returns _
  require are_needed(kit, steps, record, plan, route)
  require every other: Label { after.get(other) == once_done(steps, record, plan, other) }
  claim if is_near(survey(kit, plan).get(piece), survey(kit, plan), route, kit.reach) {
    is_bolted_alike(after, plan, piece)
  }

  if is_near(survey(kit, plan).get(piece), survey(kit, plan), route, kit.reach)
      and plan.get(piece) is some(placement) {
    own = Step { action: :install, piece, placement }
    prove comes_near(kit, own, record, plan, route)
    prove after.get(piece) == placement
    if placement.mount is :block(on) and plan.get(on.block) is some(carrier) {
      its_block = Step { action: :install, piece: on.block, placement: carrier }
      prove waits_for(kit, own, its_block)
      prove record.get(on.block) == carrier or steps.has(its_block)
    }
  }
}

// No piece ends up on the wall in a third position, as it would if its block moved before it came
// off.
proof fn end_is_old_or_planned(
  kit: Kit,
  record: Layout,
  plan: Layout,
  steps: [Step],
  after: Layout,
  piece: Label,
) {
  require are_self_contained(kit, steps, record, plan)
  require every other: Label { after.get(other) == once_done(steps, record, plan, other) }
  claim not after.has(piece)
    or is_bolted_alike(after, plan, piece)
    or is_bolted_alike(after, record, piece)
    or (after.get(piece)?.mount is some(:block(on)) and not after.has(on.block))

  if after.get(piece) is some(placement)
      and placement.mount is :block(on)
      and after.get(on.block) is some(carrier) {
    removal = Step { action: :remove, piece, placement }
    own = Step { action: :install, piece, placement }
    prove if plan.get(piece) != placement {
      is_listed(removal, record, plan) and not steps.has(removal)
    }

    prove if record.get(piece) != placement { steps.has(own) }
    block_on = Step { action: :install, piece: on.block, placement: carrier }
    block_off = Step { action: :remove, piece: on.block, placement: carrier }
    prove if record.get(on.block) != carrier { steps.has(block_on) }
    prove if plan.get(on.block) != carrier {
      is_listed(block_off, record, plan) and not steps.has(block_off)
    }

    prove waits_for(kit, block_on, removal) and waits_for(kit, own, block_off)
  }
}

// What the record has near the route only stays there if the plan has it there too.
proof fn near_record_is_cleared(
  kit: Kit,
  record: Layout,
  plan: Layout,
  route: [Label],
  steps: [Step],
  after: Layout,
  piece: Label,
) {
  require survey(kit, record) returns _, survey(kit, plan) returns _
  require are_needed(kit, steps, record, plan, route)
  require every other: Label { after.get(other) == once_done(steps, record, plan, other) }
  claim if is_near(survey(kit, record).get(piece), survey(kit, plan), route, kit.reach)
      and is_bolted_alike(after, record, piece) {
    is_bolted_alike(record, plan, piece)
  }

  if is_near(survey(kit, record).get(piece), survey(kit, plan), route, kit.reach)
      and record.get(piece) is some(placement) {
    own = Step { action: :remove, piece, placement }
    prove comes_near(kit, own, record, plan, route)
    prove plan.get(piece) == placement or steps.has(own)
    if placement.mount is :block(on)
        and record.get(on.block) is some(carrier)
        and plan.get(piece) == placement {
      its_block = Step { action: :remove, piece: on.block, placement: carrier }

      // The hold has no step, but its block's removal carries it away from the route.
      prove comes_near(kit, its_block, record, plan, route)
      prove plan.get(on.block) == carrier or steps.has(its_block)
    }
  }
}
