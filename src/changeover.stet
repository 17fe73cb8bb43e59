// The steps that turn one round's wall into another's.
import json { Json }
import ./kit { Kit, Label }
import ./layout { is_bolted_to, is_clear, Layout, Placement, would_collide }

pub type Action = remove | install

// `placement` is where the piece comes off, or where it goes on.
pub data Step is Json { action: Action, piece: Label, placement: Placement }

// Returns where `piece` is once a crew has followed `steps`, starting from `start`.
spec fn placement_after(start: Layout, steps: [Step], piece: Label) -> Placement? {
  last = steps.last() else return start.get(piece)
  if last.piece != piece {
    return placement_after(start, steps[..steps.size - 1], piece)
  }

  if last.action is :install { last.placement } else { none }
}

// Each step removes a piece from where it is, or installs one that's in storage.
spec fn can_be_followed(start: Layout, steps: [Step]) -> Bool {
  last = steps.last() else return true
  earlier = steps[..steps.size - 1]
  found = placement_after(start, earlier, last.piece)
  can_be_followed(start, earlier)
    and if last.action is :remove { found == last.placement } else { found is none }
}

// Every removal comes before any installation, so each hole is free when it's needed. Holds come
// off a block before it's taken down, and go on after it's put up.
pub spec fn stage(step: Step) -> Int {
  match (step.action, step.placement.mount) {
    (:remove, :block(_)) => 1
    (:remove, :wall(_)) => 2
    (:install, :wall(_)) => 3
    (:install, :block(_)) => 4
  }
}

// The hold has the same place on `block` in both rounds.
pub spec fn rides_on(block: Label, hold: Label, from: Layout, to: Layout) -> Bool {
  is_bolted_to(from.get(hold), block) and to.get(hold) == from.get(hold)
}

// What the crew finds when it comes to `step`. At an installation, all that's up is where it will
// stay. When a block comes down or goes up, just its riders are on it.
spec fn is_ready_for(step: Step, earlier: [Step], from: Layout, to: Layout) -> Bool {
  every other: Label {
    found = placement_after(from, earlier, other)
    (step.action is :remove or found is none or found == to.get(other))
      and (step.placement.mount is :block(_)
        or is_bolted_to(found, step.piece) == rides_on(step.piece, other, from, to))
  }
}

// The step's piece differs between the layouts, and it's taken off its old place or put on its new.
pub spec fn is_listed(step: Step, from: Layout, to: Layout) -> Bool {
  (was, now) = (from.get(step.piece), to.get(step.piece))
  was != now and step.placement == if step.action is :remove { was } else { now }
}

// A piece that's moved or turned is removed and installed again. A hold that keeps its place on a
// block gets no step, and travels with the block.
pub fn changeover(from: Layout, to: Layout) -> List<Step> {
  claim every piece: Label { placement_after(from, result, piece) == to.get(piece) }
  claim can_be_followed(from, result)
  claim every step in result { from.get(step.piece) != to.get(step.piece) }
  claim every step in result {
    step.action is :remove or to.get(step.piece) == step.placement
  }

  claim every step: Step { result.has(step) == is_listed(step, from, to) }
  claim every i in 1..result.size { stage(result[i - 1]) <= stage(result[i]) }
  claim every i in 0..result.size { is_ready_for(result[i], result[..i], from, to) }

  var wall = copy from, steps = List<Step>()
  removals = working_order(from).reversed()
  for at, piece in removals {
    invariant can_be_followed(from, steps)
    invariant every i in 0..steps.size { is_ready_for(steps[i], steps[..i], from, to) }
    invariant every other: Label { placement_after(from, steps, other) == wall.get(other) }
    invariant every other, its in wall { from.get(other) == its }
    invariant every step: Step {
      steps.has(step)
        == (step.action is :remove and is_listed(step, from, to) and not wall.has(step.piece))
    }

    invariant every other, its in from { to.get(other) != its or wall.has(other) }
    invariant every other in removals[..at] {
      not wall.has(other) or wall.get(other) == to.get(other)
    }

    invariant every step in steps {
      step.action is :remove and from.get(step.piece) != to.get(step.piece)
    }

    invariant every i in 1..steps.size { stage(steps[i - 1]) <= stage(steps[i]) }
    invariant every step in steps {
      step.placement.mount is :block(_)
        or every other in removals[at..] { not is_on_block(from, other) }
    }

    if wall.get(piece) is some(placement) and to.get(piece) != placement {
      steps.push(Step { action: :remove, piece, placement })
      wall.swap_remove(piece)
    }
  }

  installations = working_order(to)
  for at, piece in installations {
    invariant can_be_followed(from, steps)
    invariant every i in 0..steps.size { is_ready_for(steps[i], steps[..i], from, to) }
    invariant every other: Label { placement_after(from, steps, other) == wall.get(other) }
    invariant every other, its in wall { to.get(other) == its }
    invariant every step: Step {
      steps.has(step)
        == (is_listed(step, from, to) and (step.action is :remove or wall.has(step.piece)))
    }

    invariant every other, its in from { to.get(other) != its or wall.has(other) }
    invariant every other in installations[..at] { wall.get(other) == to.get(other) }
    invariant every step in steps { from.get(step.piece) != to.get(step.piece) }
    invariant every step in steps {
      step.action is :remove or to.get(step.piece) == step.placement
    }

    invariant every i in 1..steps.size { stage(steps[i - 1]) <= stage(steps[i]) }
    invariant every step in steps {
      stage(step) < 4 or every other in installations[at..] { is_on_block(to, other) }
    }

    invariant every other, its in wall {
      from.get(other) == its
        or not is_on_block(to, other)
        or every later in installations[at..] { is_on_block(to, later) }
    }

    if to.get(piece) is some(placement) and not wall.has(piece) {
      steps.push(Step { action: :install, piece, placement })
      wall[piece] = placement
    }
  }

  steps
}

// The crew never comes to bolt a piece on and finds something in its way.
pub proof fn each_installation_finds_room(
  kit: Kit,
  from: Layout,
  to: Layout,
  at: Int,
  other: Label,
) {
  require is_clear(kit, to)
  claim if changeover(from, to) returns steps {
    if steps.get(at) is some(step) and step.action is :install {
      not would_collide(
        kit,
        step.piece,
        step.placement,
        other,
        placement_after(from, steps[..at], other),
      )
    }
  }
}

fn is_on_block(layout: Layout, piece: Label) -> Bool { layout.get(piece)?.mount is some(:block(_)) }

// Returns the pieces on the wall from left to right, and then those on blocks, block by block.
fn working_order(layout: Layout) -> List<Label> {
  claim every piece, _ in layout { result.has(piece) }
  claim every i in 0..result.size {
    every j in i..result.size {
      if is_on_block(layout, result[i]) { is_on_block(layout, result[j]) }
    }
  }

  pieces = layout.keys().sorted_by(piece => match layout[piece].mount {
    :wall(on) => ("", on.column, on.row)
    :block(on) => (on.block[..], on.hole, 0)
  })

  pieces.filter(piece => not is_on_block(layout, piece))
    + pieces.filter(piece => is_on_block(layout, piece))
}

// Returns the holds that are on `block` when it's removed or installed.
pub fn carried_by(block: Label, from: Layout, to: Layout) -> List<Label> {
  claim every hold: Label { result.has(hold) == rides_on(block, hold, from, to) }

  riders =
    from.filter((piece, placement) => { placement.is_on(block) and to.get(piece) == placement })

  riders.keys().sorted()
}
