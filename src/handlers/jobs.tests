// These check a job's view on random walls, against a slow model of README.md's rules for it, and
// with a crew that follows it.
import random
import ../layout { in_the_way }
import ../merge { Change }
import ../route { Stamp }
import ../samples { blocks, holds, random_layout, sample_kit }
import ../scene { Spot, survey }

const stamp = Stamp { by: "bo", at: Moment.epoch() }

// Returns a record, and a round with a route for each piece and one that has two.
fn random_job(edit rng: random.Rng) -> (Layout, Round) {
  (kit, pieces) = (sample_kit(), holds + blocks)
  record = random_layout(edit rng)
  plan = random_layout(edit rng, if rng.below(2) == 0 { record } else { Map() })
  var round = Round()
  changes = Map.of(pieces, piece => (piece, Change { was: none, now: plan.get(piece) }))
  _ = round.upload(kit, changes, "1", stamp)
  for piece in pieces { round.set_route(kit, piece, [piece], seen: none) }
  round.set_route(kit, "both", ["jug", "box"], seen: none)
  (record, round)
}

fn StepView.block(self) -> Label? {
  if @placement.mount is :block(on) { on.block } else { none }
}

fn StepView.waits_for(self, other: StepView, record: Layout) -> Bool {
  blockers = in_the_way(sample_kit(), record, @piece, @placement)
  match (@action, other.action) {
    (_, :remove) if other.block() == @piece => true
    (:install, :remove) if other.piece == @piece or blockers.has(other.piece) => true
    (:install, _) => @block() == other.piece
    else => false
  }
}

fn gap(a: Spot, b: Spot) -> F64 {
  (dx, dy) = (a.point.x - b.point.x, a.point.y - b.point.y)
  F64(dx * dx + dy * dy).sqrt() - F64(a.radius + b.radius)
}

// Starts from the steps within reach, and adds what they wait for until nothing is new.
fn slowly_needed(
  steps: [StepView],
  route: [Label],
  record: Layout,
  plan: Layout,
) -> List<StepView> {
  kit = sample_kit()
  anchors: List<Spot> = route.filter_map(own => survey(kit, plan).get(own))
  var needed = steps.filter(step => {
    scene = survey(kit, if step.action is :remove { record } else { plan })
    (step.carries + [step.piece]).any(piece => {
      scene.get(piece) is some(spot) and anchors.any(anchor => gap(anchor, spot) <= F64(kit.reach))
    })
  })

  loop {
    grown = steps.filter(step => needed.any(it => it == step or it.waits_for(step, record)))
    if grown == needed { return needed }
    needed = grown
  }
}

fn takes_test(round: Round, name: Label, record: Layout) -> Bool {
  var tested = copy round
  tested.record_test(sample_kit(), name, round.routes[name].pieces, record, stamp) catch _ {
    return false
  }

  true
}

test "the view is what the plain rules give" (seed: u64) {
  var rng = random.new(seed)
  for _ in 0..20 {
    (record, round) = random_job(edit rng)
    view = view_of(sample_kit(), record, round)
    for step in view.steps {
      expect step.ready == not view.steps.any(other => step.waits_for(other, record))
      comes_back = view.steps.any(other => other.action is :install and other.piece == step.piece)
      expect step.goes_back == if step.action is :remove { comes_back } else { none }
    }

    expect view.built
      == round.routes.keys().filter(name => takes_test(round, name, record)).sorted()
    for _, route in round.routes {
      steps = slowly_needed(view.steps, route.pieces, record, round.layout)
      expect view_of(sample_kit(), record, round, route.pieces) == View { ..view, steps }
    }
  }
}

test "a crew that takes ready steps in any order ends with the plan" (seed: u64) {
  var rng = random.new(seed)
  kit = sample_kit()
  for _ in 0..20 {
    (record, round) = random_job(edit rng)
    var job = Job("final", record), left = view_of(kit, record, round).steps
    while not left.is_empty() {
      done = rng.choice(left.filter(step => step.ready == true)) else panic("no step is ready")
      expect job.mark(kit, [done.step()]).is_empty()
      others = left.filter(step => step != done)
      left = view_of(kit, job.record, round).steps
      expect left.map(it => StepView { ..it, ready: true })
        == others.map(it => StepView { ..it, ready: true })
    }

    expect job.record == round.layout
  }
}

test "marking the steps that a route needs builds it, if it's all on the wall" (seed: u64) {
  var rng = random.new(seed)
  kit = sample_kit()
  for _ in 0..20 {
    (record, round) = random_job(edit rng)
    for name, route in round.routes {
      var job = Job("final", record)
      needed = view_of(kit, record, round, route.pieces).steps
      expect job.mark(kit, needed.map(it => it.step())).is_empty()
      expect view_of(kit, job.record, round).built.has(name)
        == route.pieces.all(piece => survey(kit, round.layout).has(piece))
    }
  }
}
