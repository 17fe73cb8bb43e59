// These tests break each rule in `State.rules` on purpose. The handlers never do, so nothing else
// would notice if a rule were weakened or removed.

import ./kit { Offset, Reach, Shape, Wall }
import ./merge { Change, Upload }
import ./route { Stamp }
import ./samples { block_of, hold_of, holds, layout_of, on_wall, sample_kit }

fn competition(
  id: Str,
  name: Title,
  reach: Reach = 500,
  jug: (Label, Shape) = ("jug", hold_of(0)),
  holes: List<(Offset, Offset)> = [(1, 0), (2, 0)],
) -> Private<Competition> {
  var kit = Kit(Wall { columns: 10, rows: 10, spacing: 100 }, reach)
  kit.add_pieces(Map.of_pairs([jug, ("box", block_of(100, 100, holes))]))
  Private(id, Competition { name, kit })
}

// Every hold wants the same hole.
fn round_with_clashes() -> Round {
  var round = Round()
  upload = Map.of(holds, piece => (piece, Change { was: none, now: on_wall(1, 1) }))
  _ = round.upload(sample_kit(), upload, "1", Stamp { by: "bo", at: Moment.epoch() })
  round
}

// Returns whether the rules let `user_id` make this edit, starting from a State in which Ann is the
// chief of "cup", and Bo is a setter there.
fn is_allowed(user_id: Str, make_edit: fn(edit State)) -> Bool {
  is_allowed_from(State {}, user_id, make_edit)
}

// The same, while there's a job on the round "semi".
fn is_allowed_in_job(user_id: Str, make_edit: fn(edit State)) -> Bool {
  var start = State {}
  start.jobs.put("cup", Private("cup", Job("semi", Map())))
  is_allowed_from(start, user_id, make_edit)
}

fn is_allowed_from(start: State, user_id: Str, make_edit: fn(edit State)) -> Bool {
  var before = copy start
  before.competitions.put("cup", competition("cup", "Cup"))
  before.rounds.put(("cup", "semi"), Private("cup", round_with_clashes()))
  before.roles.put(("cup", "ann"), :chief)
  before.roles.put(("cup", "bo"), :setter)
  var after = copy before, tx = saved_state.fake_tx(user_id, Moment.epoch())
  make_edit(edit after)
  saved_state.run_rules(before, after, edit tx)
  tx.broken_rule is none
}

test "a row belongs to the competition in its key" {
  expect is_allowed("ann", state => state.competitions.put("open", competition("open", "Open")))
  expect not is_allowed("ann", state => state.competitions.put("open", competition("cup", "Open")))
}

test "a competition's rows are deleted with it" {
  expect not is_allowed("ann", state => state.competitions.remove("cup"))
}

test "only its team changes a competition" {
  expect is_allowed("bo", state => state.competitions.put("cup", competition("cup", "Final")))
  expect not is_allowed("cy", state => state.competitions.put("cup", competition("cup", "Final")))
}

test "only its team changes a round" {
  expect is_allowed("bo", state => state.rounds.put(("cup", "final"), Private("cup", Round())))
  expect not is_allowed("cy", state => state.rounds.put(("cup", "final"), Private("cup", Round())))
  expect not is_allowed("bo", state => state.rounds.put(("cup", "final"), Private("open", Round())))
}

test "only the chief chooses the team" {
  expect is_allowed("ann", state => state.roles.put(("cup", "cy"), :setter))
  expect is_allowed("bo", state => state.roles.remove(("cup", "bo")))
  expect not is_allowed("bo", state => state.roles.put(("cup", "cy"), :setter))
  expect not is_allowed("bo", state => state.roles.put(("cup", "bo"), :chief))
  expect not is_allowed("bo", state => state.roles.remove(("cup", "ann")))
  expect not is_allowed("cy", state => state.roles.put(("cup", "cy"), :chief))
}

test "only the chief closes a clash or deletes a round" {
  var settled = round_with_clashes()
  settled.reject("1-jug")
  (user, is_chief) = each(("ann", true), ("bo", false))
  expect is_allowed(user, state => state.rounds.put(("cup", "semi"), Private("cup", settled)))
    == is_chief
  expect is_allowed(user, state => state.rounds.remove(("cup", "semi"))) == is_chief
}

test "the wall, the reach and the pieces' labels and kinds never change" {
  changed = each(
    competition("cup", "Cup", reach: 400),
    competition("cup", "Cup", jug: ("crimp", hold_of(0))),
    competition("cup", "Cup", jug: ("jug", block_of(1, 1, []))),
  )
  expect not is_allowed("ann", state => state.competitions.put("cup", changed))
}

test "a block's holes are never dropped or renumbered" {
  (holes, is_kept) = each<(List<(Offset, Offset)>, Bool)>(
    ([(3, 0), (2, 0)], true),
    ([(1, 0), (2, 0), (3, 0)], true),
    ([(1, 0)], false),
    ([(2, 0), (1, 0)], false),
    ([(2, 0), (3, 0)], false),
    ([(3, 0), (2, 0), (1, 0)], false),
  )
  corrected = competition("cup", "Cup", holes: holes)
  expect is_allowed("ann", state => state.competitions.put("cup", corrected)) == is_kept
}

fn correct_jug(edit state: State) {
  state.competitions.put("cup", competition("cup", "Cup", jug: ("jug", hold_of(1))))
}

test "only the chief corrects a piece" {
  expect is_allowed("ann", state => correct_jug(edit state))
  expect not is_allowed(each("bo", "cy"), state => correct_jug(edit state))
}

test "a correction changes only a round's tests" {
  var round = round_with_clashes()
  stamp = Stamp { by: "ann", at: Moment.epoch() }
  match each(0..3) {
    0 => round.reject("1-jug")
    1 => round.set_route(sample_kit(), "red", ["jug"], seen: none)
    else => {
      box: Upload = Map.of_pairs([("box", Change { was: none, now: on_wall(50, 5) })])
      _ = round.upload(sample_kit(), box, "2", stamp)
    }
  }

  is_corrected = each(false, true)
  expect is_corrected != is_allowed("ann", state => {
    if is_corrected { correct_jug(edit state) }
    state.rounds.put(("cup", "semi"), Private("cup", round))
  })
}

fn put_job(edit state: State, round: Label, owner: Str = "cup") {
  state.jobs.put("cup", Private(owner, Job(round, layout_of([("jug", on_wall(1, 1))]))))
}

test "only its team marks a job, and only the chief starts or ends one" {
  (user, is_chief, is_in_team) =
    each(("ann", true, true), ("bo", false, true), ("cy", false, false))
  expect is_allowed(user, state => put_job(edit state, "semi")) == is_chief
  expect is_allowed_in_job(user, state => put_job(edit state, "semi")) == is_in_team
  expect is_allowed_in_job(user, state => put_job(edit state, "final")) == is_chief
  expect is_allowed_in_job(user, state => state.jobs.remove("cup")) == is_chief
  expect not is_allowed(user, state => put_job(edit state, "semi", owner: "open"))
}

test "a round isn't deleted while it has a job" {
  expect not is_allowed_in_job("ann", state => state.rounds.remove(("cup", "semi")))
}

test "a job never changes a round" {
  expect not is_allowed_in_job("ann", state => {
    put_job(edit state, "semi")
    state.rounds.put(("cup", each("semi", "final")), Private("cup", Round()))
  })
}
