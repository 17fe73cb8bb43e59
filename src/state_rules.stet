// The rules that `State.rules` checks at every save, by subject. Each is also proved of every
// handler.
part of state

fn row_rules(before: State, after: State, edit tx: Tx) {
  // A new table won't compile until it's listed here.
  State { competitions, rounds, jobs, roles } = after

  true_owner = competitions.all_changes(
    before.competitions,
    (id, _, row) => (row?.owner else id) == id,
  )
    and rounds.all_changes(before.rounds, ((id, _), _, row) => (row?.owner else id) == id)
    and jobs.all_changes(before.jobs, (id, _, row) => (row?.owner else id) == id)
  kept_true_owner = tx.keeps_rule("a row belongs to the competition in its key", true_owner)
  proved require kept_true_owner

  none_left = competitions.all_changes(before.competitions, (id, _, row) => {
    row is not none
      or (rounds.count_under(id) == 0 and roles.count_under(id) == 0 and not jobs.has(id))
  })

  kept_none_left = tx.keeps_rule("a competition's rows are deleted with it", none_left)
  proved require kept_none_left
}

fn team_rules(before: State, after: State, edit tx: Tx) {
  by_team = after.competitions.all_changes(before.competitions, (id, old_row, _) => {
    old_row is none or before.role(id, tx.user_id) is not none
  })

  kept_by_team = tx.keeps_rule("only its team changes a competition", by_team)
  proved require kept_by_team

  rounds_by_team = after.rounds.all_changes(before.rounds, ((id, _), _, _) => {
    before.role(id, tx.user_id) is not none
  })

  kept_rounds_by_team = tx.keeps_rule("only its team changes a round", rounds_by_team)
  proved require kept_rounds_by_team

  by_chief = after.roles.all_changes(before.roles, ((id, member), _, role) => {
    is_founding = not before.competitions.has(id) and member == tx.user_id
    is_leaving = role is none and member == tx.user_id
    before.role(id, tx.user_id) == :chief or is_founding or is_leaving
  })

  kept_by_chief = tx.keeps_rule("only the chief chooses the team", by_chief)
  proved require kept_by_chief

  settled_by_chief = after.rounds.all_changes(before.rounds, ((id, _), old_row, new_row) => {
    if before.role(id, tx.user_id) == :chief { return true }
    reader = private_rows.read_as(id)
    was = old_row?.read(reader) else return true
    now = new_row?.read(reader) else return false
    was.clashes == now.clashes.first_items(was.clashes.size)
  })

  kept_settled_by_chief =
    tx.keeps_rule("only the chief closes a clash or deletes a round", settled_by_chief)
  proved require kept_settled_by_chief
}

// Any edit of a kit that doesn't just extend it is a correction.
fn correction_rules(before: State, after: State, edit tx: Tx) {
  kit_stays = all_kit_edits(before, after, (_, was, now) => {
    now.keeps_wall_and_reach(was)
      and now.keeps_pieces(was, (earlier, shape) => shape.is_same_kind(earlier))
  })

  kept_kit_stays =
    tx.keeps_rule("the wall, the reach and the pieces' labels and kinds never change", kit_stays)
  proved require kept_kit_stays

  holes_stay = all_kit_edits(before, after, (_, was, now) => {
    now.keeps_pieces(was, (earlier, shape) => shape == earlier or shape.keeps_holes(earlier))
  })

  kept_holes_stay = tx.keeps_rule("a block's holes are never dropped or renumbered", holes_stay)
  proved require kept_holes_stay

  by_chief = all_kit_edits(before, after, (id, was, now) => {
    before.role(id, tx.user_id) == :chief or now.extends(was)
  })

  kept_by_chief = tx.keeps_rule("only the chief corrects a piece", by_chief)
  proved require kept_by_chief

  same_plans = all_kit_edits(before, after, (id, was, now) => {
    if now.extends(was) { return true }
    reader = private_rows.read_as(id)
    after.rounds.all_changes(before.rounds, (_, old_row, new_row) => {
      old_row?.read(reader) is some(earlier)
        and new_row?.read(reader) is some(round)
        and round.has_same_plan(earlier)
    })
  })

  kept_same_plans = tx.keeps_rule("a correction changes only a round's tests", same_plans)
  proved require kept_same_plans
}

// Returns whether `rule(id, was, now)` holds of the old and new kit of each competition that was
// edited. It leaves out those that were added or deleted.
fn all_kit_edits(before: State, after: State, rule: fn(Text, Kit, Kit) -> Bool) -> Bool {
  after.competitions.all_changes(before.competitions, (id, old_row, new_row) => {
    reader = private_rows.read_as(id)
    was = old_row?.read(reader) else return true
    now = new_row?.read(reader) else return true
    rule(id, was.kit, now.kit)
  })
}

fn job_rules(before: State, after: State, edit tx: Tx) {
  run_by_chief = after.jobs.all_changes(before.jobs, (id, old_row, new_row) => {
    role = before.role(id, tx.user_id) else return false
    reader = private_rows.read_as(id)
    role is :chief or old_row?.read(reader)?.round == new_row?.read(reader)?.round
  })

  kept_run_by_chief =
    tx.keeps_rule("only its team marks a job, and only the chief starts or ends one", run_by_chief)
  proved require kept_run_by_chief

  round_stays = after.rounds.all_changes(before.rounds, ((id, name), _, row) => {
    if row is not none { return true }
    job = after.jobs.get(id)?.read(private_rows.read_as(id)) else return true
    job.round != name
  })

  kept_round_stays = tx.keeps_rule("a round isn't deleted while it has a job", round_stays)
  proved require kept_round_stays

  plans_untouched = after.jobs.all_changes(before.jobs, (id, _, _) => {
    not after.competitions.has(id) or after.rounds.all_changes(before.rounds, (_, _, _) => false)
  })

  kept_plans_untouched = tx.keeps_rule("a job never changes a round", plans_untouched)
  proved require kept_plans_untouched
}
