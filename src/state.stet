// The stored data, and the rules that every change to it follows.
import server/private_rows { Private }
import server/saved_state { Tx }
import server/store
import ./job { Job }
import ./kit { Kit, Label }
import ./round { Round }

pub const max_competitions_per_chief = 100
pub const max_team_size = 100
pub const max_rounds = 30

pub type Title = Text where 1 <= it.size <= 200

// `rounds` has the rounds' names, in the order that they're climbed.
pub data Competition { name: Title, kit: Kit, rounds: List<Label> = [] }

pub type Role = chief | setter

pub data RoleIndexes { member: store.Index<Text>, chief: store.Index<Text> }

pub RoleIndexes is store.Indexes<(Text, Text), Role> {
  fn add_keys(edit self, key: (Text, Text), role: Role) {
    @member.add(key.1)
    if role is :chief { @chief.add(key.1) }
  }
}

// The owner of each `Private` row is its competition's id. Handlers can look inside one only
// through access.stet.
pub type State {
  pub competitions: store.Table<Text, Private<Competition>> = store.Table(),

  // By competition and name.
  pub rounds: store.Table<(Text, Text), Private<Round>> = store.Table(),

  // By competition, so that each has one at most.
  pub jobs: store.Table<Text, Private<Job>> = store.Table(),

  // By competition and member.
  pub roles: store.Table<(Text, Text), Role, store.InMemory, RoleIndexes> = store.Table(),
}

pub State is store.Tables

pub const database = saved_state.Database<State>.new()

pub fn State.role(self, competition_id: Str, member_id: Str) -> Role? {
  @roles.get((competition_id, member_id))
}

// These say what's saved, for claims. They're never built, so no handler can call them.
pub spec fn State.saved_competition(self, id: Str) -> Competition? {
  (try @competitions.row(id)).read(private_rows.read_as(id))
}

pub spec fn State.saved_round(self, id: Str, name: Str) -> Round? {
  (try @rounds.row((id, name))).read(private_rows.read_as(id))
}

pub spec fn State.saved_job(self, id: Str) -> Job? {
  (try @jobs.row(id)).read(private_rows.read_as(id))
}

// Every saved round and job is sound with its own competition's wall and stock.
pub spec fn State.is_valid(self) -> Bool { @has_sound_rounds() and @has_sound_jobs() }

spec fn State.has_sound_rounds(self) -> Bool {
  every id: Text {
    every name: Text {
      if @saved_round(id, name) is some(round) {
        @saved_competition(id) is some(competition) and round.is_sound(competition.kit)
      }
    }
  }
}

spec fn State.has_sound_jobs(self) -> Bool {
  every id: Text {
    if @saved_job(id) is some(job) {
      @saved_competition(id) is some(competition) and job.is_sound(competition.kit)
    }
  }
}

// No route is tested in a round that's new, and no test outlives an edit within its reach.
spec fn State.has_no_stale_test(self, before: State) -> Bool {
  every id: Text {
    every name: Text {
      if @saved_round(id, name) is some(round) {
        if before.saved_round(id, name) is some(was) {
          before.saved_competition(id) is some(competition)
            and round.has_no_stale_test(was, competition.kit)
        } else {
          every _, route in round.routes { not route.is_tested() }
        }
      }
    }
  }
}

// No test outlives a correction within its reach, in any round.
spec fn State.has_no_mismeasured_test(self, before: State) -> Bool {
  every id: Text {
    every name: Text {
      if before.saved_competition(id) is some(earlier)
          and @saved_competition(id) is some(competition)
          and not competition.kit.extends(earlier.kit)
          and @saved_round(id, name) is some(round) {
        before.saved_round(id, name) is some(was)
          and round.has_undisturbed_tests(competition.kit, was, earlier.kit)
      }
    }
  }
}

fn is_correction(before: Competition?, after: Competition?) -> Bool {
  before is some(was) and after is some(now) and not now.kit.extends(was.kit)
}

pub proof fn new_state_is_valid() { claim State {}.is_valid() }

pub State is saved_state.Stored {
  keeps_members = true

  fn rules(before: State, after: State, edit tx: Tx) {
    // A new table won't compile until it's listed here.
    State { competitions, rounds, jobs, roles } = after

    true_owner = competitions.all_changes(
      before.competitions,
      (id, _, row) => (row?.owner else id) == id,
    )
      and rounds.all_changes(before.rounds, ((id, _), _, row) => (row?.owner else id) == id)
      and jobs.all_changes(before.jobs, (id, _, row) => (row?.owner else id) == id)
    kept_true_owner = tx.keeps_rule("a row belongs to the competition in its key", true_owner)
    proved require kept_true_owner

    by_team = competitions.all_changes(before.competitions, (id, old_row, _) => {
      old_row is none or before.role(id, tx.user_id) is not none
    })

    kept_by_team = tx.keeps_rule("only its team changes a competition", by_team)
    proved require kept_by_team

    rounds_by_team =
      rounds.all_changes(before.rounds, ((id, _), _, _) => before.role(id, tx.user_id) is not none)
    kept_rounds_by_team = tx.keeps_rule("only its team changes a round", rounds_by_team)
    proved require kept_rounds_by_team

    settled_by_chief = rounds.all_changes(before.rounds, ((id, _), old_row, new_row) => {
      if before.role(id, tx.user_id) == :chief { return true }
      reader = private_rows.read_as(id)
      was = old_row?.read(reader) else return true
      now = new_row?.read(reader) else return false
      was.clashes == now.clashes.first_items(was.clashes.size)
    })

    kept_settled_by_chief =
      tx.keeps_rule("only the chief closes a clash or deletes a round", settled_by_chief)
    proved require kept_settled_by_chief

    none_left = competitions.all_changes(before.competitions, (id, _, row) => {
      row is not none
        or (rounds.count_under(id) == 0 and roles.count_under(id) == 0 and not jobs.has(id))
    })

    kept_none_left = tx.keeps_rule("a competition's rows are deleted with it", none_left)
    proved require kept_none_left

    kit_stays = competitions.all_changes(before.competitions, (id, old_row, new_row) => {
      reader = private_rows.read_as(id)
      was = old_row?.read(reader) else return true
      now = new_row?.read(reader) else return true
      now.kit.extends_or_corrects(was.kit)
    })

    kept_kit_stays =
      tx.keeps_rule("the wall, the reach and the pieces' labels and kinds never change", kit_stays)
    proved require kept_kit_stays

    holes_stay = competitions.all_changes(before.competitions, (id, old_row, new_row) => {
      reader = private_rows.read_as(id)
      was = old_row?.read(reader) else return true
      now = new_row?.read(reader) else return true
      now.kit.keeps_holes(was.kit)
    })

    kept_holes_stay = tx.keeps_rule("a block's holes are never dropped or renumbered", holes_stay)
    proved require kept_holes_stay

    corrected_by_chief = competitions.all_changes(before.competitions, (id, old_row, new_row) => {
      reader = private_rows.read_as(id)
      before.role(id, tx.user_id) == :chief
        or not is_correction(old_row?.read(reader), new_row?.read(reader))
    })

    kept_corrected_by_chief = tx.keeps_rule("only the chief corrects a piece", corrected_by_chief)
    proved require kept_corrected_by_chief

    same_plans = competitions.all_changes(before.competitions, (id, old_row, new_row) => {
      reader = private_rows.read_as(id)
      if not is_correction(old_row?.read(reader), new_row?.read(reader)) { return true }
      rounds.all_changes(before.rounds, (_, old_round, new_round) => {
        old_round?.read(reader) is some(was)
          and new_round?.read(reader) is some(now)
          and now.has_same_plan(was)
      })
    })

    kept_same_plans = tx.keeps_rule("a correction changes only a round's tests", same_plans)
    proved require kept_same_plans

    by_chief = roles.all_changes(before.roles, ((id, member), _, role) => {
      is_founding = not before.competitions.has(id) and member == tx.user_id
      is_leaving = role is none and member == tx.user_id
      before.role(id, tx.user_id) == :chief or is_founding or is_leaving
    })

    kept_by_chief = tx.keeps_rule("only the chief chooses the team", by_chief)
    proved require kept_by_chief

    run_by_chief = jobs.all_changes(before.jobs, (id, old_row, new_row) => {
      role = before.role(id, tx.user_id) else return false
      reader = private_rows.read_as(id)
      role is :chief or old_row?.read(reader)?.round == new_row?.read(reader)?.round
    })

    kept_run_by_chief = tx.keeps_rule(
      "only its team marks a job, and only the chief starts or ends one",
      run_by_chief,
    )
    proved require kept_run_by_chief

    round_stays = rounds.all_changes(before.rounds, ((id, name), _, row) => {
      if row is not none { return true }
      job = jobs.get(id)?.read(private_rows.read_as(id)) else return true
      job.round != name
    })

    kept_round_stays = tx.keeps_rule("a round isn't deleted while it has a job", round_stays)
    proved require kept_round_stays

    plans_untouched = jobs.all_changes(before.jobs, (id, _, _) => {
      not competitions.has(id) or rounds.all_changes(before.rounds, (_, _, _) => false)
    })

    kept_plans_untouched = tx.keeps_rule("a job never changes a round", plans_untouched)
    proved require kept_plans_untouched

    // These are proved of every change, and never run. The first two are steps toward the third.
    if not tx.skips_proof {
      proved require if before.is_valid() { after.has_sound_rounds() }
      proved require if before.is_valid() { after.has_sound_jobs() }
      proved require if before.is_valid() { after.is_valid() }
      proved require if before.is_valid() { after.has_no_stale_test(before) }
      proved require if before.is_valid() { after.has_no_mismeasured_test(before) }
    }
  }
}
