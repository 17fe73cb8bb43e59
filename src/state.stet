// The stored data, and the rules that every change to it follows.
part state_rules

import server/private_rows { Private }
import server/saved_state { Tx }
import server/store
import ./job { Job }
import ./kit { Kit, Label }
import ./round { Round }

pub const max_competitions_per_chief = 100
pub const max_team_size = 100
pub const max_rounds = 30

pub type Title = Text where 1 <= it.size <= 200

// `rounds` has the rounds' names, in the order that they're climbed.
pub data Competition { name: Title, kit: Kit, rounds: List<Label> = [] }

pub type Role = chief | setter

pub data RoleIndexes { member: store.Index<Text>, chief: store.Index<Text> }

pub RoleIndexes is store.Indexes<(Text, Text), Role> {
  fn add_keys(edit self, key: (Text, Text), role: Role) {
    @member.add(key.1)
    if role is :chief { @chief.add(key.1) }
  }
}

// The owner of each `Private` row is its competition's id. Handlers can look inside one only
// through access.stet.
pub type State {
  pub competitions: store.Table<Text, Private<Competition>> = store.Table(),

  // By competition and name.
  pub rounds: store.Table<(Text, Text), Private<Round>> = store.Table(),

  // By competition, so that each has one at most.
  pub jobs: store.Table<Text, Private<Job>> = store.Table(),

  // By competition and member.
  pub roles: store.Table<(Text, Text), Role, store.InMemory, RoleIndexes> = store.Table(),
}

pub State is store.Tables

pub const database = saved_state.Database<State>.new()

pub fn State.role(self, competition_id: Str, member_id: Str) -> Role? {
  @roles.get((competition_id, member_id))
}

// These say what's saved, for claims. They're never built, so no handler can call them.
pub spec fn State.saved_competition(self, id: Str) -> Competition? {
  (try @competitions.row(id)).read(private_rows.read_as(id))
}

pub spec fn State.saved_round(self, id: Str, name: Str) -> Round? {
  (try @rounds.row((id, name))).read(private_rows.read_as(id))
}

pub spec fn State.saved_job(self, id: Str) -> Job? {
  (try @jobs.row(id)).read(private_rows.read_as(id))
}

// Every saved round and job is sound with its own competition's wall and stock.
pub spec fn State.is_valid(self) -> Bool { @has_sound_rounds() and @has_sound_jobs() }

spec fn State.has_sound_rounds(self) -> Bool {
  every id: Text {
    every name: Text {
      if @saved_round(id, name) is some(round) {
        @saved_competition(id) is some(competition) and round.is_sound(competition.kit)
      }
    }
  }
}

spec fn State.has_sound_jobs(self) -> Bool {
  every id: Text {
    if @saved_job(id) is some(job) {
      @saved_competition(id) is some(competition) and job.is_sound(competition.kit)
    }
  }
}

// No route is tested in a round that's new, and no test outlives an edit within its reach.
spec fn State.has_no_stale_test(self, before: State) -> Bool {
  every id: Text {
    every name: Text {
      if @saved_round(id, name) is some(round) {
        if before.saved_round(id, name) is some(was) {
          before.saved_competition(id) is some(competition)
            and round.has_no_stale_test(was, competition.kit)
        } else {
          every _, route in round.routes { not route.is_tested() }
        }
      }
    }
  }
}

// No test outlives a correction within its reach, in any round.
spec fn State.has_no_mismeasured_test(self, before: State) -> Bool {
  every id: Text {
    every name: Text {
      if before.saved_competition(id) is some(earlier)
          and @saved_competition(id) is some(competition)
          and not competition.kit.extends(earlier.kit)
          and @saved_round(id, name) is some(round) {
        before.saved_round(id, name) is some(was)
          and round.has_undisturbed_tests(competition.kit, was, earlier.kit)
      }
    }
  }
}

pub proof fn new_state_is_valid() { claim State {}.is_valid() }

pub State is saved_state.Stored {
  keeps_members = true

  fn rules(before: State, after: State, edit tx: Tx) {
    row_rules(before, after, edit tx)
    team_rules(before, after, edit tx)
    correction_rules(before, after, edit tx)
    job_rules(before, after, edit tx)

    // These are proved of every change, and never run. The first two are steps toward the third.
    if not tx.skips_proof {
      proved require if before.is_valid() { after.has_sound_rounds() }
      proved require if before.is_valid() { after.has_sound_jobs() }
      proved require if before.is_valid() { after.is_valid() }
      proved require if before.is_valid() { after.has_no_stale_test(before) }
      proved require if before.is_valid() { after.has_no_mismeasured_test(before) }
    }
  }
}
