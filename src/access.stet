// Who may do what. Handlers look inside rows only through these functions, and don't test the
// caller themselves.
import error
import server/http
import server/private_rows { Private, Reader }
import server/saved_state { Tx }
import ./job { Job }
import ./kit { Kit }
import ./round { Round }
import ./route { Stamp }
import ./state { Competition, Role, State }

// A member of one competition's team.
pub check Viewer { reader: Reader, member_id: Text, pub readonly role: Role }

// Someone else's competition gets 404, as if it didn't exist.
pub fn viewer_for(state: State, caller: http.SignedIn<Text>, id: Str) -> Viewer {
  claim if succeeds { state.role(result.reader.owner, caller.id) == result.role }

  role = error.found(state.role(id, caller.id))
  Viewer { reader: private_rows.read_as(id), member_id: caller.id, role }
}

// The same inside a change, for the member that the change is made for.
pub fn writer_for(state: State, tx: Tx, id: Str) -> Viewer {
  claim if succeeds { state.role(result.reader.owner, tx.user_id) == result.role }

  role = error.found(state.role(id, tx.user_id))
  Viewer { reader: private_rows.read_as(id), member_id: tx.user_id, role }
}

pub fn Viewer.require_chief(self) {
  if @role is not :chief {
    fail error.forbidden("only the chief setter may do that", code: "chief_only")
  }
}

// The chief may dismiss a setter, and a setter may leave.
pub fn Viewer.require_chief_or_self(self, member_id: Str) {
  if member_id != @member_id { @require_chief() }
}

pub fn Viewer.competition(self, state: State) -> Competition {
  claim state.saved_competition(@reader.owner) is some(saved) and identical(result, saved)

  stored = state.competitions.get(@reader.owner) else panic("a role outlived its competition")
  stored.read(@reader) else panic("a row has the wrong owner")
}

pub fn Viewer.round(self, state: State, name: Str) -> Round {
  claim if state.saved_round(@reader.owner, name) is some(saved) {
    succeeds and identical(result, saved)
  } else {
    fails
  }

  stored = error.found(state.rounds.get((@reader.owner, name)))
  stored.read(@reader) else panic("a row has the wrong owner")
}

pub fn Viewer.job(self, state: State) -> Job? {
  claim identical(result, state.saved_job(@reader.owner))

  stored = try state.jobs.get(@reader.owner)
  stored.read(@reader) else panic("a row has the wrong owner")
}

// Saves the round once `change` has edited it, and returns what that does.
pub fn Viewer.edit_round<T: Owned, E>(
  self,
  edit state: State,
  name: Str,
  change: fn(edit Round, Kit) -> T fails E,
) -> T {
  var round = @round(state, name)
  outcome = change(edit round, @competition(state).kit)
  state.rounds.put((@reader.owner, name), Private(@reader.owner, round))
  outcome
}

pub fn stamp(tx: Tx) -> Stamp {
  member = tx.members.get(tx.user_id) else panic("accounts are never removed")
  Stamp { by: member.name, at: tx.now }
}
