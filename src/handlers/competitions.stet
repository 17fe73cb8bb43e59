// The handlers for competitions, their teams and their stock of pieces.
import error
import json { Json }
import server/http { Created, Request, Response, SignedIn }
import server/private_rows { Private }
import server/verbs { Verbs }
import ../access
import ../kit { AdditionRefusal, Kit, Label, Reach, Stock, Wall }
import ../state { Competition, database, max_competitions_per_chief, max_team_size, Role, Title }
import ./limits

pub fn add_handlers(edit router: http.Router<Text>) {
  router.write("POST /competitions", create)
  router.read("GET /competitions", list)
  router.read("GET /competitions/:id", show)
  router.write("DELETE /competitions/:id", delete)
  router.write("PUT /competitions/:id/setters/:name", add_setter)
  router.write("DELETE /competitions/:id/setters/:name", remove_setter)
  router.read("GET /competitions/:id/pieces", list_pieces)
  router.with(limits.whole_wall, group => {
    group.write("POST /competitions/:id/pieces", add_pieces)
  })
}

data NewCompetition is Json { name: Title, wall: Wall, reach: Reach = 2_000 }
data Summary is Json { id: Text, name: Text, role: Role }

fn create(caller: SignedIn<Text>, request: Request, new: NewCompetition) -> Response {
  database.write(request, caller, (state, tx) => {
    if state.roles.count_by(it => it.chief, tx.user_id) >= max_competitions_per_chief {
      fail error.conflict("you have too many competitions", code: "over_quota")
    }

    id = tx.new_id()
    competition = Competition { name: new.name, kit: Kit(new.wall, new.reach) }
    state.competitions.insert(id, Private(id, competition))
    state.roles.insert((id, tx.user_id), :chief)
    Created(Summary { id, name: new.name, role: :chief }).respond()
  })
}

data Paging is http.Query { from: Text = "" }
data Summaries is Json { competitions: List<Summary>, next: Text? }

fn list(caller: SignedIn<Text>, request: Request, paging: Paging) -> Summaries {
  database.read(request, state => {
    rows = state.roles.all_with_key(it => it.member, caller.id)
    page = rows.page(paging.from, 50, ((id, _), role) => {
      Summary { id, name: access.viewer_for(state, caller, id).competition(state).name, role }
    })

    Summaries { competitions: page.items, next: page.next }
  })
}

data Teammate is Json { name: Text, role: Role }

data Details is Json {
  id: Text,
  name: Text,
  wall: Wall,
  reach: Reach,
  rounds: List<Label>,
  job: Label?,
  team: List<Teammate>,
}

fn show(caller: SignedIn<Text>, request: Request, id: Str) -> Details {
  accounts = database.members()
  database.read(request, state => {
    viewer = access.viewer_for(state, caller, id)
    Competition { name, kit, rounds } = viewer.competition(state)
    job: Label? = viewer.job(state)?.round

    // An account that's newer than `accounts` is left out, as it would have been a moment earlier.
    team = state.roles.all().under(id).to_list().filter_map((((_, member_id), role)) => {
      Teammate { name: (try accounts.get(member_id)).name, role }
    })

    Details { id, name, wall: kit.wall, reach: kit.reach, rounds, job, team }
  })
}

fn delete(caller: SignedIn<Text>, request: Request, id: Str) -> Response {
  database.write(request, caller, (state, tx) => {
    access.writer_for(state, tx, id).require_chief()
    state.competitions.remove(id)
    state.jobs.remove(id)
    _ = state.rounds.remove_range(:under(id))
    _ = state.roles.remove_range(:under(id))
    http.empty(204)
  })
}

fn add_setter(caller: SignedIn<Text>, request: Request, id: Str, name: Str) -> Response {
  database.write(request, caller, (state, tx) => {
    access.writer_for(state, tx, id).require_chief()
    member = error.found(tx.members.by_name(name))
    if state.role(id, member.id) is none {
      if state.roles.count_under(id) >= max_team_size {
        fail error.conflict("the team is full", code: "over_quota")
      }

      state.roles.insert((id, member.id), :setter)
    }

    http.empty(204)
  })
}

fn remove_setter(caller: SignedIn<Text>, request: Request, id: Str, name: Str) -> Response {
  database.write(request, caller, (state, tx) => {
    viewer = access.writer_for(state, tx, id)
    member = error.found(tx.members.by_name(name))
    viewer.require_chief_or_self(member.id)
    if error.found(state.role(id, member.id)) is :chief {
      fail error.conflict("the chief setter can't leave", code: "chief_stays")
    }

    state.roles.remove((id, member.id))
    tx.withhold_stored_responses(member.id)
    http.empty(204)
  })
}

data StockBody is Json { pieces: Stock }

fn list_pieces(caller: SignedIn<Text>, request: Request, id: Str) -> StockBody {
  database.read(request, state => {
    StockBody { pieces: access.viewer_for(state, caller, id).competition(state).kit.pieces }
  })
}

fn add_pieces(caller: SignedIn<Text>, request: Request, id: Str, added: StockBody) -> Response {
  database.write(request, caller, (state, tx) => {
    var competition = access.writer_for(state, tx, id).competition(state)
    competition.kit.add_pieces(added.pieces) catch refusal { fail refusal_error(refusal) }
    state.competitions.put(id, Private(id, competition))
    http.empty(204)
  })
}

fn refusal_error(refusal: AdditionRefusal) -> error.Error {
  match refusal {
    :label_taken(label) => {
      taken = error.conflict("another piece has that label", code: "label_taken")
      error.with_field(taken, "pieces.{label}")
    }
    :too_many => error.conflict("the competition has too many pieces", code: "over_quota")
  }
}
