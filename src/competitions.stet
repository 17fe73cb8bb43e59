// The routes for competitions.
import json { Json }
import server/http { Created, Request, Response, SignedIn }
import server/private_rows { Private }
import server/verbs { Verbs }
import ./state { Competition, database, Title }

pub fn add_routes(edit router: http.Router<Text>) { router.write("POST /competitions", create) }

data NewCompetition is Json { name: Title }
data Summary is Json { id: Text, name: Text }

fn create(caller: SignedIn<Text>, request: Request, new: NewCompetition) -> Response {
  database.write(request, caller, (state, tx) => {
    id = tx.new_id()
    state.competitions.insert(id, Private(id, Competition { name: new.name }))
    Created(Summary { id, name: new.name }).respond()
  })
}
