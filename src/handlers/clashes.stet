// The handlers by which the chief setter sees and settles clashes.
import json { Json }
import server/http { Request, Response, SignedIn }
import server/verbs { Verbs }
import ../access
import ../kit { Label }
import ../layout { displaced_by, Placement }
import ../merge { ClashKind }
import ../round { Removals }
import ../route { Stamp }
import ../state { database }
import ./limits

pub fn add_handlers(edit router: http.Router<Text>) {
  router.read("GET /competitions/:id/rounds/:name/clashes", list)
  router.write("POST /competitions/:id/rounds/:name/clashes/:clash/reject", reject)
  router.with(limits.whole_wall, group => {
    group.write("POST /competitions/:id/rounds/:name/clashes/:clash/accept", accept)
  })
}

// `current`, `in_the_way` and `carried` describe the plan as it is now, and not as it was at the
// upload.
data OpenClash {
  id: Text,
  kind: ClashKind,
  piece: Label,
  wanted: Placement?,
  current: Placement?,
  in_the_way: List<Label>,
  carried: List<Label>,
  uploaded: Stamp,
}

data OpenClashes is Json { clashes: List<OpenClash>, total: Int }
data Paging is http.Query { skip: Size = 0 }

const page_size = 100

fn list(
  caller: SignedIn<Text>,
  request: Request,
  id: Str,
  name: Str,
  paging: Paging,
) -> OpenClashes {
  database.read(request, state => {
    viewer = access.viewer_for(state, caller, id)
    viewer.require_chief()
    (round, kit) = (viewer.round(state, name), viewer.competition(state).kit)
    page = round.clashes[min(paging.skip, round.clashes.size)..].first_items(page_size)
    clashes = page.map(clash => {
      displaced = displaced_by(kit, round.layout, clash.piece, clash.wanted)
      OpenClash {
        id: clash.id,
        kind: clash.kind,
        piece: clash.piece,
        wanted: clash.wanted,
        current: round.layout.get(clash.piece),
        in_the_way: displaced.in_the_way,
        carried: displaced.carried,
        uploaded: clash.uploaded,
      }
    })

    OpenClashes { clashes, total: round.clashes.size }
  })
}

fn reject(caller: SignedIn<Text>, request: Request, id: Str, name: Str, clash: Str) -> Response {
  database.write(request, caller, (state, tx) => {
    viewer = access.writer_for(state, tx, id)
    viewer.require_chief()
    viewer.edit_round(edit state, name, (round, _) => round.reject(clash))
    http.empty(204)
  })
}

// `current` is the piece's placement as the chief saw it in the list.
data Consent is Json { current: Placement?, remove: Removals = [] }

fn accept(
  caller: SignedIn<Text>,
  request: Request,
  id: Str,
  name: Str,
  clash: Str,
  consent: Consent,
) -> Response {
  database.write(request, caller, (state, tx) => {
    viewer = access.writer_for(state, tx, id)
    viewer.require_chief()
    settlement = viewer.edit_round(
      edit state,
      name,
      (round, kit) => round.accept(kit, clash, consent.current, consent.remove, access.stamp(tx)),
    )
    http.json_of(200, settlement)
  })
}
