// The handler by which a tablet uploads what it did offline.
import json { Json }
import server/http { Request, Response, SignedIn }
import server/verbs { Verbs }
import ../access
import ../merge { Upload }
import ../state { database }
import ./limits

pub fn add_handlers(edit router: http.Router<Text>) {
  router.with(limits.whole_wall, group => {
    group.write("POST /competitions/:id/rounds/:name/uploads", upload)
  })
}

data Changes is Json { changes: Upload }

fn upload(caller: SignedIn<Text>, request: Request, id: Str, name: Str, sent: Changes) -> Response {
  database.write(request, caller, (state, tx) => {
    viewer = access.writer_for(state, tx, id)
    upload_id = tx.new_id()
    receipt = viewer.edit_round(edit state, name, (round, kit) => {
      round.upload(kit, sent.changes, upload_id, access.stamp(tx))
    })

    http.json_of(200, receipt)
  })
}
