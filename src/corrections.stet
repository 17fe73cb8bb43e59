// The route by which the chief setter corrects a piece's measurements.
import server/http { Request, Response, SignedIn }
import server/private_rows { Private }
import server/verbs { Verbs }
import ./access { Viewer }
import ./competitions { stock_error }
import ./kit { Label, Shape }
import ./limits
import ./round { check_correction }
import ./route { Stamp }
import ./state { database, State }

pub fn add_routes(edit router: http.Router<Text>) {
  router.with(limits.all_rounds, group => {
    group.write("PUT /competitions/:id/pieces/:label", correct)
  })
}

fn correct(
  caller: SignedIn<Text>,
  request: Request,
  id: Str,
  label: Label,
  shape: Shape,
) -> Response {
  database.write(request, caller, (state, tx) => {
    correct_piece(edit state, access.writer_for(state, tx, id), id, label, shape, access.stamp(tx))
    http.empty(204)
  })
}

// If this fails partway, the change saves none of it.
fn correct_piece(
  edit state: State,
  viewer: Viewer,
  id: Str,
  piece: Label,
  shape: Shape,
  stamp: Stamp,
) {
  viewer.require_chief()
  var competition = viewer.competition(state)
  if competition.kit.pieces.get(piece) == shape { return }
  kit = competition.kit.corrected(piece, shape) catch refusal { fail stock_error(refusal) }
  for key in state.rounds.keys_in(:under(id)) {
    var round = viewer.round(state, key.1)
    withdrawn = round.remeasure(competition.kit, kit, piece, "rounds.{key.1}", stamp)
    if not withdrawn.is_empty() { state.rounds.put(key, Private(id, round)) }
  }

  if viewer.job(state) is some(job) { check_correction(kit, job.record, piece, "job") }
  competition.kit = kit
  state.competitions.put(id, Private(id, competition))
}
