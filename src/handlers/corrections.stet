// The handler by which the chief setter corrects a piece's measurements.
import error
import server/http { Request, Response, SignedIn }
import server/private_rows { Private }
import server/saved_state { Tx }
import server/verbs { Verbs }
import ../access
import ../kit { CorrectionRefusal, Kit, Label, Shape }
import ../state { database, State }
import ./limits

pub fn add_handlers(edit router: http.Router<Text>) {
  router.with(limits.all_rounds, group => {
    group.write("PUT /competitions/:id/pieces/:label", correct)
  })
}

fn correct(
  caller: SignedIn<Text>,
  request: Request,
  id: Str,
  label: Label,
  shape: Shape,
) -> Response {
  database.write(request, caller, (state, tx) => {
    correct_piece(edit state, tx, id, label, shape)
    http.empty(204)
  })
}

spec fn is_sound_with(state: State, id: Str, kit: Kit) -> Bool {
  (if state.saved_job(id) is some(job) { job.is_sound(kit) }) and every name: Text {
    if state.saved_round(id, name) is some(round) { round.is_sound(kit) }
  }
}

// If this fails partway, the change saves none of it.
fn correct_piece(edit state: State, tx: Tx, id: Str, piece: Label, shape: Shape) {
  claim identical(state.jobs, (old state).jobs) and identical(state.roles, (old state).roles)
  claim state.competitions.differs_only_at((old state).competitions, id)
  claim every owner: Text {
    every name: Text {
      if owner != id {
        identical(state.rounds.row((owner, name)), (old state).rounds.row((owner, name)))
      }
    }
  }

  // Only the chief corrects a piece. Just that piece's measurements change, and the rounds' tests.
  claim if succeeds {
    (old state).role(id, tx.user_id) == :chief
      and (old state).saved_competition(id) is some(was)
      and state.saved_competition(id) is some(now)
      and now.kit.pieces.get(piece) == shape
      and now.kit.corrects(was.kit, piece)
      and if was.kit.pieces.get(piece) == shape {
        identical(state, old state)
      } else {
        every name: Text {
          if (old state).saved_round(id, name) is some(earlier) {
            state.saved_round(id, name) is some(round)
              and round.is_remeasured(now.kit, earlier, was.kit)
          } else {
            identical(state.rounds.row((id, name)), (old state).rounds.row((id, name)))
          }
        }
      }
  }

  claim if succeeds and (old state).is_valid() and state.saved_job(id) is some(job) {
    state.saved_competition(id) is some(now) and job.is_sound(now.kit)
  }

  // The chief's correction is refused just if a round or the job's record has no place for it.
  claim if (old state).is_valid()
      and (old state).role(id, tx.user_id) == :chief
      and (old state).saved_competition(id) is some(was) {
    if was.kit.corrected(piece, shape) returns kit { succeeds == is_sound_with(old state, id, kit) }
  }

  viewer = access.writer_for(state, tx, id)
  viewer.require_chief()
  var competition = viewer.competition(state)
  if competition.kit.pieces.get(piece) == shape { return }
  kit = competition.kit.corrected(piece, shape) catch refusal { fail refusal_error(refusal) }
  stamp = access.stamp(tx)
  keys = state.rounds.keys_in(:under(id))
  for done, key in keys {
    invariant every other: (Text, Text) {
      keys[..done].has(other) or identical(state.rounds.row(other), (old state).rounds.row(other))
    }

    invariant every name: Text {
      if keys[..done].has((id, name)) {
        state.saved_round(id, name) is some(now)
          and (old state).saved_round(id, name) is some(was)
          and now.is_remeasured(kit, was, competition.kit)
      }
    }

    var round = viewer.round(state, key.1)
    withdrawn = round.remeasure(competition.kit, kit, piece, "rounds.{key.1}", stamp)
    if not withdrawn.is_empty() { state.rounds.put(key, Private(id, round)) }
  }

  prove every name: Text {
    keys.has((id, name)) == ((old state).rounds.row((id, name)) is not none)
  }

  if viewer.job(state) is some(job) { job.check_correction(kit, piece) }
  competition.kit = kit
  state.competitions.put(id, Private(id, competition))
}

fn refusal_error(refusal: CorrectionRefusal) -> error.Error {
  match refusal {
    :unknown_piece => error.not_found()
    :kind_differs =>
      error.conflict("a hold can't become a block, or a block a hold", code: "kind_differs")
    :holes_changed =>
      error.conflict("a block's holes can't be dropped or renumbered", code: "holes_changed")
  }
}
