// One round's plan. Its fields are private to this module, so every edit comes through here.
import error
import json { Json }
import server/store
import ./kit { Kit, Label }
import ./layout { is_clear, Layout, misfit, Placement }
import ./merge { ClashKind, merge, Upload }

pub const max_clashes = 2_000

// Who did something, and when the server heard of it.
pub data Stamp { by: Text, at: Moment }

// A setter's change that's waiting for the chief. `wanted` is none if it takes the piece off.
pub data Clash is Json {
  id: Text,
  kind: ClashKind,
  piece: Label,
  wanted: Placement?,
  uploaded: Stamp,
}

pub type Round { pub readonly layout: Layout, pub readonly clashes: List<Clash> }
pub Round is store.Row

pub fn Round.new() -> Round { Round { layout: Map(), clashes: [] } }

// Returns a new round that starts from this one's wall.
pub fn Round.successor(self) -> Round { Round { layout: @layout, clashes: [] } }

// `merged` and `clashes` name each of an upload's pieces once between them.
pub data Receipt is Json { merged: List<Label>, clashes: List<Clash> }

pub fn Round.upload(edit self, kit: Kit, upload: Upload, upload_id: Str, stamp: Stamp) -> Receipt {
  claim if is_clear(kit, old @layout) { is_clear(kit, @layout) }

  for piece, change in upload { check_fits(kit, piece, change.now, "changes.{piece}") }
  outcome = merge(kit, @layout, upload)

  // A tablet that sends the same change again gets the clash that's already open.
  var clashes = List<Clash>(), opened = List<Clash>()
  for piece, held in outcome.held_back {
    if @clashes.first_where(
      it => it.piece == piece and it.wanted == held.wanted and it.uploaded.by == stamp.by
    ) is some(open) {
      clashes.push(open)
    } else {
      clash = Clash {
        id: "{upload_id}-{piece}",
        kind: held.kind,
        piece,
        wanted: held.wanted,
        uploaded: stamp,
      }

      clashes.push(clash)
      opened.push(clash)
    }
  }

  if @clashes.size + opened.size > max_clashes {
    fail error.conflict("too many clashes are waiting for the chief setter", code: "over_quota")
  }

  @clashes.append(opened)
  @layout = outcome.layout
  Receipt { merged: upload.keys().filter(piece => not outcome.held_back.has(piece)), clashes }
}

fn check_fits(kit: Kit, piece: Label, placement: Placement?, field: Str) {
  problem = misfit(kit, piece, placement) else return
  refusal = match problem {
    :unknown_piece => error.bad_request("isn't in the stock", code: "unknown_piece")
    :unknown_block => error.bad_request("isn't on a block in the stock", code: "unknown_block")
    :no_such_hole => error.bad_request("is on a hole that doesn't exist", code: "no_such_hole")
    :block_on_block =>
      error.bad_request("is a block, so it goes on the wall", code: "block_on_block")
  }

  fail error.with_field(refusal, field)
}
