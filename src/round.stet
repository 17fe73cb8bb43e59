// One round's plan. Its fields are private to this module, so every edit comes through here.
import error
import json { Json }
import server/store
import ./kit { Kit, Label }
import ./layout { in_the_way, is_clear, Layout, misfit, Placement, with_room_made }
import ./merge { ClashKind, merge, Upload }

pub const max_clashes = 2_000

// Who did something, and when the server heard of it.
pub data Stamp { by: Text, at: Moment }

// A setter's change that's waiting for the chief. `wanted` is none if it takes the piece off.
pub data Clash is Json {
  id: Text,
  kind: ClashKind,
  piece: Label,
  wanted: Placement?,
  uploaded: Stamp,
}

pub type Round { pub readonly layout: Layout, pub readonly clashes: List<Clash> }
pub Round is store.Row

pub fn Round.new() -> Round { Round { layout: Map(), clashes: [] } }

// Returns a new round that starts from this one's wall.
pub fn Round.successor(self) -> Round { Round { layout: @layout, clashes: [] } }

// `merged` and `clashes` name each of an upload's pieces once between them.
pub data Receipt is Json { merged: List<Label>, clashes: List<Clash> }

pub fn Round.upload(edit self, kit: Kit, upload: Upload, upload_id: Str, stamp: Stamp) -> Receipt {
  claim if is_clear(kit, old @layout) { is_clear(kit, @layout) }

  for piece, change in upload { check_fits(kit, piece, change.now, "changes.{piece}") }
  outcome = merge(kit, @layout, upload)

  // A tablet that sends the same change again gets the clash that's already open.
  var clashes = List<Clash>(), opened = List<Clash>()
  for piece, held in outcome.held_back {
    if @clashes.first_where(
      it => it.piece == piece and it.wanted == held.wanted and it.uploaded.by == stamp.by
    ) is some(open) {
      clashes.push(open)
    } else {
      clash = Clash {
        id: "{upload_id}-{piece}",
        kind: held.kind,
        piece,
        wanted: held.wanted,
        uploaded: stamp,
      }

      clashes.push(clash)
      opened.push(clash)
    }
  }

  if @clashes.size + opened.size > max_clashes {
    fail error.conflict("too many clashes are waiting for the chief setter", code: "over_quota")
  }

  @clashes.append(opened)
  @layout = outcome.layout
  Receipt { merged: upload.keys().filter(piece => not outcome.held_back.has(piece)), clashes }
}

// Closes a clash, and leaves the plan as it is.
pub fn Round.reject(edit self, clash_id: Str) { _ = @clashes.remove(@find_clash(clash_id)) }

// Closes a clash by making its change, and puts the pieces that are in the way into storage. The
// plan may have changed since the chief looked, so those have to be among `may_remove`.
pub fn Round.accept(edit self, kit: Kit, clash_id: Str, may_remove: [Label]) -> List<Label> {
  claim if is_clear(kit, old @layout) { is_clear(kit, @layout) }

  position = @find_clash(clash_id)
  Clash { piece, wanted, .. } = @clashes[position]
  removed = in_the_way(kit, @layout, piece, wanted)
  if removed.first_where(other => not may_remove.has(other)) is some(other) {
    refusal = error.conflict("is in the way, and isn't listed in remove", code: "in_the_way")
    fail error.with_field(refusal, "placements.{other}")
  }

  layout = with_room_made(kit, @layout, piece, wanted)
  _ = @clashes.remove(position)
  @layout = layout
  removed
}

fn Round.find_clash(self, id: Str) -> Int { error.found(@clashes.find_where(it => it.id == id)) }

fn check_fits(kit: Kit, piece: Label, placement: Placement?, field: Str) {
  problem = misfit(kit, piece, placement) else return
  refusal = match problem {
    :unknown_piece => error.bad_request("isn't in the stock", code: "unknown_piece")
    :unknown_block => error.bad_request("isn't on a block in the stock", code: "unknown_block")
    :no_such_hole => error.bad_request("is on a hole that doesn't exist", code: "no_such_hole")
    :block_on_block =>
      error.bad_request("is a block, so it goes on the wall", code: "block_on_block")
  }

  fail error.with_field(refusal, field)
}
