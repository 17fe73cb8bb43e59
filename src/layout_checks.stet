// The checks that a round's plan and a job's record share. Each fails with the client's error, in
// which `field` says what was being checked.
import error
import ./kit { Kit, Label }
import ./layout { all_fit, fits, in_the_way, is_clear, Layout, misfit, Placement }

pub fn check_fits(kit: Kit, piece: Label, placement: Placement?, field: Str) {
  claim succeeds == fits(kit, piece, placement)

  problem = misfit(kit, piece, placement) else return
  refusal = match problem {
    :unknown_piece => error.bad_request("isn't in the stock", code: "unknown_piece")
    :unknown_block => error.bad_request("isn't on a block in the stock", code: "unknown_block")
    :no_such_hole => error.bad_request("is on a hole that doesn't exist", code: "no_such_hole")
    :block_on_block =>
      error.bad_request("is a block, so it goes on the wall", code: "block_on_block")
  }

  fail error.with_field(refusal, field)
}

// Fails if `piece`, as it's measured in `kit`, leaves another in the layout with no room.
pub fn check_correction(kit: Kit, layout: Layout, piece: Label, field: Str) {
  claim every was: Kit {
    if kit.corrects(was, piece) and all_fit(was, layout) and is_clear(was, layout) {
      all_fit(kit, layout) and succeeds == is_clear(kit, layout)
    }
  }

  if in_the_way(kit, layout, piece, layout.get(piece)).first() is some(other) {
    refusal = error.conflict("is in room that the piece would need", code: "in_the_way")
    fail error.with_field(refusal, "{field}.placements.{other}")
  }
}
