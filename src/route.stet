// A climb, and whether its test still stands.
import error
import json { Json }
import server/store
import ./kit { Label, Reach }
import ./scene { disturbances, is_same_arrangement, Scene }

// Who did something, and when the server heard of it.
pub data Stamp { by: Text, at: Moment }

// The holds and blocks that a route uses.
pub type Pieces = List<Label> where 1 <= it.size <= 100, "must have 1 to 100 pieces"

pub data Test { tested: Stamp }

// The first edit that disturbed a test. It names only a few pieces, since one upload may otherwise
// store the whole stock's labels with every route.
pub data Withdrawal { tested: Stamp, withdrawn: Stamp, disturbed_by: List<Label>, more_pieces: Int }

const max_named_pieces = 20

pub type Status = untested | tested(Test) | withdrawn(Withdrawal)
pub Status is Json { tag = :member("is") }

pub type Route { pub readonly pieces: Pieces, pub readonly status: Status }
pub Route is store.Row

pub fn Route.new(take pieces: Pieces) -> Route { Route { pieces, status: :untested } }

pub fn Route.is_tested(self) -> Bool { @status is :tested(_) }

// Records that someone climbed `pieces` in the scene `tested`. Their tablet may have been offline,
// so this fails unless that's how the route is in the `plan`.
pub fn Route.record_test(
  edit self,
  pieces: Pieces,
  tested: Scene,
  plan: Scene,
  reach: Reach,
  stamp: Stamp,
) {
  claim succeeds
    == (pieces == old @pieces
      and pieces.all(piece => plan.has(piece))
      and is_same_arrangement(tested, plan, pieces, reach))
  claim if succeeds { @is_tested() and @pieces == old @pieces } else { self == old self }

  if pieces != @pieces {
    fail error.conflict("the route has other pieces in the plan", code: "route_differs")
  }

  if pieces.first_where(piece => not plan.has(piece)) is some(piece) {
    refusal = error.conflict("isn't on the wall in the plan", code: "route_incomplete")
    fail error.with_field(refusal, "placements.{piece}")
  }

  if disturbances(tested, plan, pieces, reach).first() is some(piece) {
    refusal =
      error.conflict("is within reach, and differs in the plan", code: "arrangement_differs")
    fail error.with_field(refusal, "placements.{piece}")
  }

  @status = :tested(Test { tested: stamp })
}

// Returns whether a test of the route in the scene `wall` would be recorded.
pub fn Route.is_built(self, wall: Scene, plan: Scene, reach: Reach) -> Bool {
  claim result
    == (@pieces.all(piece => plan.has(piece)) and is_same_arrangement(wall, plan, @pieces, reach))

  @pieces.all(piece => plan.has(piece)) and disturbances(wall, plan, @pieces, reach).is_empty()
}

// Returns the route as it is once an edit has turned the wall from `before` into `after`.
pub fn Route.after_edit(self, before: Scene, after: Scene, reach: Reach, stamp: Stamp) -> Route {
  claim result.pieces == @pieces
  claim result.is_tested() == (@is_tested() and is_same_arrangement(before, after, @pieces, reach))

  :tested(test) = @status else return self
  found = disturbances(before, after, @pieces, reach)
  if found.is_empty() { return self }
  named = found.first_items(max_named_pieces)
  withdrawal = Withdrawal {
    tested: test.tested,
    withdrawn: stamp,
    disturbed_by: named,
    more_pieces: found.size - named.size,
  }

  Route { pieces: @pieces, status: :withdrawn(withdrawal) }
}
