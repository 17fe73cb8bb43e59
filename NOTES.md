# Notes

## Open questions about the spec
None.

## Rules that must always hold
1. One physical hold is never in two places in the same round, nor partway through a changeover.
2. A test applies only to the exact arrangement that was tested.
3. Following a changeover list produces the next round's wall, and leaves unchanged pieces alone.
4. No two pieces need the same hole.
5. No setter's work is lost in a merge: each change to a piece reaches the plan or the chief setter.
6. Only a competition's team sees or changes its plan, and only its chief settles a clash.
7. Each placed piece is in the stock, and on a hole that exists.
8. A hold on a block moves and turns with it.
9. Accepting a clash replaces only the placement that the chief named. It takes off only pieces that
   are in its way or are carried off on a block, and that the chief named.
10. Setting a route replaces only the list that its caller named.
11. No upload bolts a hold to a block whose own change it held back, or to a stored block that it
    didn't name as stored.
12. With a join code set, nobody gets an account without it.
13. Whatever is marked, a job's record never has a piece in two places, or two pieces that need the
    same hole. Rule 7 holds of it too.
14. While a job has steps left, one is ready. Marking any ready step is accepted, and leaves just
    the others. With none left, the record is the plan.
15. A route is built only if everything within its reach is bolted on as planned. Marking the steps
    that it needs builds it, if the plan has all its pieces on the wall.
16. A job never changes a round's plan, tests or clashes.
17. A competition has one job at most, and its round can't be deleted while it's open. Only the team
    sees or marks it, and only the chief starts or ends it.
18. A correction never changes a placement, a route's list of pieces, or another piece's
    measurements. A hold stays a hold, and a block a block.
19. Only the chief corrects a piece, and a correction that's refused changes nothing.
20. No correction drops a block's hole, or gives a hole's position to another number.
21. In a plan, no hold leaves the wall on its block unless the request that stored the block named
    that hold.

## Other rules
- The wall is one flat grid of holes. Blocks are rectangles, and don't stack.
- Holds stay bolted to a block that's taken off the wall, and come back with it.
- An upload that stores a block may name each of its holds in any of that block's holes. If a hold's
  own change is held back, it goes into storage on the block.
- If one setter moves a hold and another turns it, it gets both edits, and may end up as neither
  drew it. The angle is relative to the new mount, so 45° on the wall becomes 135° on a block that's
  turned by 90°.
- Of two changes that clash, the one that's uploaded first is in the plan until the chief decides.
  If both are in one upload, both are held back.
- A change that needs the hole of a piece that was held back is held back too.
- A hold that's held back keeps its old hole, so that can stop a block, and then that block's new
  holds.
- A hold that's only turned is never held back for its block's sake. Nor is one that's put on a
  block that someone else has moved on the wall.
- If a tablet names a block as stored and unchanged, and someone has since put it up, its new holds
  are merged onto the block on the wall, and may withdraw a test.
- An accept's `remove` names pieces, not placements. So one that's listed and is still in the way
  goes into storage, even if someone turned it after the chief looked. If several aren't listed,
  `field` names one that's in the way before one that's carried.
- Accepting a hold's `block` clash bolts the hold to the block wherever that is then, even in
  storage. Settling a block's own clash leaves its holds' clashes open.
- A block takes every hole under it or at its edge. Blocks may touch, and may overhang the wall.
- Two holds clash only over the same hole of the wall, or of one block. So a hold may go in a hole
  at a block's middle, where the block's own bolt is, and two holds may meet at the edges of
  touching blocks. Large holds may overlap, since `radius` counts only for reach.
- An upload that names an unknown piece or hole is refused whole, with 400. So is one that would
  leave too many clashes open, with 409.
- A change is compared with where its piece is now. So if someone has put the piece back where the
  tablet last saw it, the change is merged with no clash, even if it's a repeat with no key.
- A change that's sent again doesn't open a second clash while its first is open. Nor does one whose
  `now` is what an open clash of that setter's already wants. The clash keeps its first kind.
- A repeat with no idempotency key is recognised only while its clash is open. Otherwise it's a new
  change, so it can reopen a rejected clash.
- A clash stays open until the chief settles it, even if its change has since been merged.
- Reach is one distance for the whole competition, from the edge of any piece of a route to the edge
  of the other piece. A block counts as the circle around its corners, so in doubt a test is
  withdrawn.
- A withdrawn test doesn't come back when the edit is undone. Someone has to test the route again.
- A test is compared with the plan as it is when the test arrives, whatever happened in between.
  Every piece of the route has to be on the wall. Open clashes don't prevent a test.
- A withdrawn test shows the first edit that disturbed it. It names up to 20 pieces, and counts the
  rest in `more_pieces`.
- Any change to a route's list of pieces, even to its order, makes it untested. Routes may share
  pieces.
- Setting a route gets its 400s first, then `route_changed`, then `over_quota`. An empty `was`
  matches no route, not even a missing one. Deleting a route needs no `was`, so a stale tablet can
  do that.
- A copied round has its source's placements and routes, but not its tests or clashes.
- Deleting a round gets its 403, 404 and `job_open` before `round_needed`. A hold on a stored block
  counts as a placement there, and `next` is needed even if the next round's job has started. A
  `next` that isn't one label is a wrong one, and never gets 400.
- A changeover removes and installs a piece that's only turned. It includes work on blocks that are
  in storage. The first round's starts from a bare wall.
- A job may start from its own round, and then has no steps. An unknown round gets its 404 before
  `job_open`, and a setter gets 403 for ending a job even if there's none.
- A job's `from` may be in the body or the query. The body's wins, and the body may be left out.
- The chief may delete a competition that has a job, and the job goes with it.
- A job stays open when its last step is marked, and gets new steps if the plan changes. Ending it
  discards its record, so a later job starts from a round's plan again.
- A mark has just `action`, `piece` and `placement`. Like any unknown field, a listed step's
  `carries`, `goes_back` or `ready` gets 400 there.
- A mark's piece and hole have to exist even if it would be skipped, but no job's 404 comes first.
- A reply of over 1 MiB, as the largest jobs' views are, isn't kept for its idempotency key. When
  memory is short, other large replies may not be kept either, whichever team has used it up. A
  retry then gets 409 `already_done`, and the client has to fetch the round or the view.
- A route that isn't all on the wall in the plan is never built. It still needs the steps within
  reach of the pieces that are. `?route=` changes nothing in the view but which steps are listed.
- A piece can't be deleted once it's in the stock, so one of the wrong kind needs a new label.
- A correction gets its 400s first, then 403, then its label's 404, then its 409s in README.md's
  order. If several pieces stand in its way, it names one, and looks at the job's record last. Every
  round counts, even one that's over.
- A correction that only adds or remeasures holes that no hold is on withdraws no test. Nor does
  correcting a piece that's in storage. Correcting it back doesn't restore a test.
- A hole whose true position is the one that's listed for another takes two corrections. The first
  has to remeasure that other hole.
- A correction may change which pieces are in an open clash's way. The clash stays open, and keeps
  its kind, even if none are left.
- Uploads, tests and marks don't say which measurements the tablet had, so they're read with the
  current ones.
- A correction doesn't say what it replaces, so of two for one piece, the later one wins.
- Labels of pieces, rounds and routes have 1 to 32 letters, digits, - or _, and case matters.
- The join code is checked before the name and the password, and case and spaces matter. A `code`
  that isn't text is a wrong one. With no join code set, `code` is ignored. Wrong codes aren't
  limited, since a limit by address would let a stranger lock out a venue that shares one.
- An account's name can't have an @ after its first character, since nobody checks whose address it
  is. An older account with such a name can log in, but can't be added to a team.
- Whoever creates a competition is its chief setter, and can't hand the role over.
- A chief may add any account to the team without asking. Accounts can't be deleted.
- Once any chief dismisses a setter, a retry of that setter's earlier writes gets 409
  `already_done`, in every competition. Deleting a competition doesn't do that, so a retry still
  gets its first reply.
