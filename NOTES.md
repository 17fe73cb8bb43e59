# Notes

## Open questions about the spec
None.

## Rules that must always hold
1. One physical hold is never in two places in the same round, nor partway through a changeover.
2. A test applies only to the exact arrangement that was tested.
3. Following a changeover list produces the next round's wall, and leaves unchanged pieces alone.
4. No two pieces need the same hole.
5. No setter's work is lost in a merge: each change to a piece reaches the plan or the chief setter.
6. Only a competition's team sees or changes its plan, and only its chief settles a clash.
7. Each placed piece is in the stock, and on a hole that exists.
8. A hold on a block moves and turns with it.
9. Accepting a clash replaces only the placement that the chief named. It takes off only pieces that
   are in its way or are carried off on a block, and that the chief named.
10. Setting a route replaces only the list that its caller named.
11. No upload bolts a hold to a block whose own change it held back, or to a stored block that it
    didn't name as stored.
12. With a join code set, nobody gets an account without it.
13. Whatever is marked, a job's record never has a piece in two places, or two pieces that need the
    same hole. Rule 7 holds of it too.
14. While a job has steps left, one is ready. Marking any ready step is accepted, and leaves just
    the others. With none left, the record is the plan.
15. A route is built only if everything within its reach is bolted on as planned. Marking the steps
    that it needs builds it, if the plan has all its pieces on the wall.
16. A job never changes a round's plan, tests or clashes.
17. A competition has one job at most, and its round can't be deleted while it's open. Only the team
    sees or marks it, and only the chief starts or ends it.
18. A correction never changes a placement, a route's list of pieces, or another piece's
    measurements. A hold stays a hold, and a block a block.
19. Only the chief corrects a piece, and a correction that's refused changes nothing.
20. No correction drops a block's hole, or gives a hole's position to another number.
21. In a plan, no hold leaves the wall on its block unless the request that stored the block named
    that hold.

## Other rules

### Accounts and teams
- The join code is checked before the name and the password. A `code` that isn't text is a wrong
  one, and with no join code set, `code` is ignored. Wrong codes have no limit by address, since
  that would let a stranger lock out a venue that shares one.
- An account's name can't have an @ after its first character, since nobody checks whose address it
  is. An older account with such a name can log in, but can't be added to a team.
- A chief may add any account to the team without asking, and can't hand the role over. Accounts
  can't be deleted.

### Pieces and their room
- Labels of pieces, rounds and routes have 1 to 32 letters, digits, - or _, and case matters.
- A piece can't be deleted once it's in the stock, so one of the wrong kind needs a new label.
- A block takes the holes at its edge too. Blocks may touch, and may overhang the wall. A hold's
  `radius` counts only for reach, so holds may overlap, or meet at the edges of touching blocks.

### Uploads
- An upload that's refused gets 400 for an unknown piece or hole, and 409 for too many clashes.
- A change is compared with where its piece is now. So if someone has put the piece back where the
  tablet last saw it, the change is merged with no clash, even if it's a repeat with no key.
- A hold that one setter moves and another turns may end up as neither drew it. The angle is
  relative to the new mount, so 45° on the wall becomes 135° on a block that's turned by 90°.
- Of two changes that clash, the one that's uploaded first is in the plan until the chief decides.
  If both are in one upload, both are held back.
- A piece that's held back keeps its old room. That holds back any change that needs the room, and
  if that one is a block's, then its new holds too.
- A hold that's only turned is never held back for its block's sake. A new hold goes on its block
  wherever someone else has put that on the wall, even if the tablet names the block as stored and
  unchanged, and may withdraw a test there.
- An upload that stores a block may name each of its holds in any of that block's holes. A hold that
  stays on it, even because its own change is held back, goes into storage and comes back with it.

### Clashes
- While a setter's clash is open, they get no second one by sending its change again, or one whose
  `now` is what it wants. Once it's closed, a repeat with no idempotency key is a new change, so it
  can reopen a rejected clash.
- A clash stays open, with its first kind, until the chief settles it. That's so even if its change
  has since been merged, its block's own clash has been settled, or a correction has changed what's
  in its way.
- Accepting a hold's `block` clash bolts the hold to the block wherever that is then, even in
  storage.
- An accept's `remove` names pieces, not placements. So one that's listed and is still in the way
  goes into storage, even if someone turned it after the chief looked. If several aren't listed,
  `field` names one that's in the way before one that's carried.

### Routes and tests
- Any change to a route's list of pieces, even to its order, makes it untested. Routes may share
  pieces.
- Setting a route gets its 400s first, then `route_changed`, then `over_quota`. An empty `was`
  matches no route, not even a missing one. Deleting a route needs no `was`, so a stale tablet can
  do that.
- Reach is measured from the edge of any piece of a route to the edge of the other piece.
- A test is compared with the plan as it is when the test arrives, whatever happened in between.
  Open clashes don't prevent a test.
- A withdrawn test doesn't come back when the edit or the correction is undone. It shows the first
  edit that disturbed it, names up to 20 pieces, and counts the rest in `more_pieces`.

### Corrections
- A correction gets its 400s first, then 403, then its label's 404, then its 409s. If several pieces
  stand in its way, it names one, and looks at the job's record last. Every round counts, even one
  that's over.
- A correction that only adds or remeasures holes that no hold is on withdraws no test. Nor does
  correcting a piece that's in storage.
- A hole whose true position is the one that's listed for another takes two corrections. The first
  has to remeasure that other hole.
- No request says which measurements its sender had. So uploads, tests and marks are read with the
  current ones, and of two corrections for one piece, the later one wins.

### Rounds and changeovers
- A copied round has its source's placements and routes, but not its clashes.
- Deleting a round gets its 403, 404 and `job_open` before `round_needed`. A hold on a stored block
  counts as a placement there, and `next` is needed even if the next round's job has started. A
  `next` that isn't one label is a wrong one, and never gets 400.
- A changeover removes and installs a piece that's only turned. It includes work on blocks that are
  in storage.

### Jobs
- A job's `from` may be in the body or the query. The body's wins, and the body may be left out. A
  job may start from its own round, and then has no steps.
- An unknown round gets its 404 before `job_open`, and a setter gets 403 for ending a job even if
  there's none.
- A job stays open when its last step is marked, and gets new steps if the plan changes. Ending it
  discards its record, so a later job starts from a round's plan again. Deleting its competition
  ends it too.
- Like any unknown field, a listed step's `carries`, `goes_back` or `ready` gets 400 in a mark. A
  mark's piece and hole have to exist even if it would be skipped, but no job's 404 comes first.
- A route that isn't all on the wall in the plan is never built. It still needs the steps within
  reach of the pieces that are. `?route=` changes nothing in the view but which steps are listed.

### Retries with an idempotency key
- A reply of over 1 MiB, as the largest jobs' views are, isn't kept for its key. When memory is
  short, other large replies may not be kept either, whichever team has used it up. A retry then
  gets 409 `already_done`, and the client has to fetch the round or the view.
- Once any chief dismisses a setter, a retry of that setter's earlier writes gets 409
  `already_done`, in every competition. Deleting a competition doesn't do that, so a retry still
  gets its first reply.
