# Notes

## Open questions about the spec
- **What is "within reach"?** Taken as one distance for the whole competition, from the edge of any
  piece of a route to the edge of the other piece. A block counts as the circle around its corners,
  so in doubt a test is withdrawn.
- **Does a test come back when an edit is undone?** Taken as no: someone has to test the route again.
- **What happens to the holds on a block that's taken off the wall?** They stay bolted to it, and
  come back with it. That goes for a hold that another tablet adds meanwhile, too.
- **What shape is the wall?** Taken as one flat grid of holes. Blocks are rectangles, and don't stack.
- **Who is the chief setter?** Whoever created the competition. The role can't be handed over.

## Rules that must always hold
1. One physical hold is never in two places in the same round, nor partway through a changeover.
2. A test applies only to the exact arrangement that was tested.
3. Following a changeover list produces the next round's wall, and leaves unchanged pieces alone.
4. No two pieces need the same hole.
5. No setter's work is lost in a merge: each change reaches the plan or the chief setter.
6. Only a competition's team sees or changes its plan, and only its chief settles a clash.
7. Each placed piece is in the stock, and on a hole that exists.
8. A hold on a block moves and turns with it.
9. Accepting a clash takes off only pieces that are in its way, and that the chief named.

## Other rules
- Of two changes that clash, the one that's uploaded first is in the plan until the chief decides.
  If both are in one upload, both are held back.
- A change that needs the hole of a piece that was held back is held back too.
- If a block's move is held back, holds that the same upload bolts to it are still merged.
- A block takes every hole under it or at its edge. Blocks may touch, and may overhang the wall.
  A hold takes only its own hole, and its `radius` counts only for reach.
- An upload that names an unknown piece or hole is refused whole, with 400. So is one that would
  leave too many clashes open, with 409.
- A change is compared with where its piece is now. So if someone has put the piece back where the
  tablet last saw it, the change is merged with no clash, even if it's a repeat with no key.
- A change that's sent again doesn't open a second clash while its first is open. Nor does one whose
  `now` is what an open clash of that setter's already wants.
- Accepting a clash sets both the mount and the angle that it shows as `wanted`.
- A test is compared with the plan as it is when the test arrives, whatever happened in between.
  Every piece of the route has to be on the wall. Open clashes don't prevent a test.
- A withdrawn test shows the first edit that disturbed it. It names up to 20 pieces, and counts the
  rest in `more_pieces`.
- Any change to a route's list of pieces, even to its order, makes it untested. The last setter to
  send a list wins. Routes may share pieces.
- A copied round has its source's placements and routes, but not its tests or clashes.
- A changeover removes and installs a piece that's only turned. It includes work on blocks that are
  in storage. The first round's starts from a bare wall.
- A piece can't be reshaped or deleted once it's in the stock, so a mistake needs a new label.
- Labels of pieces, rounds and routes have 1 to 32 letters, digits, - or _, and case matters.
- An account's name can't have an @ after its first character, since nobody checks whose address it
  is. An older account with such a name can log in, but can't be added to a team.
- A chief may add any account to the team without asking. Accounts can't be deleted.
