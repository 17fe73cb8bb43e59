# Notes

## Open questions about the spec
- **What is "within reach"?** Taken as one distance for the whole competition, from the edge of any
  piece of a route to the edge of the other piece. A block counts as the circle around its corners,
  so in doubt a test is withdrawn.
- **Does a test come back when an edit is undone?** Taken as no: someone has to test the route again.
- **What happens to the holds on a block that's taken off the wall?** They stay bolted to it, and
  come back with it. That goes for a hold that another tablet adds meanwhile, too.
- **What shape is the wall?** Taken as one flat grid of holes. Blocks are rectangles, and don't stack.
- **Who is the chief setter?** Whoever created the competition. The role can't be handed over.

## Rules that must always hold
1. One physical hold is never in two places in the same round, nor partway through a changeover.
2. A test applies only to the exact arrangement that was tested.
3. Following a changeover list produces the next round's wall, and leaves unchanged pieces alone.
4. No two pieces need the same hole.
5. No setter's work is lost in a merge: each change reaches the plan or the chief setter.
6. Only a competition's team sees or changes its plan, and only its chief settles a clash.
