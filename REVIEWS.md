# Reviews

## 2027-01-07, of 5fd97e1
The examples use TICKET.md's wall and stock: holes 200 mm apart, holds a, b and d, and the block
box, 800 by 600, with hole 0 at (200, 0) and hole 1 at (-200, 0). Ann is chief, and Bo is a setter.

### Bug: a test from before a correction marks an arrangement that nobody climbed as tested
**Input.**
1. semi has box at column 10 of row 10, a on its hole 0, and the route red [a]. So a is at
   (2200, 2000). Bo climbs red with his tablet offline.
2. Ann adds a missed hole at the front of box's list, by `PUT C/pieces/box`. That gets 204, and the
   plan now has a in the new hole, at (1700, 2200).
   ```json
   {"kind":"block","width":800,"height":600,
    "holes":[{"x":-300,"y":200},{"x":200,"y":0},{"x":-200,"y":0}]}
   ```
3. Bo's tablet sends `POST C/rounds/semi/routes/red/tests`.
   ```json
   {"pieces":["a"],"placements":{"box":{"mount":{"on":"wall","column":10,"row":10},"angle":0},
    "a":{"mount":{"on":"block","block":"box","hole":0},"angle":0}}}
   ```

**The right answer** is that red isn't tested. SPEC.md says that "a test applies only to the exact
arrangement that was tested", and red's only hold is now in another hole, 54 cm from where Bo
climbed it. The program itself withdraws this very test if it arrives before step 2.

**The program** gives 200, and red is `tested`, with no warning. If the test did arrive first and
was withdrawn, sending it again with no idempotency key makes red `tested` again. NOTES.md says that
tests are read with the current measurements, but doesn't ask the owner, and still lists this rule
as one that always holds.

### For the owner to decide
NOTES.md or README.md names each of these gaps. I saw each one happen.
1. **Should an upload from before a renumbering be merged?** After step 2, Bo's b on hole 1, drawn
   at (1800, 2000), is merged at (2200, 2000) with no clash.
2. **Should a renumbering move holds in a job's record?** With red built, Ann swaps box's two holes.
   The plan's a goes from x = 2200 to 1800, but the job has no steps and still lists red as `built`.
   So nobody is told to move the real hold.
3. **Should one dropped hole refuse a whole offline upload?** Ann drops hole 1 while it's free. Bo's
   upload of a on it and d far away gets 400 `no_such_hole`. Neither reaches the plan or the chief.
4. **Should a round that's over stop a correction?** With box at column 10 and b at 13 in semi, a
   width of 1,400 gets 409 `in_the_way`. The final keeps the wrong width until semi is edited or
   deleted. This is NOTES.md's first open question.
5. **May a stranger spoil a setter's retries?** Any account can add Bo to a competition of its own
   and dismiss him. His retry of an upload to Ann's competition, with its idempotency key, then gets
   409 `already_done` in place of its receipt. The upload itself is kept.

These also happen as described, but the owner has already settled them: a stale tablet deletes a
newer route; a repeat with no key redoes an undone edit; a move and a turn combine as neither setter
drew; two holds share a point where blocks touch, or one sits on its block's bolt; and wrong join
codes aren't limited (2,000 in 0.6 s).

### What else was tried, with no bug found
All of it ran against the built server.
- About 9,000 random uploads, accepts, tests, corrections and marks, compared with a separate model
  of positions, collisions, reach and built routes, with kills between sessions. Each session's
  changeover was followed to its end.
- The competition's routes with no token, as a stranger and as a setter. Odd names, labels, join
  codes, numbers and queries, repeated JSON keys, and idempotency keys across callers and a restart.
- 60 races between a correction and an upload for the same room. Just one won each time.
- Data saved by the builds of 4fcd21c and ea925bc. It opens unchanged, and takes a correction.
- A second server on the same data is refused. So is a journal that's cut short after a clean stop.
  After a kill, the store takes such a cut for a torn write, logs it, and starts with what's left.
- The largest inputs: 52 full stocks, 30 rounds of nearly 2,000 pieces and clashes, a page of
  clashes with 1,900 pieces in each one's way, and a job of over 3,800 steps. The slowest request
  that was timed, a correction, took 0.4 s.

## 2027-01-07, of d8734db
**No new bug found.** The code is as it was in the review above, so that one's bug and questions
still stand. This one looked where that didn't, and uses the same wall and stock. Cy is a setter.

### For the owner to decide
I saw each of these happen. Most follow from a rule or a gap that NOTES.md or README.md names.
1. **May one team's job cost another its receipts?** A mark with an idempotency key has its whole
   view kept for a day. On a 1 GB server, a crew that marks a job of 1,500 holds one step at a time
   uses half the memory in about 1,200 marks. The store then stops keeping large replies, for
   everyone. Another team's retry of an upload with 50 clashes got 409 `already_done` in place of
   its 10 KB receipt, though NOTES.md says that only of replies over 1 MiB. Nothing is done twice or
   refused, and a 2 KB receipt is still kept. A job of 100 holds keeps just 3 MB.
2. **Should an accept name the holds that leave with a block?** Bo's d clashes with box, which is
   bare when Ann looks. Cy then puts a and b on box, as the untested route red. Ann's accept with
   `remove` [box] gets 200, `removed` [box] and no `withdrawn`. All of red has left the wall, and
   neither the clash nor the reply names a, b or red.
3. **Should storing a block clash with a hold that its tablet hadn't seen?** Cy moves a from the
   wall onto box, and then Bo, who hasn't seen that, stores box. Both are merged with no clash, and
   a is off the wall. In the other order, Cy gets a `block` clash.
4. **Should a changeover say that the round before it was deleted?** semi has b at column 31, and
   final has only red [c], at 30. Ann deletes semi once it's over, as a refused correction may make
   her do. final's changeover and job then start from a bare wall, so nobody is told to remove b.
   Once c is marked, red is `built`, with b still 200 mm away on the real wall.
5. **Should a job that's ended unfinished leave a trace?** The crew takes a off, and Ann ends
   final's job before it goes back up. A job for a later copy of final has no steps, and lists red
   [a] as `built`, though a was never bolted back on.
6. **How should an intruder or a lost tablet be shut out?** One account filled a 1 GB server in half
   a minute, and another team's uploads and marks then got 507. You've ruled out a quota, but nobody
   else can delete that account's competitions, and it can still write once `JOIN_CODE` is set. Nor
   can a chief change a password, or log a lost tablet out from another.
7. **Should the chief be able to delete an unused piece?** Bo fills the stock to 2,000 in one
   request. Even once he's dismissed, Ann's next real hold gets 409 `over_quota`, for good.

### What else was tried
All of it ran against the built server.
- 24 setters uploading and marking at once, retrying by key, through 17 kills and stops and two
  rewrites of the journal. Each of about 5,400 uploads and as many requests of marks took effect
  once, and the chief's 1,092 clashes were just those in the receipts.
- A data folder behind a link works. A journal that can't grow gives 507, and keeps just what was
  acknowledged. If the folder is removed or replaced in use, writes get 503 within a second, but
  one that came at once after a replacement got 204, and wasn't in the new folder.
- Misspelled, null and misplaced fields, a chunked body, and one key on two rounds or two queries.
  Keys across sessions, and after a setter is dismissed and added again. A `JOIN_CODE` that's blank
  or isn't UTF-8, which keeps sign-up closed. Paging through 109 competitions while some are
  deleted. README.md's example.
- Slower corrections than test/largest.stet's, with 30 full rounds. They took up to 1 s, where
  README.md says about half a second, and 1.5 s on a busy server. None was refused. With 40 at once
  from one account, another team's upload waited 0.64 s at most.
