# Climbing competition wall plan

This is an HTTP service for the people who design the climbs at a competition. One wall serves
several rounds, and the setters plan each round on tablets that are often offline. The service
merges their work, tells them which climbs have to be tested again, and lists the steps that turn
one round's wall into the next. NOTES.md has the rules that must always hold, and the smaller ones.

## The words that it uses
- The **wall** is one flat grid of bolt holes.
- A **hold** is what a climber grips. A **block** is a large movable box with holes of its own. A
  hold is bolted to the wall or to a block, and goes wherever its block does. Blocks don't stack.
- Holds and blocks are **pieces**. Each has a label, and together they're a competition's **stock**.
- A piece's **placement** is its **mount**, which is the hole that it's bolted to, and its angle. A
  piece with no placement is **in storage**. Its **position** is where it ends up on the wall, so a
  hold keeps its placement and gets a new position when its block moves.
- A **route** is one climb, given as a list of pieces. A round's **plan** has its placements and its
  routes.
- A **test** records that someone has climbed a route. It's **withdrawn** when anything changes
  within **reach**, which is a distance from the route's pieces that the competition sets.
- The **team** is the **setters** and the **chief** setter, who created the competition.
- A **clash** is a change that can't be merged, as when two setters want the same hole. The change
  is **held back** until the chief accepts or rejects it.
- A **changeover** is the list of removals and installations between two rounds. A **job** is a
  changeover that a crew is working through, and its **record** is what's really bolted on so far.

## Running it
    stet build
    tmp/main

It listens on 127.0.0.1:8080 and saves to data/. `HOST`, `PORT` and `DATA` change those, and `HOSTS`
lists the names that it answers to.

**Set `JOIN_CODE` whenever strangers can reach it,** as on a venue's network. Signing up then needs
the same text in `code`, or gets 403 `bad_code`. Logging in never needs it, and older accounts stay.
Guesses aren't limited, so choose a long, random code. If it's unset or empty, anyone may sign up.
There's no quota on bytes: one account can fill a 1 GB server in under a minute, and then every
team's writes get 507.

**There's no way to change a password, or to log out a lost tablet from another.** A logout ends
only the session that sends it. A chief can shut a setter's lost tablet out of a competition by
dismissing that setter, but nobody can shut out the chief's own.

## An example
Start the server on an empty data folder, and paste these commands into one shell. They need curl
and Python 3. The replies are wrapped here, and your ids and times will differ.

Ann creates a competition, and adds Bo to its team. It has two holds, a block and two rounds.
```sh
api=http://127.0.0.1:8080
pick() { python3 -c "import json, sys; print(json.load(sys.stdin)$1)"; }
sign_up() { curl -s $api/join --json '{"name":"'$1'","password":"a long password"}'; }
ann_token=$(sign_up ann | pick '["token"]')
bo_token=$(sign_up bo | pick '["token"]')
ann() { curl -s -H "Authorization: Bearer $ann_token" "$@"; echo; }
bo() { curl -s -H "Authorization: Bearer $bo_token" "$@"; echo; }

cup=$api/competitions/$(ann $api/competitions --json '{"name":"Spring Cup",
  "wall":{"columns":100,"rows":23,"spacing":200},"reach":1000}' | pick '["id"]')
semi=$cup/rounds/semi final=$cup/rounds/final
ann -X PUT $cup/setters/bo
ann $cup/pieces --json '{"pieces":{"jug":{"kind":"hold","radius":60},"crimp":{"kind":"hold"},
  "box":{"kind":"block","width":600,"height":400,"holes":[{"x":200,"y":0}]}}}'
ann $cup/rounds --json '{"name":"semi"}'
ann $cup/rounds --json '{"name":"final"}'
```
```json
{"name":"semi","placements":{},"positions":{},"routes":{},"open_clashes":0}
{"name":"final","placements":{},"positions":{},"routes":{},"open_clashes":0}
```
She puts up the box with the jug on it, makes that the route red, and tests it.
```sh
at_10='{"mount":{"on":"wall","column":10,"row":8}}'
on_box='{"mount":{"on":"block","block":"box","hole":0},"angle":45}'
ann $semi/uploads --json '{"changes":{"box":{"now":'$at_10'},"jug":{"now":'$on_box'}}}'
ann -X PUT $semi/routes/red --json '{"pieces":["jug"]}'
ann $semi/routes/red/tests --json '{"pieces":["jug"],"placements":{"box":'$at_10',"jug":'$on_box'}}'
```
```json
{"merged":["box","jug"],"clashes":[],"withdrawn":[]}
{"pieces":["jug"],"status":{"is":"untested"}}
{"pieces":["jug"],"status":{"is":"tested","tested":{"by":"ann","at":"2027-01-08T09:00:00.120Z"}}}
```
Bo's tablet hasn't seen any of that, and has the crimp in the same hole as the box. His change is
held back as a clash.
```sh
bo $semi/uploads --json '{"changes":{"crimp":{"now":'$at_10'}}}'
```
```json
{"merged":[],"clashes":[{"id":"066463ed1ab0c3f2a1d87e5b940c6d21-crimp","kind":"hole",
  "piece":"crimp","wanted":{"mount":{"on":"wall","column":10,"row":8},"angle":0},
  "uploaded":{"by":"bo","at":"2027-01-08T09:00:00.135Z"}}],"withdrawn":[]}
```
Ann's list shows that the box is in the way, and would carry the jug off with it. She accepts Bo's
change anyway, naming both, and red's test is withdrawn.
```sh
ann $semi/clashes
clash=$(ann $semi/clashes | pick '["clashes"][0]["id"]')
ann $semi/clashes/$clash/accept --json '{"remove":["box","jug"]}'
```
```json
{"clashes":[{"id":"066463ed1ab0c3f2a1d87e5b940c6d21-crimp","kind":"hole","piece":"crimp",
  "wanted":{"mount":{"on":"wall","column":10,"row":8},"angle":0},"in_the_way":["box"],
  "carried":["jug"],"uploaded":{"by":"bo","at":"2027-01-08T09:00:00.135Z"}}],"total":1}
{"removed":["box"],"carried":["jug"],"withdrawn":["red"]}
```
She uses the box and the jug in the final instead, and asks for the steps between the two rounds.
```sh
ann $final/uploads --json '{"changes":{"box":{"now":'$at_10'},"jug":{"now":'$on_box'}}}'
ann $final/changeover
```
```json
{"merged":["box","jug"],"clashes":[],"withdrawn":[]}
{"from":"semi","to":"final","steps":[
  {"action":"remove","piece":"crimp",
    "placement":{"mount":{"on":"wall","column":10,"row":8},"angle":0},"carries":[]},
  {"action":"install","piece":"box",
    "placement":{"mount":{"on":"wall","column":10,"row":8},"angle":0},"carries":["jug"]}],
  "open_clashes":0}
```
When the semi is over, she starts that as a job. Bo marks its first step as done, and the box is
then ready to go up.
```sh
ann $final/job --json '{}' > /dev/null
bo $final/job/marks --json '{"steps":[{"action":"remove","piece":"crimp","placement":'$at_10'}]}'
```
```json
{"placements":{"jug":{"mount":{"on":"block","block":"box","hole":0},"angle":45}},"open_clashes":0,
  "steps":[{"action":"install","piece":"box",
    "placement":{"mount":{"on":"wall","column":10,"row":8},"angle":0},"carries":["jug"],
    "ready":true}],
  "built":[],"skipped":[]}
```

## The API
Lengths are in millimetres, and angles in whole degrees counterclockwise. Columns, rows and a
block's holes count from 0, with the wall's first hole at the bottom left. A block is a rectangle
with its bolt in the middle, and its holes are measured from there. A hold's angle is relative to
what it's bolted to. `reach` is 2,000 unless you give it.

Below, C is `/competitions/:id` and R is `C/rounds/:name`. An error has `error`, `message` and often
`field`. A field with no value is left out.

| Request | Who | What it does |
|-|-|-|
| `POST /join`, `/login`, `/logout` | anyone | The first two take `name` and `password`, and give a `token`. `/join` also takes the join `code`, if one is set |
| `POST /competitions` | signed in | Creates one, with the caller as its chief setter |
| `GET /competitions?from=` | signed in | Lists the caller's. Pass `next` as `from` for more |
| `GET C` | team | Shows the wall, the reach, the rounds, the team, and the round that has a `job` |
| `DELETE C` | chief | Deletes it all |
| `PUT`, `DELETE C/setters/:name` | chief | Adds or dismisses a setter, who may also leave |
| `GET`, `POST C/pieces` | team | Lists or adds to the stock of holds and blocks |
| `PUT C/pieces/:label` | chief | Corrects a piece's measurements. The body is its whole shape, as when it's added |
| `POST C/rounds` | chief | Adds a round after the others. It's empty, or a copy of the one named in `copy_of` |
| `DELETE R?next=` | chief | Deletes a round. One with a job gets 409 `job_open`, and one that the next round starts from needs `next` |
| `GET R` | team | Shows the `placements`, the `positions` that they lead to, and the `routes` |
| `POST R/uploads` | team | Merges `changes`, and lists what was `merged`, the `clashes`, and the routes `withdrawn` |
| `PUT`, `DELETE R/routes/:route` | team | Sets a route's `pieces` in place of the list that `was` there, or deletes it |
| `POST R/routes/:route/tests` | team | Records a test of `pieces` among `placements`, or says with a 409 what differs in the plan |
| `GET R/clashes?skip=` | chief | Lists 100 open clashes, each with what's `wanted`, `current`, `in_the_way` and `carried` |
| `POST R/clashes/:clash/accept` | chief | Makes the change. `current` has to be the piece's placement, as in the list, or it's 409 `piece_changed`. Then `remove` has to list what's `in_the_way` and `carried`, or it's 409 `in_the_way`. Lists what was `removed` to storage, what was `carried`, and the routes `withdrawn` |
| `POST R/clashes/:clash/reject` | chief | Leaves the plan as it is |
| `GET R/changeover?from=` | chief | Lists the `steps` that lead to R from the round before, or from the one named |
| `POST R/job` | chief | Starts a job from the round named in `from`, or else as a changeover does, and gives its view. If the competition has one, it's 409 `job_open` |
| `GET R/job?route=` | team | Gives the job's view, with all the steps or just those that one route needs |
| `POST R/job/marks` | team | Records `steps` as done, and gives the view and the indexes of those that were `skipped` |
| `DELETE R/job` | chief | Ends the job, finished or not |

### Uploads and clashes
A tablet keeps the `placements` that it last fetched. Back online, it uploads each piece that it
changed, as it `was` and as it is `now`, where null or a missing one means storage. Then it sends
its routes and tests, and fetches the round again. An `idempotency-key` header makes a retry safe
for a day.

A piece's mount and its angle merge separately, so one setter may move it while another turns it. A
change that can't be merged waits for the chief, while the rest of the upload is merged. Its clash
has the first of these kinds that applies:
1. It's a `hold` clash if the change disagrees with someone else's change to the same piece.
2. It's a `block` clash if the change does any of these:
   - It gives a hold a new mount on a block, and the upload's change to that block is held back.
   - It gives a hold a new mount on a block that ends up in storage, and the upload doesn't name
     that block with `now` as storage.
   - It stores a block that's on the wall, and the plan has a hold on that block which the upload
     doesn't name with `was` or `now` on it.
3. It's a `hole` clash if the change needs room that's taken.

**So to put holds on a stored block, name the block too, and to store a block, name its holds too,**
even if they're unchanged.

A clash's `carried` has the holds, sorted, that accepting it would take off the wall on a block: one
that's in its way, or its own piece going into storage. They stay bolted to their block. The clash's
own piece is never among them.

### Routes
A route's `was` is the list that the tablet last saw, in order, and null or a missing one means that
it saw no such route. If the route already has exactly `pieces`, it stays as it is, with its status.
Otherwise it has to be as `was` says, or the answer is 409 `route_changed`.

### Corrections
A correction applies at once, in every round and in a job's record. The piece keeps its label
and its placements. A test is withdrawn if that changes the size or the position of anything within
its reach, by the old measurements or the new. A correction may be refused with 409, and then
changes nothing. The first of these that applies is given:
- `kind_differs`, if a hold would become a block, or a block a hold.
- `holes_changed`, if a block's list of holes is shorter than it was, or has one of the block's
  present hole positions under another number. That goes for unused holes too.
- `in_the_way`, if a block would need another piece's room. Nothing is moved to make room, and
  `field` says what to move first, as in `rounds.semi.placements.jug` or `job.placements.jug`.

**A hole's number always means the same real hole,** however it's remeasured, and a hole can't be
removed. So keep a block's holes in their order, and add a missed one at the end.

### Changeovers and jobs
**Keep a round until the next is up,** since the next one's changeover and job start from its plan.
Deleting a round that has any placement, and a round after it, needs `?next=` with the name of the
round that follows, or it's 409 `round_needed`. For any other round, `next` is ignored.

**A job** keeps a record of what's really bolted on while R is put up. Its view has that record as
`placements`, R's `open_clashes`, the `steps` from the record to R's plan as it is now, and the
routes that are `built`, for which a test on the record would be accepted. A removal's `goes_back`
says whether its piece is to be installed again. A step is `ready` unless it waits for one that's
left:
- A block's steps wait for the removals of holds from it.
- An installation waits for the removal of its own piece, and of each piece that's in its way.
- Installing a hold on a block waits for that block's steps.

A route needs each step that takes a piece, or a hold that it carries, from or to a position within
reach of where the plan has the route's pieces. It also needs whatever those wait for.

**A mark** has an `action`, a `piece` and a `placement`. It says what was done, so it needn't be
listed or ready, and that's how to undo a slip. Marks are applied in order, once they've all passed
an upload's checks for pieces and holes. Removing a piece that doesn't have that placement is
skipped, and so is installing one that does. Installing a piece that has another placement gets 409
`piece_changed`, and otherwise `in_the_way` if its room is taken. A refusal records nothing, and
`field` names the step.

### Limits
A chief has 100 competitions. Each has 100 people, 30 rounds and 2,000 pieces, and a
block has 100 holes. A round has 2,000 open clashes, and 100 routes of 100 pieces. `remove` lists up
to 2,000 pieces, and a request marks up to 4,000 steps. A body that may name the whole stock has up
to 2 MiB, and any other 64 KiB.

## What's proved
`stet prove` shows that these hold for every input. A round's plan and a job's record are maps from
piece to placement, so neither can have a hold in two places. Below, pieces *collide* if they need
the same room, as Holes describes.

### Of every request that saves something
These also cover any request that's added later.
- Each piece in a round's plan or clashes is in that competition's stock, and is in storage or on a
  hole that exists. Its routes use only pieces from that stock, and no two pieces in its plan
  collide.
- Each piece in a job's record is in the stock and on a hole that exists, and no two collide.
- A new or copied round has no tested route. A route is tested after an edit of the wall, or a
  correction, only if it was before, with the same pieces, and nothing within reach has changed. A
  series of such edits can't add up to a change.
- Only its team changes a competition. Only the chief adds or dismisses a setter, closes a clash,
  deletes a round or corrects a piece. The wall, the reach and the pieces' labels and kinds never
  change. No block loses a hole, or has a hole's position given to another number. A correction
  changes no round's placements, routes' lists or clashes.
- Only its team marks a job, and only the chief starts or ends one. Short of deleting the
  competition, a request that changes a job changes no round, and none deletes an open job's round.

The last two of those are also checked at every save. The first three aren't: they hold of a store
that began empty and that only this code has written.

### Of the functions that do the work
- **Uploads.** Each change is either in the plan, with both setters' edits, or among the open
  clashes, with what its setter wanted. No other placement changes, no open clash is lost, and the
  receipt names each piece once. An upload is refused only for a piece or a hole that doesn't exist,
  a block on a block, or if what it holds back and the open clashes come to over 2,000. It then
  changes nothing.
- **What's held back.** No upload gives a hold a new mount on a block whose own change was held
  back, or on a stored block that it didn't name as stored. Nothing leaves the wall unless the
  upload names it, and a hold leaves on a block only if the upload names it on that block. A change
  that would store a block with any other hold is held back. Any other change is held back only if
  it can't be combined with someone else's, or has no room. So a tablet that's up to date and drew
  no collision gets just what it drew, if it named the stored blocks that it put holds on, and the
  holds on the blocks that it stored.
- **Clashes.** A new one has the first kind that applies, and sending its change again opens no
  second one while it's open. Accepting one makes its change, closes just that clash, and stores
  just the pieces in its way. Nothing but its own piece leaves the wall unless the chief named it,
  and the reply's `carried` has just the other holds that leave on a block. An accept is refused,
  and changes nothing, exactly if there's no such clash, its piece isn't placed as the chief said,
  or they didn't name all that's in its way or would be carried. Rejecting one closes just that
  clash, and leaves the plan alone.
- **Routes.** Setting one replaces only the list that its caller said was there, and leaves a route
  that already has those pieces as it is. It's refused, and changes no route, exactly if the route
  has neither list, a piece isn't in the stock, or there would be too many routes. Only setting or
  deleting a route changes its list.
- **Tests.** A test is recorded exactly if it lists the route's pieces, those are all on the wall,
  its placements pass an upload's checks for pieces and holes, and they match the plan everywhere
  within reach, by the current measurements. After an upload or an accepted clash, the route stays
  tested exactly if nothing within reach has changed, and the receipt names the routes that don't.
  No other edit of a round changes a placement, and only a test makes a route tested.
- **Corrections.** One gives its piece just the shape that was asked for. It changes no other
  piece's shape, no placement in a job's record, and no other competition. If the piece already has
  that shape, nothing changes. The chief's correction of a piece in the stock, to a shape of its
  kind, is refused exactly if it drops or renumbers a hole, or pieces would collide in a round or
  the job's record. A test is withdrawn if anything within its reach changes position or size.
- **Positions.** A piece on the wall is at its hole. A hold on a block is at that block's hole,
  moved and turned with the block, to the nearest millimetre. For reach, a block is the smallest
  circle of whole millimetres around its corners. Right angles are proved exact. Other angles rest
  on a table of sines.
- **Holes.** Two pieces in the same hole of the wall, or of one block, always collide. A block
  collides with a hold in any hole of the wall that it covers, and in none that's more than 10 mm
  beyond an edge.
- **Changeovers.** Following the steps produces the next round's layout, and no step names a piece
  whose placement is unchanged. A piece is only removed from where it is, and only installed from
  storage, so it's never in two places. Each installation finds its room free. The order is holds
  off blocks, pieces off the wall, pieces onto the wall, and holds onto blocks. A block's step
  `carries` just the holds that are on it at that moment. The list starts from the round that the
  chief names, or else the one before, or else a bare wall.
- **Marks.** A request's marks are refused, and record nothing, exactly if one names a piece or a
  hole that doesn't exist, puts a block on a block, or installs a piece that has another placement
  or no room. Otherwise they're applied in order, and `skipped` has just those that changed nothing.
- **A job's steps.** They're the changeover from the record to the plan, with `ready` and
  `goes_back` as above. While any are left, the first is ready. Marking any ready one is accepted,
  and leaves just the others. With none left, the record is the plan.
- **Built routes.** A route is listed as built on just the terms that a test on the record needs.
  Then everything within its reach, in the record or in the plan, is bolted on as planned. `?route=`
  lists just the steps that it needs, each after those that it waits for. Marking them is accepted,
  and builds it if the plan has all its pieces on the wall.
- **Sign-up.** `/join` is the only request that signs anyone up, and it does so only after its check
  has passed. With a code set, that passes only for exactly the same text.
- **Privacy.** A handler can read a competition's stock, rounds and job only for a member of its
  team.

### Where the proofs stop
- The proofs know a block's hole only by its number. They can't tell a remeasured hole from another
  real one, as when a list is both reordered and remeasured, or reordered over several corrections.
- Nothing checks whether holds in different holes overlap, or whether one sits on its block's own
  bolt.
- The proofs trust the server library's sign-in and store. A refused correction saves nothing only
  because the store discards a change that fails.
- They don't show that a request ends in time or can't panic, though working out the position or the
  room of a piece in a saved round can't. A request that panics saves nothing.

## What's only tested
`stet test --scripts` tries these on examples or on generated inputs, and nothing proves them.
- **Handlers.** Each passes on what was sent, and replies with what was worked out. Generated
  sessions run on both the server and the proved functions for rounds, and examples cover jobs.
- **Geometry.** Each entry in the table of sines is right. Two blocks collide if they overlap.
- **Clashes.** Their ids differ, and `carried` is sorted.
- **Tests.** A withdrawal names the right setter and pieces.
- **Corrections.** The tests that one doesn't disturb are still there once it's saved. A refusal has
  the right error and `field`.
- **Rounds.** Deleting one needs `next` just when the next changeover starts from its pieces.
- **Jobs.** A job starts from the right round, and a second one is refused. A refused mark has the
  right error and `field`. A route's steps keep the whole list's order, and `built` is sorted.
- **Accounts.** The join code comes from `JOIN_CODE` and `code`, and the right one is let in.
  Whoever signs up can be added to a team. A logout ends just its own session.
- **Privacy.** Only the chief sees clashes or adds a round. No reply tells an outsider what a team
  is doing, and a dismissed setter can't get an earlier reply by repeating its request.
- **Limits.** Those on competitions, teams, rounds, pieces and marks are enforced.
- **Races and faults.** The rules hold when requests race, and through crashes and disk faults
  during an upload, a mark or a correction.
- **Speed.** test/largest.stet sends the built server the largest requests. Each takes a fraction of
  a second, except a correction that withdraws every test in 30 full rounds, which can take about a
  second.
