// Sends the built server the largest and slowest requests that its limits allow, and checks that
// what it saved survives a kill. It prints how long each kind of request took.
import exec
import json
import settings
import web

const pieces = 2_000
const rounds = 30
const routes = 100
const route_size = 100

// Each scenario has a competition of its own.
fn main() {
  url = settings.url("URL") else panic("URL isn't set")
  var api = web.Client { site: web.site(url) }, server = start()
  joined = send(api, "POST", "/join", `{"name":"ann","password":"a long password"}`)
  api.auth = web.bearer_from_secret(joined.at("token").text(), url)

  edit_a_full_round(api, edit server)
  hold_back_holds_and_blocks(api)
  run_jobs_of_blocks(api)
  run_a_job_of_holds_on_blocks(api)
  carry_off_every_hold(api)
  correct_in_every_round(api)

  if exec.stop(server, :term, 10s) is not :exited(0) { panic("the server didn't stop cleanly") }
}

fn edit_a_full_round(api: web.Client, edit server: exec.Child) {
  Console.print("A round that's full of blocks:")
  cup = add_competition(
    api,
    _ => block_of_100_holes(),
    batch: 1_000,
    what: "add 1,000 blocks of 100 holes",
  )
  _ = send(api, "GET", "{cup}/pieces", what: "list the stock")
  semi = add_round(api, cup, "semi", i => slot(i), "place all")
  add_routes(api, semi, labels(route_size))
  test_routes(api, semi, labels(route_size), by_piece(0, pieces, i => slot(i)), "test a route")
  final = copy_round(api, cup, "final", "semi", "copy a round")

  move_every_block(api, semi)
  _ = exec.stop(server, :kill, 0s)
  server = start()
  status =
    send(api, "GET", semi, what: "show the plan").at("routes").at(label(0)).at("status").tree()
  if status.at("disturbed_by").items().count() != 20
      or status.at("more_pieces").int() != pieces - 20 {
    panic("the withdrawal is lost")
  }

  _ = send(api, "GET", "{semi}/clashes", what: "list clashes")
  check_size(send(api, "GET", "{final}/changeover", what: "list a changeover"), "steps", 2 * pieces)
  check_size(accept(api, semi, pieces - route_size - 1, "accept a clash"), "removed", 1)

  own = labels(route_size)
  reordered = json.object().put("pieces", own.reversed()).put("was", own).finish()
  _ = send(api, "PUT", "{semi}/routes/{label(0)}", reordered, "replace a route's list")
  _ = send(api, "DELETE", "{semi}/routes/{label(0)}", what: "delete a route")
}

// This leaves a clash for each block that's in no route, and every test withdrawn.
fn move_every_block(api: web.Client, round: Url) {
  uploads: Url = "{round}/uploads"
  distant = changes(route_size, i => slot(i), i => slot(i, 45))
  check_size(send(api, "POST", uploads, distant, "turn all that's out of reach"), "withdrawn", 0)

  // Each block is to take the next one's slot, and the last one's is taken, so they stop one by
  // one.
  chain = changes(route_size, i => slot(i, 45), i => slot((i + 1) % pieces, 45))
  for what in ["hold back a chain of moves", "repeat that"] {
    check_size(send(api, "POST", uploads, chain, what), "clashes", pieces - route_size)
  }

  nearby = changes(0, i => slot(i, if i < route_size { 0 } else { 45 }), i => near_slot(i, 30))
  check_size(send(api, "POST", uploads, nearby, "move all within reach"), "withdrawn", routes)
}

// Each hold is to go on the block before it, and the next block is to take the hold's slot. The
// first block stays in storage, so they stop one by one.
fn hold_back_holds_and_blocks(api: web.Client) {
  Console.print("Holds and blocks that stop each other:")
  block = `{"kind":"block","width":300,"height":300,"holes":[{"x":0,"y":0}]}`
  cup = add_competition(api, i => if i % 2 == 0 { block } else { hold })
  semi = add_round(api, cup, "semi", i => slot_if_hold(i))
  chain = changes(
    1,
    i => slot_if_hold(i),
    i => if i % 2 == 0 { slot(i - 1) } else { on_block(i - 1, 0, 0) },
  )
  receipt = send(api, "POST", "{semi}/uploads", chain, "hold back a chain of holds and blocks")
  check_size(receipt, "clashes", pieces - 1)
}

fn slot_if_hold(number: Int) -> Text {
  if number % 2 == 0 { in_storage } else { slot(number) }
}

fn run_jobs_of_blocks(api: web.Client) {
  Console.print("Jobs of blocks that are out of the routes' reach, and then within it:")
  cup = add_competition(api, _ => block_of_100_holes(), batch: 1_000)
  turn_all_in_a_job(api, cup, (i, angle) => slot(i, angle))
  _ = send(api, "DELETE", "{cup}/rounds/before?next=after", what: "delete a full round")
  _ = send(api, "DELETE", "{cup}/rounds/after")
  turn_all_in_a_job(api, cup, (i, angle) => near_slot(i, angle))
}

fn run_a_job_of_holds_on_blocks(api: web.Client) {
  Console.print("A job of holds on blocks:")
  cup = add_competition(api, i => packed_shape(i))
  turn_all_in_a_job(api, cup, (i, angle) => packed(i, angle))
}

// Works through a job whose record has every piece at 10 degrees, while the plan has it at 20.
// `place` gives a piece's placement at an angle.
fn turn_all_in_a_job(api: web.Client, cup: Url, place: fn(Int, Int) -> Text) {
  _ = add_round(api, cup, "before", i => place(i, 10))
  after = add_round(api, cup, "after", i => place(i, 20))
  add_routes(api, after, labels(route_size))

  job: Url = "{after}/job"
  check_size(send(api, "POST", job, `{}`, "start a job"), "steps", 2 * pieces)
  check_size(send(api, "GET", job, what: "view a job"), "steps", 2 * pieces)
  _ = send(api, "GET", "{job}?route={label(0)}", what: "list a route's steps")
  astray = send(api, "POST", "{job}/marks", turn_all(10, 30, place), "mark 4,000 other steps")
  check_size(astray, "skipped", 0)
  check_size(astray, "steps", 2 * pieces)
  done = send(api, "POST", "{job}/marks", turn_all(30, 20, place), "mark the 4,000 that are left")
  check_size(done, "steps", 0)
  check_size(done, "built", routes)
  _ = send(api, "DELETE", job, what: "end a job")
}

// Marks every piece as taken off and put back in turn, so that the wall is always full.
fn turn_all(from: Int, to: Int, place: fn(Int, Int) -> Text) -> Text {
  steps = List.filled_by(pieces, i => {
    "{step("remove", i, place(i, from))},{step("install", i, place(i, to))}"
  })

  "\{\"steps\":[{steps.join(",")}]}"
}

fn step(action: Str, piece: Int, placement: Str) -> Text {
  "\{\"action\":\"{action}\",\"piece\":\"{label(piece)}\",\"placement\":{placement}}"
}

// The last piece is a block that covers all the others, so each of its clashes carries every hold.
fn carry_off_every_hold(api: web.Client) {
  Console.print("Blocks that leave the wall with their holds:")
  cover = `{"kind":"block","width":10000,"height":10000}`
  cup = add_competition(api, i => if i < pieces - 1 { packed_shape(i) } else { cover })
  semi = add_round(api, cup, "semi", i => packed_closely(i))
  uploads: Url = "{semi}/uploads"
  for angle in 0..100 {
    _ = send(
      api,
      "POST",
      uploads,
      changes(pieces - 1, _ => in_storage, _ => on_wall(12, 12, angle)),
    )
  }

  blocks = "\{\"changes\":{by_piece(0, carriers, i => "\{\"was\":{packed_closely(i)}}")}}"
  check_size(
    send(api, "POST", uploads, blocks, "hold back storing every block"),
    "clashes",
    carriers,
  )

  _ = send(api, "GET", "{semi}/clashes", what: "list 100 clashes that carry every hold")
  accepted = accept(api, semi, 99, "accept one")
  check_size(accepted, "removed", carriers)
  check_size(accepted, "carried", pieces - carriers - 1)
}

// As `packed`, but the blocks are close together, and the last piece stays in storage.
fn packed_closely(number: Int) -> Text {
  if number == pieces - 1 { return in_storage }
  if number < carriers { on_wall(10 + number % 5, 10 + number / 5, 0) } else { packed(number, 0) }
}

// Fills every round with pieces, tested routes and clashes, since a correction looks at them all.
fn correct_in_every_round(api: web.Client) {
  Console.print("Corrections with 30 full rounds:")
  cup = add_competition(
    api,
    i => if is_rider(i) { hold } else { block_of_100_holes() },
    batch: 1_000,
  )
  first = add_round(api, cup, label(0), i => slot_or_hole(i))
  own = labels(route_size).reversed()
  add_routes(api, first, own)

  climbed = by_piece(0, 2 * route_size, i => slot_or_hole(i))
  disputed = changes(0, i => slot_or_hole(i, 1), i => slot_or_hole(i, 2))
  for number in 0..rounds {
    round = if number == 0 { first } else { copy_round(api, cup, label(number), label(0)) }
    test_routes(api, round, own, climbed)
    check_size(send(api, "POST", "{round}/uploads", disputed), "clashes", pieces)
  }

  last: Url = "{cup}/rounds/{label(rounds - 1)}"
  _ = send(api, "POST", "{last}/job", `{}`)
  for (piece, status, what) in [
    (pieces - 1, "tested", "correct a block that's out of reach"),
    (0, "withdrawn", "correct a block that moves 100 holds in every route's reach"),
  ] {
    shape = block_of_100_holes(shift: 10).replace("300", "310")
    _ = send(api, "PUT", "{cup}/pieces/{label(piece)}", shape, what)
    found = send(api, "GET", last).at("routes").at(label(0)).at("status").at("is").text()
    if found != status { panic("the route is {found}, and not {status}") }
  }
}

// The second hundred pieces are holds on the first block, and the rest are blocks.
fn is_rider(number: Int) -> Bool { route_size <= number < 2 * route_size }

fn slot_or_hole(number: Int, angle: Int = 0) -> Text {
  if is_rider(number) { on_block(0, number - route_size, angle) } else { slot(number, angle) }
}

// The server, and the requests that the scenarios share.

fn start() -> exec.Child {
  program = settings.program("PROGRAM") else panic("PROGRAM isn't set")
  options = exec.Start { output: :pipe, error: :inherit, overrides: exec.any_environment() }
  :started(server) = exec.start(program, options) else panic("the server didn't start")
  if Exec.stream(server, :output)?.next() is none { panic("the server didn't start") }
  server
}

// Fails unless the request succeeds. Here and below, it's timed if `what` says what it does.
fn send(api: web.Client, method: Str, path: Url, body: Str = "", what: Str = "") -> json.Doc {
  began = Clock.monotonic()
  content: web.Body = if body.is_empty() { :empty } else { :bytes("application/json", body) }
  response = api.request(path, web.Request { method, body: content })
  if not what.is_empty() {
    Console.print("{what}: {(Clock.monotonic() - began).ms()} ms")
  }

  json.parse(if response.body.is_empty() { "null" } else { response.body })
}

fn check_size(reply: json.Doc, field: Str, expected: Int) {
  size = reply.at(field).items().count()
  if size != expected { panic("{field} has {size} items, and not {expected}") }
}

// Adds a competition with a full stock, and returns its path. It sends `batch` pieces at a time,
// since a stock of large blocks doesn't fit in one body.
fn add_competition(
  api: web.Client,
  shape: fn(Int) -> Text,
  batch: Int = pieces,
  what: Str = "",
) -> Url {
  new = `{"name":"Cup","wall":{"columns":1000,"rows":1000,"spacing":500},"reach":10000}`
  cup: Url = "/competitions/{send(api, "POST", "/competitions", new).at("id").text()}"
  for from in 0..pieces by batch {
    body = "\{\"pieces\":{by_piece(from, from + batch, shape)}}"
    _ = send(api, "POST", "{cup}/pieces", body, what)
  }

  cup
}

// Adds a round, uploads a placement for each piece, and returns its path.
fn add_round(api: web.Client, cup: Url, name: Str, place: fn(Int) -> Text, what: Str = "") -> Url {
  _ = send(api, "POST", "{cup}/rounds", json.object().put("name", name).finish())
  round: Url = "{cup}/rounds/{name}"
  plan = changes(0, _ => in_storage, place)
  check_size(send(api, "POST", "{round}/uploads", plan, what), "merged", pieces)
  round
}

fn copy_round(api: web.Client, cup: Url, name: Str, source: Str, what: Str = "") -> Url {
  new = json.object().put("name", name).put("copy_of", source).finish()
  _ = send(api, "POST", "{cup}/rounds", new, what)
  "{cup}/rounds/{name}"
}

// Fills the round with routes, which all have the pieces `own`.
fn add_routes(api: web.Client, round: Url, own: [Text]) {
  route = json.object().put("pieces", own).finish()
  for i in 0..routes { _ = send(api, "PUT", "{round}/routes/{label(i)}", route) }
}

// Reports a test of each of those. Only the first is timed.
fn test_routes(api: web.Client, round: Url, own: [Text], placements: Str, what: Str = "") {
  report = "\{\"pieces\":{json.encode(own)},\"placements\":{placements}}"
  for i in 0..routes {
    tests: Url = "{round}/routes/{label(i)}/tests"
    _ = send(api, "POST", tests, report, if i == 0 { what } else { "" })
  }
}

// Accepts the clash at `position` in the chief's list, and lists every piece in `remove`.
fn accept(api: web.Client, round: Url, position: Int, what: Str) -> json.Doc {
  page = send(api, "GET", "{round}/clashes?skip={position}")
  clash = page.at("clashes").item(0).decode<ListedClash>()
  var consent = json.object().put("remove", labels(pieces))
  if clash.current is some(seen) { consent = consent.put("current", seen) }
  send(api, "POST", "{round}/clashes/{clash.id}/accept", consent.finish(), what)
}

data ListedClash is json.Json { id: Text, current: json.RawJson? }

// The JSON that the scenarios share. A piece is known by its number.

const hold = `{"kind":"hold"}`
const in_storage = "null"

fn label(number: Int) -> Text { number.zero_pad(32) }
fn labels(count: Int) -> List<Text> { List.filled_by(count, i => label(i)) }

// Returns a JSON object with a member for each piece from `from` up to `to`.
fn by_piece(from: Int, to: Int, value: fn(Int) -> Text) -> Text {
  members = List.filled_by(to - from, i => "\"{label(from + i)}\":{value(from + i)}")
  "\{{members.join(",")}}"
}

fn changes(from: Int, was: fn(Int) -> Text, now: fn(Int) -> Text) -> Text {
  "\{\"changes\":{by_piece(from, pieces, i => "\{\"was\":{was(i)},\"now\":{now(i)}}")}}"
}

fn block_of_100_holes(shift: Int = 0) -> Text {
  holes = List.filled_by(100, i => "\{\"x\":{i % 10 + shift},\"y\":{i / 10}}").join(",")
  "\{\"kind\":\"block\",\"width\":300,\"height\":300,\"holes\":[{holes}]}"
}

fn on_wall(column: Int, row: Int, angle: Int) -> Text {
  "\{\"mount\":\{\"on\":\"wall\",\"column\":{column},\"row\":{row}},\"angle\":{angle}}"
}

fn on_block(block: Int, hole: Int, angle: Int) -> Text {
  "\{\"mount\":\{\"on\":\"block\",\"block\":\"{label(block)}\",\"hole\":{hole}},\"angle\":{angle}}"
}

// Each piece has a slot, and there are 100 in a row. The routes use the first row, and the other
// rows are out of their reach.
fn slot(number: Int, angle: Int = 0) -> Text {
  on_wall(number % 100, if number < route_size { 0 } else { 100 + number / 100 }, angle)
}

// The same, with every row within the routes' reach.
fn near_slot(number: Int, angle: Int) -> Text { on_wall(number % 100, number / 100, angle) }

// On a packed wall, the first few pieces are blocks, and all the rest are holds on them.
const carriers = 20

fn packed_shape(number: Int) -> Text {
  if number < carriers { block_of_100_holes() } else { hold }
}

fn packed(number: Int, angle: Int) -> Text {
  if number < carriers { return on_wall(30 * number, 0, angle) }
  on_block(number % carriers, number / carriers, angle)
}
