// Sends the built server the largest and slowest requests that its limits allow, and checks that
// what it saved survives a kill. It prints how long each kind of request took.
import exec
import json
import settings
import web

const pieces = 2_000
const rounds = 30
const routes = 100
const route_size = 100

fn start() -> exec.Child {
  program = settings.program("PROGRAM") else panic("PROGRAM isn't set")
  options = exec.Start { output: :pipe, error: :inherit, overrides: exec.any_environment() }
  :started(server) = exec.start(program, options) else panic("the server didn't start")
  if Exec.stream(server, :output)?.next() is none { panic("the server didn't start") }
  server
}

fn label(number: Int) -> Text { number.zero_pad(32) }

// Returns a JSON object with a member for each piece from `from` up to `to`.
fn by_piece(from: Int, to: Int, value: fn(Int) -> Text) -> Text {
  members = List.filled_by(to - from, i => "\"{label(from + i)}\":{value(from + i)}")
  "\{{members.join(",")}}"
}

fn on_wall(column: Int, row: Int, angle: Int) -> Text {
  "\{\"mount\":\{\"on\":\"wall\",\"column\":{column},\"row\":{row}},\"angle\":{angle}}"
}

fn on_block(block: Int) -> Text {
  "\{\"mount\":\{\"on\":\"block\",\"block\":\"{label(block)}\",\"hole\":0}}"
}

// Each piece has a slot, and there are 100 in a row. The routes use the first row, and the other
// rows are out of their reach.
fn slot(number: Int, angle: Int = 0) -> Text {
  on_wall(number % 100, if number < route_size { 0 } else { 100 + number / 100 }, angle)
}

fn changes(from: Int, was: fn(Int) -> Text, now: fn(Int) -> Text) -> Text {
  "\{\"changes\":{by_piece(from, pieces, i => "\{\"was\":{was(i)},\"now\":{now(i)}}")}}"
}

// Fails unless the request succeeds. It's timed if `what` says what it does.
fn send(api: web.Client, method: Str, path: Url, body: Str = "", what: Str = "") -> json.Doc {
  began = Clock.monotonic()
  content: web.Body = if body.is_empty() { :empty } else { :bytes("application/json", body) }
  response = api.request(path, web.Request { method, body: content })
  if not what.is_empty() {
    Console.print("{what}: {(Clock.monotonic() - began).ms()} ms")
  }

  json.parse(if response.body.is_empty() { "null" } else { response.body })
}

fn check_size(reply: json.Doc, field: Str, expected: Int) {
  size = reply.at(field).items().count()
  if size != expected { panic("{field} has {size} items, and not {expected}") }
}

fn block_of_100_holes(shift: Int = 0) -> Text {
  holes = List.filled_by(100, i => "\{\"x\":{i % 10 + shift},\"y\":{i / 10}}").join(",")
  "\{\"kind\":\"block\",\"width\":300,\"height\":300,\"holes\":[{holes}]}"
}

fn add_stock(api: web.Client, cup: Url) {
  block = block_of_100_holes()
  for from in 0..pieces by 1_000 {
    body = "\{\"pieces\":{by_piece(from, from + 1_000, _ => block)}}"
    _ = send(api, "POST", "{cup}/pieces", body, "add 1,000 blocks of 100 holes")
  }

  _ = send(api, "GET", "{cup}/pieces", what: "list the stock")
}

fn add_tested_routes(api: web.Client, round: Url) {
  own = json.encode(List.filled_by(route_size, i => label(i)))
  report = "\{\"pieces\":{own},\"placements\":{by_piece(0, pieces, i => slot(i))}}"
  for i in 0..routes {
    _ = send(api, "PUT", "{round}/routes/{label(i)}", "\{\"pieces\":{own}}")
    _ = send(
      api,
      "POST",
      "{round}/routes/{label(i)}/tests",
      report,
      if i == 0 { "test a route" } else { "" },
    )
  }
}

// Each hold is to go on the block before it, and the next block is to take the hold's slot. The
// first block stays in storage, so they stop one by one.
fn hold_back_holds_and_blocks(api: web.Client, cup: Url) {
  block = `{"kind":"block","width":300,"height":300,"holes":[{"x":0,"y":0}]}`
  stock = by_piece(0, pieces, i => if i % 2 == 0 { block } else { `{"kind":"hold"}` })
  _ = send(api, "POST", "{cup}/pieces", "\{\"pieces\":{stock}}")
  _ = send(api, "POST", "{cup}/rounds", `{"name":"semi"}`)
  uploads: Url = "{cup}/rounds/semi/uploads"
  _ = send(api, "POST", uploads, changes(1, _ => "null", i => slot_if_hold(i)))
  chain =
    changes(1, i => slot_if_hold(i), i => if i % 2 == 0 { slot(i - 1) } else { on_block(i - 1) })
  receipt = send(api, "POST", uploads, chain, "hold back a chain of holds and blocks")
  check_size(receipt, "clashes", pieces - 1)
}

fn slot_if_hold(number: Int) -> Text {
  if number % 2 == 0 { "null" } else { slot(number) }
}

fn step(action: Str, piece: Int, placement: Str) -> Text {
  "\{\"action\":\"{action}\",\"piece\":\"{label(piece)}\",\"placement\":{placement}}"
}

// Marks every piece as taken off and put back in turn, so that the wall is always full.
fn turn_all(from: Int, to: Int, place: fn(Int, Int) -> Text) -> Text {
  steps = List.filled_by(pieces, i => {
    "{step("remove", i, place(i, from))},{step("install", i, place(i, to))}"
  })

  "\{\"steps\":[{steps.join(",")}]}"
}

// The record has every piece at 10 degrees, and the plan has it at 20.
fn work_through_job(api: web.Client, round: Url, place: fn(Int, Int) -> Text) {
  job: Url = "{round}/job"
  check_size(send(api, "POST", job, `{}`, "start a job"), "steps", 2 * pieces)
  check_size(send(api, "GET", job, what: "view a job"), "steps", 2 * pieces)
  _ = send(api, "GET", "{job}?route={label(0)}", what: "list a route's steps")
  astray = send(api, "POST", "{job}/marks", turn_all(10, 30, place), "mark 4,000 other steps")
  check_size(astray, "skipped", 0)
  check_size(astray, "steps", 2 * pieces)
  done = send(api, "POST", "{job}/marks", turn_all(30, 20, place), "mark the 4,000 that are left")
  check_size(done, "steps", 0)
  check_size(done, "built", routes)
  _ = send(api, "DELETE", job, what: "end a job")
}

// The first 20 pieces are blocks, and the rest are holds on them.
fn packed(number: Int, angle: Int) -> Text {
  if number < 20 { return on_wall(30 * number, 0, angle) }
  mount = "\{\"on\":\"block\",\"block\":\"{label(number % 20)}\",\"hole\":{number / 20}}"
  "\{\"mount\":{mount},\"angle\":{angle}}"
}

// Sets up two rounds that differ in every piece's angle, and works through a job between them.
// `place` gives a piece's placement at an angle.
fn turn_all_in_a_job(api: web.Client, cup: Url, place: fn(Int, Int) -> Text) {
  for (name, angle) in [("before", 10), ("after", 20)] {
    _ = send(api, "POST", "{cup}/rounds", json.object().put("name", name).finish())
    plan = changes(0, _ => "null", i => place(i, angle))
    check_size(send(api, "POST", "{cup}/rounds/{name}/uploads", plan), "merged", pieces)
  }

  after: Url = "{cup}/rounds/after"
  own = json.object().put("pieces", List.filled_by(route_size, i => label(i))).finish()
  for i in 0..routes { _ = send(api, "PUT", "{after}/routes/{label(i)}", own) }
  work_through_job(api, after, place)
}

fn add_holds_and_blocks(api: web.Client, cup: Url) {
  block = block_of_100_holes()
  stock = by_piece(0, pieces, i => if i < 20 { block } else { `{"kind":"hold"}` })
  _ = send(api, "POST", "{cup}/pieces", "\{\"pieces\":{stock}}")
}

// The same holds, with their blocks close together. The last piece stays in storage.
fn huddled(number: Int) -> Text {
  if number == pieces - 1 { return "null" }
  if number < 20 { on_wall(10 + number % 5, 10 + number / 5, 0) } else { packed(number, 0) }
}

// The last piece is a block that covers all the others, so each of its clashes carries every hold.
fn carry_off_every_hold(api: web.Client, cup: Url) {
  block = block_of_100_holes()
  cover = `{"kind":"block","width":10000,"height":10000}`
  stock = by_piece(0, pieces, i => {
    if i < 20 { block } else if i < pieces - 1 { `{"kind":"hold"}` } else { cover }
  })

  _ = send(api, "POST", "{cup}/pieces", "\{\"pieces\":{stock}}")
  _ = send(api, "POST", "{cup}/rounds", `{"name":"semi"}`)
  semi: Url = "{cup}/rounds/semi"
  uploads: Url = "{semi}/uploads"
  _ = send(api, "POST", uploads, changes(0, _ => "null", i => huddled(i)))
  for angle in 0..100 {
    _ = send(api, "POST", uploads, changes(pieces - 1, _ => "null", _ => on_wall(12, 12, angle)))
  }

  blocks = "\{\"changes\":{by_piece(0, 20, i => "\{\"was\":{huddled(i)}}")}}"
  check_size(send(api, "POST", uploads, blocks, "hold back storing every block"), "clashes", 20)

  open = send(api, "GET", "{semi}/clashes", what: "list 100 clashes that carry every hold")
  id = open.at("clashes").item(99).at("id").text()
  consent = json.object().put("remove", List.filled_by(pieces, i => label(i))).finish()
  accepted = send(api, "POST", "{semi}/clashes/{id}/accept", consent, "accept one")
  check_size(accepted, "removed", 20)
  check_size(accepted, "carried", pieces - 21)
}

// The second hundred pieces are holds on the first block, and the rest are blocks.
fn is_rider(number: Int) -> Bool { route_size <= number < 2 * route_size }

fn slot_or_hole(number: Int, angle: Int = 0) -> Text {
  if not is_rider(number) { return slot(number, angle) }
  mount = "\{\"on\":\"block\",\"block\":\"{label(0)}\",\"hole\":{number - route_size}}"
  "\{\"mount\":{mount},\"angle\":{angle}}"
}

// Fills every round with pieces, tested routes and clashes, since a correction looks at them all.
fn correct_in_every_round(api: web.Client, cup: Url) {
  block = block_of_100_holes()
  for from in 0..pieces by 1_000 {
    stock = by_piece(from, from + 1_000, i => if is_rider(i) { `{"kind":"hold"}` } else { block })
    _ = send(api, "POST", "{cup}/pieces", "\{\"pieces\":{stock}}")
  }

  first: Url = "{cup}/rounds/{label(0)}"
  _ = send(api, "POST", "{cup}/rounds", json.object().put("name", label(0)).finish())
  _ = send(api, "POST", "{first}/uploads", changes(0, _ => "null", i => slot_or_hole(i)))
  own = json.encode(List.filled_by(route_size, i => label(i)).reversed())
  for i in 0..routes {
    _ = send(api, "PUT", "{first}/routes/{label(i)}", "\{\"pieces\":{own}}")
  }

  report = "\{\"pieces\":{own},\"placements\":{by_piece(0, 2 * route_size, i => slot_or_hole(i))}}"
  disputed = changes(0, i => slot_or_hole(i, 1), i => slot_or_hole(i, 2))
  for number in 0..rounds {
    copied = json.object().put("name", label(number)).put("copy_of", label(0)).finish()
    if number > 0 { _ = send(api, "POST", "{cup}/rounds", copied) }
    round: Url = "{cup}/rounds/{label(number)}"
    for i in 0..routes {
      _ = send(api, "POST", "{round}/routes/{label(i)}/tests", report)
    }

    check_size(send(api, "POST", "{round}/uploads", disputed), "clashes", pieces)
  }

  last: Url = "{cup}/rounds/{label(rounds - 1)}"
  _ = send(api, "POST", "{last}/job", `{}`)
  for (piece, status, what) in [
    (pieces - 1, "tested", "correct a block that's out of reach"),
    (0, "withdrawn", "correct a block that moves 100 holds in every route's reach"),
  ] {
    shape = block_of_100_holes(shift: 10).replace("300", "310")
    _ = send(api, "PUT", "{cup}/pieces/{label(piece)}", shape, what)
    found = send(api, "GET", last).at("routes").at(label(0)).at("status").at("is").text()
    if found != status { panic("the route is {found}, and not {status}") }
  }
}

fn main() {
  url = settings.url("URL") else panic("URL isn't set")
  var api = web.Client { site: web.site(url) }, server = start()
  joined = send(api, "POST", "/join", `{"name":"ann","password":"a long password"}`)
  api.auth = web.bearer_from_secret(joined.at("token").text(), url)
  new = `{"name":"Cup","wall":{"columns":1000,"rows":1000,"spacing":500},"reach":10000}`
  cup: Url = "/competitions/{send(api, "POST", "/competitions", new).at("id").text()}"
  semi: Url = "{cup}/rounds/semi"
  final: Url = "{cup}/rounds/final"
  add_stock(api, cup)

  _ = send(api, "POST", "{cup}/rounds", `{"name":"semi"}`)
  filled = send(api, "POST", "{semi}/uploads", changes(0, _ => "null", i => slot(i)), "place all")
  check_size(filled, "merged", pieces)
  add_tested_routes(api, semi)
  _ = send(api, "POST", "{cup}/rounds", `{"name":"final","copy_of":"semi"}`, "copy a round")

  distant = changes(route_size, i => slot(i), i => slot(i, 45))
  check_size(
    send(api, "POST", "{semi}/uploads", distant, "turn all that's out of reach"),
    "withdrawn",
    0,
  )

  // Each block is to take the next one's slot, and the last one's is taken, so they stop one by
  // one.
  chain = changes(route_size, i => slot(i, 45), i => slot((i + 1) % pieces, 45))
  for what in ["hold back a chain of moves", "repeat that"] {
    check_size(send(api, "POST", "{semi}/uploads", chain, what), "clashes", pieces - route_size)
  }

  nearby = changes(
    0,
    i => slot(i, if i < route_size { 0 } else { 45 }),
    i => on_wall(i % 100, i / 100, 30),
  )
  check_size(
    send(api, "POST", "{semi}/uploads", nearby, "move all within reach"),
    "withdrawn",
    routes,
  )

  _ = exec.stop(server, :kill, 0s)
  server = start()
  status =
    send(api, "GET", semi, what: "show the plan").at("routes").at(label(0)).at("status").tree()
  if status.at("disturbed_by").items().count() != 20
      or status.at("more_pieces").int() != pieces - 20 {
    panic("the withdrawal is lost")
  }

  _ = send(api, "GET", "{semi}/clashes", what: "list clashes")
  last_page = send(api, "GET", "{semi}/clashes?skip={pieces - route_size - 1}")
  last = last_page.at("clashes").item(0)
  (clash, current) = (last.at("id").text(), last.at("current").json())
  check_size(send(api, "GET", "{final}/changeover", what: "list a changeover"), "steps", 2 * pieces)
  remove = json.encode(List.filled_by(pieces, i => label(i)))
  consent = "\{\"current\":{current},\"remove\":{remove}}"
  check_size(
    send(api, "POST", "{semi}/clashes/{clash}/accept", consent, "accept a clash"),
    "removed",
    1,
  )

  own = List.filled_by(route_size, i => label(i))
  reordered = json.object().put("pieces", own.reversed()).put("was", own).finish()
  _ = send(api, "PUT", "{semi}/routes/{label(0)}", reordered, "replace a route's list")
  _ = send(api, "DELETE", "{semi}/routes/{label(0)}", what: "delete a route")

  other = send(api, "POST", "/competitions", new).at("id").text()
  hold_back_holds_and_blocks(api, "/competitions/{other}")

  Console.print("Jobs of blocks that are out of the routes' reach, and then within it:")
  turn_all_in_a_job(api, cup, (i, angle) => slot(i, angle))
  _ = send(api, "DELETE", "{cup}/rounds/before?next=after", what: "delete a full round")
  _ = send(api, "DELETE", "{cup}/rounds/after")
  turn_all_in_a_job(api, cup, (i, angle) => on_wall(i % 100, i / 100, angle))

  Console.print("A job of holds on blocks:")
  third: Url = "/competitions/{send(api, "POST", "/competitions", new).at("id").text()}"
  add_holds_and_blocks(api, third)
  turn_all_in_a_job(api, third, (i, angle) => packed(i, angle))

  Console.print("Blocks that leave the wall with their holds:")
  huddle = send(api, "POST", "/competitions", new).at("id").text()
  carry_off_every_hold(api, "/competitions/{huddle}")

  Console.print("Corrections with 30 full rounds:")
  fourth = send(api, "POST", "/competitions", new).at("id").text()
  correct_in_every_round(api, "/competitions/{fourth}")

  if exec.stop(server, :term, 10s) is not :exited(0) { panic("the server didn't stop cleanly") }
}
