// One helper for each request that has a body, and a few that look something up. A test spells a
// body out only if it's about that spelling. `cup`, `round` and `job` are paths.
import json
import server/scenarios { Reply, TestClient, anonymous, as_user }
import ../changeover { Step }
import ../kit { Kit, Label, Shape, Stock }
import ../layout { Layout, Placement }
import ../merge { Change }
import ../samples { sample_kit }
import ./replies { placements_in }

fn credentials(name: Str) -> Text {
  "\"name\":{json.quote(name)},\"password\":{json.quote("{name} password")}"
}

// `more` is any further fields of JSON, each after a comma.
pub fn join(name: Str, more: Str = "") -> Reply {
  anonymous().post("/join", "\{{credentials(name)}{more}}")
}

pub fn log_in(name: Str) -> Reply { anonymous().post("/login", "\{{credentials(name)}}") }

pub fn sign_up(name: Str) -> TestClient { as_user(name).with_login(join(name)) }

// The competition has the kit's wall and reach, and no pieces yet.
pub fn create_competition(chief: TestClient, name: Str, kit: Kit = sample_kit()) -> Reply {
  body = json.object().put("name", name).put("wall", kit.wall).put("reach", kit.reach)
  chief.post("/competitions", body.finish())
}

// Creates a competition, and returns its path.
pub fn found(chief: TestClient, name: Str, kit: Kit = sample_kit()) -> Text {
  "/competitions/{create_competition(chief, name, kit).text_at("id")}"
}

// Signs up a new setter, and has the chief add them to the team.
pub fn hire(chief: TestClient, cup: Str, name: Str) -> TestClient {
  setter = sign_up(name)
  expect chief.put("{cup}/setters/{name}", "").status() == 204
  setter
}

// `pieces` is JSON, with a shape for each label.
pub fn add_pieces(member: TestClient, cup: Str, pieces: Str) -> Reply {
  member.post("{cup}/pieces", "\{\"pieces\":{pieces}}")
}

pub fn correct(caller: TestClient, cup: Str, piece: Label, shape: Shape) -> Reply {
  caller.put("{cup}/pieces/{piece}", json.encode(shape))
}

pub fn stock_of(member: TestClient, cup: Str) -> Stock {
  json.decode<Stock>(member.get("{cup}/pieces").json_at("pieces"))
}

pub fn add_round(chief: TestClient, cup: Str, name: Str, copy_of: Str? = none) -> Reply {
  var body = json.object().put("name", name)
  if copy_of is some(source) { body = body.put("copy_of", source) }
  chief.post("{cup}/rounds", body.finish())
}

// Each change is a piece, where the tablet last saw it, and where the tablet has it now.
pub fn upload(setter: TestClient, round: Str, changes: [(Label, Placement?, Placement?)]) -> Reply {
  by_piece = Map.of(changes, ((piece, was, now)) => (piece, Change { was, now }))
  setter.post("{round}/uploads", "\{\"changes\":{json.encode(by_piece)}}")
}

// Returns the id of the first open clash over `piece`.
pub fn clash_over(chief: TestClient, round: Str, piece: Label) -> Text {
  open = json.parse(chief.get("{round}/clashes").body)
  for clash in open.at("clashes").items() {
    if clash.at("piece").text() == piece { return clash.at("id").text() }
  }

  panic("the piece has no open clash")
}

// `current` is where the chief saw the clash's piece. A field with its default is left out.
pub fn accept(
  chief: TestClient,
  round: Str,
  clash_id: Str,
  current: Placement? = none,
  remove: [Label] = [],
) -> Reply {
  var body = json.object()
  if current is some(seen) { body = body.put("current", seen) }
  if not remove.is_empty() { body = body.put("remove", remove) }
  chief.post("{round}/clashes/{clash_id}/accept", body.finish())
}

pub fn reject(chief: TestClient, round: Str, clash_id: Str) -> Reply {
  chief.post("{round}/clashes/{clash_id}/reject", "")
}

// `was` is the list that the tablet last saw, and none leaves that field out.
pub fn set_route(
  setter: TestClient,
  round: Str,
  name: Label,
  pieces: [Label],
  was: List<Label>? = none,
) -> Reply {
  var body = json.object().put("pieces", pieces)
  if was is some(seen) { body = body.put("was", seen) }
  setter.put("{round}/routes/{name}", body.finish())
}

pub fn report_test(
  tester: TestClient,
  round: Str,
  name: Label,
  pieces: [Label],
  placements: Layout,
) -> Reply {
  report = json.object().put("pieces", pieces).put("placements", placements)
  tester.post("{round}/routes/{name}/tests", report.finish())
}

// Sets a route of one piece, and reports a test of it just as it is in the plan.
pub fn set_and_test(setter: TestClient, round: Str, name: Label, piece: Label) {
  expect set_route(setter, round, name, [piece]).status() == 200
  expect report_test(setter, round, name, [piece], placements_in(setter.get(round))).status() == 200
}

pub fn status_of(member: TestClient, round: Str, route: Label) -> Text {
  member.get(round).text_at("routes.{route}.status.is")
}

pub fn start_job(chief: TestClient, job: Str, from: Str? = none) -> Reply {
  var body = json.object()
  if from is some(source) { body = body.put("from", source) }
  chief.post(job, body.finish())
}

pub fn mark(setter: TestClient, job: Str, steps: [Step]) -> Reply {
  setter.post("{job}/marks", "\{\"steps\":{json.encode(steps)}}")
}
