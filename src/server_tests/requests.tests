// One helper for each request that has a body. A test spells a body out only if it's about that
// spelling. `cup`, `round`, `clash` and `job` are paths.
import json
import server/scenarios { Reply, TestClient }
import ../changeover { Step }
import ../kit { Label, Shape }
import ../layout { Layout, Placement }
import ../merge { Change }
import ./replies { placements_in }

pub fn correct(caller: TestClient, cup: Str, piece: Label, shape: Shape) -> Reply {
  caller.put("{cup}/pieces/{piece}", json.encode(shape))
}

// Each change is a piece, where the tablet last saw it, and where the tablet has it now.
pub fn upload(setter: TestClient, round: Str, changes: [(Label, Placement?, Placement?)]) -> Reply {
  by_piece = Map.of(changes, ((piece, was, now)) => (piece, Change { was, now }))
  setter.post("{round}/uploads", "\{\"changes\":{json.encode(by_piece)}}")
}

// `was` is the list that the tablet last saw, and none leaves that field out.
pub fn set_route(
  setter: TestClient,
  round: Str,
  name: Label,
  pieces: [Label],
  was: List<Label>? = none,
) -> Reply {
  var body = json.object().put("pieces", pieces)
  if was is some(seen) { body = body.put("was", seen) }
  setter.put("{round}/routes/{name}", body.finish())
}

pub fn report_test(
  tester: TestClient,
  round: Str,
  name: Label,
  pieces: [Label],
  placements: Layout,
) -> Reply {
  report = json.object().put("pieces", pieces).put("placements", placements)
  tester.post("{round}/routes/{name}/tests", report.finish())
}

// Sets a route of one piece, and reports a test of it just as it is in the plan.
pub fn set_and_test(setter: TestClient, round: Str, name: Label, piece: Label) {
  expect set_route(setter, round, name, [piece]).status() == 200
  expect report_test(setter, round, name, [piece], placements_in(setter.get(round))).status() == 200
}

pub fn mark(setter: TestClient, job: Str, steps: [Step]) -> Reply {
  setter.post("{job}/marks", "\{\"steps\":{json.encode(steps)}}")
}
