// The competition that the server's tests start from.
import json
import server/scenarios { TestClient }
import ../kit { Kit, Label, Wall }
import ../layout { Index, Layout, Placement }
import ../samples { block_of, hold_of, layout_of, on_block, on_wall }
import ./requests { add_pieces, add_round, found, hire, set_route, sign_up, start_job, upload }

// Ann is the chief, and Bo and Cy are setters. The rest are paths, and `job` is final's.
pub data Gym {
  ann: TestClient,
  bo: TestClient,
  cy: TestClient,
  cup: Text,
  semi: Text,
  final: Text,
  job: Text,
}

// The wall has a hole every 200 mm, and reach is a metre.
fn gym_kit() -> Kit {
  var kit = Kit(Wall { columns: 100, rows: 23, spacing: 200 }, 1_000)
  kit.add_pieces(Map.of_pairs([
    ("a", hold_of(50)),
    ("b", hold_of(50)),
    ("c", hold_of(50)),
    ("d", hold_of(50)),
    ("big", hold_of(600)),
    ("box", block_of(800, 600, [(200, 0), (-200, 0)])),
  ]))
  kit
}

// A stock as a client would spell it, for the tests that start from no competition.
pub const stock = `{"jug":{"kind":"hold"},"crimp":{"kind":"hold"},"sloper":{"kind":"hold"},`
  + `"box":{"kind":"block","width":600,"height":200,"holes":[{"x":250,"y":0},{"x":0,"y":50}]}}`

pub fn at_column(column: Index) -> Placement { on_wall(column, 10) }

// Plans the rounds semi and final. Each route is a name and its one piece, and is in final.
pub fn set_up_gym(
  semi_plan: Layout = Map(),
  final_plan: Layout = Map(),
  routes: [(Label, Label)] = [],
  kit: Kit = gym_kit(),
) -> Gym {
  ann = sign_up("ann")
  cup = found(ann, "Cup", kit)
  expect add_pieces(ann, cup, json.encode(kit.pieces)).status() == 204
  for (name, plan) in [("semi", semi_plan), ("final", final_plan)] {
    expect add_round(ann, cup, name).status() == 201

    // This names the stored pieces too, so that a hold may go on a stored block.
    receipt = upload(
      ann,
      "{cup}/rounds/{name}",
      kit.pieces.keys().map(piece => (piece, none, plan.get(piece))),
    )
    expect receipt.json_at("clashes") == `[]`
  }

  (semi, final) = ("{cup}/rounds/semi", "{cup}/rounds/final")
  for (name, piece) in routes { expect set_route(ann, final, name, [piece]).status() == 200 }
  (job, bo, cy) = ("{final}/job", hire(ann, cup, "bo"), hire(ann, cup, "cy"))
  Gym { ann, bo, cy, cup, semi, final, job }
}

// The same, and Ann starts final's job.
pub fn set_up_job(
  semi_plan: Layout = Map(),
  final_plan: Layout = Map(),
  routes: [(Label, Label)] = [],
) -> Gym {
  gym = set_up_gym(semi_plan, final_plan, routes)
  started = start_job(gym.ann, gym.job)
  expect started.status() == 201 and started.body == gym.bo.get(gym.job).body
  gym
}

// Cy has moved a onto the box, and Bo's tablet still has it at column 30.
pub fn set_up_unseen_hold() -> Gym {
  gym = set_up_gym(layout_of([("box", at_column(10)), ("a", at_column(30))]))
  moved = upload(gym.cy, gym.semi, [("a", at_column(30), on_block("box", 0))])
  expect moved.json_at("merged") == `["a"]`
  gym
}

// The box is at column 10, with a and b on it.
pub fn full_box() -> Layout {
  layout_of([("box", at_column(10)), ("a", on_block("box", 0)), ("b", on_block("box", 1))])
}
