import ./samples { block_of, sample_kit }

fn empty_kit() -> Kit { Kit(Wall { columns: 10, rows: 10, spacing: 100 }, 500) }

fn holds(from: Int, to: Int) -> Stock {
  Map.of_pairs(List.filled_by(to - from, i => ("h{from + i}", Shape.hold(Hold {}))))
}

test "a label never comes to mean another piece" {
  var kit = empty_kit()
  kit.add_pieces(holds(0, 2))
  kit.add_pieces(holds(1, 3))

  var clashing = holds(3, 4)
  clashing["h0"] = :hold(Hold { radius: 5 })
  expect kit.add_pieces(clashing) fails :label_taken("h0")
  expect kit.pieces == holds(0, 3)
}

test "a correction replaces one piece's measurements, and keeps its kind and its place in the list" {
  var kit = empty_kit()
  kit.add_pieces(holds(0, 3))
  larger = Shape.hold(Hold { radius: 500 })
  corrected = kit.corrected("h1", larger)
  expect corrected.pieces.keys() == ["h0", "h1", "h2"]
  expect corrected.pieces.values() == [:hold(Hold {}), larger, :hold(Hold {})]
  expect kit.corrected("h3", larger) fails :unknown_piece
  expect kit.corrected("h1", :block(Block { width: 1, height: 1 })) fails :kind_differs
}

test "a correction may remeasure a block's holes and add to them, but not drop or renumber one" {
  kit = sample_kit()
  (holes, is_allowed) = each<(List<(Offset, Offset)>, Bool)>(
    ([(251, 0), (0, 49)], true),
    ([(250, 0), (0, 50), (9, 9)], true),
    ([], false),
    ([(250, 0)], false),
    ([(0, 50)], false),
    ([(0, 50), (250, 0)], false),
    ([(250, 0), (9, 9), (0, 50)], false),
    ([(9, 9), (250, 0)], false),
  )
  shape = block_of(600, 200, holes)
  if is_allowed {
    expect kit.corrected("box", shape).pieces["box"] == shape
  } else {
    expect kit.corrected("box", shape) fails :holes_changed
  }
}

test "a kit has at most 2,000 pieces" {
  var kit = empty_kit()
  kit.add_pieces(holds(0, 1_999))
  kit.add_pieces(holds(0, 2_000))
  expect kit.add_pieces(holds(2_000, 2_001)) fails :too_many
}

test "a block's holes are on it, and apart" {
  expect is_block(`[{"x":100,"y":-50},{"x":0,"y":0}]`)
  expect not is_block(
    each(`[{"x":101,"y":0}]`, `[{"x":0,"y":-51}]`, `[{"x":1,"y":1},{"x":1,"y":1}]`)
  )
}

fn is_block(holes: Str) -> Bool {
  json.try_decode<Shape>("\{\"kind\":\"block\",\"width\":200,\"height\":100,\"holes\":{holes}}")
    is not none
}
