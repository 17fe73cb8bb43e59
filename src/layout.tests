import ./samples { layout_of, on_block, on_wall, sample_kit }

test "a placement has to name a real piece and a real hole" {
  kit = sample_kit()
  expect misfit(kit, "jug", each<Placement?>(none, on_wall(99, 39), on_block("box", 1))) is none
  expect misfit(kit, "nothing", none) == :unknown_piece
  expect misfit(kit, "jug", each(on_wall(100, 0), on_wall(0, 40), on_block("box", 2)))
    == :no_such_hole
  expect misfit(kit, "jug", on_block(each("crimp", "nothing"), 0)) == :unknown_block
  expect misfit(kit, "wedge", on_block("box", 0)) == :block_on_block
}

test "a hole takes one piece" {
  layout = layout_of([("jug", on_wall(1, 1)), ("crimp", on_block("box", 0))])
  expect in_the_way(sample_kit(), layout, "pinch", on_wall(1, 1, 90)) == ["jug"]
  expect in_the_way(sample_kit(), layout, "pinch", on_block("box", 0, 90)) == ["crimp"]
  free = each(on_wall(1, 2), on_block("box", 1), on_block("wedge", 0))
  expect in_the_way(sample_kit(), layout, "pinch", free).is_empty()
  expect in_the_way(sample_kit(), layout, "jug", on_wall(1, 1, 90)).is_empty()
}

test "a block covers the holes under it and at its edge, as it's turned" {
  layout = layout_of([("jug", on_wall(13, 10)), ("crimp", on_wall(10, 12))])
  expect in_the_way(sample_kit(), layout, "box", on_wall(10, 10)) == ["jug"]
  expect in_the_way(sample_kit(), layout, "box", on_wall(10, 10, 90)) == ["crimp"]
  expect in_the_way(sample_kit(), layout, "box", on_wall(10, 10, 135)).is_empty()
}

test "blocks may touch, but not overlap" {
  layout = layout_of([("box", on_wall(10, 10))])
  expect in_the_way(sample_kit(), layout, "wedge", on_wall(16, 10)).is_empty()
  expect in_the_way(sample_kit(), layout, "wedge", on_wall(15, 10)) == ["box"]
}
