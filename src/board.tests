import ./boards { edge, tape, taped }

test "a straight tape keeps the face, and a twist swaps it" {
  table = taped(2, ["1e 2w straight", "1n 1s twist"])
  face = each(Face.all)
  expect table.across(End { edge: edge("2w"), face }) == End { edge: edge("1e"), face }
  expect table.across(End { edge: edge("1n"), face })
    == End { edge: edge("1s"), face: face.opposite() }
  expect table.across(End { edge: edge("1w"), face }) is none
  expect table.free_edges() == ["1w", "2n", "2e", "2s"].map(text => edge(text))
}

test "only two different free edges can be taped" {
  var table = taped(2, ["1e 2w straight"])
  expect table.add(tape(each("1e 1n twist", "1n 2w twist", "2w 1e straight"))) fails :already_taped
  expect table.add(tape("1n 1n twist")) fails :same_edge
  expect table.add(tape("1n 3n twist")) fails :no_such_square
  expect table.tapes.size == 1
}
