import ./boards { Choice, edge, taped, taped_by_choices }
import ./sheet { sheets }

fn all_rims(table: Board) -> List<List<Edge>> {
  sheets(table).flat_map(piece => rims(table, piece))
}

fn has_rims(count: Size, tapes: [Str], expected: [Str]) -> Bool {
  all_rims(taped(count, tapes)) == expected.map(rim => rim.words().map(word => edge(word)))
}

test "the familiar surfaces have the rims that they should" {
  expect has_rims(1, [], ["1n 1e 1s 1w"])
  expect has_rims(2, ["1e 2w straight"], ["1n 2n 2e 2s 1s 1w"])
  expect has_rims(2, ["1e 2w twist"], ["1n 2s 2e 2n 1s 1w"])
  expect has_rims(1, ["1n 1e straight"], ["1s 1w"])          // a cone
  expect has_rims(1, ["1n 1s straight"], ["1e", "1w"])       // a tube
  expect has_rims(1, ["1n 1s twist"], ["1e 1w"])             // a Möbius band
  expect has_rims(1, ["1n 1s twist", "1e 1w straight"], [])  // a Klein bottle
}

// The numbers of the corners at which an edge starts and stops, going clockwise on the front.
fn corners_of(side: Edge) -> (Int, Int) {
  (4 * side.square + Int(side.side), 4 * side.square + (Int(side.side) + 1) % 4)
}

// A model that doesn't walk: it gives the same label to all the corners that tapes bring together.
fn corner_labels(table: Board) -> List<Int> {
  var labels = List.filled_by(4 * table.squares.size, corner => Int(corner))
  for each in table.tapes {
    (a, b) = corners_of(each.first)
    (c, d) = corners_of(each.second)
    for (x, y) in if each.join == :straight { [(a, d), (b, c)] } else { [(a, c), (b, d)] } {
      labels = labels.map(label => if label == labels[x] { labels[y] } else { label })
    }
  }

  labels
}

fn meet(labels: [Int], one: Edge, other: Edge) -> Bool {
  (a, b) = corners_of(one)
  (c, d) = corners_of(other)
  [a, b].any(corner => labels[corner] == labels[c] or labels[corner] == labels[d])
}

test "rims hold each free edge once, run corner to corner, and never meet" (choices: List<Choice>) {
  table = taped_by_choices(List.filled(5, boards.crossroads), choices)
  labels = corner_labels(table)
  found = all_rims(table)
  expect found.flat_map(rim => rim).sorted_by(each => corners_of(each)) == table.free_edges()
  for at, rim in found {
    for i, each in rim {
      expect meet(labels, each, rim[(i + 1) % rim.size])
      for earlier in found[..at] { expect not earlier.any(other => meet(labels, each, other)) }
    }
  }
}
