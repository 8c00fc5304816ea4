// Follows the rims of a sheet, which are the closed curves that its free edges make.
import ./board { Board }
import ./paper { Edge, End, Side }
import ./sheet { Sheet }

// Returns each rim as its edges, in the order that a finger would pass them.
pub fn rims(board: Board, piece: Sheet) -> List<List<Edge>> {
  var found = List<List<Edge>>()
  for edge in board.free_edges() {
    if piece.squares.has(edge.square) and not found.any(rim => rim.has(edge)) {
      found.push(rim_from(board, edge))
    }
  }

  found
}

fn rim_from(board: Board, edge: Edge) -> List<Edge> {
  start = End { edge, face: :front }
  var rim = List<Edge>(), at = start
  loop {
    rim.push(at.edge)
    at = round_corner(at)

    // A taped edge isn't on the rim, so cross it and carry on round the same corner.
    while board.across(at) is some(beyond) { at = round_corner(beyond) }

    if at == start { return rim }
  }
}

// The next edge clockwise, to someone who stands on this face. From the back, the sides come in
// the opposite order.
fn round_corner(end: End) -> End {
  quarter_turns = if end.face == :front { 1 } else { 3 }
  side = Side.all[(Int(end.edge.side) + quarter_turns) % 4]
  End { edge: Edge { square: end.edge.square, side }, face: end.face }
}
