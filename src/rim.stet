// Follows the rims of a sheet, which are the closed curves that its free edges make.
part proofs/rim

import ./board { Board }
import ./paper { Edge, End, Side }
import ./sheet { Sheet, is_whole }
import ./trail { ends_run_out }

// A finger runs clockwise along an edge, as seen from the face that it's on. This is the edge that
// starts at the corner where that one stops.
pub spec fn clockwise(end: End) -> End {
  side: Side = match (end.face, end.edge.side) {
    (:front, :n) | (:back, :s) => :e
    (:front, :e) | (:back, :w) => :s
    (:front, :s) | (:back, :n) => :w
    (:front, :w) | (:back, :e) => :n
  }

  End { edge: Edge { square: end.edge.square, side }, face: end.face }
}

// The finger crosses a tape, and stays on a free edge.
pub spec fn beyond(board: Board, end: End) -> End { board.across(end) else end }

// The ends that a finger touches as it keeps to the border of the paper, with one for each free
// edge that it runs along and one for each tape that it crosses on its way round a corner.
pub spec data Track { ends: List<End> }

pub spec fn is_track(board: Board, ends: [End]) -> Bool {
  ends.size > 0 and every i in 1..ends.size { ends[i] == beyond(board, clockwise(ends[i - 1])) }
}

pub spec fn is_lap(board: Board, ends: [End]) -> Bool {
  is_track(board, ends) and ends[0] == beyond(board, clockwise(ends[ends.size - 1]))
}

pub spec fn free_edges_on(board: Board, ends: [End]) -> [Edge] {
  ends.filter(end => board.is_free(end.edge)).map(end => end.edge)
}

// These are the free edges that a finger passes on one whole lap, once each and in that order.
pub spec fn is_rim(board: Board, rim: [Edge]) -> Bool {
  rim.size > 0 and rim.all_distinct(edge => edge) and any track: Track {
    is_lap(board, track.ends) and rim == free_edges_on(board, track.ends)
  }
}

pub spec fn are_apart(found: [List<Edge>]) -> Bool {
  every j in 0..found.size {
    every i in 0..j {
      every edge in found[j] { not found[i].has(edge) }
    }
  }
}

// Returns each rim as its edges, in the order that a finger would pass them.
pub fn rims(board: Board, piece: Sheet) -> List<List<Edge>> {
  proved require is_whole(board, piece)
  claim terminates
  claim every rim in result { is_rim(board, rim) }

  // Each free edge of the sheet is on just one rim, and nothing else is on any.
  claim are_apart(result)
  claim every edge: Edge {
    (any rim in result { rim.has(edge) })
      == (board.is_free(edge) and piece.squares.has(edge.square))
  }

  var found = List<List<Edge>>()
  free = board.free_edges()
  for at, edge in free {
    invariant every rim in found {
      every each in rim { board.is_free(each) and piece.squares.has(each.square) }
    }

    invariant every i in 0..at {
      not piece.squares.has(free[i].square) or any rim in found { rim.has(free[i]) }
    }

    if piece.squares.has(edge.square) and not found.any(rim => rim.has(edge)) {
      new_rim = rim_from(board, edge)
      proof rim_stays_on_sheet(board, piece, new_rim, edge)
      prove every rim in found {
        every each in new_rim { not rim.has(each) }
      } by {
        rims_never_touch(board, rim, new_rim, edge)
      }

      found.push(new_rim)
    }
  }

  found
}

fn rim_from(board: Board, edge: Edge) -> List<Edge> {
  proved require board.is_free(edge)
  claim terminates
  claim is_rim(board, result) and result.has(edge)

  start = End { edge, face: :front }
  var rim = List<Edge>(), at = start
  spec var ends: [End] = [start]
  loop {
    invariant is_under_way(board, ends) and ends[0] == start and ends[ends.size - 1] == at
    invariant board.is_free(at.edge) and rim + [at.edge] == free_edges_on(board, ends)
    decreases 8 * board.squares.size - ends.size

    spec size_before = ends.size
    rim.push(at.edge)
    at = round_corner(at)

    // A taped edge isn't on the rim, so cross it and carry on round the same corner.
    while board.across(at) is some(other) {
      invariant is_under_way(board, ends) and ends[0] == start and ends.size >= size_before
      invariant at == clockwise(ends[ends.size - 1]) and rim == free_edges_on(board, ends)
      decreases 8 * board.squares.size - ends.size

      proof track_goes_on(board, ends, other)
      spec ends = ends + [other]
      at = round_corner(other)
    }

    if at == start {
      proof lap_is_rim(board, ends)
      return rim
    }

    proof track_goes_on(board, ends, at)
    spec ends = ends + [at]
  }
}

// The next edge clockwise, to someone who stands on this face. From the back, the sides come in
// the opposite order.
fn round_corner(end: End) -> End {
  claim result == clockwise(end)

  quarter_turns = if end.face == :front { 1 } else { 3 }
  side = Side.all[(Int(end.edge.side) + quarter_turns) % 4]
  End { edge: Edge { square: end.edge.square, side }, face: end.face }
}
