// Lemmas about the tracks that a finger makes.
part of rim

spec fn next(board: Board, end: End) -> End { beyond(board, clockwise(end)) }

// The same place on a track, for a finger that goes the other way on the other face.
spec fn mirror(board: Board, end: End) -> End {
  beyond(board, End { edge: end.edge, face: end.face.opposite() })
}

// A step can be undone by its mirror image, and never turns the finger round or leaves the board.
proof fn step_is_reversible(board: Board, end: End) {
  claim mirror(board, mirror(board, end)) == end
  claim mirror(board, end) != end and mirror(board, end) != next(board, end)
  claim next(board, mirror(board, next(board, end))) == mirror(board, end)
  claim board.has(next(board, end).edge) == board.has(end.edge)
}

// Only one end leads to each end.
proof fn steps_never_merge(board: Board, a: End, b: End) {
  claim if next(board, a) == next(board, b) { a == b }

  step_is_reversible(board, a)
  step_is_reversible(board, b)
}

// A track that hasn't passed any place twice, in either direction.
spec fn is_under_way(board: Board, ends: [End]) -> Bool {
  is_track(board, ends)
    and ends.size <= 8 * board.squares.size
    and (every end in ends { board.has(end.edge) })
    and every j in 0..ends.size {
      every i in 0..j { ends[j] != ends[i] and ends[j] != mirror(board, ends[i]) }
    }
}

// A track can only meet itself at its start.
proof fn track_goes_on(board: Board, ends: [End], end: End) {
  require is_under_way(board, ends), end == next(board, ends[ends.size - 1]), end != ends[0]
  claim is_under_way(board, ends + [end])

  spec last = ends.size - 1
  step_is_reversible(board, ends[last])
  prove every i in 1..ends.size { end != ends[i] } by {
    steps_never_merge(board, ends[last], ends[i - 1])
  }

  prove every i in 0..ends.size { end != mirror(board, ends[i]) } by {
    step_is_reversible(board, ends[i])

    // A track that ran back over itself here would have done so one step earlier too.
    if i < last {
      step_is_reversible(board, ends[i + 1])
      prove ends[i + 1] != mirror(board, ends[last])
    }
  }

  ends_run_out(board, ends + [end])
}

proof fn lap_is_rim(board: Board, ends: [End]) {
  require is_under_way(board, ends), is_lap(board, ends), board.is_free(ends[0].edge)
  claim is_rim(board, free_edges_on(board, ends)) and free_edges_on(board, ends).has(ends[0].edge)

  spec free = ends.filter(end => board.is_free(end.edge))
  prove every j in 0..ends.size {
    every i in 0..j {
      not board.is_free(ends[i].edge) or ends[i].edge != ends[j].edge
    }
  }

  prove free.all_distinct(end => end.edge)
}

proof fn rim_stays_on_sheet(board: Board, piece: Sheet, rim: [Edge], edge: Edge) {
  require is_whole(board, piece), is_rim(board, rim), rim.has(edge), piece.squares.has(edge.square)
  claim every each in rim { board.is_free(each) and piece.squares.has(each.square) }

  prove every track: Track {
    if is_lap(board, track.ends) and rim == free_edges_on(board, track.ends) {
      every each in rim { board.is_free(each) and piece.squares.has(each.square) }
    }
  } by {
    spec ends = track.ends
    prove every i in 1..ends.size {
      piece.squares.has(ends[i].edge.square) == piece.squares.has(ends[i - 1].edge.square)
    }

    prove every i in 0..ends.size {
      piece.squares.has(ends[i].edge.square) == piece.squares.has(ends[0].edge.square)
    }
  }
}

spec fn is_on(board: Board, lap: [End], end: End) -> Bool {
  lap.has(end) or lap.has(mirror(board, end))
}

// A lap has no way in and no way out.
proof fn lap_is_closed(board: Board, lap: [End], end: End) {
  require is_lap(board, lap)
  claim lap.has(next(board, end)) == lap.has(end)

  if lap.find(next(board, end)) is some(at) {
    steps_never_merge(board, end, lap[if at == 0 { lap.size - 1 } else { at - 1 }])
  }
}

// A track is either all on a lap or all off it.
proof fn track_stays_on_lap(board: Board, lap: [End], ends: [End]) {
  require is_lap(board, lap), is_track(board, ends)
  claim every end in ends { is_on(board, lap, end) == is_on(board, lap, ends[0]) }

  prove every i in 1..ends.size {
    is_on(board, lap, ends[i]) == is_on(board, lap, ends[i - 1])
  } by {
    step_is_reversible(board, ends[i - 1])
    lap_is_closed(board, lap, ends[i - 1])
    lap_is_closed(board, lap, mirror(board, ends[i]))  // The lap may run the other way.
  }
}

proof fn free_edge_is_on(board: Board, lap: [End], end: End) {
  require board.is_free(end.edge)
  claim is_on(board, lap, end) == free_edges_on(board, lap).has(end.edge)
}

// Two rims that differ in one edge have none in common.
proof fn rims_never_touch(board: Board, one: [Edge], other: [Edge], edge: Edge) {
  require is_rim(board, one), is_rim(board, other), other.has(edge), not one.has(edge)
  claim every each in other { not one.has(each) }

  prove every first: Track {
    if is_lap(board, first.ends) and one == free_edges_on(board, first.ends) {
      every each in other { not one.has(each) }
    }
  } by {
    prove every second: Track {
      if is_lap(board, second.ends) and other == free_edges_on(board, second.ends) {
        every each in other { not one.has(each) }
      }
    } by {
      track_stays_on_lap(board, first.ends, second.ends)
      prove every end in second.ends {
        if board.is_free(end.edge) {
          one.has(end.edge) == is_on(board, first.ends, second.ends[0])
        }
      } by {
        free_edge_is_on(board, first.ends, end)
      }
    }
  }
}
