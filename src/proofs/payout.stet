// Lemmas about loops.
part of payout

// Both ends of each stretch on a loop are taped to other stretches on it.
proof fn loop_has_no_way_out(board: Board, ring: [End], end: End) {
  require is_loop(board, ring), passes(board, ring, end)
  claim board.has(end.edge) and passes(board, ring, board.far_end(end)) and board.is_taped(end.edge)
  claim every to: End {
    if board.links(end, to) { passes(board, ring, to) }
  }

  if ring.find_where(step => board.is_same_stretch(step, end)) is some(at) {
    spec previous = if at == 0 { ring.size - 1 } else { at - 1 }
    spec next = if at == ring.size - 1 { 0 } else { at + 1 }
    spec beyond = if end == ring[at] { board.far_end(ring[previous]) } else { ring[next] }
    prove board.links(end, beyond) and passes(board, ring, beyond)
  }
}

// A walk is either all on a loop or all off it.
proof fn walk_stays_on_loop(board: Board, ring: [End], steps: [End]) {
  require is_loop(board, ring), is_walk(board, steps)
  claim every step in steps { passes(board, ring, step) == passes(board, ring, steps[0]) }

  prove every i in 1..steps.size {
    passes(board, ring, steps[i]) == passes(board, ring, steps[i - 1])
  } by {
    spec way_out = board.far_end(steps[i - 1])
    if passes(board, ring, steps[i - 1]) { loop_has_no_way_out(board, ring, way_out) }

    if passes(board, ring, steps[i]) {
      prove board.links(steps[i], way_out)
      loop_has_no_way_out(board, ring, steps[i])
    }
  }
}

proof fn new_loop_crosses_tape(before: Board, after: Board, tape: Tape, ring: [End]) {
  require after.squares == before.squares,
    after.tapes == before.tapes + [tape],
    is_loop(after, ring)
  claim is_loop(before, ring)
    or passes(after, ring, End { edge: tape.first, face: :front })
    or passes(after, ring, End { edge: tape.first, face: :back })
}

// A tour that has one end of a loop has all of that loop.
proof fn loop_is_paid_whole(board: Board, tours: [Tour], ring: [End], end: End) {
  require are_fair(board, tours), is_loop(board, ring), passes(board, ring, end)
  require any each in tours { passes(board, each.steps, end) }
  claim is_paid_in_full(board, tours, ring)

  prove every each in tours {
    if passes(board, each.steps, end) {
      every step in ring { passes(board, each.steps, step) }
    }
  } by {
    walk_stays_on_loop(board, each.steps, ring)
  }
}

// A loop has no free edge, so it can't cross a later tape.
proof fn loop_keeps_its_ant(board: Board, tape: Tape, ring: [End], ant: Size) {
  require is_loop(board, ring),
    is_ant_of(board.tapes, ring, ant),
    board.can_join(tape.first, tape.second)
  claim is_ant_of(board.tapes + [tape], ring, ant)

  prove every step in ring { board.is_taped(step.edge) }

  prove times_across(ring, tape) == 0
  prove every seat: Size {
    crossings(ring, board.tapes + [tape], seat) == crossings(ring, board.tapes, seat)
  }
}
