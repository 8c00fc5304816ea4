// Pays the loops that a tape closes.
part proofs/payout

import ./board { Board, Tape }
import ./paper { End }
import ./tour { Tour, ant_on, crossings, haul_of, is_ant_of, is_haul_of, times_across }
import ./trail { follow, is_loop, is_walk, never_repeats }

pub spec fn passes(board: Board, steps: [End], end: End) -> Bool {
  any step in steps { board.is_same_stretch(step, end) }
}

// Each tour is a real loop with the right haul, and no stretch is paid twice, within a tour or
// between two of them.
pub spec fn are_fair(board: Board, tours: [Tour]) -> Bool {
  (every each in tours {
    is_loop(board, each.steps)
      and never_repeats(board, each.steps)
      and is_haul_of(board, each.steps, each.haul)
  })
    and every j in 0..tours.size {
      every i in 0..j {
        every step in tours[j].steps { not passes(board, tours[i].steps, step) }
      }
    }
}

// Any steps at all, for claims about every loop that a board has.
pub spec data Path { steps: List<End> }

pub spec fn is_paid_in_full(board: Board, tours: [Tour], steps: [End]) -> Bool {
  any each in tours {
    every step in steps { passes(board, each.steps, step) }
  }
}

pub spec fn no_loop_is_unpaid(board: Board, tours: [Tour]) -> Bool {
  every path: Path {
    if is_loop(board, path.steps) { is_paid_in_full(board, tours, path.steps) }
  }
}

pub spec fn ants_are_right(board: Board, tours: [Tour]) -> Bool {
  every each in tours { is_ant_of(board.tapes, each.steps, each.ant) }
}

// Says whether the stretch that has this end is on one of the tours.
pub fn is_paid(board: Board, tours: [Tour], end: End) -> Bool {
  claim result == any each in tours { passes(board, each.steps, end) }

  tours.any(each => each.steps.any(step => board.is_same_stretch(step, end)))
}

// Puts the tape on, and adds a tour for each loop that it closes.
pub fn tape_and_pay(edit board: Board, edit tours: List<Tour>, tape: Tape) {
  proved require are_fair(board, tours) and ants_are_right(board, tours)
  proved require no_loop_is_unpaid(board, tours)
  claim are_fair(board, tours) and ants_are_right(board, tours) and no_loop_is_unpaid(board, tours)
  claim (old tours).is_prefix_of(tours) and board.squares == old board.squares
  claim succeeds == (old board).can_join(tape.first, tape.second)
  claim if succeeds { board.tapes == old board.tapes + [tape] }
  claim if fails { board == old board and tours == old tours }

  spec before = board
  board.add(tape)
  prove every each in tours { is_ant_of(board.tapes, each.steps, each.ant) } by {
    loop_keeps_its_ant(before, tape, each.steps, each.ant)
  }

  // A new loop has to cross the new tape, so it passes that tape's first edge on some face.
  front = End { edge: tape.first, face: :front }
  back = End { edge: tape.first, face: :back }
  pay_if_closed(board, edit tours, front)
  pay_if_closed(board, edit tours, back)

  prove every path: Path {
    if is_loop(board, path.steps) { is_paid_in_full(board, tours, path.steps) }
  } by {
    new_loop_crosses_tape(before, board, tape, path.steps)

    // A loop that was there before this tape has been paid already.
    if not is_loop(before, path.steps) {
      spec start = if passes(board, path.steps, front) { front } else { back }
      loop_is_paid_whole(board, tours, path.steps, start)
    }
  }
}

fn pay_if_closed(board: Board, edit tours: List<Tour>, start: End) {
  proved require board.has(start.edge) and are_fair(board, tours) and ants_are_right(board, tours)
  claim are_fair(board, tours) and ants_are_right(board, tours)
  claim (old tours).is_prefix_of(tours)
  claim every path: Path {
    if is_loop(board, path.steps) and passes(board, path.steps, start) {
      any each in tours { passes(board, each.steps, start) }
    }
  }

  if is_paid(board, tours, start) { return }
  walk = follow(board, start)
  prove every path: Path {
    if is_loop(board, path.steps) and passes(board, path.steps, start) { walk.is_closed }
  } by {
    spec last = walk.steps[walk.steps.size - 1]
    walk_stays_on_loop(board, path.steps, walk.steps)
    loop_has_no_way_out(board, path.steps, board.far_end(last))
  }

  if not walk.is_closed { return }

  prove every each in tours {
    every step in walk.steps { not passes(board, each.steps, step) }
  } by {
    walk_stays_on_loop(board, each.steps, walk.steps)
  }

  ant = ant_on(board, walk.steps) else panic("a loop crosses a tape")
  tours.push(Tour { steps: walk.steps, ant, haul: haul_of(board, walk.steps) })
}
