// Tours, what a walk is worth, and whose ant it belongs to.
import ./board { Board, Tape }
import ./paper { End, Face }

pub const bonus_points = 5

// A loop that has been paid, to the seat in `ant`.
pub data Tour { steps: List<End>, ant: Size, haul: Haul }

// `bonus_squares` are the squares that the walk visits on both faces.
pub data Haul { crumbs: Int, bonus_squares: List<Size> }

pub fn Haul.points(self) -> Int {
  claim result == @crumbs + 5 * @bonus_squares.size

  @crumbs + bonus_points * @bonus_squares.size
}

pub spec fn visits(steps: [End], square: Size, face: Face) -> Bool {
  any step in steps { step.edge.square == square and step.face == face }
}

// The haul has the crumbs of each step, and lists each square that's visited on both faces once.
pub spec fn is_haul_of(board: Board, steps: [End], haul: Haul) -> Bool {
  haul.crumbs == steps.sum(step => printed_crumbs(board, step))
    and haul.bonus_squares.all_distinct(square => square)
    and every square: Size {
      haul.bonus_squares.has(square)
        == (visits(steps, square, :front) and visits(steps, square, :back))
    }
}

spec fn printed_crumbs(board: Board, step: End) -> Int {
  square = board.squares.get(step.edge.square) else return 0
  print = if step.face == :front { square.front } else { square.back }
  if print.is_on_north_trail(step.edge.side) { print.north_crumbs } else { print.other_crumbs }
}

pub fn haul_of(board: Board, steps: [End]) -> Haul {
  claim is_haul_of(board, steps, result)

  var crumbs = 0, bonus_squares = List<Size>()
  for at, step in steps {
    invariant bonus_squares.all_distinct(square => square)
    invariant every square: Size {
      bonus_squares.has(square)
        == (visits(steps[..at], square, :front) and visits(steps, square, :back))
    }

    crumbs += board.crumbs(step)
    square = step.edge.square
    if step.face == :front
        and steps.any(other => other.edge.square == square and other.face == :back) {
      bonus_squares.push_unique(square)
    }
  }

  Haul { crumbs, bonus_squares }
}

pub spec fn times_across(steps: [End], tape: Tape) -> Int {
  steps.count(step => tape.touches(step.edge))
}

// How often the walk crosses this seat's tapes.
pub spec fn crossings(steps: [End], tapes: [Tape], seat: Size) -> Int {
  tapes.sum(tape => if tape.seat == seat { times_across(steps, tape) } else { 0 })
}

// The walk crosses nobody's tapes more often than this seat's, and it crosses those of anyone who
// taped it earlier less often.
pub spec fn is_ant_of(tapes: [Tape], steps: [End], seat: Size) -> Bool {
  (every other: Size {
    crossings(steps, tapes, other) <= crossings(steps, tapes, seat)
  })
    and any at in 0..tapes.size {
      tapes[at].seat == seat and times_across(steps, tapes[at]) > 0 and every i in 0..at {
        times_across(steps, tapes[i]) == 0
          or crossings(steps, tapes, tapes[i].seat) < crossings(steps, tapes, seat)
      }
    }
}

// The seat whose tapes the walk crosses most often. A tie goes to whichever of them taped it first.
// A trail that crosses no tape has no ant yet.
pub fn ant_on(board: Board, steps: [End]) -> Size? {
  claim (result is not none) == steps.any(step => board.is_taped(step.edge))
  claim if result is some(seat) { is_ant_of(board.tapes, steps, seat) }

  // This has a seat for each crossing, with the oldest tape's first.
  var seats = List<Size>()
  for at, tape in board.tapes {
    invariant every seat in seats {
      any each in board.tapes { each.seat == seat }
    }

    invariant seats.is_empty() == every i in 0..at {
      every step in steps { not board.tapes[i].touches(step.edge) }
    }

    invariant every seat: Size {
      seats.count(other => other == seat) == crossings(steps, board.tapes[..at], seat)
    }

    invariant every i in 0..at {
      times_across(steps, board.tapes[i]) == 0 or seats.has(board.tapes[i].seat)
    }

    invariant every place in 0..seats.size {
      is_in_order(board.tapes, steps, seats[..place], seats[place])
    }

    seats.grow_by(steps.count(step => tape.touches(step.edge)), tape.seat)
  }

  seats.max_by(seat => seats.count(other => other == seat))
}

// The walk crosses a tape of this seat's, and the older tapes that it crosses are those of
// `earlier`.
spec fn is_in_order(tapes: [Tape], steps: [End], earlier: [Size], seat: Size) -> Bool {
  any at in 0..tapes.size {
    tapes[at].seat == seat and times_across(steps, tapes[at]) > 0 and every i in 0..at {
      times_across(steps, tapes[i]) == 0 or earlier.has(tapes[i].seat)
    }
  }
}
