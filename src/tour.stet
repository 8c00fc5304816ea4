// What a walk is worth, and whose ant it belongs to.
import ./board { Board, Tape }
import ./paper { End, Face }

pub const bonus_points = 5

// `bonus_squares` are the squares that the walk visits on both faces.
pub data Haul { crumbs: Int, bonus_squares: List<Size> }

pub fn Haul.points(self) -> Int {
  claim result == @crumbs + 5 * @bonus_squares.size

  @crumbs + bonus_points * @bonus_squares.size
}

pub spec fn visits(steps: [End], square: Size, face: Face) -> Bool {
  any step in steps { step.edge.square == square and step.face == face }
}

// The haul has the crumbs of each step, and lists each square that's visited on both faces once.
pub spec fn is_haul_of(board: Board, steps: [End], haul: Haul) -> Bool {
  haul.crumbs == steps.sum(step => printed_crumbs(board, step))
    and haul.bonus_squares.all_distinct(square => square)
    and every square: Size {
      haul.bonus_squares.has(square)
        == (visits(steps, square, :front) and visits(steps, square, :back))
    }
}

spec fn printed_crumbs(board: Board, step: End) -> Int {
  square = board.squares.get(step.edge.square) else return 0
  print = if step.face == :front { square.front } else { square.back }
  if print.is_on_north_trail(step.edge.side) { print.north_crumbs } else { print.other_crumbs }
}

pub fn haul_of(board: Board, steps: [End]) -> Haul {
  claim is_haul_of(board, steps, result)

  var crumbs = 0, bonus_squares = List<Size>()
  for at, step in steps {
    invariant bonus_squares.all_distinct(square => square)
    invariant every square: Size {
      bonus_squares.has(square)
        == (visits(steps[..at], square, :front) and visits(steps, square, :back))
    }

    crumbs += board.crumbs(step)
    square = step.edge.square
    if step.face == :front
        and steps.any(other => other.edge.square == square and other.face == :back) {
      bonus_squares.push_unique(square)
    }
  }

  Haul { crumbs, bonus_squares }
}

// The seat whose tapes the walk crosses most often. A tie goes to whichever of them taped it first.
// A trail that crosses no tape has no ant yet.
pub fn ant_on(board: Board, steps: [End]) -> Size? {
  claim (result is not none) == steps.any(step => board.is_taped(step.edge))
  claim if result is some(seat) {
    any tape in board.tapes { tape.seat == seat }
  }

  // This has a seat for each crossing, with the oldest tape's first.
  var seats = List<Size>()
  for at, tape in board.tapes {
    invariant every seat in seats {
      any each in board.tapes { each.seat == seat }
    }

    invariant seats.is_empty() == every i in 0..at {
      every step in steps { not board.tapes[i].touches(step.edge) }
    }

    seats.grow_by(steps.count(step => tape.touches(step.edge)), tape.seat)
  }

  seats.max_by(seat => seats.count(other => other == seat))
}
