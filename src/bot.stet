// Chooses a bot's tape.
import ./board { Board, number_of }
import ./forecast { Forecast, Position }
import ./game { Move }

// A tape and the position that it was chosen for. Only `plan` makes one.
pub type Plan { pub readonly position: Position, pub readonly move: Move }
  claim is_legal(@position.board, @move)
  claim every other: Move {
    if is_legal(@position.board, other) {
      is_preferred(
        Forecast(@position).lead_after(@move),
        @move,
        Forecast(@position).lead_after(other),
        other,
      )
    }
  }

// It names two free edges, with the earlier one first.
pub spec fn is_legal(board: Board, move: Move) -> Bool {
  board.can_join(move.first, move.second) and number_of(move.first) < number_of(move.second)
}

// Tapes go in order of their first edges, then of their second edges, and then straight first.
pub spec fn comes_before(one: Move, other: Move) -> Bool {
  if one.first != other.first { return number_of(one.first) < number_of(other.first) }
  if one.second != other.second { return number_of(one.second) < number_of(other.second) }
  one.join == :straight and other.join == :twist
}

pub fn plan(take position: Position) -> Plan {
  claim result.position == position

  move = best_move(position.board, Forecast(position))
  Plan { position, move }
}

// This tape has a greater lead than the other, or the same lead and comes no later.
spec fn is_preferred(lead: Int, move: Move, other_lead: Int, other: Move) -> Bool {
  lead > other_lead or (lead == other_lead and not comes_before(other, move))
}

fn best_move(board: Board, outlook: Forecast) -> Move {
  claim is_legal(board, result)
  claim every other: Move {
    if is_legal(board, other) {
      is_preferred(outlook.lead_after(result), result, outlook.lead_after(other), other)
    }
  }

  legal_moves(board).max_by(move => outlook.lead_after(move)) else panic("the game isn't over")
}

fn legal_moves(board: Board) -> List<Move> {
  claim every move: Move { result.has(move) == is_legal(board, move) }
  claim are_in_order(result)

  free = board.free_edges()
  var moves = List<Move>()
  for i, first in free {
    invariant every move: Move {
      moves.has(move) == (is_legal(board, move) and free[..i].has(move.first))
    }

    for j in i + 1..free.size {
      invariant are_in_order(moves)
      invariant every move: Move {
        moves.has(move)
          == (is_legal(board, move)
            and (free[..i].has(move.first) or (move.first == first and free[..j].has(move.second))))
      }

      moves.push(Move { first, second: free[j], join: :straight })
      moves.push(Move { first, second: free[j], join: :twist })
    }
  }

  moves
}

spec fn are_in_order(moves: [Move]) -> Bool {
  every j in 0..moves.size {
    every i in 0..j { comes_before(moves[i], moves[j]) }
  }
}
