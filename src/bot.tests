import random
import ./boards { move, random_position }
import ./forecast { Level }
import ./model { model_bot_move }
import ./paper { Print, Square }

test "among equal leads, even below zero, a bot makes the earliest tape" {
  // With no crumbs, the best is one bonus. A hard bot thinks as much of two open trails that have
  // one each.
  (level, best) = each((Level.easy, "1n 1s twist"), (Level.hard, "1n 1e twist"))
  bare = Print { pattern: :to_south, north_crumbs: 0, other_crumbs: 0 }
  table = Board(List.filled(2, Square { front: bare, back: bare }))
  position = Position { board: table, scores: [each(0, 100), 0], seat: 1, level }
  expect plan(position).move == move(best)
}

test "a bot makes the tape that the model finds by trying them all" (seed: Int) {
  var rng = random.new(seed)
  count = rng.between(1, 4)
  position = random_position(edit rng, count, rng.between(2, 4), rng.below(2 * count))
  Position { board, scores, seat, level } = position
  expect plan(position).move == model_bot_move(board.squares, board.tapes, scores.size, seat, level)
}
