import random
import ./board { Join, Tape }
import ./boards { move, random_position, taped }
import ./model { model_lead, model_moves }

test "a hard bot counts open trails, and an easy one only scores" {
  // This makes two open trails of the bot's, which are worth 1 and 5.
  (level, lead) = each((Level.easy, -6), (Level.hard, 0))
  position = Position { board: taped(2, []), scores: [3, 0, 1], seat: 1, level }
  expect Forecast(position).lead_after(move("1n 2e straight")) == lead
}

fn expect_lead(position: Position, outlook: Forecast, tried: Move) {
  Position { board, scores, seat, level } = position
  tape = Tape { first: tried.first, second: tried.second, join: tried.join, seat }
  expect outlook.lead_after(tried)
    == model_lead(board.squares, board.tapes + [tape], scores.size, seat, level)
}

test "every tape's lead is what the model finds by putting it on" (seed: Int) {
  var rng = random.new(seed)
  count = rng.between(1, 4)
  position = random_position(edit rng, count, rng.between(2, 4), rng.below(2 * count))
  outlook = Forecast(position)
  for tried in model_moves(count, position.board.tapes) { expect_lead(position, outlook, tried) }
}

test "leads agree with the model on 99 squares, for two players and for sixteen" {
  var rng = random.new(1)
  position = random_position(edit rng, 99, each(2, 16), each(120, 190, 196))
  moves = model_moves(99, position.board.tapes)
  for level in Level.all {
    leveled = Position { ..position, level }
    outlook = Forecast(leveled)
    for _ in 0..6 { expect_lead(leveled, outlook, moves[rng.below(moves.size)]) }
  }
}
