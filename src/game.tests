import ./boards { crossroads, move }

fn new_game(count: Size, names: [Text]) -> Game { Game(List.filled(count, crossroads), names) }

test "players take turns until no edge is free" {
  var game = new_game(1, ["ann", "bob"])
  expect game.play("bob", move("1n 1s twist")) fails :not_your_turn
  expect game.play("zed", move("1n 1s twist")) fails :only_watching
  game.play("ann", move("1n 1s twist"))
  expect game.play("ann", move("1e 1w twist")) fails :not_your_turn
  expect game.play("bob", move("1e 1n twist")) fails :already_taped
  expect not game.is_over()
  game.play("bob", move("1e 1w twist"))
  expect game.is_over()
  expect game.play("ann", move("1e 1w twist")) fails :game_over
}

test "a player is skipped while they're away" {
  var game = new_game(3, ["ann", "bob", "cat"])
  game.set_away("ann", true)
  game.play("bob", move("1n 1s twist"))
  game.play("cat", move("2n 2s twist"))
  expect game.turn == 1

  game.set_away("ann", false)
  game.set_away("cat", true)
  game.play("bob", move("3n 3s twist"))
  expect game.turn == 0
}

test "whoever comes back to an abandoned game has the turn" {
  var game = new_game(1, ["ann", "bob", "cat"])
  for name in ["ann", "bob", "cat"] { game.set_away(name, true) }
  expect game.is_abandoned()
  name = each("ann", "bob", "cat")
  game.set_away(name, false)
  expect game.players[game.turn].name == name
}
