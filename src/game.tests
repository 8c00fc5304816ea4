import ./boards { crossroads, move }

fn new_game(count: Size, names: [Text]) -> Game { Game(List.filled(count, crossroads), names) }

test "players take turns until no edge is free" {
  var game = new_game(1, ["ann", "bob"])
  expect game.play("bob", move("1n 1s twist")) fails :not_your_turn
  expect game.play("zed", move("1n 1s twist")) fails :only_watching
  game.play("ann", move("1n 1s twist"))
  expect game.play("ann", move("1e 1w twist")) fails :not_your_turn
  expect game.play("bob", move("1e 1n twist")) fails :already_taped
  expect not game.is_over()
  game.play("bob", move("1e 1w twist"))
  expect game.is_over()
  expect game.play("ann", move("1e 1w twist")) fails :game_over
}

test "the turn comes to a player who is away, and waits for them" {
  var game = new_game(3, ["ann", "bob", "cat"])
  game.set_away("bob", true)
  game.play("ann", move("1n 1s twist"))
  expect game.play("cat", move("2n 2s twist")) fails :not_your_turn
  game.set_away("bob", false)
  game.play("bob", move("2n 2s twist"))
  expect game.turn == 2
}

test "whoever comes back to an abandoned game finds the turn where it was" {
  var game = new_game(1, ["ann", "bob", "cat"])
  for name in ["ann", "bob", "cat"] { game.set_away(name, true) }
  expect game.is_abandoned()
  game.set_away(each("ann", "bob", "cat"), false)
  expect game.turn == 0 and not game.is_abandoned()
}

test "a turn can be skipped from its sixtieth second" {
  var game = new_game(1, ["ann", "bob"])
  expect game.skip("bob", 60s - 1us) fails :too_early
  expect game.skip("bob", 60s) == "ann" and game.turn == 1
}

test "several players can be passed over, but not one who was there when skipped" {
  var game = new_game(2, ["ann", "bob", "cat", "dan"])
  for name in ["ann", "bob"] { game.set_away(name, true) }
  for _ in 0..3 { game.skip("dan", 60s) }
  game.set_away("cat", true)
  game.play("dan", move("1n 1s twist"))
  expect game.players[game.turn].name == "cat"
}

test "one tape can close a loop on each face" {
  var game = new_game(1, ["ann", "bob"])
  game.play("ann", move("1n 1s straight"))
  expect game.tours.map(each => each.haul.points()) == [1, 2]
  expect (game.score(0), game.score(1)) == (3, 0)
}

test "a loop that crosses its last tape twice pays once, and not again later" {
  var game = new_game(1, ["ann", "bob"])
  game.play("ann", move("1n 1s twist"))
  expect game.tours.size == 1 and game.score(0) == 1 + 2 + 5
  game.play("bob", move("1e 1w straight"))
  expect (game.score(0), game.score(1)) == (8, 3)
}

test "a loop pays its ant's player, whoever closes it" {
  var game = new_game(2, ["ann", "bob"])
  game.play("ann", move("1e 2w straight"))
  expect game.tours.is_empty()
  game.play("bob", move("2e 1w twist"))
  expect (game.score(0), game.score(1)) == (16, 0)
}
