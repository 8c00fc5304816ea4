import random
import ./bot

// Connects a client. They all have the same address.
fn Lobby.new_client(edit self) -> Int { @connect(Address { ip: none }) }

// Runs each line as a command of this client's.
fn Lobby.type_lines(edit self, id: Int, lines: [Str]) {
  var tx = Tx.for_test()
  for line in lines { @run(edit tx, id, command.parse(line)) }
}

// Takes the outbox of a client that has read all that it was sent before.
fn Lobby.read_outbox(edit self, id: Int) -> Outbox { @take_outbox(id, unsent: 0) }

// Any command that leaves its connection open. Most are comings and goings.
fn random_line(edit rng: random.Rng, name: Str) -> Text {
  square = rng.between(1, 99)
  match rng.below(14) {
    0..=3 => "join den {name}"
    4..=6 => "leave"
    7 => "start {rng.between(1, 99)} {square}"
    8 => "tape {square}n {square}s twist"
    9 => "skip"
    10 => "bot b{rng.below(3)} easy"
    11 => "dismiss b{rng.below(3)}"
    12 => "rename {rng.between(1, 20).zero_pad(20)}"
    else => "score"
  }
}

// Ann has just taped, so it's robo's turn, and cat is watching. Returns their clients.
fn Lobby.reach_bots_turn(edit self) -> (Int, Int) {
  (ann, cat) = (@new_client(), @new_client())
  @type_lines(ann, ["join den ann", "bot robo hard", "start 2 4", "tape 2n 2s twist"])
  @type_lines(cat, ["join den cat"])
  for id in [ann, cat] { _ = @read_outbox(id) }
  (ann, cat)
}

fn Lobby.think(edit self) -> Plan {
  bot.plan((@next_bot_turn() else panic("no bot's turn")).position)
}

test "a client that falls behind gets whole messages, and then a goodbye" {
  var state = Lobby {}, tx = Tx.for_test()
  id = state.new_client()
  _ = state.read_outbox(id)
  message = "x".repeat(128 * 1024)  // Two of these are just the 256 KB that it may leave unread.
  for text in [message, message, "x", message] { state.tell(edit tx, id, text) }
  expect state.read_outbox(id)
    == Outbox { text: "{message}{message}goodbye: you fell too far behind\n", is_last: true }
}

test "nothing is kept of a client or a room once everyone has gone" {
  var state = Lobby {}, tx = Tx.for_test()
  id = state.new_client()
  guesser = state.new_client()
  state.type_lines(id, ["join den ann plum"])
  state.type_lines(guesser, ["join den ann fig"])
  for each in [id, id, guesser] { state.disconnect(edit tx, each) }
  expect state.clients.is_empty() and state.rooms.is_empty() and state.guesses.is_empty()
}

test "a client that's far behind hears every move, and then who is here and whose turn it is" {
  var state = Lobby {}, tx = Tx.for_test()
  (ann, bob, cat) = (state.new_client(), state.new_client(), state.new_client())
  state.type_lines(bob, ["join den bob"])
  state.type_lines(ann, ["join den ann"])
  state.type_lines(bob, ["start 2 4"])
  for id in [ann, bob] { _ = state.read_outbox(id) }

  backlog = "x".repeat(16 * 1024)
  state.tell(edit tx, ann, backlog)
  state.type_lines(bob, ["tape 1n 1s twist"])
  report = state.read_outbox(bob).text
  state.type_lines(cat, ["join den cat"])
  expect state.read_outbox(bob).text == "cat joins. Here now: bob, ann, cat\nturn: ann\n"
  state.disconnect(edit tx, bob)
  expect state.read_outbox(ann).text
    == "{backlog}{report}People came and went. Here now: ann, cat\nturn: ann\n"

  state.tell(edit tx, ann, backlog[1..])
  state.disconnect(edit tx, cat)
  expect state.read_outbox(ann).text == "{backlog[1..]}cat leaves\nturn: ann\n"
}

// No time passes here. Once a player can be skipped, the game goes on as it does for a watcher.
test "nothing that others do disconnects a player who is slow to read" (seed: Int) {
  var state = Lobby {}, tx = Tx.for_test(), rng = random.new(seed)
  others = List.filled_by(15, _ => state.new_client())
  for id in others { state.type_lines(id, ["join den {id.zero_pad(20)}"]) }
  slow = state.new_client()
  state.type_lines(slow, ["join den ann"])

  for _ in 0..6000 {
    id = others[rng.below(others.size)]
    state.type_lines(id, [random_line(edit rng, id.zero_pad(20))]) catch _ {}
    while state.next_bot_turn() is some(turn) {
      state.play_bot(edit tx, turn.room, bot.plan(turn.position))
    }

    _ = state.read_outbox(id)
  }

  expect not state.read_outbox(slow).is_last
}

test "notices never pile up in the socket of a player who has stopped reading" (seed: Int) {
  var state = Lobby {}, tx = Tx.for_test(), rng = random.new(seed), unsent = 0
  (ann, eve) = (state.new_client(), state.new_client())
  state.type_lines(ann, ["join den ann", "start"])
  _ = state.read_outbox(ann)

  // They come in anything from a flood to a trickle, for up to a day.
  longest_gap = 1 << rng.below(17)
  for _ in 0..2000 {
    _ = tasks.sleep(rng.below(longest_gap) * 1ms)
    state.type_lines(eve, [random_line(edit rng, eve.zero_pad(20))]) catch _ {}
    _ = state.read_outbox(eve)
    unsent += state.take_outbox(ann, unsent).text.size
    expect unsent < 17 * 1024
  }

  state.disconnect(edit tx, eve)
  _ = tasks.sleep(1s)
  expect state.read_outbox(ann).text.starts_with("People came and went. Here now: ann")
}

test "a backlog of other text in its socket doesn't keep a client from hearing a notice" {
  var state = Lobby {}
  (ann, eve) = (state.new_client(), state.new_client())
  state.type_lines(ann, ["join den ann"])
  _ = state.take_outbox(ann, 100_000)
  state.type_lines(eve, ["join den eve"])
  expect state.take_outbox(ann, 100_000).text == "eve joins. Here now: ann, eve\n"
}

test "a replaced connection is told so however far behind it is, and its next line does nothing" {
  var state = Lobby {}, tx = Tx.for_test()
  (first, second) = (state.new_client(), state.new_client())
  join = "join den ann plum"
  state.type_lines(first, [join, "start 2 4"])
  for id in [first, second] { _ = state.read_outbox(id) }
  backlog = "x".repeat(each(0, 256 * 1024))
  state.tell(edit tx, first, backlog)

  state.type_lines(second, [join])
  state.type_lines(first, [each(join, "tape 1n 1s twist", "leave", "quit")])
  expect state.read_outbox(first)
    == Outbox { text: "{backlog}goodbye: you joined from elsewhere\n", is_last: true }
  state.disconnect(edit tx, first)
  expect state.read_outbox(second) == Outbox { text: "ann joins. Here now: ann\nturn: ann\n" }
}

test "joining from elsewhere over and over doesn't disconnect a player who is slow to read" {
  var state = Lobby {}
  slow = state.new_client()
  state.type_lines(slow, ["join den ann"])
  for _ in 0..10_000 { state.type_lines(state.new_client(), ["join den eve x"]) }

  expect not state.read_outbox(slow).is_last
}

test "a client that's far behind isn't told of each bot that's added or dismissed" {
  var state = Lobby {}, tx = Tx.for_test()
  ann = state.new_client()
  state.type_lines(ann, ["join den ann", "bot robo hard"])
  _ = state.read_outbox(ann)

  backlog = "x".repeat(16 * 1024)
  state.tell(edit tx, ann, backlog)
  (line, here) = each(("bot tin", "ann, robo (hard bot), tin (easy bot)"), ("dismiss robo", "ann"))
  state.type_lines(ann, [line])
  expect state.read_outbox(ann).text == "{backlog}People came and went. Here now: {here}\n"
}

test "a client that's far behind isn't told of each change of name" {
  var state = Lobby {}, tx = Tx.for_test()
  (ann, eve) = (state.new_client(), state.new_client())
  state.type_lines(ann, ["join den ann", "start"])
  state.type_lines(eve, ["join den eve"])
  _ = state.read_outbox(ann)

  backlog = "x".repeat(16 * 1024)
  state.tell(edit tx, ann, backlog)
  for number in 1..=10_000 {
    state.type_lines(eve, ["rename eve{number}"])
    _ = state.read_outbox(eve)
  }

  expect state.read_outbox(ann)
    == Outbox { text: "{backlog}People came and went. Here now: ann, eve10000\nturn: ann\n" }
}

test "a bot tapes once however long it thinks, and the next turn's time starts then" {
  var state = Lobby {}, tx = Tx.for_test()
  (ann, bob) = (state.new_client(), state.new_client())
  state.type_lines(ann, ["join den ann", "bot robo"])
  state.type_lines(bob, ["join den bob"])
  state.type_lines(ann, ["start 2 4", "tape 2n 2s twist"])
  chosen = state.think()
  expect state.next_bot_turn() is none
  expect state.type_lines(ann, ["tape 1n 1s"]) fails :not_your_turn
  expect state.type_lines(ann, ["skip"]) fails :too_early
  _ = tasks.sleep(2m)
  expect state.type_lines(ann, ["skip"]) fails :bots_turn

  for _ in 0..2 { state.play_bot(edit tx, "den", chosen) }
  expect state.read_outbox(ann).text.count("robo tapes") == 1
  _ = tasks.sleep(59s)
  expect state.type_lines(ann, ["skip"]) fails :too_early
  _ = tasks.sleep(1s)
  state.type_lines(ann, ["skip"])
}

test "a bot still takes its turn if the game is paused while it thinks" {
  var state = Lobby {}, tx = Tx.for_test()
  (ann, cat) = state.reach_bots_turn()
  chosen = state.think()
  state.type_lines(ann, ["leave"])
  state.play_bot(edit tx, "den", chosen)
  heard = state.read_outbox(cat).text
  expect heard.contains("robo tapes 1n to 1s with a twist\n")
  expect heard.ends_with("game paused: its players have all left (try: start)\n")
  expect state.next_bot_turn() is none
}

test "a bot still takes its turn if a watcher renames into a seat while it thinks" {
  var state = Lobby {}, tx = Tx.for_test()
  (ann, cat) = state.reach_bots_turn()
  chosen = state.think()
  state.type_lines(ann, ["leave"])
  state.type_lines(cat, ["rename ann"])
  state.play_bot(edit tx, "den", chosen)
  expect state.read_outbox(cat).text.ends_with("score: ann 7, robo 0\nturn: ann\n")
  expect state.next_bot_turn() is none
}

test "a tape that was meant for one game doesn't land in the next" {
  var state = Lobby {}, tx = Tx.for_test()
  (ann, cat) = state.reach_bots_turn()
  stale = state.think()
  state.type_lines(ann, ["leave"])
  reopening: List<Str> = ["leave", "join den cat", "bot robo easy", "start 2 4", "tape 2n 2s twist"]
  state.type_lines(cat, each(["start 2 4"], reopening))
  _ = state.read_outbox(cat)
  state.play_bot(edit tx, "den", stale)
  expect not state.has_output(cat)

  state.play_bot(edit tx, "den", state.think())
  expect state.read_outbox(cat).text.starts_with("robo tapes ")
}

test "nothing is kept of a room that's forgotten on a bot's turn" {
  var state = Lobby {}, tx = Tx.for_test()
  (ann, cat) = state.reach_bots_turn()
  begun = if each(true, false) { state.think() } else { none }
  for id in [ann, cat] { state.disconnect(edit tx, id) }
  if begun is some(chosen) { state.play_bot(edit tx, "den", chosen) }
  expect state.next_bot_turn() is none and state.rooms.is_empty() and state.bot_turns.is_empty()
}
