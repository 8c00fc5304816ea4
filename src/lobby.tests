import random
import ./boards { move }

test "a client that falls behind gets whole messages, and then a goodbye" {
  var state = Lobby {}, tx = Tx.for_test()
  id = state.connect()
  _ = state.take_outbox(id)
  message = "x".repeat(128 * 1024)  // Two of these are just the 256 KB that it may leave unread.
  for text in [message, message, "x", message] { state.tell(edit tx, id, text) }
  expect state.take_outbox(id)
    == Outbox { text: "{message}{message}goodbye: you fell too far behind\n", is_last: true }
}

test "nothing is kept of a client or a room once everyone has gone" {
  var state = Lobby {}, tx = Tx.for_test()
  id = state.connect()
  state.run(edit tx, id, :join("den", "ann", none))
  state.disconnect(edit tx, id)
  state.disconnect(edit tx, id)
  expect state.clients.is_empty() and state.rooms.is_empty()
}

test "a client that's far behind hears every move, and then who is here and whose turn it is" {
  var state = Lobby {}, tx = Tx.for_test()
  (ann, bob, cat) = (state.connect(), state.connect(), state.connect())
  state.run(edit tx, bob, :join("den", "bob", none))
  state.run(edit tx, ann, :join("den", "ann", none))
  state.run(edit tx, bob, :start(2, 4))
  for id in [ann, bob] { _ = state.take_outbox(id) }

  backlog = "x".repeat(16 * 1024)
  state.tell(edit tx, ann, backlog)
  state.run(edit tx, bob, :tape(move("1n 1s twist")))
  report = state.take_outbox(bob).text
  state.run(edit tx, cat, :join("den", "cat", none))
  expect state.take_outbox(bob).text == "cat joins. Here now: bob, ann, cat\nturn: ann\n"
  state.disconnect(edit tx, bob)
  expect state.take_outbox(ann).text
    == "{backlog}{report}People came and went. Here now: ann, cat\nturn: ann\n"

  state.tell(edit tx, ann, backlog[1..])
  state.disconnect(edit tx, cat)
  expect state.take_outbox(ann).text == "{backlog[1..]}cat leaves\nturn: ann\n"
}

// Any command that leaves its connection open. Most are comings and goings, which nothing paces.
fn random_command(edit rng: random.Rng, name: Name) -> Command {
  square = rng.between(1, 99)
  match rng.below(11) {
    0..=3 => :join("den", name, none)
    4..=6 => :leave
    7 => :start(rng.between(1, 99), square)
    8 => :tape(move("{square}n {square}s twist"))
    9 => :skip
    else => :show(:score)
  }
}

// No time passes here. Once a player can be skipped, the game goes on as it does for a watcher.
test "nothing that others do disconnects a player who is slow to read" (seed: Int) {
  var state = Lobby {}, tx = Tx.for_test(), rng = random.new(seed)
  others = List.filled_by(15, _ => state.connect())
  for id in others { state.run(edit tx, id, :join("den", id.zero_pad(20), none)) }
  slow = state.connect()
  state.run(edit tx, slow, :join("den", "ann", none))

  for _ in 0..6000 {
    id = others[rng.below(others.size)]
    state.run(edit tx, id, random_command(edit rng, id.zero_pad(20))) catch _ {}
    _ = state.take_outbox(id)
  }

  expect not state.take_outbox(slow).is_last
}

test "a replaced connection is told so however far behind it is, and its next line does nothing" {
  var state = Lobby {}, tx = Tx.for_test()
  (first, second) = (state.connect(), state.connect())
  join = command.parse("join den ann plum")
  state.run(edit tx, first, join)
  state.run(edit tx, first, :start(2, 4))
  for id in [first, second] { _ = state.take_outbox(id) }
  backlog = "x".repeat(each(0, 256 * 1024))
  state.tell(edit tx, first, backlog)

  state.run(edit tx, second, join)
  state.run(edit tx, first, each(join, :tape(move("1n 1s twist")), :leave, :quit))
  expect state.take_outbox(first)
    == Outbox { text: "{backlog}goodbye: you joined from elsewhere\n", is_last: true }
  state.disconnect(edit tx, first)
  expect state.take_outbox(second) == Outbox { text: "ann joins. Here now: ann\nturn: ann\n" }
}

test "joining from elsewhere over and over doesn't disconnect a player who is slow to read" {
  var state = Lobby {}, tx = Tx.for_test()
  slow = state.connect()
  state.run(edit tx, slow, :join("den", "ann", none))
  for _ in 0..10_000 {
    state.run(edit tx, state.connect(), :join("den", "eve", Password("x")))
  }

  expect not state.take_outbox(slow).is_last
}

test "a client that's far behind isn't told of each bot that's added or dismissed" {
  var state = Lobby {}, tx = Tx.for_test()
  ann = state.connect()
  state.run(edit tx, ann, :join("den", "ann", none))
  state.run(edit tx, ann, :add_bot("robo", :hard))
  _ = state.take_outbox(ann)

  backlog = "x".repeat(16 * 1024)
  state.tell(edit tx, ann, backlog)
  (line, here) = each(("bot tin", "ann, robo (hard bot), tin (easy bot)"), ("dismiss robo", "ann"))
  state.run(edit tx, ann, command.parse(line))
  expect state.take_outbox(ann).text == "{backlog}People came and went. Here now: {here}\n"
}
