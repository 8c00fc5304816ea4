// The ten wrong passwords that an address may give a room in a minute.
import net
import random
import tasks
import server/scenarios { Checkpoint, checkpoint, close, wait }
import ../main { with_server }
import ../view
import ./errors
import ./helpers { gather, read_slowly, send, strand_bob, wait_until }

// Sends lines from another address, on a connection that then quits. Returns the replies to them.
fn send_from(machine: Str, lines: Str) -> Text {
  client = scenarios.host(machine).run_function(() => net.connect("server", 8090))
  client.add("{lines}quit\n".bytes)
  read_slowly(client, 10_000, "goodbye\n").trim_prefix(view.welcome).trim_suffix("goodbye\n")
}

// Ann has dropped out of a game, and two connections have had ten tries at her password. Returns
// when the first was made.
fn use_up_tries() -> ignorable Checkpoint {
  _ = send("ann", "join den ann plum\n")
  gather("den", ["bob"])
  _ = send("ann", "start 2 4\n")
  close("ann")
  first_try = checkpoint()
  expect send("one", "join den ann fig\n".repeat(5))
    == view.welcome + errors.needs_password.repeat(5)
  _ = send("two", "join den eve fig\n")
  expect send("two", "rename ann\n".repeat(5)) == errors.needs_password.repeat(5)
  first_try
}

test "an address has ten tries at a room's passwords, and keeps out no other" with scenarios {
  with_server(() => {
    use_up_tries()
    expect send("two", "rename ann\n") == errors.too_many_tries
    expect send("one", "join den ann plum\n") == errors.too_many_tries
    expect send("new", "join den ann plum\n") == view.welcome + errors.too_many_tries
    expect send("one", "join den ann\n") == errors.needs_password
    expect send_from("far", "join den ann plum\n")
      == "ann joins. Here now: bob, eve, ann\nturn: ann\n"
  })
}

test "wrong passwords count in one room, for a minute from the first" with scenarios {
  with_server(() => {
    first_try = use_up_tries()
    _ = send("zed", "join attic zed pear\n")
    expect send("new", "join attic zed pear\n").ends_with("zed joins. Here now: zed\n")
    wait_until(first_try, 58s)
    expect send("one", "join den ann plum\n") == errors.too_many_tries
    wait_until(first_try, 61s)
    expect send("one", "join den ann plum\n") == "ann joins. Here now: bob, eve, ann\nturn: ann\n"
  })
}

test "a right password leaves the tries as they were, and other refusals come first"
    with scenarios {
  with_server(() => {
    _ = send("ann", "join den ann plum\n")
    expect send("two", "join den ann fig\n".repeat(9))
      == view.welcome + errors.needs_password.repeat(9)
    expect send("three", "join den ann plum\n") == "{view.welcome}ann joins. Here now: ann\n"
    expect send("two", "join den ann fig\n") == errors.needs_password
    expect send("two", "join den ann plum\n") == errors.too_many_tries
    expect send("two", "join den eve pear\n") == "eve joins. Here now: ann, eve\n"
    expect send("two", "rename ann\n") == errors.name_taken
    expect send("two", "join den ann plum\n") == errors.already_in_room
  })
}

test "a room's wrong passwords are forgotten with it" with scenarios {
  with_server(() => {
    _ = send("ann", "join den ann plum\n")
    expect send("two", "join den ann fig\n".repeat(10))
      == view.welcome + errors.needs_password.repeat(10)
    _ = send("ann", "leave\njoin den ann pear\n")
    expect send("two", "join den ann plum\n") == errors.needs_password
    expect send("two", "join den ann pear\n") == "ann joins. Here now: ann\n"
  })
}

test "a watcher's join uses up a try if it gives a wrong password" with scenarios {
  with_server(() => {
    strand_bob()
    expect send("bob", "join den bob\njoin den bob plum\n".repeat(10))
      == errors.needs_password.repeat(20)
    expect send("bob", "join den bob fig\njoin den bob\n")
      == errors.too_many_tries + errors.needs_password
    expect send("new", "join den bob fig\n") == view.welcome + errors.too_many_tries
  })
}

test "of the guesses that are made at once, ten are answered" with scenarios {
  with_server(() => {
    _ = send("ann", "join den ann plum\n")
    guesses = "join den ann fig\n".repeat(4)
    replies = simulate(only: [], () => tasks.map_index(4, i => send("c{i}", guesses))).join("")
    expect replies.count(errors.needs_password) == 10 and replies.count(errors.too_many_tries) == 6
  })
}

test "however passwords are tried, ten wrong ones a minute are answered" (seed: Int)
    with scenarios {
  with_server(() => {
    var rng = random.new(seed), wrong_at = Map<(Text, Text), List<Int>>()
    rooms: List<Text> = ["den", "attic"]
    for room in rooms {
      for name in ["ann", "bob"] { _ = send(name, "join {room} {name} {name}s\n") }
      _ = send("ann", "start\n")
      _ = send(room, "join {room} cat\n")
      for name in ["ann", "bob"] { _ = send(name, "leave\n") }
    }

    for _ in 0..200 {
      if rng.below(30) == 0 { wait(rng.below(60) * 1s) }
      (machine, room) = ("far{rng.below(2)}", rooms[rng.below(2)])
      (name, word) = (["ann", "bob"][rng.below(2)], ["", "anns", "bobs", "fig"][rng.below(4)])
      lines = match rng.below(3) {
        0 => "join {room} {name} {word}\n"
        1 => "join {room} eve {name}s\njoin {room} {name} {word}\n"
        else => "join {room} eve {word}\nrename {name}\n"
      }

      // A line may arrive a millisecond late, so a client can't tell which minute a tie falls in.
      edit earlier = wrong_at.get_or_insert((machine, room), [])
      if earlier.first() == checkpoint().at - 60_000 { wait(100ms) }
      now = checkpoint().at
      if earlier.first() is some(first) and now - first >= 60_000 { earlier.clear() }
      reply = send_from(machine, lines)
      if word == "" {
        expect reply.ends_with(errors.needs_password)
      } else if earlier.size == 10 {
        expect reply.ends_with(errors.too_many_tries)
      } else if word == "{name}s" {
        expect reply.contains("Here now: cat, {name}\n") and not reply.contains("error")
      } else {
        expect reply.ends_with(errors.needs_password)
        earlier.push(now)
      }
    }
  })
}
