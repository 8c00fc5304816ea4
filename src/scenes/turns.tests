// Whose turn it is when players come and go, and skipping a turn.
import random
import tasks
import server/scenarios { checkpoint, close, wait, write_bytes }
import ../main { with_server }
import ../view
import ./errors
import ./helpers { gather, open_game, receive, send, wait_until }

test "the turn comes to an absent player, who gets their seat back by name" with scenarios {
  with_server(() => {
    gather("den", ["ann", "bob"])
    _ = send("ann", "start\n")
    close("bob")
    expect receive("ann") == "bob leaves\nturn: ann\n"
    expect send("ann", "tape 1n 1s\n").ends_with("turn: bob (away)\n")
    gather("den", ["bob"])
    expect send("bob", "tape 2n 2s\n").ends_with("turn: ann\n")
  })
}

test "a player who drops out keeps their turn" with scenarios {
  with_server(() => {
    gather("den", ["ann", "bob"])
    open_game()
    close("bob")
    expect receive("ann") == "bob leaves\nturn: bob (away)\n"
    expect send("ann", "tape 1n 1s\n") == errors.not_your_turn

    notice = "bob joins. Here now: ann, bob\nturn: bob\n"
    expect send("bob", "join den bob\n") == view.welcome + notice
    expect receive("ann") == notice
    _ = send("bob", "tape 1n 1s\n")
    _ = send("ann", "tape 1e 2e\n")
    expect send("bob", "tape 1w 2w twist\n")
      .ends_with("score: ann 7, bob 19\ngame over: bob wins\n")
  })
}

test "leaving and joining again doesn't steal a move" with scenarios {
  with_server(() => {
    gather("den", ["ann", "bob", "cat"])
    _ = send("ann", "start\n")
    name = each("bob", "cat")
    expect send(name, "leave\njoin den {name}\ntape 1n 1s\n")
      .ends_with("turn: ann\n{errors.not_your_turn}")
  })
}

test "a player can't pass by going and coming back" with scenarios {
  with_server(() => {
    gather("den", ["ann", "bob"])
    open_game()
    _ = send("bob", each("leave\n", "quit\n"))
    expect send("back", "join den bob\n").ends_with("turn: bob\n")
    expect send("ann", "tape 1n 1s\n").ends_with(errors.not_your_turn)
  })
}

test "a turn can be skipped after 60 seconds, which coming back doesn't restart" with scenarios {
  with_server(() => {
    gather("den", ["ann", "bob"])
    taped = open_game()
    wait_until(taped, 50s)
    expect send("bob", "leave\njoin den bob\n").ends_with("turn: bob\n")
    _ = receive("ann")
    wait_until(taped, 59s)
    expect send("ann", "skip\n") == errors.too_early
    wait_until(taped, 60s)
    expect send("ann", "skip\n") == "ann skips bob\nturn: ann\n"
    expect receive("bob") == "ann skips bob\nturn: ann\n"
    expect send("ann", "tape 1n 1s\n").ends_with("turn: bob\n")
    expect send("ann", "skip\n") == errors.too_early
  })
}

test "only another player can skip a turn, and it doesn't run out by itself" with scenarios {
  with_server(() => {
    gather("den", ["ann", "bob"])
    taped = open_game()
    gather("den", ["cat"])
    _ = receive("bob")
    wait_until(taped, 90s)
    expect send("cat", "skip\n") == errors.only_watching
    expect send("bob", "skip\n") == errors.own_turn
    expect send("bob", "tape 1n 1s\n").starts_with("bob tapes 1n to 1s")
  })
}

test "a player who is skipped while absent is passed over until they join again" with scenarios {
  with_server(() => {
    gather("den", ["ann", "bob"])
    taped = open_game()
    _ = send("bob", "leave\n")
    _ = receive("ann")
    wait_until(taped, 60s)
    expect send("ann", "skip\n") == "ann skips bob\nturn: ann\n"
    expect send("ann", "tape 1n 1s\n").ends_with("turn: ann\n")
    expect send("bob", "join den bob\n").ends_with("turn: ann\n")
    _ = send("bob", "leave\n")
    expect send("ann", "tape 1e 2e\n").ends_with("turn: bob (away)\n")
  })
}

test "a turn's time runs on while its game is paused" with scenarios {
  with_server(() => {
    gather("den", ["ann", "bob"])
    _ = send("ann", "start 2 4\n")
    gather("den", ["cat"])
    for name in ["ann", "bob"] { _ = send(name, "leave\n") }
    wait(61s)
    expect send("bob", "join den bob\n") == "bob joins. Here now: cat, bob\nturn: ann (away)\n"
    expect send("bob", "skip\n") == "bob skips ann\nturn: bob\n"
  })
}

test "of the players who skip a turn at once, one does" with scenarios {
  with_server(() => {
    names: List<Str> = ["bob", "cat", "dan"]
    gather("den", ["ann", "bob", "cat", "dan"])
    _ = send("ann", "start\n")
    wait(60s)
    replies = simulate(only: [], () => tasks.map(names, name => send(name, "skip\n")))
    expect replies.count(reply => reply.contains("error: ")) == 2
    heard = receive("ann")
    expect heard.lines().size == 2 and heard.ends_with(" skips ann\nturn: bob\n")
  })
}

// Anything that a player can do without making a move.
fn stall(edit rng: random.Rng, name: Str) {
  lines = ["", "leave", "quit", "join den {name}", "leave\njoin den {name}", "tape 1n 1n", "start"]
  reply = write_bytes(name, "{lines[rng.below(lines.size)]}\n", 1s)
  if reply.is_closed() or rng.below(4) == 0 { close(name) }
}

test "a stalled turn holds a game up for only a minute" (seed: Int) with scenarios {
  with_server(() => {
    var rng = random.new(seed)
    others = List.filled_by(rng.between(1, 4), i => "p{i}")
    var names = others + ["ann"]
    rng.shuffle(edit names)
    gather("den", names.map(name => name[..]))
    _ = send("ann", "start 2\n")
    for move in ["1n 1s", "1e 1w", "2n 2s", "2e 2w"] {
      for _ in others {
        began = checkpoint()
        wait(rng.below(50) * 1s)
        for name in others { stall(edit rng, name) }
        wait_until(began, 60s)
        _ = send("ann", "skip\n")
      }

      expect send("ann", "tape {move}\n").contains("ann tapes")
    }

    expect send("ann", "score\n").contains("game over")
  })
}
