// These tests run the real main on a simulated network and clock, so a wait takes no time and a
// race can be repeated.
import net
import random
import tasks
import server/scenarios { checkpoint, close, send_sigterm, wait }
import ./lobby_model { Model, client_count, random_action }
import ./scenes/errors
import ./scenes/helpers {
  deal_with_bots, expect_replaced, gather, read_slowly, receive, send, wait_until,
}
import ./view

pub fn with_server(scenario: fn()) {
  scenarios.run(main, settings: ["--listen", "0.0.0.0:8090"], scenario)
}

test "a watcher who stops reading holds nobody up, and is let go" with scenarios {
  with_server(() => {
    gather("den", ["ann"])
    _ = send("ann", "start 99\n")
    gather("den", ["bob"])
    for square in 1..=99 {
      expect send("ann", "tape {square}n {square}s\n").ends_with("turn: ann\n")
    }

    wait(2m)
    expect receive("ann").starts_with("bob leaves\n")
  })
}

test "a stranger who keeps coming and going can't end a game on a slow link" with scenarios {
  with_server(() => {
    gather("den", ["ann"])
    _ = send("ann", "start\n")

    // Ann's link stalls for a few seconds, in which there's over 400 KB of news.
    visits = "join den {"e".repeat(20)}\nleave\n".repeat(200)
    for _ in 0..20 { _ = send("eve", visits) }

    expect receive("ann").lines().last() == "turn: ann"
    expect send("ann", "tape 1n 1s\n").starts_with("ann tapes 1n to 1s")
  })
}

test "the server tells everyone what a plain model of rooms would" (seed: Int) with scenarios {
  with_server(() => {
    var rng = random.new(seed), model = Model()
    for client in 0..client_count { expect receive(model.connection(client)) == view.welcome }
    for _ in 0..300 {
      if rng.below(10) == 0 { wait(rng.below(70) * 1s) }
      now = Moment.from_ms(checkpoint().at)
      (sender, line) = model.act(random_action(edit rng), now) else continue
      reply = send(sender, line)
      if model.take_replaced() is some(connection) { expect_replaced(connection) }
      for client in 0..client_count {
        connection = model.connection(client)
        model.expect_heard(client, if connection == sender { reply } else { receive(connection) })
      }
    }
  })
}

test "a bot that's added during a game watches it, and can be dismissed" with scenarios {
  with_server(() => {
    gather("den", ["ann"])
    _ = send("ann", "start 2 4\n")
    expect send("ann", "bot robo\n") == "ann adds robo. Here now: ann, robo (easy bot)\nturn: ann\n"
    expect send("ann", "tape 2n 2s twist\n").ends_with("score: ann 7\nturn: ann\n")
    wait(2m)
    expect send("ann", "dismiss robo\n") == "ann dismisses robo\nturn: ann\n"
    expect send("ann", "bot\nbot robo clever\nbot ro!bo\n") == errors.bad_bot.repeat(3)
    expect send("ann", "dismiss\n") == errors.bad_dismiss
    expect send("ann", "dismiss robo\n") == errors.no_such_bot
    expect send("out", "bot tin\ndismiss robo\n") == view.welcome + errors.not_in_room.repeat(2)
  })
}

test "bots take places, but not one that's kept for an absent player" with scenarios {
  with_server(() => {
    gather("den", ["ann", "bob"])
    _ = send("ann", "start\n")
    close("bob")
    for i in 1..=14 { expect send("ann", "bot b{i}\n").contains("ann adds b{i}.") }
    expect send("ann", "bot b15\nbot b1\nbot bob\n")
      == errors.room_full + errors.name_taken + errors.name_taken
    expect send("new", "join den cat\njoin den b1\n")
      == view.welcome + errors.room_full + errors.name_taken
    expect send("new", "join den bob\n").contains("b14 (easy bot), bob\n")
  })
}

test "of the people and bots who want a name at once, one gets it" with scenarios {
  with_server(() => {
    gather("den", ["ann", "bob"])
    requests = [("ann", "bot robo\n"), ("bob", "bot robo hard\n"), ("new", "join den robo\n")]
    replies = simulate(only: [], () => tasks.map(requests, ((name, line)) => send(name, line)))
    expect replies.count(reply => reply.contains(errors.name_taken)) == 2
  })
}

test "bots keep neither a game going nor a room open" with scenarios {
  with_server(() => {
    gather("den", ["ann"])
    _ = send("ann", "bot robo hard\nstart 2 4\n")
    gather("den", ["cat"])
    _ = send("ann", "leave\n")
    expect receive("cat") == "ann leaves\ngame paused: its players have all left (try: start)\n"
    expect send("cat", "dismiss robo\n") == errors.game_running
    expect send("cat", "start 2 4\n").ends_with("score: robo 0, cat 0\nturn: cat\n")
    _ = send("cat", "leave\n")
    expect send("new", "join den robo\n") == "{view.welcome}robo joins. Here now: robo\n"
  })
}

test "a hard bot replies by itself, with the earliest of its best tapes" with scenarios {
  with_server(() => {
    gather("den", ["ann"])
    expect send("ann", "bot robo hard\n") == "ann adds robo. Here now: ann, robo (hard bot)\n"
    _ = send("ann", "start 2 4\n")
    first = send("ann", "tape 2n 2s twist\n")
    expect first.contains("turn: robo\nrobo tapes 1n to 1s with a twist\n")
    expect first.ends_with("score: ann 7, robo 0\nturn: ann\n")

    second = send("ann", "tape 2e 2w twist\n")
    expect second.contains("turn: robo\nrobo tapes 1e to 1w straight\n")
    expect second.contains("robo earns 11 (6 crumbs + 5 for both faces of 1)\n")
    expect second.ends_with("score: ann 15, robo 11\ngame over: ann wins\n")
  })
}

test "an easy bot takes what it can score, or else makes the lesser gift" with scenarios {
  with_server(() => {
    gather("den", ["ann"])
    expect send("ann", "bot robo\n") == "ann adds robo. Here now: ann, robo (easy bot)\n"
    _ = send("ann", "start 2 4\n")
    first = send("ann", "tape 2n 2s twist\n")
    expect first.contains("robo tapes 2e to 2w with a twist\n") and first.contains("robo earns 8 ")

    second = send("ann", "tape 1n 1s\n")
    expect second.contains("robo tapes 1e to 1w straight\n")
    expect second.ends_with("score: ann 13, robo 8\ngame over: ann wins\n")
  })
}

test "a hard bot takes a trail over" with scenarios {
  with_server(() => {
    gather("den", ["ann"])
    deal_with_bots(["robo hard"], "6 11")
    expect send("ann", "tape 1n 2s twist\n").contains("robo tapes 4n to 4w with a twist\n")
    reply = send("ann", "tape 5n 5s twist\n")
    expect reply.contains("robo tapes 4e to 5e straight\n")
    expect reply.contains("robo earns 19 (9 crumbs + 10 for both faces of 4, 5)\n")
  })
}

test "bots tape one after another, stay until the game is over, and are rotated" with scenarios {
  with_server(() => {
    gather("den", ["ann"])
    deal_with_bots(["robo hard", "tin easy"], "2 4")
    expect send("ann", "tape 2n 2s twist\n").lines().filter(line => line.contains(" tapes ")) == [
      "ann tapes 2n to 2s with a twist",
      "robo tapes 1n to 1s with a twist",
      "tin tapes 2e to 2w with a twist",
    ]
    expect send("ann", "dismiss tin\n") == errors.game_running
    expect send("ann", "tape 1e 1w\n")
      .ends_with("score: ann 7, robo 11, tin 8\ngame over: robo wins\n")
    expect send("ann", "dismiss tin\n") == "ann dismisses tin\ngame over: robo wins\n"

    rematch = send("ann", "start 2 4\n")
    expect rematch.contains("turn: robo\nrobo tapes 1n to 1s with a twist\n")
    expect rematch.ends_with("score: robo 0, ann 0\nturn: ann\n")
  })
}

test "people and bots keep their own names, and a skip can begin a bot's turn" with scenarios {
  with_server(() => {
    gather("den", ["ann", "bob"])
    deal_with_bots(["robo hard"], "2 4")
    taped = checkpoint()
    _ = send("ann", "tape 2n 2s twist\n")
    _ = send("bob", "leave\n")
    _ = receive("ann")
    expect send("ann", "bot bob\n") == errors.name_taken
    expect send("new", "join den robo\njoin den robo fig\n")
      == view.welcome + errors.name_taken.repeat(2)
    expect send("ann", "dismiss bob\ndismiss ann\n") == errors.no_such_bot.repeat(2)

    wait_until(taped, 60s)
    expect send("ann", "skip\n")
      .starts_with("ann skips bob\nturn: robo\nrobo tapes 1n to 1s with a twist\n")
    last = send("ann", "tape 2e 2w twist\n")
    expect last.contains("turn: robo\nrobo tapes ")
    expect last.ends_with("score: ann 15, bob 0, robo 11\ngame over: ann wins\n")
  })
}

test "rooms whose bots think at once all get the same replies" with scenarios {
  with_server(() => {
    for i in 0..6 {
      _ = send("c{i}", "join room{i} ann\nbot robo hard\nbot tin\nstart 2 4\n")
    }

    replies = simulate(only: [], () => tasks.map_index(6, i => send("c{i}", "tape 2n 2s twist\n")))
    expect replies[0].count(" tapes ") == 3 and replies[0].ends_with("turn: ann\n")
    expect replies.all(reply => reply == replies[0])
  })
}

test "a game that's dealt over while its bots think gets just its own tapes" with scenarios {
  with_server(() => {
    gather("den", ["ann"])
    deal_with_bots(["robo hard", "tin easy"], "6 11")
    gather("den", ["cat"])
    requests = [("ann", "tape 1n 2s twist\nleave\n"), ("cat", "start 2 4\n".repeat(8))]
    replies = simulate(only: [], () => tasks.map(requests, ((name, lines)) => send(name, lines)))

    // Cat's deals may all have come before ann left.
    heard = replies[1] + send("cat", "start 2 4\n")
    new_game = heard.cut_text("cat deals").1 else panic("cat didn't deal")
    expect new_game.lines().filter(line => line.contains(" tapes "))
      == ["robo tapes 1n to 1s with a twist", "tin tapes 2e to 2w with a twist"]
  })
}

// A connection that's only read as fast as a test chooses. It has been sent these lines.
fn slow_client(lines: Str) -> net.Conn {
  client = net.connect("127.0.0.1", 8090)
  client.add(lines.bytes)
  wait(1s)
  client
}

const long_name = "e".repeat(20)
const other_long_name = "f".repeat(20)

// Each of these is two commands that leave the den as it was, and that everyone there is told of.
table Flood | sender: Str | pair: Text {
  bots      | "bob"       | "bot {other_long_name}\ndismiss {other_long_name}\n"
  renames   | "eve"       | "rename {other_long_name}\nrename {long_name}\n"
  visits    | "eve"       | "leave\njoin den {long_name}\n"
}

// This takes a tenth of a second.
fn Flood.send(self, pairs: Int) { _ = send(@sender, @pair.repeat(pairs)) }

// Ann has made the first move against bob, and eve is watching. Returns ann's connection.
fn open_slow_game() -> net.Conn {
  ann = slow_client("join den ann\n")
  gather("den", ["bob"])
  ann.add("start 2 4\ntape 2n 2s twist\n".bytes)
  _ = read_slowly(ann, 5000, "turn: bob\n")
  _ = send("eve", "join den {long_name}\n")
  ann
}

test "a slow player hears of her turn soon after a flood" with scenarios {
  with_server(() => {
    ann = open_slow_game()
    flood = each(Flood.all)
    _ = tasks.all(
      () => read_slowly(ann, 5000, "bob tapes", 2s),
      () => {
        for _ in 0..20 { flood.send(200) }
      },
    )

    expect send("bob", "tape 1n 1s\n").contains("bob tapes 1n to 1s")
    expect read_slowly(ann, 5000, "bob tapes 1n to 1s", 9s).contains("bob tapes 1n to 1s")
    ann.add("tape 1e 2e\n".bytes)
    expect read_slowly(ann, 5000, "ann tapes 1e to 2e").contains("ann tapes 1e to 2e")
  })
}

test "a slow player's tape is made at once during a flood" with scenarios {
  with_server(() => {
    ann = open_slow_game()
    taped = checkpoint()
    _ = send("bob", "tape 1n 1s\n")
    _ = tasks.all(
      () => read_slowly(ann, 2000, "bob skips", 60s),
      () => {
        wait_until(taped, 40s)
        for _ in 0..100 { Flood.bots.send(100) }
        ann.add("tape 1e 2e\n".bytes)
        heard = List.filled_by(9, _ => send("bob", Flood.bots.pair.repeat(100))).join("")
        expect heard.contains("ann tapes 1e to 2e")
        for _ in 9..100 { Flood.bots.send(100) }
        wait_until(taped, 60s)
        expect send("bob", "skip\n").contains(errors.own_turn)
      },
    )
  })
}

test "a player who has stopped reading outlasts a flood" with scenarios {
  set_time_limit(120s)
  with_server(() => {
    _ = send("ann", "join den ann plum\nstart 2 4\ntape 2n 2s twist\n")
    _ = send("eve", "join den {long_name}\n")

    // It's 1,000 renames a second for 150 seconds, or under 16 KB a minute for an hour.
    (rounds, pairs, pause) = each((1500, 50, 0s), (60, 80, 1m))
    for _ in 0..rounds {
      Flood.renames.send(pairs)
      if pause > 0s { wait(pause) }
    }

    _ = send("eve", "leave\n")
    _ = receive("ann")
    expect receive("ann") == "People came and went. Here now: ann\nturn: ann\n"
    expect send("ann", "score\n") == "score: ann 7\nturn: ann\n"
  })
}

// Has these watchers come, go, change their names and add bots, in bursts of any size.
fn flood_at_random(seed: Int, watchers: [Text], length: Duration) {
  var rng = random.new(seed)
  deadline = Clock.monotonic() + length
  while Clock.monotonic() < deadline {
    watcher = watchers[rng.below(watchers.size)]
    (other, join) = ("-{watcher}", "join den {watcher} fig\n")
    lines = match rng.below(5) {
      0 => "bot {other} hard\ndismiss {other}\n"
      1 => "rename {other}\nrename {watcher}\n"
      2 => "leave\n{join}"
      3 => "leave\njoin den {other}\nleave\n{join}"
      else => {
        close(watcher)
        join
      }
    }

    _ = send(watcher, lines.repeat(rng.between(1, 40)))
  }
}

test "no flood keeps a slow player from her turn, or from who's there" (seed: Int) with scenarios {
  set_time_limit(120s)
  with_server(() => {
    var rng = random.new(seed)
    ann = open_slow_game()
    watchers = List.filled_by(rng.between(1, 12), i => "{i}".pad_start(rng.between(1, 19), 'w'))
    for watcher in watchers { _ = send(watcher, "join den {watcher} fig\n") }

    (bob_waits, flood_lasts) = (rng.below(4000) * 1ms, rng.below(6000) * 1ms)
    _ = tasks.all(
      () => flood_at_random(seed, watchers, flood_lasts),
      () => {
        wait(bob_waits)
        _ = send("bob", "tape 1n 1s\n")
      },
      () => {
        expect read_slowly(ann, 5000, "bob tapes", bob_waits + 10s).contains("bob tapes")
        ann.add("tape 1e 2e\n".bytes)
        wait(900ms)
        expect send("eve", "score\n").lines().last() == "turn: bob"
      },
    )

    reply = send("eve", "rename eve\n").cut_text("is now eve. ").1 else panic("eve wasn't renamed")
    here_now = reply.cut('\n').0
    expect read_slowly(ann, 5000, here_now, 10s).contains(here_now)
  })
}

// Ann is in the den, and is owed a summary of a flood.
fn flood_ann() {
  gather("den", ["ann"])
  _ = send("eve", "join den {long_name}\n")
  expect send("eve", Flood.renames.pair.repeat(200)).count(" is now ") == 400
  expect receive("ann").count(" is now ") < 400
  expect send("eve", "rename {other_long_name}\n").contains(" is now ")
}

test "a flood is summed up within a second, even partway through a line" with scenarios {
  with_server(() => {
    flood_ann()
    expect send("ann", each("", "he", "help".pad_end(256) + "\r"))
      == "People came and went. Here now: ann, {other_long_name}\n"
    wait(1m)
    _ = send("eve", "leave\n")
    expect receive("ann") == "{other_long_name} leaves\n"
  })
}

test "someone who is owed a summary is answered as usual" with scenarios {
  with_server(() => {
    flood_ann()
    (lines, reply): (Text, Text) = each(
      ("rename amy\n", "ann is now amy. Here now: amy, {other_long_name}\n"),
      ("{"x".repeat(1000)}\n", errors.line_too_long),
      ("help\nhe", view.help),
    )
    expect send("ann", lines) == reply
  })
}

test "a flood doesn't follow anyone to another room, or hold up a shutdown" with scenarios {
  with_server(() => {
    flood_ann()
    if each(true, false) {
      expect send("ann", "leave\njoin attic ann\n") == "you leave den\nann joins. Here now: ann\n"
      expect receive("ann") == ""
    }

    send_sigterm()
    expect receive("ann") == "goodbye: the server is shutting down\n"
  })
}
