// Slow clients, and floods of comings and goings.
import net
import random
import tasks
import server/scenarios { checkpoint, close, send_sigterm, wait }
import ../main { with_server }
import ../view
import ./errors
import ./helpers { gather, read_slowly, receive, send, wait_until }

const long_name = "e".repeat(20)
const other_long_name = "f".repeat(20)

// Each of these is two commands that leave the den as it was, and that everyone there is told of.
table Flood | sender: Str | pair: Text {
  bots      | "bob"       | "bot {other_long_name}\ndismiss {other_long_name}\n"
  renames   | "eve"       | "rename {other_long_name}\nrename {long_name}\n"
  rejoins   | "eve"       | "leave\njoin den {long_name}\n"
}

// This takes a tenth of a second.
fn Flood.send(self, pairs: Int) { _ = send(@sender, @pair.repeat(pairs)) }

// A connection that's only read as fast as a test chooses. It has been sent these lines.
fn slow_client(lines: Str) -> net.Conn {
  client = net.connect("127.0.0.1", 8090)
  client.add(lines.bytes)
  wait(1s)
  client
}

// Ann has made the first move against bob, and eve is watching. Returns ann's connection.
fn open_slow_game() -> net.Conn {
  ann = slow_client("join den ann\n")
  gather("den", ["bob"])
  ann.add("start 2 4\ntape 2n 2s twist\n".bytes)
  _ = read_slowly(ann, 5000, "turn: bob\n")
  _ = send("eve", "join den {long_name}\n")
  ann
}

// Has these watchers come, go, change their names and add bots, in bursts of any size.
fn flood_at_random(seed: Int, watchers: [Text], length: Duration) {
  var rng = random.new(seed)
  deadline = Clock.monotonic() + length
  while Clock.monotonic() < deadline {
    watcher = watchers[rng.below(watchers.size)]
    (other, join) = ("-{watcher}", "join den {watcher} fig\n")
    lines = match rng.below(5) {
      0 => "bot {other} hard\ndismiss {other}\n"
      1 => "rename {other}\nrename {watcher}\n"
      2 => "leave\n{join}"
      3 => "leave\njoin den {other}\nleave\n{join}"
      else => {
        close(watcher)
        join
      }
    }

    _ = send(watcher, lines.repeat(rng.between(1, 40)))
  }
}

// Ann is in the den, and is owed a summary of a flood.
fn flood_ann() {
  gather("den", ["ann"])
  _ = send("eve", "join den {long_name}\n")
  expect send("eve", Flood.renames.pair.repeat(200)).count(" is now ") == 400
  expect receive("ann").count(" is now ") < 400
  expect send("eve", "rename {other_long_name}\n").contains(" is now ")
}

test "a watcher who stops reading holds nobody up, and is let go" with scenarios {
  with_server(() => {
    gather("den", ["ann"])
    _ = send("ann", "start 99\n")
    gather("den", ["bob"])
    for square in 1..=99 {
      expect send("ann", "tape {square}n {square}s\n").ends_with("turn: ann\n")
    }

    wait(2m)
    expect receive("ann").starts_with("bob leaves\n")
  })
}

test "a stranger who keeps coming and going can't end a game on a slow link" with scenarios {
  with_server(() => {
    gather("den", ["ann"])
    _ = send("ann", "start\n")

    // Ann's link stalls for a few seconds, in which there's over 400 KB of notices.
    rejoins = "join den {"e".repeat(20)}\nleave\n".repeat(200)
    for _ in 0..20 { _ = send("eve", rejoins) }

    expect receive("ann").lines().last() == "turn: ann"
    expect send("ann", "tape 1n 1s\n").starts_with("ann tapes 1n to 1s")
  })
}

test "a slow player hears of her turn soon after a flood" with scenarios {
  with_server(() => {
    ann = open_slow_game()
    flood = each(Flood.all)
    _ = tasks.all(
      () => read_slowly(ann, 5000, "bob tapes", 2s),
      () => {
        for _ in 0..20 { flood.send(200) }
      },
    )

    expect send("bob", "tape 1n 1s\n").contains("bob tapes 1n to 1s")
    expect read_slowly(ann, 5000, "bob tapes 1n to 1s", 9s).contains("bob tapes 1n to 1s")
    ann.add("tape 1e 2e\n".bytes)
    expect read_slowly(ann, 5000, "ann tapes 1e to 2e").contains("ann tapes 1e to 2e")
  })
}

test "a slow player's tape is made at once during a flood" with scenarios {
  with_server(() => {
    ann = open_slow_game()
    taped = checkpoint()
    _ = send("bob", "tape 1n 1s\n")
    _ = tasks.all(
      () => read_slowly(ann, 2000, "bob skips", 60s),
      () => {
        wait_until(taped, 40s)
        for _ in 0..100 { Flood.bots.send(100) }
        ann.add("tape 1e 2e\n".bytes)
        heard = List.filled_by(9, _ => send("bob", Flood.bots.pair.repeat(100))).join("")
        expect heard.contains("ann tapes 1e to 2e")
        for _ in 9..100 { Flood.bots.send(100) }
        wait_until(taped, 60s)
        expect send("bob", "skip\n").contains(errors.own_turn)
      },
    )
  })
}

test "a player who has stopped reading outlasts a flood" with scenarios {
  set_time_limit(120s)
  with_server(() => {
    _ = send("ann", "join den ann plum\nstart 2 4\ntape 2n 2s twist\n")
    _ = send("eve", "join den {long_name}\n")

    // It's 1,000 renames a second for 150 seconds, or under 16 KB a minute for an hour.
    (rounds, pairs, pause) = each((1500, 50, 0s), (60, 80, 1m))
    for _ in 0..rounds {
      Flood.renames.send(pairs)
      if pause > 0s { wait(pause) }
    }

    _ = send("eve", "leave\n")
    _ = receive("ann")
    expect receive("ann") == "People came and went. Here now: ann\nturn: ann\n"
    expect send("ann", "score\n") == "score: ann 7\nturn: ann\n"
  })
}

test "no flood keeps a slow player from her turn, or from who's there" (seed: Int) with scenarios {
  set_time_limit(120s)
  with_server(() => {
    var rng = random.new(seed)
    ann = open_slow_game()
    watchers = List.filled_by(rng.between(1, 12), i => "{i}".pad_start(rng.between(1, 19), 'w'))
    for watcher in watchers { _ = send(watcher, "join den {watcher} fig\n") }

    (bob_waits, flood_lasts) = (rng.below(4000) * 1ms, rng.below(6000) * 1ms)
    _ = tasks.all(
      () => flood_at_random(seed, watchers, flood_lasts),
      () => {
        wait(bob_waits)
        _ = send("bob", "tape 1n 1s\n")
      },
      () => {
        expect read_slowly(ann, 5000, "bob tapes", bob_waits + 10s).contains("bob tapes")
        ann.add("tape 1e 2e\n".bytes)
        wait(900ms)
        expect send("eve", "score\n").lines().last() == "turn: bob"
      },
    )

    reply = send("eve", "rename eve\n").cut_text("is now eve. ").1 else panic("eve wasn't renamed")
    here_now = reply.cut('\n').0
    expect read_slowly(ann, 5000, here_now, 10s).contains(here_now)
  })
}

test "a flood is summed up within a second, even partway through a line" with scenarios {
  with_server(() => {
    flood_ann()
    expect send("ann", each("", "he", "help".pad_end(256) + "\r"))
      == "People came and went. Here now: ann, {other_long_name}\n"
    wait(1m)
    _ = send("eve", "leave\n")
    expect receive("ann") == "{other_long_name} leaves\n"
  })
}

test "someone who is owed a summary is answered as usual" with scenarios {
  with_server(() => {
    flood_ann()
    (lines, reply): (Text, Text) = each(
      ("rename amy\n", "ann is now amy. Here now: amy, {other_long_name}\n"),
      ("{"x".repeat(1000)}\n", errors.line_too_long),
      ("help\nhe", view.help),
    )
    expect send("ann", lines) == reply
  })
}

test "a flood doesn't follow anyone to another room, or hold up a shutdown" with scenarios {
  with_server(() => {
    flood_ann()
    if each(true, false) {
      expect send("ann", "leave\njoin attic ann\n") == "you leave den\nann joins. Here now: ann\n"
      expect receive("ann") == ""
    }

    send_sigterm()
    expect receive("ann") == "goodbye: the server is shutting down\n"
  })
}
