// Adding and dismissing bots, and how they play.
import tasks
import server/scenarios { checkpoint, close, wait }
import ../main { with_server }
import ../view
import ./errors
import ./helpers { deal_with_bots, gather, receive, send, wait_until }

test "a bot that's added during a game watches it, and can be dismissed" with scenarios {
  with_server(() => {
    gather("den", ["ann"])
    _ = send("ann", "start 2 4\n")
    expect send("ann", "bot robo\n") == "ann adds robo. Here now: ann, robo (easy bot)\nturn: ann\n"
    expect send("ann", "tape 2n 2s twist\n").ends_with("score: ann 7\nturn: ann\n")
    wait(2m)
    expect send("ann", "dismiss robo\n") == "ann dismisses robo\nturn: ann\n"
    expect send("ann", "bot\nbot robo clever\nbot ro!bo\n") == errors.bad_bot.repeat(3)
    expect send("ann", "dismiss\n") == errors.bad_dismiss
    expect send("ann", "dismiss robo\n") == errors.no_such_bot
    expect send("out", "bot tin\ndismiss robo\n") == view.welcome + errors.not_in_room.repeat(2)
  })
}

test "bots count toward the sixteen, but can't crowd out an absent player" with scenarios {
  with_server(() => {
    gather("den", ["ann", "bob"])
    _ = send("ann", "start\n")
    close("bob")
    for i in 1..=14 { expect send("ann", "bot b{i}\n").contains("ann adds b{i}.") }
    expect send("ann", "bot b15\nbot b1\nbot bob\n")
      == errors.room_full + errors.name_taken + errors.name_taken
    expect send("new", "join den cat\njoin den b1\n")
      == view.welcome + errors.room_full + errors.name_taken
    expect send("new", "join den bob\n").contains("b14 (easy bot), bob\n")
  })
}

test "of the people and bots who want a name at once, one gets it" with scenarios {
  with_server(() => {
    gather("den", ["ann", "bob"])
    requests = [("ann", "bot robo\n"), ("bob", "bot robo hard\n"), ("new", "join den robo\n")]
    replies = simulate(only: [], () => tasks.map(requests, ((name, line)) => send(name, line)))
    expect replies.count(reply => reply.contains(errors.name_taken)) == 2
  })
}

test "people and bots keep their own names, and a skip can begin a bot's turn" with scenarios {
  with_server(() => {
    gather("den", ["ann", "bob"])
    deal_with_bots(["robo hard"], "2 4")
    taped = checkpoint()
    _ = send("ann", "tape 2n 2s twist\n")
    _ = send("bob", "leave\n")
    _ = receive("ann")
    expect send("ann", "bot bob\n") == errors.name_taken
    expect send("new", "join den robo\njoin den robo fig\n")
      == view.welcome + errors.name_taken.repeat(2)
    expect send("ann", "dismiss bob\ndismiss ann\n") == errors.no_such_bot.repeat(2)

    wait_until(taped, 60s)
    expect send("ann", "skip\n")
      .starts_with("ann skips bob\nturn: robo\nrobo tapes 1n to 1s with a twist\n")
    last = send("ann", "tape 2e 2w twist\n")
    expect last.contains("turn: robo\nrobo tapes ")
    expect last.ends_with("score: ann 15, bob 0, robo 11\ngame over: ann wins\n")
  })
}

test "bots keep neither a game going nor a room open" with scenarios {
  with_server(() => {
    gather("den", ["ann"])
    _ = send("ann", "bot robo hard\nstart 2 4\n")
    gather("den", ["cat"])
    _ = send("ann", "leave\n")
    expect receive("cat") == "ann leaves\ngame paused: its players have all left (try: start)\n"
    expect send("cat", "dismiss robo\n") == errors.game_running
    expect send("cat", "start 2 4\n").ends_with("score: robo 0, cat 0\nturn: cat\n")
    _ = send("cat", "leave\n")
    expect send("new", "join den robo\n") == "{view.welcome}robo joins. Here now: robo\n"
  })
}

test "an easy bot takes what it can score, or else makes the lesser gift" with scenarios {
  with_server(() => {
    gather("den", ["ann"])
    expect send("ann", "bot robo\n") == "ann adds robo. Here now: ann, robo (easy bot)\n"
    _ = send("ann", "start 2 4\n")
    first = send("ann", "tape 2n 2s twist\n")
    expect first.contains("robo tapes 2e to 2w with a twist\n") and first.contains("robo earns 8 ")

    second = send("ann", "tape 1n 1s\n")
    expect second.contains("robo tapes 1e to 1w straight\n")
    expect second.ends_with("score: ann 13, robo 8\ngame over: ann wins\n")
  })
}

test "a hard bot replies by itself, with the earliest of its best tapes" with scenarios {
  with_server(() => {
    gather("den", ["ann"])
    expect send("ann", "bot robo hard\n") == "ann adds robo. Here now: ann, robo (hard bot)\n"
    _ = send("ann", "start 2 4\n")
    first = send("ann", "tape 2n 2s twist\n")
    expect first.contains("turn: robo\nrobo tapes 1n to 1s with a twist\n")
    expect first.ends_with("score: ann 7, robo 0\nturn: ann\n")

    second = send("ann", "tape 2e 2w twist\n")
    expect second.contains("turn: robo\nrobo tapes 1e to 1w straight\n")
    expect second.contains("robo earns 11 (6 crumbs + 5 for both faces of 1)\n")
    expect second.ends_with("score: ann 15, robo 11\ngame over: ann wins\n")
  })
}

test "a hard bot takes a trail over" with scenarios {
  with_server(() => {
    gather("den", ["ann"])
    deal_with_bots(["robo hard"], "6 11")
    expect send("ann", "tape 1n 2s twist\n").contains("robo tapes 4n to 4w with a twist\n")
    reply = send("ann", "tape 5n 5s twist\n")
    expect reply.contains("robo tapes 4e to 5e straight\n")
    expect reply.contains("robo earns 19 (9 crumbs + 10 for both faces of 4, 5)\n")
  })
}

test "bots tape one after another, stay until the game is over, and are rotated" with scenarios {
  with_server(() => {
    gather("den", ["ann"])
    deal_with_bots(["robo hard", "tin easy"], "2 4")
    expect send("ann", "tape 2n 2s twist\n").lines().filter(line => line.contains(" tapes ")) == [
      "ann tapes 2n to 2s with a twist",
      "robo tapes 1n to 1s with a twist",
      "tin tapes 2e to 2w with a twist",
    ]
    expect send("ann", "dismiss tin\n") == errors.game_running
    expect send("ann", "tape 1e 1w\n")
      .ends_with("score: ann 7, robo 11, tin 8\ngame over: robo wins\n")
    expect send("ann", "dismiss tin\n") == "ann dismisses tin\ngame over: robo wins\n"

    rematch = send("ann", "start 2 4\n")
    expect rematch.contains("turn: robo\nrobo tapes 1n to 1s with a twist\n")
    expect rematch.ends_with("score: robo 0, ann 0\nturn: ann\n")
  })
}

test "rooms whose bots think at once all get the same replies" with scenarios {
  with_server(() => {
    for i in 0..6 {
      _ = send("c{i}", "join room{i} ann\nbot robo hard\nbot tin\nstart 2 4\n")
    }

    replies = simulate(only: [], () => tasks.map_index(6, i => send("c{i}", "tape 2n 2s twist\n")))
    expect replies[0].count(" tapes ") == 3 and replies[0].ends_with("turn: ann\n")
    expect replies.all(reply => reply == replies[0])
  })
}

test "a game that's dealt over while its bots think gets just its own tapes" with scenarios {
  with_server(() => {
    gather("den", ["ann"])
    deal_with_bots(["robo hard", "tin easy"], "6 11")
    gather("den", ["cat"])
    requests = [("ann", "tape 1n 2s twist\nleave\n"), ("cat", "start 2 4\n".repeat(8))]
    replies = simulate(only: [], () => tasks.map(requests, ((name, lines)) => send(name, lines)))

    // Cat's deals may all have come before ann left.
    heard = replies[1] + send("cat", "start 2 4\n")
    new_game = heard.cut_text("cat deals").1 else panic("cat didn't deal")
    expect new_game.lines().filter(line => line.contains(" tapes "))
      == ["robo tapes 1n to 1s with a twist", "tin tapes 2e to 2w with a twist"]
  })
}
