// Changing a name. passwords.tests and rotation.tests have what goes with its owner.
import tasks
import server/scenarios { close }
import ../main { with_server }
import ../view
import ./errors
import ./helpers { deal_with_bots, expect_all_hear, gather, open_game, receive, send, wait_until }

test "someone who is alone with a bot corrects their name, and keeps the room" with scenarios {
  with_server(() => {
    _ = send("ann", "join den anm\nbot robo hard\n")
    expect send("ann", "rename ANN\n") == "anm is now ann. Here now: ann, robo (hard bot)\n"
    deal = send("ann", "start 2 4\n")
    expect deal.starts_with("ann deals 2 squares from seed 4\n") and deal.ends_with("turn: ann\n")
    expect send("ann", "help\n").contains("\n  rename NAME  ")
  })
}

test "only its sender hears that a change of name is refused" with scenarios {
  with_server(() => {
    gather("den", ["ann"])
    deal_with_bots(["robo"], "2 4")
    gather("den", ["cat"])
    _ = receive("ann")
    expect send("ann", "rename amy\nrename cat\nrename ann\n") == errors.game_running.repeat(3)
    expect send("cat", "rename ann\nrename robo\nrename cat\n") == errors.name_taken.repeat(3)
    expect send("cat", "rename\nrename a b\nrename c!t\n") == errors.bad_rename.repeat(3)
    expect send("out", "rename kit\n") == view.welcome + errors.not_in_room
    expect receive("ann") == "" and receive("cat") == ""
  })
}

test "a name can be changed in a full room, which stays full" with scenarios {
  with_server(() => {
    gather("den", ["ann"])
    for i in 1..=15 { expect send("ann", "bot b{i}\n").contains("ann adds b{i}.") }
    expect send("ann", "rename amy\n").starts_with("ann is now amy. Here now: amy, b1 (easy bot)")
    expect send("new", "join den ann\n") == view.welcome + errors.room_full
  })
}

test "a change of name doesn't restart a turn, and its sender leaves under the new" with scenarios {
  with_server(() => {
    gather("den", ["ann", "bob"])
    taped = open_game()
    gather("den", ["cat"])
    for name in ["ann", "bob"] { _ = receive(name) }
    wait_until(taped, 50s)
    notice = "cat is now kit. Here now: ann, bob, kit\nturn: bob\n"
    expect_all_hear(["cat", "ann", "bob"], "rename kit\n", notice)
    wait_until(taped, 60s)
    expect_all_hear(["ann", "bob", "cat"], "skip\n", "ann skips bob\nturn: ann\n")
    close("cat")
    for name in ["ann", "bob"] { expect receive(name) == "kit leaves\nturn: ann\n" }
  })
}

test "a watcher renames into their seat, and the finished game keeps its names" with scenarios {
  with_server(() => {
    gather("den", ["ann", "bob"])
    open_game()
    close("bob")
    _ = send("new", "join den bbo\n")
    expect send("new", "tape 1n 1s\n") == errors.only_watching
    _ = receive("ann")
    expect_all_hear(
      ["new", "ann"],
      "rename bob\n",
      "bbo is now bob. Here now: ann, bob\nturn: bob\n",
    )
    _ = send("new", "tape 1n 1s\n")
    _ = send("ann", "tape 1e 2e\n")
    ending = "score: ann 7, bob 19\ngame over: bob wins\n"
    expect send("new", "tape 1w 2w twist\n").ends_with(ending)

    _ = receive("ann")
    notice = "bob is now rob. Here now: ann, rob\ngame over: bob wins\n"
    expect_all_hear(["new", "ann"], "rename rob\n", notice)
    expect send("new", "score\n") == ending
  })
}

test "renaming into a seat resumes a paused game" with scenarios {
  with_server(() => {
    gather("den", ["ann"])
    deal_with_bots(["robo hard"], "2 4")
    gather("den", ["anm"])
    close("ann")
    expect receive("anm") == "ann leaves\ngame paused: its players have all left (try: start)\n"
    expect send("anm", "rename ann\nstart\n")
      == "anm is now ann. Here now: robo (hard bot), ann\nturn: ann\n{errors.game_running}"
    expect send("anm", "tape 2n 2s twist\n").contains("robo tapes 1n to 1s with a twist\n")
  })
}

test "of those who reach for a seat at once, by any command, one gets it" with scenarios {
  with_server(() => {
    gather("den", ["ann", "bob"])
    open_game()
    close("bob")
    gather("den", ["cat", "dan"])
    requests = [("cat", "rename bob\n"), ("dan", "rename bob\n"), ("new", "join den bob\n")]
    replies = simulate(only: [], () => tasks.map(requests, ((name, line)) => send(name, line)))
    expect replies.count(reply => reply.contains(errors.name_taken)) == 2
    for at, (name, _) in requests {
      expect send(name, "tape 1n 1s\n").contains("error: ")
        == replies[at].contains(errors.name_taken)
    }
  })
}
