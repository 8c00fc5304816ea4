// What a password guards, and how its holder gets back in. tries.tests has the limit on wrong ones.
import tasks
import server/scenarios { close, wait }
import ../main { with_server }
import ../view
import ./errors
import ./helpers { expect_all_hear, expect_replaced, gather, open_game, receive, send, strand_bob }

test "a password keeps an absent player's seat for them" with scenarios {
  with_server(() => {
    expect send("ann", "join den ann plum\n") == "{view.welcome}ann joins. Here now: ann\n"
    gather("den", ["bob"])
    open_game()
    _ = send("ann", "leave\n")
    expect send("bob", "tape 1n 1s\n").ends_with("turn: ann (away)\n")
    expect send("new", "join den ann\n") == view.welcome + errors.needs_password
    expect send("new", "join den ann pear\n") == errors.needs_password
    expect send("new", "join den ann plum!\n") == errors.bad_join
    expect receive("bob") == ""
    expect send("new", "join den ann PLUM\n") == "ann joins. Here now: bob, ann\nturn: ann\n"
    expect send("new", "score\n") == "score: ann 7, bob 0\nturn: ann\n"
  })
}

test "coming back to a seat doesn't give it a password" with scenarios {
  with_server(() => {
    gather("den", ["ann", "bob"])
    open_game()
    expect send("new", "join den bob fig\n") == view.welcome + errors.name_taken
    _ = send("bob", "leave\n")
    notice = "bob joins. Here now: ann, bob\nturn: bob\n"
    expect send("new", "join den bob fig\n") == notice
    expect send("bob", "join den bob fig\n") == errors.name_taken
    _ = send("new", "leave\n")
    expect send("bob", "join den bob\n") == notice
  })
}

test "a password stops guarding an absent player's name when the game ends" with scenarios {
  with_server(() => {
    expect send("ann", "join den ann plum\n").contains("ann joins")
    gather("den", ["bob"])
    open_game()
    _ = send("bob", "tape 1n 1s\n")
    _ = send("ann", "tape 1e 2e\nleave\n")
    expect send("bob", "tape 1w 2w twist\n").contains("game over")
    expect send("new", "join den ann\n").contains("ann joins. Here now: bob, ann\n")
  })
}

test "a password takes over from a connection that lingers, even in a full room" with scenarios {
  with_server(() => {
    gather("den", ["ann"])
    expect send("bob", "join den bob fig\n").contains("bob joins")
    open_game()
    watchers = List.filled_by(14, i => "w{i}")
    for name in watchers { gather("den", [name]) }
    for name in watchers + ["ann", "bob"] { _ = receive(name) }

    notice = "bob joins. Here now: ann, bob, {watchers.join(", ")}\nturn: bob\n"
    expect send("new", "join den bob fig\n") == view.welcome + notice
    expect_replaced("bob")
    close("bob")
    wait(2m)
    for name in watchers + ["ann"] { expect receive(name) == notice }
    expect send("new", "tape 1n 1s\n").starts_with("bob tapes 1n to 1s")
  })
}

test "a replaced connection is closed even partway through a line" with scenarios {
  with_server(() => {
    _ = send("old", "join den ann plum\n")
    expect send("old", "x".repeat(each(10, 1000))) == ""
    expect send("new", "join den ann plum\n").contains("ann joins")
    expect_replaced("old")
  })
}

test "of those who give a name's password at once, one is left with it" with scenarios {
  with_server(() => {
    gather("den", ["ann"])
    _ = send("bob", "join den bob fig\n")
    replies = simulate(only: [], () => tasks.map_index(3, i => send("c{i}", "join den bob fig\n")))
    expect replies.all(reply => reply.contains("bob joins"))
    expect replies.count(reply => reply.ends_with("goodbye: you joined from elsewhere\n")) == 2
    wait(1m)
    expect receive("ann") == "bob joins. Here now: ann, bob\n".repeat(4)
  })
}

test "a password goes with its holder to a free name, and leaves the old one free" with scenarios {
  with_server(() => {
    _ = send("cat", "join den cta plum\n")
    gather("den", ["ann"])
    _ = receive("cat")
    expect_all_hear(["cat", "ann"], "rename cat\n", "cta is now cat. Here now: cat, ann\n")
    expect send("third", "join den cat\n") == view.welcome + errors.needs_password
    expect send("third", "join den cta\n") == "cta joins. Here now: cat, ann, cta\n"

    _ = receive("cat")
    expect send("new", "join den cat plum\n").ends_with("cat joins. Here now: cat, ann, cta\n")
    expect_replaced("cat")
  })
}

test "the password of someone who has gone doesn't open a name that's changed to" with scenarios {
  with_server(() => {
    gather("den", ["ann"])
    _ = send("bob", "join den bob fig\nleave\n")
    expect send("ann", "rename bob\n").ends_with("ann is now bob. Here now: bob\n")
    expect send("bob", "join den bob fig\n") == errors.name_taken
  })
}

test "the password of someone who has gone doesn't open a bot of that name" with scenarios {
  with_server(() => {
    gather("den", ["ann"])
    _ = send("bob", "join den bob fig\nleave\n")
    expect send("ann", "bot bob\n").ends_with("Here now: ann, bob (easy bot)\n")
    expect send("bob", "join den bob {each("", "fig", "plum")}\n") == errors.name_taken
  })
}

test "a watcher only renames into a guarded seat with its password" with scenarios {
  with_server(() => {
    gather("den", ["ann"])
    _ = send("bob", "join den bob fig\n")
    open_game()
    _ = send("new", "join den bbo fig\n")
    expect send("new", "rename bob\n") == errors.name_taken
    close("bob")
    _ = send("eve", "join den eve {each("", "plum")}\n")
    expect send("eve", "rename bob\n") == errors.needs_password

    expect send("new", "rename bob\n")
      .ends_with("bbo is now bob. Here now: ann, bob, eve\nturn: bob\n")
    expect send("third", "join den bob\n") == view.welcome + errors.needs_password
  })
}

test "renaming into a seat ends being passed over, and doesn't give it a password" with scenarios {
  with_server(() => {
    gather("den", ["ann", "bob"])
    open_game()
    _ = send("bob", "leave\njoin den bbo fig\n")
    wait(60s)
    expect send("ann", "skip\ntape 1n 1s\n").ends_with("turn: ann\n")
    expect send("bob", "rename bob\n").ends_with("bbo is now bob. Here now: ann, bob\nturn: ann\n")
    expect send("ann", "tape 1e 2e\n").ends_with("turn: bob\n")
    expect send("new", "join den bob fig\n") == view.welcome + errors.name_taken
  })
}

test "a watcher joins their guarded seat with its password, and keeps the game" with scenarios {
  with_server(() => {
    strand_bob()
    expect send("bob", "join den bob plum\n") == errors.needs_password
    expect send("bob", "join hut bob fig\njoin den ann\n") == errors.already_in_room.repeat(2)
    expect send("bob", "join den bob fig\n") == "bbo is now bob. Here now: bob\nturn: bob\n"
    expect send("bob", "score\n") == "score: ann 7, bob 0\nturn: bob\n"
    expect send("new", "join den bob\n") == view.welcome + errors.needs_password
  })
}

test "a watcher who joins a guarded seat leaves their own password behind" with scenarios {
  with_server(() => {
    gather("den", ["ann"])
    _ = send("bob", "join den bob fig\n")
    _ = send("ann", "start 2 4\n")
    _ = send("bob", "leave\njoin den bbo pear\n")
    expect send("bob", "join den bob fig\n") == "bbo is now bob. Here now: ann, bob\nturn: ann\n"
    expect send("new", "join den bob pear\n") == view.welcome + errors.needs_password
    expect send("new", "join den bbo\n") == "bbo joins. Here now: ann, bob, bbo\nturn: ann\n"
  })
}
