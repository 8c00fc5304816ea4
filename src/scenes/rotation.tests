// Who goes first, from one game to the next.
import server/scenarios { close }
import ../main { with_server }
import ./helpers { gather, send }

// Deals one square and has these two tape it up. `first` has to be the one who gets the first turn.
fn play_short_game(first: Str, second: Str) {
  expect send(first, "start 1\n").ends_with("turn: {first}\n")
  _ = send(first, "tape 1n 1s\n")
  expect send(second, "tape 1e 1w\n").contains("game over")
}

test "a newcomer doesn't give anyone two first turns in a row" with scenarios {
  with_server(() => {
    gather("den", ["ann", "bob"])
    play_short_game("ann", "bob")
    play_short_game("bob", "ann")
    play_short_game("ann", "bob")
    gather("den", ["cat"])
    play_short_game("bob", "cat")
  })
}

test "leaving and joining again doesn't win another first turn" with scenarios {
  with_server(() => {
    gather("den", ["ann", "bob"])
    play_short_game("ann", "bob")
    _ = send("ann", "leave\njoin den ann\n")
    play_short_game("bob", "ann")
  })
}

test "changing names doesn't win another first turn, or lose a place in line" with scenarios {
  with_server(() => {
    gather("den", ["ann", "bob", "cat"])
    play_short_game("ann", "bob")
    _ = send("ann", "rename amy\n")
    _ = send("bob", "rename ann\n")
    _ = send("ann", "rename bob\n")
    gather("den", ["dan"])
    expect send("dan", "start 1\nscore\n")
      .ends_with("score: ann 0, cat 0, dan 0, bob 0\nturn: ann\n")
    expect send("bob", "tape 1n 1s\n").contains("ann tapes 1n to 1s")
  })
}

test "borrowing an absent player's name doesn't give her another first turn" with scenarios {
  with_server(() => {
    _ = send("ann", "join den ann\nstart 1 4\n")
    gather("den", ["bob"])
    expect send("ann", "tape 1n 1s\ntape 1e 1w\n").contains("game over")
    close("ann")
    _ = send("bob", "rename ann\nrename bob\n")
    expect send("ann", "join den ann\nstart 1 4\nscore\n")
      .ends_with("score: bob 0, ann 0\nturn: bob\n")
  })
}

test "a player who stays keeps their place in line, and others go by their names" with scenarios {
  with_server(() => {
    gather("den", ["ann", "bob", "cat"])
    play_short_game("ann", "bob")
    (steps, seating): (List<(Str, Str)>, Str) = each(
      ([("bob", "leave"), ("ann", "leave\njoin den bob\nrename ann")], "cat 0, ann 0\nturn: cat"),
      (
        [
          ("ann", "leave"),
          ("bob", "rename ann\nleave"),
          ("ann", "join den ann"),
          ("bob", "join den bob"),
        ],
        "cat 0, bob 0, ann 0\nturn: cat",
      ),
      ([("ann", "leave"), ("bob", "rename ann")], "ann 0, cat 0\nturn: ann"),
    )

    for (name, lines) in steps { expect not send(name, "{lines}\n").contains("error") }
    expect send("cat", "start 1 4\nscore\n").ends_with("score: {seating}\n")
  })
}

test "a player who takes over their own connection keeps their place in line" with scenarios {
  with_server(() => {
    _ = send("ann", "join den ann plum\n")
    gather("den", ["bob"])
    _ = send("ann", "start 1 4\ntape 1n 1s\n")
    expect send("bob", "tape 1e 1w\n").contains("game over")
    _ = send("new", "join den ann plum\nrename amy\n")
    _ = send("cat", "join den cat\nstart 1 4\n")
    expect send("cat", "score\n") == "score: bob 0, cat 0, amy 0\nturn: bob\n"
  })
}

test "after a game that's dealt over, everyone is placed by their name" with scenarios {
  with_server(() => {
    gather("den", ["ann", "bob"])
    _ = send("ann", "start 2 4\n")
    gather("den", ["cat"])
    for name in ["ann", "bob"] { _ = send(name, "leave\n") }
    _ = send("ann", "join den amy\n")
    _ = send("dan", "join den dan\nstart 1 4\n")
    expect send("dan", "score\n") == "score: cat 0, amy 0, dan 0\nturn: cat\n"
  })
}

test "a dismissed bot's place in line goes to a person of its name" with scenarios {
  with_server(() => {
    gather("den", ["ann"])
    expect send("ann", "bot robo\nstart 1 4\ntape 1n 1s\n").contains("game over")
    _ = send("ann", "dismiss robo\n")
    gather("den", ["cat"])
    _ = send("robo", "join den robo\nstart 1 4\n")
    expect send("robo", "score\n") == "score: robo 0, cat 0, ann 0\nturn: robo\n"
  })
}
