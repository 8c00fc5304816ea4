// Dealing a game, and playing it to its end.
import tasks
import server/scenarios
import ../main { with_server }
import ./errors
import ./helpers { gather, receive, send }

test "a game is dealt to the room, and played in turns to its end" with scenarios {
  with_server(() => {
    gather("den", ["ann", "bob"])
    expect send("ann", "tape 1n 1s\nskip\nlook\n") == errors.no_game.repeat(3)
    deal = send("bob", "start 1 7\n")
    expect deal.starts_with("bob deals 1 square from seed 7\n") and deal.ends_with("turn: ann\n")
    expect receive("ann") == deal

    expect send("bob", "start\n") == errors.game_running
    expect send("bob", "tape 1n 1s\n") == errors.not_your_turn
    expect send("ann", "tape 1n 2s\n") == errors.no_such_square
    report = send("ann", "tape 1n 1s twist\n")
    expect report.starts_with("ann tapes 1n to 1s with a twist\n")
    expect report.contains("sheet 1: one-sided, 1 rim (1e 1w)\n")
    expect report.ends_with("turn: bob\n")
    expect receive("bob") == report
    expect send("bob", "sheets\n") == "sheet 1: one-sided, 1 rim (1e 1w)\n"

    expect send("bob", "tape 1s 1e\n") == errors.already_taped
    expect send("bob", "tape 1w 1e\n").contains("game over")

    rematch = send("bob", "start\n")
    expect rematch.starts_with("bob deals 6 squares from seed ")
      and rematch.ends_with("turn: bob\n")
  })
}

test "the game in README.md is played as it's shown" with scenarios {
  with_server(() => {
    var screen = receive("ann")
    for line in ["join den ann", "bot robo", "start 2 4", "tape 2n 2s twist", "tape 1n 1s"] {
      screen.add("> {line}\n{send("ann", "{line}\n")}")
    }

    expect screen == """
      Welcome to Tape and Twist. Type help, or: join ROOM NAME
      > join den ann
      ann joins. Here now: ann
      > bot robo
      ann adds robo. Here now: ann, robo (easy bot)
      > start 2 4
      ann deals 2 squares from seed 4
      square  front              back               free edges
      1       n-e *** s-w *      n-w     e-s **     n e s w
      2       n-s **  e-w        n-s     e-w ***    n e s w
      turn: ann
      > tape 2n 2s twist
      ann tapes 2n to 2s with a twist
      ann's ant tours 2 front n-s, 2 back n-s
      ann earns 7 (2 crumbs + 5 for both faces of 2)
      sheet 1: two-sided, 1 rim (1n 1e 1s 1w)
      sheet 2: one-sided, 1 rim (2e 2w)
      score: ann 7, robo 0
      turn: robo
      robo tapes 2e to 2w with a twist
      robo's ant tours 2 front e-w, 2 back e-w
      robo earns 8 (3 crumbs + 5 for both faces of 2)
      sheet 1: two-sided, 1 rim (1n 1e 1s 1w)
      sheet 2: one-sided, 0 rims
      score: ann 7, robo 8
      turn: ann
      > tape 1n 1s
      ann tapes 1n to 1s straight
      sheet 1: two-sided, 2 rims (1e) (1w)
      sheet 2: one-sided, 0 rims
      score: ann 7, robo 8
      turn: robo
      robo tapes 1e to 1w straight
      ann's ant tours 1 front e-n, 1 front s-w
      ann earns 4 (4 crumbs)
      ann's ant tours 1 back e-s, 1 back n-w
      ann earns 2 (2 crumbs)
      sheet 1: two-sided, 0 rims
      sheet 2: one-sided, 0 rims
      score: ann 13, robo 8
      game over: ann wins

      """
  })
}

// Players may have written a seed down.
test "a seed deals what it always has, to someone who plays alone" with scenarios {
  with_server(() => {
    expect send("ann", "join den ann\nstart 2 4\ntape 2n 2s twist\n") == """
      Welcome to Tape and Twist. Type help, or: join ROOM NAME
      ann joins. Here now: ann
      ann deals 2 squares from seed 4
      square  front              back               free edges
      1       n-e *** s-w *      n-w     e-s **     n e s w
      2       n-s **  e-w        n-s     e-w ***    n e s w
      turn: ann
      ann tapes 2n to 2s with a twist
      ann's ant tours 2 front n-s, 2 back n-s
      ann earns 7 (2 crumbs + 5 for both faces of 2)
      sheet 1: two-sided, 1 rim (1n 1e 1s 1w)
      sheet 2: one-sided, 1 rim (2e 2w)
      score: ann 7
      turn: ann

      """
  })
}

test "a seed repeats its deal in a room's later games, and in another room" with scenarios {
  with_server(() => {
    gather("den", ["ann"])
    first = send("ann", "start 1\n")
    seed = first.lines()[0].words().last() else panic("no seed")
    for _ in 0..3 {
      expect send("ann", "tape 1n 1s\ntape 1e 1w\n").ends_with("game over: ann wins\n")
      expect send("ann", "start 1 {seed}\n") == first
    }

    expect send("ann", "leave\njoin attic ann\nstart 1 {seed}\n").ends_with(first)
  })
}

test "a game without a seed gets a new one" with scenarios {
  with_server(() => {
    gather("den", ["ann"])
    deals = List.filled_by(4, _ => send("ann", "leave\njoin den ann\nstart\n"))
    expect deals.all(deal => deal.contains("ann deals 6 squares")) and Set.of(deals).size > 1
  })
}

test "a latecomer watches, and can deal once the players have gone" with scenarios {
  with_server(() => {
    gather("den", ["ann"])
    _ = send("ann", "start\n")
    gather("den", ["bob"])
    expect send("bob", "tape 1n 1s\n") == errors.only_watching
    expect send("bob", "look\n").ends_with("turn: ann\n")
    _ = send("ann", "quit\n")
    expect receive("bob").starts_with("ann leaves\ngame paused")
    expect send("bob", "start\n").ends_with("turn: bob\n")
  })
}

test "of the players who reach for an edge at once, one gets it" with scenarios {
  with_server(() => {
    names: List<Str> = ["ann", "bob", "cat"]
    gather("den", names)
    _ = send("ann", "start\n")
    replies = simulate(only: [], () => tasks.map(names, name => send(name, "tape 1n 2s\n")))
    for at, reply in replies {
      expect reply.count(" tapes ") == 1 and reply.contains("ann tapes 1n to 2s straight\n")
      expect reply.contains("error: ") == (at > 0)
    }
  })
}
