// Dealing a game, and playing it to its end.
import tasks
import server/scenarios
import ../main { with_server }
import ./errors
import ./helpers { gather, receive, send }

test "a game is dealt to the room, and played in turns to its end" with scenarios {
  with_server(() => {
    gather("den", ["ann", "bob"])
    expect send("ann", "tape 1n 1s\nskip\nlook\n") == errors.no_game.repeat(3)
    deal = send("bob", "start 1 7\n")
    expect deal.starts_with("bob deals 1 square from seed 7\n") and deal.ends_with("turn: ann\n")
    expect receive("ann") == deal

    expect send("bob", "start\n") == errors.game_running
    expect send("bob", "tape 1n 1s\n") == errors.not_your_turn
    expect send("ann", "tape 1n 2s\n") == errors.no_such_square
    report = send("ann", "tape 1n 1s twist\n")
    expect report.starts_with("ann tapes 1n to 1s with a twist\n")
    expect report.contains("sheet 1: one-sided, 1 rim (1e 1w)\n")
    expect report.ends_with("turn: bob\n")
    expect receive("bob") == report
    expect send("bob", "sheets\n") == "sheet 1: one-sided, 1 rim (1e 1w)\n"

    expect send("bob", "tape 1s 1e\n") == errors.already_taped
    expect send("bob", "tape 1w 1e\n").contains("game over")

    rematch = send("bob", "start\n")
    expect rematch.starts_with("bob deals 6 squares from seed ")
      and rematch.ends_with("turn: bob\n")
  })
}

// This also pins what a seed deals, which players may have written down.
test "the game in README.md is played as it's shown" with scenarios {
  with_server(() => {
    expect send("ann", "join den ann\nstart 2 4\ntape 2n 2s twist\n") == """
      Welcome to Tape and Twist. Type help, or: join ROOM NAME
      ann joins. Here now: ann
      ann deals 2 squares from seed 4
      square  front              back               free edges
      1       n-e *** s-w *      n-w     e-s **     n e s w
      2       n-s **  e-w        n-s     e-w ***    n e s w
      turn: ann
      ann tapes 2n to 2s with a twist
      ann's ant tours 2 front n-s, 2 back n-s
      ann earns 7 (2 crumbs + 5 for both faces of 2)
      sheet 1: two-sided, 1 rim (1n 1e 1s 1w)
      sheet 2: one-sided, 1 rim (2e 2w)
      score: ann 7
      turn: ann

      """
  })
}

test "a seed repeats its deal in a room's later games, and in another room" with scenarios {
  with_server(() => {
    gather("den", ["ann"])
    first = send("ann", "start 1\n")
    seed = first.lines()[0].words().last() else panic("no seed")
    for _ in 0..3 {
      expect send("ann", "tape 1n 1s\ntape 1e 1w\n").ends_with("game over: ann wins\n")
      expect send("ann", "start 1 {seed}\n") == first
    }

    expect send("ann", "leave\njoin attic ann\nstart 1 {seed}\n").ends_with(first)
  })
}

test "a game without a seed gets a new one" with scenarios {
  with_server(() => {
    gather("den", ["ann"])
    deals = List.filled_by(4, _ => send("ann", "leave\njoin den ann\nstart\n"))
    expect deals.all(deal => deal.contains("ann deals 6 squares")) and Set.of(deals).size > 1
  })
}

test "a latecomer watches, and can deal once the players have gone" with scenarios {
  with_server(() => {
    gather("den", ["ann"])
    _ = send("ann", "start\n")
    gather("den", ["bob"])
    expect send("bob", "tape 1n 1s\n") == errors.only_watching
    expect send("bob", "look\n").ends_with("turn: ann\n")
    _ = send("ann", "quit\n")
    expect receive("bob").starts_with("ann leaves\ngame paused")
    expect send("bob", "start\n").ends_with("turn: bob\n")
  })
}

test "of the players who reach for an edge at once, one gets it" with scenarios {
  with_server(() => {
    names: List<Str> = ["ann", "bob", "cat"]
    gather("den", names)
    _ = send("ann", "start\n")
    replies = simulate(only: [], () => tasks.map(names, name => send(name, "tape 1n 2s\n")))
    for at, reply in replies {
      expect reply.count(" tapes ") == 1 and reply.contains("ann tapes 1n to 2s straight\n")
      expect reply.contains("error: ") == (at > 0)
    }
  })
}
