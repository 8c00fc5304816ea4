// Joining and leaving a room, and how many it holds.
import tasks
import server/scenarios { close, wait }
import ../main { with_server }
import ../view
import ./errors
import ./helpers { gather, receive, send }

test "a room hears who comes and goes, and other rooms don't" with scenarios {
  with_server(() => {
    gather("attic", ["zed"])
    expect receive("ann") == view.welcome
    expect send("ann", "join den ann\r\n") == "ann joins. Here now: ann\n"
    expect send("bob", "join den bob\n") == "{view.welcome}bob joins. Here now: ann, bob\n"
    expect send("bob", "leave\njoin den rob\n") == "you leave den\nrob joins. Here now: ann, rob\n"
    close("bob")
    wait(1s)
    expect receive("ann")
      == "bob joins. Here now: ann, bob\nbob leaves\nrob joins. Here now: ann, rob\nrob leaves\n"
    expect receive("zed") == ""
  })
}

test "of those who ask for a name at once, one gets it" with scenarios {
  with_server(() => {
    replies = simulate(only: [], () => tasks.map_index(3, i => send("c{i}", "join den ann\n")))
    expect replies.count(reply => reply.contains("ann joins")) == 1
    expect replies.count(reply => reply.contains(errors.name_taken)) == 2
  })
}

test "a room holds sixteen" with scenarios {
  with_server(() => {
    for i in 0..16 { gather("den", ["p{i}"]) }
    expect send("late", "join den late\n") == view.welcome + errors.room_full
  })
}

test "a newcomer can't crowd out a player who drops out of a full room" with scenarios {
  with_server(() => {
    gather("den", ["ann", "bob"])
    _ = send("bob", "start\n")
    for i in 0..14 { gather("den", ["w{i}"]) }
    close("ann")
    refusal = send("late", "join den late\n")
    expect send("ann", "join den ann\n").contains("ann joins")
    expect refusal == view.welcome + errors.room_full
    expect send("ann", "tape 1n 1s\n").ends_with("turn: bob\n")
  })
}

test "an absent player counts toward the sixteen only until the game is over" with scenarios {
  with_server(() => {
    gather("den", ["ann", "bob"])
    _ = send("ann", "start 1\ntape 1n 1s\n")
    close("ann")
    for i in 0..14 { gather("den", ["w{i}"]) }
    expect send("late", "join den late\n") == view.welcome + errors.room_full
    expect send("bob", "tape 1e 1w\n").contains("game over")
    gather("den", ["late"])
    expect send("ann", "join den ann\n") == view.welcome + errors.room_full
  })
}
