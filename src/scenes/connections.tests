// Lines, mistakes, idle clients and shutting down.
import server/scenarios { checkpoint, send_sigterm, wait, write_bytes }
import ../main { with_server }
import ../view
import ./errors
import ./helpers { gather, receive, send }

test "a mistake gets an error, and the connection stays open until quit" with scenarios {
  with_server(() => {
    gather("den", ["ann"])
    expect send("ann", "\ndance\n") == errors.unknown_command
    expect send("ann", "join attic ann\n") == errors.already_in_room
    expect send("ann", "{"x".repeat(1000)}\nhelp\n") == errors.line_too_long + view.help
    expect send("ann", "leave\nleave\n") == "you leave den\n" + errors.not_in_room

    reply = write_bytes("ann", "quit\nhelp\n", 1s)
    expect reply.bytes() == "goodbye\n" and reply.is_closed()
  })
}

test "a line may have 256 bytes, and no more" with scenarios {
  with_server(() => {
    gather("den", ["ann"])
    ending = each("\n", "\r\n")
    expect send("ann", "{"help".pad_end(256)}{ending}") == view.help
    expect send("ann", "{"help".pad_end(257)}{ending}") == errors.line_too_long
  })
}

test "a long line that comes in pieces gets one error, and none of it is run" with scenarios {
  with_server(() => {
    gather("den", ["ann"])
    for size in [1000, each(0, 10, 100_000)] { expect send("ann", "x".repeat(size)) == "" }
    expect send("ann", "{each("", " leave")}\nhelp\n") == errors.line_too_long + view.help
  })
}

test "a stranger is cut off after a long line or a web request" with scenarios {
  with_server(() => {
    gather("den", ["ann"])
    opening = each("x".repeat(1000), "POST / HTTP/1.1\r\n\r\n")
    expect write_bytes("web", "{opening}\njoin den eve\n", 1s).is_closed()
    expect receive("ann") == ""
  })
}

test "only someone outside a room is dropped for being idle" with scenarios {
  with_server(() => {
    gather("den", ["ann"])
    expect receive("bob") == view.welcome
    wait(2h, jumps: 10)
    expect receive("bob") == "goodbye: you were idle for too long\n"
    expect send("ann", "help\n") == view.help
  })
}

test "someone who leaves a room has thirty idle minutes" with scenarios {
  with_server(() => {
    gather("den", ["ann"])
    expect send("ann", "leave\n") == "you leave den\n"
    wait(29m, jumps: 10)
    expect receive("ann") == ""
    wait(2m, jumps: 10)
    expect receive("ann") == "goodbye: you were idle for too long\n"
  })
}

test "a shutdown says goodbye, and doesn't wait for an idle player" with scenarios {
  with_server(() => {
    gather("den", ["ann"])
    since = checkpoint()
    send_sigterm()
    expect since.exit_codes() == [0]
    expect checkpoint().at - since.at < 1000
    expect receive("ann") == "goodbye: the server is shutting down\n"
  })
}
