// Floods slow players on real sockets, whose buffers are far larger than a simulation's. It takes
// two and a half minutes:
//
//     stet build && PROGRAM=tmp/main PORT=9000 stet run slow/floods.stet
import exec
import net
import sockets { Sockets }
import tasks
import /test/harness { read_through, start_server }

const name = "e".repeat(20)
const other = "f".repeat(20)
const bots = "bot {other}\ndismiss {other}\n"
const renames = "rename {other}\nrename {name}\n"

fn main() {
  (server, port) = start_server()
  for room, pair in [bots, renames, "leave\njoin 2 {name}\n"] { hear_of_turn(port, "{room}", pair) }
  _ = tasks.all(
    () => tape_during_flood(port),
    () => stop_reading(port, "attic", has_small_buffer: false),
    () => stop_reading(port, "cellar", has_small_buffer: true),
  )

  _ = exec.stop(server, :term, 10s)
}

// The flood is the second player's, unless that would take them out of the game.
fn hear_of_turn(port: net.Port, room: Str, pair: Str) {
  (ann, bob) = open_game(port, room)
  eve = join(port, room, name)
  _ = tasks.all(
    () => {
      _ = flood(if pair == bots { bob } else { eve }, pair.repeat(200), 2s)
      bob.add("tape 1n 1s\n".bytes)
    },
    () => {
      if not read_slowly(ann, 5000, "bob tapes 1n to 1s", 12s) { panic("ann didn't hear in time") }
    },
  )

  ann.add("tape 1e 2e\n".bytes)
  _ = read_through(ann, "ann tapes 1e to 2e")
}

fn tape_during_flood(port: net.Port) {
  (ann, bob) = open_game(port, "den")
  bob.add("tape 1n 1s\n".bytes)
  _ = tasks.all(
    () => read_slowly(ann, 2000, "bob skips", 60s),
    () => {
      _ = tasks.sleep(40s)
      _ = flood(bob, bots.repeat(100), 10s)
      ann.add("tape 1e 2e\n".bytes)
      if not flood(bob, bots.repeat(100), 900ms).contains("ann tapes") {
        panic("ann's tape waited")
      }

      _ = flood(bob, bots.repeat(100), 9100ms)
      bob.add("skip\n".bytes)
      _ = read_through(bob, "error: it's your own turn")
    },
  )
}

fn stop_reading(port: net.Port, room: Str, has_small_buffer: Bool) {
  :ok(ann) = Sockets.open(:ipv4) else panic("no socket")
  if has_small_buffer and Sockets.set_option(ann, :receive_buffer, :number(2048)) is not :done {
    panic("couldn't shrink the buffer")
  }

  if Sockets.connect(ann, "127.0.0.1", port) is not :connected { panic("couldn't connect") }
  ann.add("join {room} ann plum\nstart 2 4\ntape 2n 2s twist\n".bytes)
  _ = read_through(ann, "score: ann 7\n")
  eve = join(port, room, name)
  _ = flood(eve, renames.repeat(50), 150s)
  eve.add("leave\n".bytes)

  // Notices that went on piling up at the server's end would cut her off in the end.
  heard = read_through(ann, "Here now: ann\nturn: ann\n")
  if has_small_buffer and heard.size > 32 << 10 { panic("notices piled up") }
  ann.add("score\n".bytes)
  _ = read_through(ann, "score: ann 7\nturn: ann\n")
}

fn join(port: net.Port, room: Str, who: Str) -> net.Conn {
  client = net.connect("127.0.0.1", port)
  client.add("join {room} {who}\n".bytes)
  _ = read_through(client, " joins")
  client
}

// Returns ann's connection and bob's, once it's his turn.
fn open_game(port: net.Port, room: Str) -> (net.Conn, net.Conn) {
  (ann, bob) = (join(port, room, "ann"), join(port, room, "bob"))
  ann.add("start 2 4\ntape 2n 2s twist\n".bytes)
  _ = read_through(bob, "turn: bob\n")
  (ann, bob)
}

// Sends these lines every tenth of a second, and returns all that the sender hears.
fn flood(sender: net.Conn, lines: Str, length: Duration) -> Text {
  var heard = ""
  began = Clock.monotonic()
  for round in 1..=length.ms() / 100 {
    sender.add("{lines}help\n".bytes)
    heard.add(read_through(sender, "leave, quit"))
    _ = tasks.sleep(began + round * 100ms - Clock.monotonic())
  }

  heard
}

// Reads `rate` bytes a second, and says whether `marker` came in time.
fn read_slowly(client: net.Conn, rate: Int, marker: Str, limit: Duration) -> Bool {
  var heard = List<u8>()
  deadline = Clock.monotonic() + limit
  while not heard.contains(marker)
      and Clock.monotonic() < deadline
      and tasks.sleep(100ms) is :woke {
    if Net.read_some(client, edit heard, rate / 10) is not :ok(_) { panic("the server hung up") }
  }

  heard.contains(marker)
}
