// The steps that scenes on several topics take.
import net
import server/scenarios { Checkpoint, checkpoint, close, wait, write_bytes }

// Sends text on the named connection, which stays open, and returns what arrives within a second.
pub fn send(connection: Str, text: Str) -> Text {
  write_bytes(connection, text, 1s).bytes().utf8_lossy()
}

pub fn receive(connection: Str) -> Text { send(connection, "") }

// Puts these players in a room, each on a connection of the same name, with nothing left to read.
pub fn gather(room: Str, names: [Str]) {
  for name in names {
    expect send(name, "join {room} {name}\n").contains("{name} joins")
  }

  for name in names { _ = receive(name) }
}

// The first of these connections sends a line, and they all hear just this text.
pub fn expect_all_hear(connections: [Str], line: Str, heard: Str) {
  expect send(connections[0], line) == heard
  for connection in connections[1..] { expect receive(connection) == heard }
}

pub fn expect_replaced(connection: Str) {
  last = write_bytes(connection, "", 1s)
  expect last.bytes() == "goodbye: you joined from elsewhere\n" and last.is_closed()
}

// Has ann deal to herself and bob, who are in the den, and make the first move. Returns when that
// move was made.
pub fn open_game() -> ignorable Checkpoint {
  _ = send("ann", "start 2 4\n")
  taped = checkpoint()
  expect send("ann", "tape 2n 2s twist\n").ends_with("score: ann 7, bob 0\nturn: bob\n")
  _ = receive("bob")
  taped
}

// Has ann add these bots to the den, and deal.
pub fn deal_with_bots(bots: [Str], deal: Str) {
  for each in bots { _ = send("ann", "bot {each}\n") }
  expect send("ann", "start {deal}\n").ends_with("turn: ann\n")
}

// Waits until this long after a checkpoint.
pub fn wait_until(since: Checkpoint, time: Duration) {
  wait(time - Duration.from_ms(checkpoint().at - since.at))
}

// Reads `rate` bytes a second, until `marker` has been read or for `limit` at most.
pub fn read_slowly(client: net.Conn, rate: Int, marker: Str, limit: Duration = 2m) -> Text {
  var heard = List<u8>()
  deadline = Clock.monotonic() + limit
  while not heard.contains(marker) and Clock.monotonic() < deadline {
    wait(100ms)
    expect Net.read_some(client, edit heard, rate / 10) is :ok(_)
  }

  heard.utf8_lossy()
}

// Bob is watching as bbo, and is all that's left of a game in which fig guards his seat.
pub fn strand_bob() {
  gather("den", ["ann"])
  _ = send("bob", "join den bob fig\n")
  open_game()
  close("bob")
  _ = send("bob", "join den bbo\n")
  close("ann")
  _ = receive("bob")
}
