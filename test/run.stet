// Tries the built server on real sockets. The program's path is in PROGRAM, and a free port in
// PORT.
import exec
import net
import settings
import unix

fn main() {
  program = Env.get("PROGRAM") else panic("PROGRAM isn't set")
  port = settings.port("PORT") else panic("PORT isn't set")
  command = exec.any_program(program, ["--listen", "127.0.0.1:{port}"])
  :started(server) = exec.start(command, exec.Start { output: :pipe, error: :inherit })
    else panic("the server didn't start")
  if Exec.stream(server, :output)?.next() is none { panic("the server didn't start") }

  play_largest_game(port)
  play_many_rooms(port)

  // On Windows, :term is a kill.
  stopped = exec.stop(server, :term, 10s)
  if stopped is not :exited(0) and Process.system() is not :windows {
    panic("the server didn't stop cleanly")
  }
}

// Sixteen players tape 99 squares into a Möbius band, and then close its rim square by square.
fn play_largest_game(port: net.Port) {
  var players = List<net.Conn>()
  for seat in 0..16 { players.push(join_hall(port, seat)) }

  players[0].add("start 99\n".bytes)
  printed = read_by_all(players, "turn: p0\n").count("*")

  // Each of them moves to a new connection, though the room is full.
  for seat in 0..16 {
    lingering = replace(edit players[seat], join_hall(port, seat))
    _ = read_through(lingering, "goodbye: you joined from elsewhere\n")
    if lingering.next() is not none { panic("a replaced connection stayed open") }
  }

  var moves = List.filled_by(98, i => "{i + 1}e {i + 2}w")
  moves.push("99e 1w twist")
  for square in 1..=99 { moves.push("{square}n {square}s") }

  var eaten = 0
  for at, move in moves {
    players[at % 16].add("trails\nlook\nsheets\ntape {move}\n".bytes)
    ending = if at == moves.size - 1 { "game over" } else { "turn: p{(at + 1) % 16}\n" }
    report = read_by_all(players, ending)
    if report.contains("one-sided") != (at >= 98) { panic("wrong sides") }
    eaten += report.lines().sum(line => crumbs_earned(line))
  }

  if eaten != printed { panic("the ants didn't eat exactly what was printed") }
}

fn join_hall(port: net.Port, seat: Int) -> net.Conn {
  player = net.connect("127.0.0.1", port)
  player.add("join hall p{seat} {seat.zero_pad(20)}\n".bytes)
  _ = read_through(player, "p{seat} joins")
  player
}

fn crumbs_earned(line: Str) -> Int {
  [_, "earns", _, crumbs, ..] = line.words().list() else return 0
  crumbs.trim_prefix("(").to_int() else panic("no number of crumbs")
}

fn play_many_rooms(port: net.Port) {
  var clients = List<net.Conn>()
  for _ in 0..200 { clients.push(net.connect("127.0.0.1", port)) }
  for at, client in clients {
    client.add("join room{at} ann\nstart 1\ntape 1n 1s twist\ntape 1e 1w\n".bytes)
  }

  for client in clients { _ = read_through(client, "game over: ann wins\n") }
}

// Has every player read as far as `marker`, and returns what the first of them received.
fn read_by_all(players: [net.Conn], marker: Str) -> Text {
  for player in players[1..] { _ = read_through(player, marker) }
  read_through(players[0], marker)
}

// Returns all that a client receives until `marker` has arrived.
fn read_through(client: net.Conn, marker: Str) -> Text {
  var received = List<u8>()
  while not received.contains(marker) {
    received.extend(client.next() else panic("the server hung up early"))
  }

  received.utf8_lossy()
}
