// Tries the built server on real sockets.
import exec
import net
import tasks
import unix
import ./harness { read_through, start_server }

fn main() {
  (server, port) = start_server()
  play_largest_game(port)
  play_many_rooms(port)
  tasks.cancel_when(
    () => play_against_bots(port),
    () => time_another_room(port) catch e {
      if not tasks.is_canceled() { panic("the other room failed: {e}") }
    },
  )

  // On Windows, :term is a kill.
  stopped = exec.stop(server, :term, 10s)
  if stopped is not :exited(0) and Process.system() is not :windows {
    panic("the server didn't stop cleanly")
  }
}

// Sixteen players tape 99 squares into a Möbius band, and then close its rim square by square.
fn play_largest_game(port: net.Port) {
  var players = List<net.Conn>()
  for seat in 0..16 { players.push(join_hall(port, seat)) }

  players[0].add("start 99\n".bytes)
  printed = read_by_all(players, "turn: p0\n").count("*")

  // Each of them moves to a new connection, though the room is full.
  for seat in 0..16 {
    lingering = replace(edit players[seat], join_hall(port, seat))
    _ = read_through(lingering, "goodbye: you joined from elsewhere\n")
    if lingering.next() is not none { panic("a replaced connection stayed open") }
  }

  var moves = List.filled_by(98, i => "{i + 1}e {i + 2}w")
  moves.push("99e 1w twist")
  for square in 1..=99 { moves.push("{square}n {square}s") }

  var eaten = 0
  for at, move in moves {
    players[at % 16].add("trails\nlook\nsheets\ntape {move}\n".bytes)
    ending = if at == moves.size - 1 { "game over" } else { "turn: p{(at + 1) % 16}\n" }
    report = read_by_all(players, ending)
    if report.contains("one-sided") != (at >= 98) { panic("wrong sides") }
    eaten += report.lines().sum(line => crumbs_earned(line))
  }

  if eaten != printed { panic("the ants didn't eat exactly what was printed") }

  // They all change to the longest of names, and keep their places in the rotation.
  names = List.filled_by(16, seat => "{seat}".pad_start(20, 'q'))
  for seat, name in names {
    players[seat].add("rename {name}\n".bytes)
    _ = read_by_all(players, "p{seat} is now {name}. ")
  }

  players[0].add("start 99\nscore\n".bytes)
  scores = List.filled_by(16, seat => "{names[(seat + 1) % 16]} 0")
  _ = read_through(players[0], "score: {scores.join(", ")}\n")
}

fn join_hall(port: net.Port, seat: Int) -> net.Conn {
  player = net.connect("127.0.0.1", port)
  player.add("join hall p{seat} {seat.zero_pad(20)}\n".bytes)
  _ = read_through(player, "p{seat} joins")
  player
}

fn crumbs_earned(line: Str) -> Int {
  [_, "earns", _, crumbs, ..] = line.words().list() else return 0
  crumbs.trim_prefix("(").to_int() else panic("no number of crumbs")
}

fn play_many_rooms(port: net.Port) {
  var clients = List<net.Conn>()
  for _ in 0..200 { clients.push(net.connect("127.0.0.1", port)) }
  for at, client in clients {
    client.add("join room{at} ann\nstart 1\ntape 1n 1s twist\ntape 1e 1w\n".bytes)
  }

  for client in clients { _ = read_through(client, "game over: ann wins\n") }
}

// Ann plays fifteen hard bots on 99 squares, and always tapes the first two free edges.
fn play_against_bots(port: net.Port) {
  ann = net.connect("127.0.0.1", port)
  ann.add("join den ann\n".bytes)
  for number in 1..=16 { ann.add("bot b{number} hard\n".bytes) }
  if read_through(ann, "that room is full\n").count("ann adds") != 15 {
    panic("wrong number of bots")
  }

  bob = net.connect("127.0.0.1", port)
  bob.add("join den bob\n".bytes)
  _ = read_through(bob, "error: that room is full\n")

  ann.add("start 99 1\n".bytes)
  var free = List.filled_by(4 * 99, at => "{at / 4 + 1}{["n", "e", "s", "w"][at % 4]}")
  var unread = "", turn_began = Clock.monotonic(), tapes = 0
  loop {
    match read_line(ann, edit unread).words().list() {
      ["turn:", name] => {
        turn_began = Clock.monotonic()
        if name == "ann" { ann.add("tape {free[0]} {free[1]}\n".bytes) }
      }
      [name, "tapes", first, "to", second, ..] => {
        if Clock.monotonic() - turn_began > 1s { panic("a tape took over a second") }
        if name != if tapes % 16 == 0 { "ann" } else { "b{tapes % 16}" } {
          panic("a tape was out of turn")
        }

        free.retain(edge => edge != first and edge != second)
        tapes += 1
      }
      ["game", "over:", ..] => break
      ["error:", ..] => panic("a tape was refused")
      else => {}
    }
  }

  if tapes != 198 or not free.is_empty() { panic("the game ended early") }
}

// Keeps asking for the score until it's canceled.
fn time_another_room(port: net.Port) {
  zed = net.connect("127.0.0.1", port)
  zed.add("join attic zed\nstart\n".bytes)
  _ = read_through(zed, "turn: zed\n")
  while tasks.sleep(2ms) is :woke {
    asked = Clock.monotonic()
    zed.add("score\n".bytes)
    _ = read_through(zed, "turn: zed\n")
    if Clock.monotonic() - asked > 100ms { panic("another room had to wait for the bots") }
  }
}

fn read_line(client: net.Conn, edit unread: Text) -> Text {
  if not unread.contains("\n") { unread.add(read_through(client, "\n")) }
  whole = replace(edit unread, "")
  (line, rest) = whole.cut('\n')
  unread.add(rest else "")
  line
}

// Has every player read as far as `marker`, and returns what the first of them received.
fn read_by_all(players: [net.Conn], marker: Str) -> Text {
  for player in players[1..] { _ = read_through(player, marker) }
  read_through(players[0], marker)
}
