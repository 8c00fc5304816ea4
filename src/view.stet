// The text that players see, apart from the reasons for a refusal, which are in refusal.stet.
import ./board { Board }
import ./command { Topic }
import ./game { Game, Move }
import ./guest { Guest }
import ./paper { Edge, End, Face, Side, other_side }
import ./payout { is_paid }
import ./refusal { Refusal }
import ./rim { rims }
import ./sheet { Sheet, is_whole, sheets }
import ./tour { Haul, Tour, ant_on, bonus_points, haul_of }
import ./trail { open_trails }

pub const welcome = "Welcome to Tape and Twist. Type help, or: join ROOM NAME\n"

pub const help = """
  Take turns taping two free edges together, until none is left. A trail that closes into a loop
  pays 1 point for each crumb, and 5 for each square that it visits on both faces. It pays the
  player whose tapes it crosses most often, or in a tie, whichever of them taped it first.
  An easy bot (the default) only looks at the scores. A hard bot also wins and defends open trails.
  Commands:
    join ROOM NAME [PASSWORD]   enter a room, or open a new one; a password guards your name
    rename NAME                 change your name, unless you have a seat in an unfinished game
    start [SQUARES [SEED]]      deal a game for everyone in the room
    tape 1e 2w                  tape square 1's east edge to square 2's west edge
    tape 1e 2w twist            the same with a half twist, which leads from front to back
    skip                        skip another player's turn, once it has lasted 60 seconds
    bot NAME [easy|hard]        add a computer player, which plays from the next deal
    dismiss NAME                send a bot away, unless it has a seat in an unfinished game
    look                        show the squares, with a * for each crumb
    trails                      list the open trails that have ants, and what each is worth
    sheets                      list each sheet's rims, and whether it's one-sided
    score                       show the score, and whose turn it is
    leave, quit                 leave the room, or the server

  """

pub fn error(refusal: Refusal) -> Text { "error: {refusal.message}\n" }

// The last thing that a connection is sent.
pub table Goodbye | line: Text {
  quit            | "goodbye\n"
  replaced        | "goodbye: you joined from elsewhere\n"
  too_far_behind  | "goodbye: you fell too far behind\n"
  idle            | "goodbye: you were idle for too long\n"
  line_too_long   | "goodbye: {Refusal.line_too_long.message}\n"
  server_full     | "goodbye: the server is full\n"
  shutdown        | "goodbye: the server is shutting down\n"
}

pub fn leave_reply(room_name: Str) -> Text { "you leave {room_name}\n" }

// A notice tells a room that someone has come, gone or changed their name.
pub fn join_notice(name: Str, guests: [Guest], running: Game?) -> Text {
  "{name} joins. Here now: {guest_list(guests)}\n{status_if_any(running)}"
}

pub fn leave_notice(name: Str, running: Game?) -> Text { "{name} leaves\n{status_if_any(running)}" }

pub fn rename_notice(name: Str, new_name: Str, guests: [Guest], running: Game?) -> Text {
  "{name} is now {new_name}. Here now: {guest_list(guests)}\n{status_if_any(running)}"
}

pub fn add_bot_notice(name: Str, bot_name: Str, guests: [Guest], running: Game?) -> Text {
  "{name} adds {bot_name}. Here now: {guest_list(guests)}\n{status_if_any(running)}"
}

pub fn dismiss_notice(name: Str, bot_name: Str, running: Game?) -> Text {
  "{name} dismisses {bot_name}\n{status_if_any(running)}"
}

// A summary stands for any number of notices that a client has missed.
pub fn summary(guests: [Guest], running: Game?) -> Text {
  "People came and went. Here now: {guest_list(guests)}\n{status_if_any(running)}"
}

fn guest_list(guests: [Guest]) -> Text {
  names = guests.map(guest => match guest.kind {
    :person(_) => "{guest.name}"
    :bot(level) => "{guest.name} ({level.name} bot)"
  })

  names.join(", ")
}

pub fn show(current: Game, topic: Topic) -> Text {
  match topic {
    :look => squares_table(current) + status(current)
    :trails => trail_list(current)
    :sheets => sheet_list(current.board)
    :score => score_line(current) + status(current)
  }
}

// A report tells a room of a deal, a move or a skip.
pub fn deal_report(dealt: Game, name: Str, seed: Int) -> Text {
  squares = dealt.board.squares.size.with_noun("square", "squares")
  "{name} deals {squares} from seed {seed}\n{show(dealt, :look)}"
}

pub fn move_report(current: Game, name: Str, move: Move, closed: [Tour]) -> Text {
  how = if move.join == :twist { "with a twist" } else { "straight" }
  var text = "{name} tapes {edge_name(move.first)} to {edge_name(move.second)} {how}\n"
  for each in closed { text.add(tour_report(current, each)) }
  text + sheet_list(current.board) + score_line(current) + status(current)
}

pub fn skip_report(current: Game, name: Str, skipped: Str) -> Text {
  "{name} skips {skipped}\n{status(current)}"
}

fn status_if_any(running: Game?) -> Text { status(running else return "") }

fn status(current: Game) -> Text {
  if current.is_over() { return verdict(current.leaders()) }
  if current.is_abandoned() {
    return "game paused: its players have all left (try: start)\n"
  }

  player = current.players[current.turn]
  "turn: {player.name}{if player.is_away { " (away)" } else { "" }}\n"
}

fn verdict(leaders: [Text]) -> Text {
  "game over: {leaders.join(" and ")} {if leaders.size == 1 { "wins" } else { "tie" }}\n"
}

fn score_line(current: Game) -> Text {
  scores = List.filled_by(
    current.players.size,
    seat => "{current.players[seat].name} {current.score(seat)}",
  )
  "score: {scores.join(", ")}\n"
}

fn tour_report(current: Game, paid: Tour) -> Text {
  name = current.players[paid.ant].name
  stretches = paid.steps.map(step => stretch_name(current.board, step))
  "{name}'s ant tours {stretches.join(", ")}\n{name} earns {haul_text(paid.haul)}\n"
}

// A trail that crosses no tape is left out, since `look` shows all there is to it.
fn trail_list(current: Game) -> Text {
  var text = ""
  for walk in open_trails(current.board) {
    seat = ant_on(current.board, walk.steps) else continue
    ends = "{end_name(walk.steps[0])} to {end_name(walk.last_end(current.board))}"
    worth = haul_text(haul_of(current.board, walk.steps))
    text.add("trail {ends}: {current.players[seat].name}'s ant, worth {worth}\n")
  }

  if text.is_empty() { "no open trail has an ant\n" } else { text }
}

// As in "2 back w-e", for an ant that goes from west to east.
fn stretch_name(table: Board, step: End) -> Text {
  way_out = table.far_end(step).edge.side
  "{square_name(step.edge.square)} {step.face.name} {step.edge.side.name}-{way_out.name}"
}

// As in "16 (6 crumbs + 10 for both faces of 1, 2)".
fn haul_text(haul: Haul) -> Text {
  var parts = haul.crumbs.with_noun("crumb", "crumbs")
  if not haul.bonus_squares.is_empty() {
    squares = haul.bonus_squares.sorted().map(square_name).join(", ")
    parts.add(" + {bonus_points * haul.bonus_squares.size} for both faces of {squares}")
  }

  "{haul.points()} ({parts})"
}

fn square_name(square: Size) -> Text { "{square + 1}" }

fn edge_name(edge: Edge) -> Text { "{square_name(edge.square)}{edge.side.name}" }

fn end_name(end: End) -> Text { "{edge_name(end.edge)} {end.face.name}" }

fn squares_table(current: Game) -> Text {
  var text = table_row("square", "front", "back", "free edges")
  for square in 0..current.board.squares.size {
    free = Side.all.filter(side => current.board.is_free(Edge { square, side }))
    text.add(
      table_row(
        square_name(square),
        face_trails(current, square, :front),
        face_trails(current, square, :back),
        if free.is_empty() { "none" } else { free.map(side => side.name).join(" ") },
      )
    )
  }

  text
}

fn table_row(square: Str, front: Str, back: Str, free: Str) -> Text {
  "{square.pad_end(8)}{front.pad_end(19)}{back.pad_end(19)}{free}\n"
}

// The two trails on a face, as in "n-e **  s-w *". Crumbs that an ant has eaten are gone.
fn face_trails(current: Game, square: Size, face: Face) -> Text {
  print = current.board.squares[square].print(face)
  var text = ""
  for side in Side.all {
    other = other_side(print.pattern, side)
    if Int(other) < Int(side) { continue }
    is_eaten = is_paid(current.board, current.tours, End { edge: Edge { square, side }, face })
    crumbs = if is_eaten { "" } else { "*".repeat(print.crumbs(side)) }
    text.add("{side.name}-{other.name} {crumbs.pad_end(4)}")
  }

  text
}

fn sheet_list(table: Board) -> Text {
  sheets(table).map(piece => sheet_line(table, piece)).join("")
}

// As in "sheet 1+2: two-sided, 2 rims (1n 2n) (1s 2s)".
fn sheet_line(table: Board, piece: Sheet) -> Text {
  proved require is_whole(table, piece)

  name = piece.squares.map(square_name).join("+")
  sides = if piece.is_one_sided { "one-sided" } else { "two-sided" }
  found = rims(table, piece)
  var text = "sheet {name}: {sides}, {found.size.with_noun("rim", "rims")}"
  for rim in found { text.add(" ({rim.map(edge_name).join(" ")})") }
  text + "\n"
}
