// The text that players see.
import ./board { Board }
import ./command { Topic }
import ./game { Game, Move }
import ./paper { Edge, Face, Side, other_side }
import ./refusal { Refusal }
import ./rim { rims }
import ./sheet { Sheet, sheets }

pub const welcome = "Welcome to Tape and Twist. Type help, or: join ROOM NAME\n"

pub const help = """
  Commands:
    join ROOM NAME           enter a room, or open a new one
    start [SQUARES [SEED]]   deal a game for everyone in the room
    tape 1e 2w               tape square 1's east edge to square 2's west edge
    tape 1e 2w twist         the same with a half twist, which leads from front to back
    look                     show the squares, with a * for each crumb
    sheets                   list each sheet's rims, and whether it's one-sided
    leave, quit              leave the room, or the server

  """

pub fn error(refusal: Refusal) -> Text { "error: {refusal.message}\n" }

pub fn show(current: Game, topic: Topic) -> Text {
  match topic {
    :look => squares_table(current) + status(current)
    :sheets => sheet_list(current.board)
  }
}

// What a room is told after a move.
pub fn move_report(current: Game, name: Str, move: Move) -> Text {
  how = if move.join == :twist { "with a twist" } else { "straight" }
  text = "{name} tapes {edge_name(move.first)} to {edge_name(move.second)} {how}\n"
  text + sheet_list(current.board) + status(current)
}

pub fn status(current: Game) -> Text {
  if current.is_over() { return "game over\n" }
  if current.is_abandoned() {
    return "game paused: its players have all left (try: start)\n"
  }

  "turn: {current.players[current.turn].name}\n"
}

fn edge_name(edge: Edge) -> Text { "{edge.square + 1}{edge.side.name}" }

fn squares_table(current: Game) -> Text {
  var text = table_row("square", "front", "back", "free edges")
  for square in 0..current.board.squares.size {
    free = Side.all.filter(side => current.board.is_free(Edge { square, side }))
    text.add(
      table_row(
        "{square + 1}",
        face_trails(current, square, :front),
        face_trails(current, square, :back),
        if free.is_empty() { "none" } else { free.map(side => side.name).join(" ") },
      )
    )
  }

  text
}

fn table_row(square: Str, front: Str, back: Str, free: Str) -> Text {
  "{square.pad_end(8)}{front.pad_end(19)}{back.pad_end(19)}{free}\n"
}

// The two trails on a face, as in "n-e **  s-w *".
fn face_trails(current: Game, square: Size, face: Face) -> Text {
  print = current.board.squares[square].print(face)
  var text = ""
  for side in Side.all {
    other = other_side(print.pattern, side)
    if Int(other) < Int(side) { continue }
    text.add("{side.name}-{other.name} {"*".repeat(print.crumbs(side)).pad_end(4)}")
  }

  text
}

fn sheet_list(table: Board) -> Text {
  sheets(table).map(piece => sheet_line(table, piece)).join("")
}

// As in "sheet 1+2: two-sided, 2 rims (1n 2n) (1s 2s)".
fn sheet_line(table: Board, piece: Sheet) -> Text {
  name = piece.squares.map(square => "{square + 1}").join("+")
  sides = if piece.is_one_sided { "one-sided" } else { "two-sided" }
  found = rims(table, piece)
  var text = "sheet {name}: {sides}, {found.size.with_noun("rim", "rims")}"
  for rim in found { text.add(" ({rim.map(edge_name).join(" ")})") }
  text + "\n"
}
