// Boards for the tests of other modules.
import random
import ./board { Board, Join, Tape }
import ./forecast { Level, Position }
import ./game { Game, Move }
import ./paper { Edge, End, Face, Print, Side, Square, SquareCount }

// Reads an edge as a player writes it, such as "1n".
pub fn edge(text: Str) -> Edge {
  number = text[..text.size - 1].to_int() else panic("no square")
  Edge { square: number - 1, side: Side.from_name(text[text.size - 1..]) else panic("no side") }
}

// Reads an end such as "1n front".
pub fn end(text: Str) -> End {
  [name, face] = text.words().list() else panic("not an end")
  End { edge: edge(name), face: Face.from_name(face) else panic("no face") }
}

// Reads a tape such as "1n 2s twist".
pub fn tape(text: Str, seat: Size = 0) -> Tape {
  [first, second, join] = text.words().list() else panic("not a tape")
  Tape {
    first: edge(first),
    second: edge(second),
    join: Join.from_name(join) else panic("no join"),
    seat,
  }
}

pub fn move(text: Str) -> Move {
  Tape { first, second, join, .. } = tape(text)
  Move { first, second, join }
}

// On the front, n-s has 1 crumb and e-w has 0. On the back, n-s has 2 and e-w has 3.
pub const crossroads = Square {
  front: Print { pattern: :to_south, north_crumbs: 1, other_crumbs: 0 },
  back: Print { pattern: :to_south, north_crumbs: 2, other_crumbs: 3 },
}

// Makes a board of crossroads, which two players have taped in turn.
pub fn taped(count: Size, tapes: [Str]) -> Board {
  var made = Board(List.filled(count, crossroads))
  for at, text in tapes { made.add(tape(text, at % 2)) }
  made
}

// A generated move, which is legal on any board that has free edges.
pub data Choice { first: u8, second: u8, join: Join }

pub fn Choice.move_on(self, table: Board) -> Move? {
  var free = table.free_edges()
  if free.is_empty() { return none }
  first = free.remove(@first % free.size)
  Move { first, second: free[@second % free.size], join: @join }
}

pub fn taped_by_choices(take squares: List<Square>, choices: [Choice]) -> Board {
  var made = Board(squares)
  for at, choice in choices {
    Move { first, second, join } = choice.move_on(made) else break
    made.add(Tape { first, second, join, seat: at % 2 })
  }

  made
}

// What a bot of either level would face after this many random tapes.
pub fn random_position(
  edit rng: random.Rng,
  count: SquareCount,
  players: Size,
  tapes: Size,
) -> Position {
  names = List.filled_by(players, seat => "p{seat}")
  var played = Game(paper.deal(count, rng.below(1000)), names)
  for _ in 0..tapes {
    choice = Choice {
      first: u8(rng.below(256)),
      second: u8(rng.below(256)),
      join: Join.all[rng.below(2)],
    }

    played.play(names[played.turn], choice.move_on(played.board) else panic("no edge is free"))
  }

  Position {
    board: played.board,
    scores: List.filled_by(players, seat => played.score(seat)),
    seat: played.turn,
    level: Level.all[rng.below(2)],
  }
}
