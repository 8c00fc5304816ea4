// Plays whole games against a model that follows no trail and no route. It only gives the same
// label to things that are joined, and it calls none of the game's rules.
import random
import ./board { Board, Join, Tape }
import ./boards { Choice }
import ./forecast { Level }
import ./game { Game, Move }
import ./paper { Edge, Side, Square }
import ./rim { rims }
import ./sheet { Sheet, sheets }
import ./view

type Labels { of: List<Int> }

fn Labels.new(count: Size) -> Labels { Labels { of: List.filled_by(count, i => Int(i)) } }

fn Labels.join(edit self, a: Int, b: Int) {
  @of = @of.map(label => if label == @of[a] { @of[b] } else { label })
}

// Each square has eight trail ends: north, east, south and west on the front, and then on the back.
fn end_number(edge: Edge, face: Int) -> Int { 8 * edge.square + 4 * face + Int(edge.side) }

fn face_beyond(tape: Tape, face: Int) -> Int {
  if tape.join == :twist { 1 - face } else { face }
}

data Stretch { from: Int, to: Int, crumbs: Int }

fn stretches_of(squares: [Square]) -> List<Stretch> {
  var found = List<Stretch>()
  for at, square in squares {
    for face, print in [square.front, square.back] {
      [second, third, fourth] = match print.pattern {
        :to_east => [1, 2, 3]
        :to_south => [2, 1, 3]
        :to_west => [3, 1, 2]
      }

      north = 8 * at + 4 * face
      found.push(Stretch { from: north, to: north + second, crumbs: print.north_crumbs })
      found.push(Stretch { from: north + third, to: north + fourth, crumbs: print.other_crumbs })
    }
  }

  found
}

// `free_ends` has two ends for an open trail, and none for a loop.
data Trail { stretches: List<Stretch>, free_ends: List<Int>, ant: Size? }

fn Trail.crumbs(self) -> Int { @stretches.sum(stretch => stretch.crumbs) }

fn Trail.bonus_squares(self) -> List<Int> {
  faces = Set.of(@stretches.map(stretch => stretch.from / 4))
  faces.filter_map(face => if face % 2 == 0 and faces.has(face + 1) { face / 2 } else { none })
}

fn Trail.points(self) -> Int { @crumbs() + 5 * @bonus_squares().size }

// Two ends that a tape joins, and the seat that put it on.
data Crossing { from: Int, to: Int, seat: Size }

fn crossings_of(tapes: [Tape]) -> List<Crossing> {
  tapes.flat_map(tape => List.filled_by(2, face => Crossing {
    from: end_number(tape.first, face),
    to: end_number(tape.second, face_beyond(tape, face)),
    seat: tape.seat,
  }))
}

fn model_trails(squares: [Square], tapes: [Tape]) -> List<Trail> {
  stretches = stretches_of(squares)
  crossings = crossings_of(tapes)
  var trails = Labels(8 * squares.size)
  for stretch in stretches { trails.join(stretch.from, stretch.to) }
  for crossing in crossings { trails.join(crossing.from, crossing.to) }

  free_ends = List
    .filled_by(8 * squares.size, end => Int(end))
    .filter(end => not crossings.any(crossing => crossing.from == end or crossing.to == end))
  Set.of(trails.of).map(label => Trail {
    stretches: stretches.filter(stretch => trails.of[stretch.from] == label),
    free_ends: free_ends.filter(end => trails.of[end] == label),
    ant: commonest(crossings.filter(each => trails.of[each.from] == label).map(each => each.seat)),
  })
}

// In a tie, this is the one that comes first.
fn commonest(seats: [Size]) -> Size? {
  var best = try seats.first()
  for seat in seats {
    if seats.count(other => other == seat) > seats.count(other => other == best) { best = seat }
  }

  best
}

fn model_loops(squares: [Square], tapes: [Tape]) -> List<Trail> {
  model_trails(squares, tapes).filter(trail => trail.free_ends.is_empty())
}

fn model_scores(squares: [Square], tapes: [Tape], players: Size) -> List<Int> {
  loops = model_loops(squares, tapes)
  List.filled_by(players, seat => loops.sum(each => if each.ant == seat {
    each.points()
  } else {
    0
  }))
}

// How far a bot in this seat would think that it's ahead.
pub fn model_lead(
  squares: [Square],
  tapes: [Tape],
  players: Size,
  seat: Size,
  level: Level,
) -> Int {
  trails = model_trails(squares, tapes)
  var standings = List.filled_by(players, player => {
    own = trails.filter(trail => trail.ant == player)
    score = own.filter(trail => trail.free_ends.is_empty()).sum(trail => trail.points())
    open = own.filter(trail => not trail.free_ends.is_empty()).sum(trail => trail.points())
    if level == :hard { 2 * score + open } else { 2 * score }
  })

  own = standings.remove(seat)
  own - (standings.max() else panic("no other player"))
}

// Every legal tape, in the order that a bot prefers them among equal leads.
pub fn model_moves(count: Size, tapes: [Tape]) -> List<Move> {
  sides: List<Side> = [:n, :e, :s, :w]
  free = List
    .filled_by(4 * count, at => Edge { square: at / 4, side: sides[at % 4] })
    .filter(edge => not tapes.any(tape => tape.first == edge or tape.second == edge))
  var moves = List<Move>()
  for at, first in free {
    for second in free[at + 1..] {
      moves.push(Move { first, second, join: :straight })
      moves.push(Move { first, second, join: :twist })
    }
  }

  moves
}

pub fn model_bot_move(
  squares: [Square],
  tapes: [Tape],
  players: Size,
  seat: Size,
  level: Level,
) -> Move {
  moves = model_moves(squares.size, tapes)
  leads = moves.map(move => {
    tape = Tape { first: move.first, second: move.second, join: move.join, seat }
    model_lead(squares, tapes + [tape], players, seat, level)
  })

  moves[leads.find_where(lead => lead == leads.max()) else panic("no legal tape")]
}

// Returns each sheet's squares, and whether its first square's two faces are joined.
fn model_sheets(count: Size, tapes: [Tape]) -> List<(List<Int>, Bool)> {
  var pieces = Labels(count), faces = Labels(2 * count)
  for tape in tapes {
    pieces.join(tape.first.square, tape.second.square)
    for face in 0..2 {
      faces.join(2 * tape.first.square + face, 2 * tape.second.square + face_beyond(tape, face))
    }
  }

  all = List.filled_by(count, square => Int(square))
  Set.of(pieces.of).map(label => {
    members = all.filter(square => pieces.of[square] == label)
    (members, faces.of[2 * members[0]] == faces.of[2 * members[0] + 1])
  })
}

type FewSquares = Int where 1 <= it <= 6
type FewPlayers = Int where 1 <= it <= 3

test "a whole game agrees with the model after every move" (
  count: FewSquares,
  players: FewPlayers,
  seed: Int,
  choices: [Choice; 12],
) {
  squares = paper.deal(count, seed)
  var played = Game(squares, List.filled_by(players, seat => "p{seat}"))
  for at, choice in choices {
    move = choice.move_on(played.board) else break
    played.play("p{at % players}", move)
    expect List.filled_by(players, seat => played.score(seat))
      == model_scores(squares, played.board.tapes, players)
    expect sheets(played.board)
        .map(piece => (piece.squares.map(square => Int(square)), piece.is_one_sided))
      == model_sheets(count, played.board.tapes)
  }

  // By the end, the ants have eaten exactly what was printed.
  expect played.is_over() and played.board.free_edges().is_empty()
  expect played.tours.sum(each => each.haul.crumbs)
    == stretches_of(squares).sum(stretch => stretch.crumbs)
}

fn side_name(end: Int) -> Str { ["n", "e", "s", "w"][end % 4] }

fn face_name(end: Int) -> Str { ["front", "back"][end / 4 % 2] }

fn end_name(end: Int) -> Text { "{end / 8 + 1}{side_name(end)} {face_name(end)}" }

fn Trail.owner(self) -> Text { "p{@ant else panic("no ant")}" }

fn Trail.worth(self) -> Text {
  crumbs = "{@crumbs()} {if @crumbs() == 1 { "crumb" } else { "crumbs" }}"
  squares = @bonus_squares().map(square => "{square + 1}")
  if squares.is_empty() { return "{@points()} ({crumbs})" }
  "{@points()} ({crumbs} + {5 * squares.size} for both faces of {squares.join(", ")})"
}

// The words in each row of `look`, between its heading and its last line.
fn model_look(squares: [Square], tapes: [Tape]) -> List<Text> {
  eaten = model_loops(squares, tapes).flat_map(each => each.stretches)
  free_ends = model_trails(squares, tapes).flat_map(each => each.free_ends).sorted()
  List.filled_by(squares.size, square => {
    var words: List<Text> = ["{square + 1}"]
    for stretch in stretches_of(squares).filter(each => each.from / 8 == square) {
      words.push("{side_name(stretch.from)}-{side_name(stretch.to)}")
      if stretch.crumbs > 0 and not eaten.has(stretch) { words.push("*".repeat(stretch.crumbs)) }
    }

    free = free_ends.filter(end => end / 4 == 2 * square).map(end => side_name(end))
    "{words.join(" ")} {if free.is_empty() { "none" } else { free.join(" ") }}"
  })
}

// The lines of `trails`, sorted. A trail is named from the end that has the earlier edge.
fn model_trail_lines(squares: [Square], tapes: [Tape]) -> List<Text> {
  lines = model_trails(squares, tapes).filter_map(trail => {
    [from, to] = trail.free_ends.sorted_by(end => (end / 8, end % 4, end)) else return none
    if trail.ant is none { return none }
    "trail {end_name(from)} to {end_name(to)}: {trail.owner()}'s ant, worth {trail.worth()}"
  })

  if lines.is_empty() { ["no open trail has an ant"] } else { lines.sorted() }
}

// What `sheets` shows. The rims are the real code's, since rim.tests has a model of its own.
fn model_sheet_lines(table: Board) -> Text {
  var text = ""
  for (members, is_one_sided) in model_sheets(table.squares.size, table.tapes) {
    found = rims(table, Sheet { squares: members.map(square => Size(square)), is_one_sided })
    text.add("sheet {members.map(square => "{square + 1}").join("+")}: ")
    text.add(
      "{if is_one_sided { "one" } else { "two" }}-sided, {found.size.with_noun("rim", "rims")}"
    )
    for rim in found {
      text.add(" ({rim.map(edge => "{edge.square + 1}{edge.side.name}").join(" ")})")
    }

    text.add("\n")
  }

  text
}

// What `score` shows, which also ends a move's report. `here` is the people who are in the room.
pub fn model_standing(
  squares: [Square],
  tapes: [Tape],
  names: [Text],
  turn: Size,
  here: [Text],
  bots: [Text] = [],
) -> Text {
  scores = model_scores(squares, tapes, names.size)
  line = "score: {List.filled_by(names.size, seat => "{names[seat]} {scores[seat]}").join(", ")}"
  if tapes.size < 2 * squares.size {
    if not names.any(name => here.has(name)) {
      return "{line}\ngame paused: its players have all left (try: start)\n"
    }

    if (here + bots).has(names[turn]) { return "{line}\nturn: {names[turn]}\n" }
    return "{line}\nturn: {names[turn]} (away)\n"
  }

  var winners = List<Text>()
  for seat, score in scores {
    if not scores.any(other => other > score) { winners.push(names[seat]) }
  }

  "{line}\ngame over: {winners.join(" and ")} {if winners.size == 1 { "wins" } else { "tie" }}\n"
}

// Reads a step such as "2 back w-e", as the ends at which the ant comes and goes.
fn read_step(text: Str) -> (Int, Int) {
  [square, face, sides] = text.words().list() else panic("not a step")
  [from, to] = sides.split('-').map(side => {
    place = boards.end("{square}{side} {face}")
    end_number(place.edge, Int(place.face))
  }) else panic("not two sides")

  (from, to)
}

// Checks the two lines that announce a tour, and returns the loop that they're about.
fn announced_loop(squares: [Square], tapes: [Tape], route_line: Str, pay_line: Str) -> Trail {
  (owner, route) = route_line.cut_text("'s ant tours ")
  steps = (route else panic("not a tour")).split_text(", ").map(text => read_step(text))
  crossings = crossings_of(tapes).flat_map(each => [(each.from, each.to), (each.to, each.from)])
  for at, step in steps {
    expect crossings.has((step.1, steps[(at + 1) % steps.size].0))
  }

  walked = steps.map(step => (min(step.0, step.1), max(step.0, step.1))).sorted()
  loops = model_loops(squares, tapes)
  found = loops.first_where(trail => trail.stretches.map(each => (each.from, each.to)) == walked)
    else panic("not a loop")
  expect owner == found.owner() and pay_line == "{found.owner()} earns {found.worth()}"
  found
}

// Plays the choices, and checks all that the players can read after each one.
fn check_text(squares: [Square], players: Size, choices: [Choice]) {
  names = List.filled_by(players, seat => "p{seat}")
  var played = Game(squares, names), tapes = List<Tape>(), announced = List<Trail>()
  for at, choice in choices {
    move = choice.move_on(played.board) else break
    name = names[at % players]
    closed = played.play(name, move)
    tapes.push(Tape { first: move.first, second: move.second, join: move.join, seat: at % players })

    report = view.move_report(played, name, move, closed)
    tour_lines = report.lines().filter(line => line.contains(" tours ") or line.contains(" earns "))
    for pair in tour_lines.chunks(2) {
      announced.push(announced_loop(squares, tapes, pair[0], pair[1]))
    }

    loops = model_loops(squares, tapes)
    expect announced.size == loops.size and loops.all(each => announced.has(each))

    standing = model_standing(squares, tapes, names, (at + 1) % players, here: names)
    sheet_lines = model_sheet_lines(played.board)
    expect report.cut('\n').1
      == tour_lines.map(line => "{line}\n").join("") + sheet_lines + standing
    expect view.show(played, :sheets) == sheet_lines
    expect view.show(played, :score) == standing
    trail_lines = view.show(played, :trails).lines().map(line => copy line)
    expect trail_lines.sorted() == model_trail_lines(squares, tapes)

    rows = view.show(played, :look).lines().map(row => row.words().list().join(" "))
    expect rows[1..rows.size - 1] == model_look(squares, tapes)
  }

  expect played.is_over()
}

test "what players read agrees with the model after every move" (
  count: FewSquares,
  players: FewPlayers,
  seed: Int,
  choices: [Choice; 12],
) {
  check_text(paper.deal(count, seed), players, choices)
}

test "what players read agrees with the model through a long game for sixteen" {
  var rng = random.new(each(1, 2))
  choices = List.filled_by(40, _ => Choice {
    first: u8(rng.below(4)),  // Edges that are near each other close many small loops.
    second: u8(rng.below(4)),
    join: Join.all[rng.below(2)],
  })

  check_text(paper.deal(20, 1), 16, choices)
}
