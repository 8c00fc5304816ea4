// Plays whole games against a model that follows no trail and no route. It only gives the same
// label to things that are joined, and it calls none of the game's rules.
import ./board { Tape }
import ./boards { Choice }
import ./game { Game }
import ./paper { Edge, Square }
import ./sheet { sheets }

type Labels { of: List<Int> }

fn Labels.new(count: Size) -> Labels { Labels { of: List.filled_by(count, i => Int(i)) } }

fn Labels.join(edit self, a: Int, b: Int) {
  @of = @of.map(label => if label == @of[a] { @of[b] } else { label })
}

// Each square has eight trail ends: north, east, south and west on the front, and then on the back.
fn end_number(edge: Edge, face: Int) -> Int { 8 * edge.square + 4 * face + Int(edge.side) }

fn face_beyond(tape: Tape, face: Int) -> Int {
  if tape.join == :twist { 1 - face } else { face }
}

data Stretch { from: Int, to: Int, crumbs: Int }

fn stretches_of(squares: [Square]) -> List<Stretch> {
  var found = List<Stretch>()
  for at, square in squares {
    for face, print in [square.front, square.back] {
      [second, third, fourth] = match print.pattern {
        :to_east => [1, 2, 3]
        :to_south => [2, 1, 3]
        :to_west => [3, 1, 2]
      }

      north = 8 * at + 4 * face
      found.push(Stretch { from: north, to: north + second, crumbs: print.north_crumbs })
      found.push(Stretch { from: north + third, to: north + fourth, crumbs: print.other_crumbs })
    }
  }

  found
}

fn model_scores(squares: [Square], tapes: [Tape], players: Size) -> List<Int> {
  stretches = stretches_of(squares)
  var trails = Labels(8 * squares.size)
  for stretch in stretches { trails.join(stretch.from, stretch.to) }
  for tape in tapes {
    for face in 0..2 {
      trails.join(end_number(tape.first, face), end_number(tape.second, face_beyond(tape, face)))
    }
  }

  var scores = List.filled(players, 0)
  for label in Set.of(trails.of) {
    mine = stretches.filter(stretch => trails.of[stretch.from] == label)
    var crossings = List<Size>()
    for tape in tapes {
      for face in 0..2 {
        if trails.of[end_number(tape.first, face)] == label { crossings.push(tape.seat) }
      }
    }

    // An open trail has one more stretch than it has crossings.
    if crossings.size < mine.size { continue }

    var ant = crossings[0]
    for seat in crossings {
      if crossings.count(other => other == seat) > crossings.count(other => other == ant) {
        ant = seat
      }
    }

    faces = Set.of(mine.map(stretch => stretch.from / 4))
    scores[ant] += mine.sum(stretch => stretch.crumbs)
    scores[ant] += 5 * faces.count(face => face % 2 == 0 and faces.has(face + 1))
  }

  scores
}

// Returns each sheet's squares, and whether its first square's two faces are joined.
fn model_sheets(count: Size, tapes: [Tape]) -> List<(List<Int>, Bool)> {
  var pieces = Labels(count), faces = Labels(2 * count)
  for tape in tapes {
    pieces.join(tape.first.square, tape.second.square)
    for face in 0..2 {
      faces.join(2 * tape.first.square + face, 2 * tape.second.square + face_beyond(tape, face))
    }
  }

  all = List.filled_by(count, square => Int(square))
  Set.of(pieces.of).map(label => {
    members = all.filter(square => pieces.of[square] == label)
    (members, faces.of[2 * members[0]] == faces.of[2 * members[0] + 1])
  })
}

type FewSquares = Int where 1 <= it <= 6
type FewPlayers = Int where 1 <= it <= 3

test "a whole game agrees with the model after every move" (
  count: FewSquares,
  players: FewPlayers,
  seed: Int,
  choices: [Choice; 12],
) {
  squares = paper.deal(count, seed)
  var played = Game(squares, List.filled_by(players, seat => "p{seat}"))
  for at, choice in choices {
    move = choice.move_on(played.board) else break
    played.play("p{at % players}", move)
    expect List.filled_by(players, seat => played.score(seat))
      == model_scores(squares, played.board.tapes, players)
    expect sheets(played.board)
        .map(piece => (piece.squares.map(square => Int(square)), piece.is_one_sided))
      == model_sheets(count, played.board.tapes)
  }

  // By the end, the ants have eaten exactly what was printed.
  expect played.is_over() and played.board.free_edges().is_empty()
  expect played.tours.sum(each => each.haul.crumbs)
    == stretches_of(squares).sum(stretch => stretch.crumbs)
}
