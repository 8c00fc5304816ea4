// Finds the sheets that the tapes have made, and which of them are one-sided.
part proofs/sheet

import ./board { Board, Tape }
import ./paper { Face }

// One face of one square.
pub data Spot { square: Size, face: Face }

// A walk across the paper. It can go anywhere on a face, and needn't follow a trail.
pub spec data Route { spots: List<Spot> }

pub spec fn crosses(tape: Tape, from: Spot, to: Spot) -> Bool {
  ((from.square == tape.first.square and to.square == tape.second.square)
      or (from.square == tape.second.square and to.square == tape.first.square))
    and (from.face == to.face) == (tape.join == :straight)
}

pub spec fn is_step(board: Board, from: Spot, to: Spot) -> Bool {
  any tape in board.tapes { crosses(tape, from, to) }
}

pub spec fn leads(board: Board, route: Route, from: Spot, to: Spot) -> Bool {
  route.spots.size > 0
    and route.spots[0] == from
    and route.spots[route.spots.size - 1] == to
    and every i in 1..route.spots.size { is_step(board, route.spots[i - 1], route.spots[i]) }
}

pub spec fn has_route(board: Board, from: Spot, to: Spot) -> Bool {
  any route: Route { leads(board, route, from, to) }
}

// Says whether some route leads from the front of one square to the given face of another.
pub spec fn reaches(board: Board, from: Size, to: Size, face: Face) -> Bool {
  has_route(board, Spot { square: from, face: :front }, Spot { square: to, face })
}

// The squares are in order. A loose square is a sheet by itself.
pub data Sheet { squares: List<Size>, is_one_sided: Bool }

// The sheet has just the squares that routes lead to from this one.
pub spec fn is_sheet_of(board: Board, sheet: Sheet, square: Size) -> Bool {
  every other: Size {
    sheet.squares.has(other)
      == (other < board.squares.size
        and (reaches(board, square, other, :front) or reaches(board, square, other, :back)))
  }
}

// No tape leads off the sheet.
pub spec fn is_whole(board: Board, sheet: Sheet) -> Bool {
  every tape in board.tapes {
    sheet.squares.has(tape.first.square) == sheet.squares.has(tape.second.square)
  }
}

// Some route across the sheet returns to a square's opposite face.
pub spec fn turns_over(board: Board, sheet: Sheet) -> Bool {
  any square in sheet.squares { reaches(board, square, square, :back) }
}

// No square is on two sheets.
pub spec fn are_apart(found: [Sheet]) -> Bool {
  every j in 0..found.size {
    every i in 0..j {
      every square in found[j].squares { not found[i].squares.has(square) }
    }
  }
}

// Returns every sheet, in the order of their lowest squares.
pub fn sheets(board: Board) -> List<Sheet> {
  claim every sheet in result { is_whole(board, sheet) }
  claim every sheet in result { sheet.is_one_sided == turns_over(board, sheet) }
  claim every sheet in result {
    any square in sheet.squares { is_sheet_of(board, sheet, square) }
  }

  claim every square in 0..board.squares.size {
    any sheet in result { sheet.squares.has(square) }
  }

  claim are_apart(result)

  var found = List<Sheet>()
  for square in 0..board.squares.size {
    invariant are_apart(found) and every sheet in found { is_whole(board, sheet) }

    if found.any(sheet => sheet.squares.has(square)) { continue }
    new_sheet = sheet_of(board, square)
    prove every sheet in found {
      every other in new_sheet.squares { not sheet.squares.has(other) }
    } by {
      routes_stay_on_sheet(board, sheet, square, other)
    }

    found.push(new_sheet)
  }

  found
}

fn sheet_of(board: Board, square: Size) -> Sheet {
  proved require square < board.squares.size
  claim result.squares.has(square) and is_sheet_of(board, result, square)
  claim is_whole(board, result)
  claim result.is_one_sided == turns_over(board, result)

  spots = reachable(board, Spot { square, face: :front })
  var squares = List<Size>()
  for other in 0..board.squares.size {
    invariant every each: Size {
      squares.has(each)
        == (each < other
          and (reaches(board, square, each, :front) or reaches(board, square, each, :back)))
    }

    if spots.has(Spot { square: other, face: :front })
        or spots.has(Spot { square: other, face: :back }) {
      squares.push(other)
    }
  }

  proof route_to_itself(board, Spot { square, face: :front })

  // One square is enough to look at, since a route that turns over any other can be extended to it.
  prove every other in squares {
    if reaches(board, other, other, :back) { reaches(board, square, square, :back) }
  } by {
    turning_over_spreads(board, square, other)
  }

  prove every tape in board.tapes {
    squares.has(tape.first.square) == squares.has(tape.second.square)
  } by {
    routes_cross_tape(board, square, tape, :front)
    routes_cross_tape(board, square, tape, :back)
  }

  Sheet { squares, is_one_sided: spots.has(Spot { square, face: :back }) }
}

fn reachable(board: Board, start: Spot) -> List<Spot> {
  proved require start.square < board.squares.size
  claim terminates
  claim every spot: Spot { result.has(spot) == has_route(board, start, spot) }

  proof route_to_itself(board, start)
  var found: List<Spot> = [start], done: Size = 0
  while done < found.size {
    invariant every spot in found { has_route(board, start, spot) }

    // Every step from a spot that's done leads to one that's been found.
    invariant every i in 0..done {
      every to: Spot {
        if is_step(board, found[i], to) { found.has(to) }
      }
    }

    invariant are_on_board(board, found) and done <= 2 * board.squares.size
    decreases 2 * board.squares.size - done

    proof spots_run_out(board, found)
    here = found[done]
    nearby = neighbors(board, here)
    prove every next in nearby { has_route(board, start, next) } by {
      route_of_one_step(board, here, next)
      routes_join(board, start, here, next)
    }

    for at, next in nearby {
      invariant every i in 0..at { found.has(nearby[i]) }

      found.push_unique(next)
    }

    done += 1
  }

  prove every spot: Spot {
    if has_route(board, start, spot) { found.has(spot) }
  } by {
    routes_stay_inside(board, found, start, spot)
  }

  found
}

fn neighbors(board: Board, from: Spot) -> List<Spot> {
  claim every to: Spot { result.has(to) == is_step(board, from, to) }

  var found = List<Spot>()
  for tape in board.tapes {
    face = tape.face_after(from.face)
    if tape.first.square == from.square { found.push(Spot { square: tape.second.square, face }) }
    if tape.second.square == from.square { found.push(Spot { square: tape.first.square, face }) }
  }

  found
}
