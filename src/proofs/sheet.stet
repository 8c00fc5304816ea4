// Lemmas about routes.
part of sheet

spec fn flipped(spot: Spot) -> Spot { Spot { square: spot.square, face: spot.face.opposite() } }

proof fn route_to_itself(board: Board, spot: Spot) {
  claim has_route(board, spot, spot)

  prove leads(board, Route { spots: [spot] }, spot, spot)
}

proof fn route_of_one_step(board: Board, from: Spot, to: Spot) {
  require is_step(board, from, to)
  claim has_route(board, from, to)

  prove leads(board, Route { spots: [from, to] }, from, to)
}

proof fn routes_join(board: Board, from: Spot, middle: Spot, to: Spot) {
  require has_route(board, from, middle), has_route(board, middle, to)
  claim has_route(board, from, to)

  prove every first: Route {
    if leads(board, first, from, middle) { has_route(board, from, to) }
  } by {
    prove every second: Route {
      if leads(board, second, middle, to) { has_route(board, from, to) }
    } by {
      prove leads(board, Route { spots: first.spots + second.spots[1..] }, from, to)
    }
  }
}

// A route can be walked backward, on the other side of the paper.
proof fn route_returns_underneath(board: Board, from: Spot, to: Spot) {
  require has_route(board, from, to)
  claim has_route(board, flipped(to), flipped(from))

  prove every route: Route {
    if leads(board, route, from, to) { has_route(board, flipped(to), flipped(from)) }
  } by {
    spec back = route.spots.reversed().map(spot => flipped(spot))
    prove leads(board, Route { spots: back }, flipped(to), flipped(from))
  }
}

proof fn route_reverses(board: Board, from: Spot, to: Spot) {
  require has_route(board, from, to)
  claim has_route(board, to, from)

  prove every route: Route {
    if leads(board, route, from, to) { has_route(board, to, from) }
  } by {
    prove leads(board, Route { spots: route.spots.reversed() }, to, from)
  }
}

// Walk to the other square, go round to its opposite face, and come back underneath.
proof fn turning_over_spreads(board: Board, square: Size, other: Size) {
  require reaches(board, square, other, :front) or reaches(board, square, other, :back)
  claim if reaches(board, other, other, :back) { reaches(board, square, square, :back) }

  if reaches(board, other, other, :back) {
    start = Spot { square, face: :front }
    there = Spot {
      square: other,
      face: if reaches(board, square, other, :front) { :front } else { :back },
    }

    route_reverses(board, Spot { square: other, face: :front }, Spot { square: other, face: :back })
    routes_join(board, start, there, flipped(there))
    route_returns_underneath(board, start, there)
    routes_join(board, start, flipped(there), flipped(start))  // This completes the round trip.
  }
}

// No route leaves a set that no step leaves.
proof fn routes_stay_inside(board: Board, spots: [Spot], from: Spot, to: Spot) {
  require spots.has(from), has_route(board, from, to)
  require every spot in spots {
    every next: Spot {
      if is_step(board, spot, next) { spots.has(next) }
    }
  }

  claim spots.has(to)

  prove every route: Route {
    if leads(board, route, from, to) { spots.has(to) }
  } by {
    prove every i in 0..route.spots.size { spots.has(route.spots[i]) }
  }
}

// A route that comes to one side of a tape can go on to the other.
proof fn routes_cross_tape(board: Board, square: Size, tape: Tape, face: Face) {
  require board.tapes.has(tape)
  claim reaches(board, square, tape.first.square, face)
    == reaches(board, square, tape.second.square, tape.face_after(face))

  start = Spot { square, face: :front }
  near = Spot { square: tape.first.square, face }
  far = Spot { square: tape.second.square, face: tape.face_after(face) }

  // The tape can be crossed in either direction.
  if has_route(board, start, near) {
    route_of_one_step(board, near, far)
    routes_join(board, start, near, far)
  } else if has_route(board, start, far) {
    route_of_one_step(board, far, near)
    routes_join(board, start, far, near)
  }
}

proof fn routes_stay_on_sheet(board: Board, sheet: Sheet, from: Size, to: Size) {
  require is_whole(board, sheet),
    reaches(board, from, to, :front) or reaches(board, from, to, :back)
  claim sheet.squares.has(from) == sheet.squares.has(to)

  start = Spot { square: from, face: :front }
  finish = Spot { square: to, face: if reaches(board, from, to, :front) { :front } else { :back } }
  prove every route: Route {
    if leads(board, route, start, finish) { sheet.squares.has(from) == sheet.squares.has(to) }
  } by {
    prove every i in 0..route.spots.size {
      sheet.squares.has(route.spots[i].square) == sheet.squares.has(from)
    }
  }
}

// They're all different, and each is on one of the board's squares.
spec fn are_on_board(board: Board, spots: [Spot]) -> Bool {
  spots.all_distinct(spot => spot) and every spot in spots { spot.square < board.squares.size }
}

// A square has only two faces.
proof fn spots_run_out(board: Board, spots: [Spot]) {
  require are_on_board(board, spots)
  claim spots.size <= 2 * board.squares.size

  pigeonhole_in_range(spots, spot => 2 * spot.square + Int(spot.face), 0, 2 * board.squares.size)
}
