import ./boards { end, taped }
import ./trail { follow }

fn haul_from(start: Str, table: Board) -> Haul { haul_of(table, follow(table, end(start)).steps) }

fn ant_from(start: Str, table: Board) -> Size? { ant_on(table, follow(table, end(start)).steps) }

test "a tour of one face earns just its crumbs" {
  expect haul_from("1n back", taped(1, ["1n 1s straight"])).points() == 2
}

test "each square that's visited on both faces earns a bonus" {
  haul = haul_from("1w front", taped(2, ["1e 2w straight", "2e 1w twist"]))
  expect haul == Haul { crumbs: 6, bonus_squares: [0, 1] }
  expect haul.points() == 16
}

test "the front of one square and the back of another earn no bonus" {
  expect haul_from("1n front", taped(2, ["1s 2n twist", "2s 1n twist"])).points() == 3
}

test "a square earns one bonus, however often it's visited" {
  expect haul_from("1n front", taped(1, ["1s 1e straight", "1w 1n twist"]))
    == Haul { crumbs: 6, bonus_squares: [0] }
}

// Seats 0 and 1 put these tapes on in turn.
test "the ant is that of the most tapes, and then of the first" {
  expect ant_from("1w front", taped(1, [])) is none
  expect ant_from("1w front", taped(2, ["1e 2w straight", "2e 1w straight"])) == 0
  expect ant_from("1w front", taped(2, ["1n 1s straight", "2e 1w straight", "1e 2w straight"])) == 1

  outnumbered: List<Str> = ["1e 2w straight", "2e 3w straight", "1n 1s straight", "3e 1w straight"]
  expect ant_from("1w front", taped(3, outnumbered)) == 1
}
