// Lemmas that count edges.
part of board

// Each square has four edges, and each tape uses two of them. The rest are free.
proof fn edges_add_up(board: Board, free: [Edge]) {
  require free.all_distinct(edge => edge), every edge in free { board.is_free(edge) }
  claim (free.size + 2 * board.tapes.size == 4 * board.squares.size) == every edge: Edge {
    if board.is_free(edge) { free.has(edge) }
  }

  spec taped =
    board.tapes.map(tape => number_of(tape.first)) + board.tapes.map(tape => number_of(tape.second))
  prove every edge: Edge { taped.has(number_of(edge)) == board.is_taped(edge) }
  prove taped.all_distinct(number => number)

  spec listed = taped + free.map(edge => number_of(edge))
  spec count = 4 * board.squares.size
  prove every edge: Edge {
    listed.has(number_of(edge)) == (board.is_taped(edge) or free.has(edge))
  }

  prove listed.all_distinct(number => number)
  pigeonhole_in_range(listed, number => number, 0, count)

  if every edge: Edge {
    if board.is_free(edge) { free.has(edge) }
  } {
    prove every number in 0..count { listed.has(number) } by {
      spec edge = Edge { square: number / 4, side: Side.all[number % 4] }
      prove number_of(edge) == number and (board.is_taped(edge) or free.has(edge))
    }

    pigeonhole(range_list(0, count), number => number, listed)
  }
}
