// Walks an ant along a trail. A trail is made of stretches, each printed on one face of one square,
// and a walk is a list of steps, which are the ends at which the ant comes on to each stretch.
import ./board { Board, number_of }
import ./paper { End, Face }

pub spec fn is_walk(board: Board, steps: [End]) -> Bool {
  steps.size > 0
    and (every step in steps { board.has(step.edge) })
    and every i in 1..steps.size { board.links(board.far_end(steps[i - 1]), steps[i]) }
}

pub spec fn is_loop(board: Board, steps: [End]) -> Bool {
  is_walk(board, steps) and board.links(board.far_end(steps[steps.size - 1]), steps[0])
}

// No stretch is walked twice, in either direction.
pub spec fn never_repeats(board: Board, steps: [End]) -> Bool {
  every j in 0..steps.size {
    every i in 0..j { not board.is_same_stretch(steps[i], steps[j]) }
  }
}

pub data Walk { steps: List<End>, is_closed: Bool }

// The end at which the ant leaves its last stretch.
pub fn Walk.last_end(self, board: Board) -> End { board.far_end(@steps[@steps.size - 1]) }

// Walks from `start` until the ant is back there, or comes to a free edge.
pub fn follow(board: Board, start: End) -> Walk {
  proved require board.has(start.edge)
  claim terminates
  claim is_walk(board, result.steps) and result.steps[0] == start
  claim never_repeats(board, result.steps)
  claim result.is_closed == is_loop(board, result.steps)
  claim result.is_closed
    or not board.is_taped(board.far_end(result.steps[result.steps.size - 1]).edge)

  var steps: List<End> = [start]
  loop {
    // The steps so far follow the trail from its start, with no stretch twice.
    invariant is_walk(board, steps) and steps[0] == start and never_repeats(board, steps)
    decreases 8 * board.squares.size - steps.size

    next = board.across(board.far_end(steps[steps.size - 1]))
      else return Walk { steps, is_closed: false }
    if next == start { return Walk { steps, is_closed: true } }
    proof next_stretch_is_new(board, steps, next)
    steps.push(next)
    proof ends_run_out(board, steps)
  }
}

// Returns one walk along the whole of each trail that hasn't closed.
pub fn open_trails(board: Board) -> List<Walk> {
  var found = List<Walk>(), far_ends = Set<End>()
  for edge in board.free_edges() {
    for face in Face.all {
      start = End { edge, face }
      if far_ends.has(start) { continue }
      walk = follow(board, start)
      far_ends.add(walk.last_end(board))
      found.push(walk)
    }
  }

  found
}

// Only one end leads to each end, so a walk can only meet itself at its start.
proof fn next_stretch_is_new(board: Board, steps: [End], next: End) {
  require is_walk(board, steps), never_repeats(board, steps)
  require board.links(board.far_end(steps[steps.size - 1]), next), next != steps[0]
  claim every i in 0..steps.size { not board.is_same_stretch(steps[i], next) }

  spec last = steps.size - 1
  prove every i in 0..steps.size { not board.is_same_stretch(steps[i], next) } by {
    if i < last {
      board.links_are_pairs(board.far_end(steps[i]), steps[i + 1], next, board.far_end(steps[last]))
    }
  }
}

// A square has only eight ends.
pub proof fn ends_run_out(board: Board, ends: [End]) {
  require ends.all_distinct(end => end), every end in ends { board.has(end.edge) }
  claim ends.size <= 8 * board.squares.size

  pigeonhole_in_range(
    ends,
    end => 2 * number_of(end.edge) + Int(end.face),
    0,
    8 * board.squares.size,
  )
}
