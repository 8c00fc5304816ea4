// Works out the lead that a tape would give a bot, without putting the tape on. There can be over
// 150,000 tapes to weigh, so each open trail is walked just once, and summed up.
import ./board { Board }
import ./game { Move }
import ./paper { End, Face, max_squares }
import ./tour { ant_on, bonus_points, haul_of }
import ./trail { open_trails }

// A point of score counts this much toward a player's standing, at either level.
const score_weight = 2

pub table Level | open_trail_weight: Int {
  easy          | 0
  hard          | 1
}

// All that a bot's tape depends on. `scores` has one for each seat, and `seat` is the bot's.
pub data Position { board: Board, scores: List<Int>, seat: Size, level: Level }

const square_words = (max_squares + 63) / 64

// An open trail. `fronts` and `backs` have a bit for each square that it visits on that face.
data Summary {
  worth: Int,
  ant: Size?,
  crumbs: Int,
  fronts: [u64; square_words] = [0; square_words],
  backs: [u64; square_words] = [0; square_words],
  shares: List<Share>,  // One for each seat.
}

// How often a trail crosses one player's tapes, and the oldest of them that it crosses. With no
// crossings, that's the tape that's about to be put on.
data Share { crossings: Int, oldest_tape: Size }

pub type Forecast {
  seat: Size,
  level: Level,
  standings: List<Int>,
  trails: List<Summary> = [],
  trail_at: List<Size>,  // For each free end, by its `end_number`.
}

fn end_number(end: End) -> Int { 8 * end.edge.square + 2 * Int(end.edge.side) + Int(end.face) }

pub fn Forecast.new(position: Position) -> Forecast {
  Position { board, scores, seat, level } = position
  var made = Forecast {
    seat,
    level,
    standings: scores.map(score => score_weight * score),
    trail_at: List.filled(8 * board.squares.size, 0),
  }

  for at, walk in open_trails(board) {
    for end in [walk.steps[0], walk.last_end(board)] { made.trail_at[end_number(end)] = at }
    summary = summarize(board, walk.steps, scores.size)
    if summary.ant is some(ant) {
      made.standings[ant] += level.open_trail_weight * summary.worth
    }

    made.trails.push(summary)
  }

  made
}

fn summarize(board: Board, steps: [End], seats: Size) -> Summary {
  haul = haul_of(board, steps)
  var summary = Summary {
    worth: haul.points(),
    ant: ant_on(board, steps),
    crumbs: haul.crumbs,
    shares: List.filled(seats, Share { crossings: 0, oldest_tape: board.tapes.size }),
  }

  for step in steps {
    edit visited = if step.face == :front { summary.fronts } else { summary.backs }
    visited[step.edge.square / 64] |= u64(1) << (step.edge.square % 64)

    at = board.tapes.find_where(tape => tape.touches(step.edge)) else continue
    edit share = summary.shares[board.tapes[at].seat]
    share.crossings += 1
    share.oldest_tape = min(share.oldest_tape, at)
  }

  summary
}

// The bot's standing after this legal move, less the highest standing of any other player.
pub fn Forecast.lead_after(self, move: Move) -> Int {
  one = @linked_from(move, :front)
  other = @linked_from(move, :back)

  // A tape makes a link on each face. If the two share a trail, they end up on the same one.
  var standings = copy @standings
  if one.any(trail => other.has(trail)) {
    @link(edit standings, [one[0], one[1], other[0], other[1]])
  } else {
    @link(edit standings, one)
    @link(edit standings, other)
  }

  own = standings.swap_remove(@seat)
  own - (standings.max() else panic("whoever deals has a seat too"))
}

// The two trails that a tape links, going from this face of its first edge.
fn Forecast.linked_from(self, move: Move, face: Face) -> [Size; 2] {
  beyond = if move.join == :straight { face } else { face.opposite() }
  [
    @trail_at[end_number(End { edge: move.first, face })],
    @trail_at[end_number(End { edge: move.second, face: beyond })],
  ]
}

// Updates the standings as the bot's tape makes some trails into one. `linked` has a trail once for
// each of its ends that the tape covers.
fn Forecast.link(self, edit standings: [Int], linked: [Size]) {
  var parts = List<Size>()
  for trail in linked { parts.push_unique(trail) }

  // It's a loop if both ends of every part are covered.
  weight = if linked.size == 2 * parts.size { score_weight } else { @level.open_trail_weight }
  if weight == 0 { return }

  for part in parts {
    Summary { ant, worth, .. } = @trails[part]
    if ant is some(seat) { standings[seat] -= @level.open_trail_weight * worth }
  }

  standings[@ant_of(parts, new_crossings: linked.size / 2)] += weight * @worth_of(parts)
}

fn Forecast.worth_of(self, parts: [Size]) -> Int {
  var worth = parts.sum(part => @trails[part].crumbs)
  for word in 0..square_words {
    var fronts = u64(0), backs = u64(0)
    for part in parts {
      fronts |= @trails[part].fronts[word]
      backs |= @trails[part].backs[word]
    }

    worth += bonus_points * (fronts & backs).count_ones()
  }

  worth
}

fn Forecast.ant_of(self, parts: [Size], new_crossings: Int) -> Size {
  var ant: Size = 0, best = Share { crossings: 0, oldest_tape: 0 }
  for seat in 0..@standings.size {
    var share = @trails[parts[0]].shares[seat]
    for part in parts[1..] {
      more = @trails[part].shares[seat]
      share.crossings += more.crossings
      share.oldest_tape = min(share.oldest_tape, more.oldest_tape)
    }

    if seat == @seat { share.crossings += new_crossings }
    if share.beats(best) {
      ant = seat
      best = share
    }
  }

  ant
}

fn Share.beats(self, other: Share) -> Bool {
  @crossings > other.crossings
    or (@crossings == other.crossings and @oldest_tape < other.oldest_tape)
}
