// The squares on the table, and the tapes between them.
part proofs/board

import ./paper { Edge, End, Face, Side, Square, other_side }
import ./refusal { Refusal }

// A straight tape leads from front to front and from back to back. A twist swaps the faces.
pub type Join = straight | twist

// `seat` is the player who put it on.
pub data Tape { first: Edge, second: Edge, join: Join, seat: Size }

pub fn Tape.touches(self, edge: Edge) -> Bool {
  claim result == [@first, @second].has(edge)

  edge == @first or edge == @second
}

// The face that an ant is on after it crosses from this one.
pub fn Tape.face_after(self, face: Face) -> Face {
  if @join == :straight { face } else { face.opposite() }
}

// Says whether an ant that leaves by one of these ends comes in by the other.
pub spec fn Tape.links(self, from: End, to: End) -> Bool {
  ((from.edge == @first and to.edge == @second) or (from.edge == @second and to.edge == @first))
    and (from.face == to.face) == (@join == :straight)
}

// The tapes are in the order that they were put on.
pub type Board { pub readonly squares: List<Square>, pub readonly tapes: List<Tape> = [] }
  claim every tape in @tapes {
    tape.first.square < @squares.size and tape.second.square < @squares.size
  }

  // Each edge is taped at most once.
  claim every tape in @tapes { tape.first != tape.second }
  claim every j in 0..@tapes.size {
    every i in 0..j {
      not @tapes[i].touches(@tapes[j].first) and not @tapes[i].touches(@tapes[j].second)
    }
  }

pub fn Board.new(take squares: List<Square>) -> Board {
  claim result.squares == squares and result.tapes.is_empty()

  Board { squares }
}

pub fn Board.has(self, edge: Edge) -> Bool { edge.square < @squares.size }

pub fn Board.is_taped(self, edge: Edge) -> Bool { @tapes.any(tape => tape.touches(edge)) }

pub fn Board.is_free(self, edge: Edge) -> Bool {
  claim result
    == (edge.square < @squares.size
      and every tape in @tapes { tape.first != edge and tape.second != edge })

  @has(edge) and not @is_taped(edge)
}

// Says whether every edge is taped.
pub fn Board.is_full(self) -> Bool {
  claim result == every edge: Edge { not @is_free(edge) }

  proof edges_add_up(self, [])
  @tapes.size == 2 * @squares.size
}

// Numbers the edges from 0, for proofs that count them.
pub spec fn number_of(edge: Edge) -> Int { 4 * edge.square + Int(edge.side) }

pub fn Board.free_edges(self) -> List<Edge> {
  claim every edge: Edge { result.has(edge) == @is_free(edge) }
  claim result.all_distinct(edge => edge)
  claim every j in 0..result.size {
    every i in 0..j { number_of(result[i]) < number_of(result[j]) }
  }

  var edges = List<Edge>()
  for square in 0..@squares.size {
    for at, side in Side.all {
      invariant every edge: Edge {
        edges.has(edge) == (@is_free(edge) and number_of(edge) < 4 * square + at)
      }

      edge = Edge { square, side }
      if @is_free(edge) { edges.push(edge) }
    }
  }

  edges
}

// Any two free edges can be taped, and nothing else can.
pub spec fn Board.can_join(self, first: Edge, second: Edge) -> Bool {
  first != second and @is_free(first) and @is_free(second)
}

// No edge is ever left over with nothing to be taped to.
pub proof fn Board.free_edge_has_partner(self, edge: Edge) {
  claim if @is_free(edge) {
    any other: Edge { @can_join(edge, other) }
  }

  if @is_free(edge) { edges_add_up(self, [edge]) }
}

pub fn Board.add(edit self, tape: Tape) fails Refusal {
  claim succeeds == (old self).can_join(tape.first, tape.second)
  claim @tapes == if succeeds { old @tapes + [tape] } else { old @tapes }
  claim @squares == old @squares

  if not @has(tape.first) or not @has(tape.second) { fail Refusal.no_such_square }
  if tape.first == tape.second { fail Refusal.same_edge }
  if @is_taped(tape.first) or @is_taped(tape.second) { fail Refusal.already_taped }
  @tapes.push(tape)
}

pub spec fn Board.links(self, from: End, to: End) -> Bool {
  any tape in @tapes { tape.links(from, to) }
}

// Where an ant that leaves by this end comes in, or none if the edge is free.
pub fn Board.across(self, end: End) -> End? {
  claim (result is not none) == @is_taped(end.edge)
  claim if result is some(to) { @links(end, to) and @has(to.edge) }
  claim every to: End {
    if @links(end, to) { result == to }
  }

  tape = try @tapes.first_where(each => each.touches(end.edge))
  End {
    edge: if end.edge == tape.first { tape.second } else { tape.first },
    face: tape.face_after(end.face),
  }
}

// Each end is linked to at most one other.
pub proof fn Board.links_are_pairs(self, a: End, b: End, c: End, d: End) {
  claim if @links(a, b) and @links(c, d) { (a == c) == (b == d) }
}

// Says whether these are the two ends of one printed stretch of trail.
pub spec fn Board.is_stretch(self, one: End, other: End) -> Bool {
  square = @squares.get(one.edge.square) else return false
  print = if one.face == :front { square.front } else { square.back }
  other.edge.square == one.edge.square
    and other.face == one.face
    and other.edge.side != one.edge.side
    and print.is_on_north_trail(other.edge.side) == print.is_on_north_trail(one.edge.side)
}

// The other end of the stretch of trail that's printed from this one.
pub fn Board.far_end(self, end: End) -> End {
  require @has(end.edge)
  claim never panics
  claim every other: End { (other == result) == @is_stretch(end, other) }

  pattern = @squares[end.edge.square].print(end.face).pattern
  End {
    edge: Edge { square: end.edge.square, side: other_side(pattern, end.edge.side) },
    face: end.face,
  }
}

// The crumbs on the stretch that has this end.
pub fn Board.crumbs(self, end: End) -> Int {
  @squares[end.edge.square].print(end.face).crumbs(end.edge.side)
}

pub fn Board.is_same_stretch(self, one: End, other: End) -> Bool {
  claim result == ((one.edge.square < @squares.size and other == one) or @is_stretch(one, other))

  @has(one.edge) and (other == one or other == @far_end(one))
}
