// The paper squares, and what's printed on them.
import random

pub const max_squares = 99
const max_crumbs = 3

pub type SquareCount = Int where 1 <= it <= max_squares
pub type Crumbs = Int where 0 <= it <= max_crumbs

pub type Face = front | back

pub fn Face.opposite(self) -> Face {
  if self == :front { :back } else { :front }
}

// North, east, south and west, as seen from the front. A side has the same name on the back.
pub type Side = n | e | s | w

// Squares count from 0 here, and from 1 for players.
pub data Edge { square: Size, side: Side }

// Where a trail meets an edge. Each edge has one of these on each face.
pub data End { edge: Edge, face: Face }

// The three ways for two trails to link four sides, named for the side that north is linked to.
pub type Pattern = to_east | to_south | to_west

pub table other_side(pattern: Pattern, side: Side) -> Side {
  :to_east  | :n => :e
  :to_east  | :e => :n
  :to_east  | :s => :w
  :to_east  | :w => :s
  :to_south | :n => :s
  :to_south | :s => :n
  :to_south | :e => :w
  :to_south | :w => :e
  :to_west  | :n => :w
  :to_west  | :w => :n
  :to_west  | :e => :s
  :to_west  | :s => :e
}

// What's on one face: a trail that touches north, another that doesn't, and the crumbs on each.
pub data Print { pattern: Pattern, north_crumbs: Crumbs, other_crumbs: Crumbs }

// Says whether this side is north, or the one that the pattern is named for.
pub spec fn Print.is_on_north_trail(self, side: Side) -> Bool {
  named: Side = match @pattern {
    :to_east => :e
    :to_south => :s
    :to_west => :w
  }

  side == :n or side == named
}

// The crumbs on the trail that touches this side.
pub fn Print.crumbs(self, side: Side) -> Crumbs {
  if side == :n or other_side(@pattern, side) == :n { @north_crumbs } else { @other_crumbs }
}

// A trail links two different sides, and is the same trail from either one.
claim every print: Print {
  every side: Side {
    other_side(print.pattern, side) != side
      and other_side(print.pattern, other_side(print.pattern, side)) == side
      and print.crumbs(other_side(print.pattern, side)) == print.crumbs(side)
  }
}

pub data Square { front: Print, back: Print }

pub fn Square.print(self, face: Face) -> Print {
  if face == :front { @front } else { @back }
}

// The same seed always gives the same squares.
pub fn deal(count: SquareCount, seed: Int) -> List<Square> {
  var rng = random.new(seed), squares = List<Square>()
  for _ in 0..count {
    front = random_print(edit rng)
    squares.push(Square { front, back: random_print(edit rng) })
  }

  squares
}

fn random_print(edit rng: random.Rng) -> Print {
  pattern = Pattern.all[rng.below(Pattern.all.size)]
  north_crumbs = rng.between(0, max_crumbs)
  Print { pattern, north_crumbs, other_crumbs: rng.between(0, max_crumbs) }
}
