// Going first is an advantage, so the seats are a queue for it. This remembers where each player
// sat in a room's last deal, and seats the next.

data Seat { number: Size, name: Text }

// Several seats can have one name, if a player has taken the name of another who had left. The last
// of them in the list counts, and the others wait until the name is given up.
pub type Rotation { seats: List<Seat> = [] }
  claim @seats.all_distinct(seat => seat.number)
  claim every seat in @seats { seat.number < @seats.size }

// `names` are the players of a deal, in the order of their seats.
pub fn Rotation.new(names: [Text]) -> Rotation {
  claim if names.all_distinct(name => name) {
    every name: Text { result.seat_of(name) == names.find(name) }
  }

  Rotation { seats: List.filled_by(names.size, number => Seat { number, name: names[number] }) }
}

// It's none for a newcomer.
pub fn Rotation.seat_of(self, name: Str) -> Size? {
  @seats.last_where(seat => seat.name == name)?.number
}

// A player takes their seat to their new name. A newcomer has none to take, and so gets any that
// goes with the name, as they would by joining under it.
pub fn Rotation.rename(edit self, name: Str, new_name: Str) {
  claim @seat_of(new_name) == ((old self).seat_of(name) else (old self).seat_of(new_name))
  claim every other: Text {
    if other != name and other != new_name { @seat_of(other) == (old self).seat_of(other) }
  }

  claim if (old self).seat_of(name) is none { identical(self, old self) }

  at = @seats.find_last_where(seat => seat.name == name) else return
  moved = @seats.remove(at)
  @seats.push(Seat { number: moved.number, name: new_name })
}

// Whoever went first now goes last, and the others who are still here have all moved nearer to the
// front. So whoever comes and goes, nobody who stays can be kept from going first.
pub spec fn has_rotated(previous: Rotation, names: [Text]) -> Bool {
  every to, name in names {
    if previous.seat_of(name) is some(from) {
      if from == 0 { to == names.size - 1 } else { to < from }
    }
  }
}

// The last game's players keep their order, newcomers follow in the order that they came in, and
// whoever went first goes to the back.
pub fn Rotation.next_seating(self, here: [Text]) -> List<Text> {
  proved require here.all_distinct(name => name)
  claim result.all_distinct(name => name) and has_rotated(self, result)
  claim (every name in result { here.has(name) }) and every name in here { result.has(name) }
  claim if here.all(name => @seat_of(name) is none) { result == here }

  prove every a in here {
    every b in here { a == b or @seat_of(a) is none or @seat_of(a) != @seat_of(b) }
  }

  var names = List<Text>()
  for seat in 1..@seats.size {
    invariant every to, name in names {
      here.has(name) and @seat_of(name) is some(from) and to < from < seat
    }

    invariant every name in here {
      if @seat_of(name) is some(from) and 0 < from < seat { names.has(name) }
    }

    if here.first_where(name => @seat_of(name) == seat) is some(player) { names.push(player) }
  }

  spec players = names
  for at, name in here {
    invariant names == players + here[..at].filter(each => @seat_of(each) is none)
    invariant names.all_distinct(each => each)

    if @seat_of(name) is none { names.push(name) }
  }

  if here.first_where(name => @seat_of(name) == 0) is some(opener) { names.push(opener) }
  names
}
