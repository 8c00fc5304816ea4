// Going first is an advantage, so the seats are a queue for it. This remembers where each player
// sat in a room's last deal, and seats the next.
import ./game { Player }

// A seat is kept by a player who has stayed since the game ended, and follows them to any name. Any
// other is left under its name, for whoever has that name at the next deal.
data Seat { name: Text, is_kept: Bool = false }

pub type Rotation { seats: List<Seat> = [] }
  claim every at, seat in @seats { not seat.is_kept or @seats.find(seat) == at }

// `names` are the players of a deal, in the order of their seats. Until the game ends, a seat goes
// with its name.
pub fn Rotation.new(names: [Text]) -> Rotation {
  claim every name: Text { result.kept_by(name) is none }
  claim if names.all_distinct(name => name) {
    every name: Text { result.left_under(name) == names.find(name) }
  }

  Rotation { seats: names.map(name => Seat { name }) }
}

pub fn Rotation.kept_by(self, name: Str) -> Size? {
  @seats.find_where(seat => seat.name == name and seat.is_kept)
}

// Of several seats, it's the one that's furthest back in line. The first seat's player goes last.
pub fn Rotation.left_under(self, name: Str) -> Size? {
  if @seats.first() is some(seat) and seat.name == name and not seat.is_kept { return 0 }
  @seats.find_last_where(seat => seat.name == name and not seat.is_kept)
}

// The seat that someone of this name is placed by. It's none for a newcomer.
pub fn Rotation.seat_of(self, name: Str) -> Size? { @kept_by(name) else @left_under(name) }

// `players` are those of a game that has just ended. Whoever is there keeps their seat.
pub fn Rotation.after_game(players: [Player]) -> Rotation {
  proved require players.all_distinct(player => player.name)
  claim is_settled(players, result)

  Rotation { seats: players.map(player => Seat { name: player.name, is_kept: not player.is_away }) }
}

pub fn Rotation.leave(edit self, name: Str) {
  claim is_left(old self, name, self)

  at = @kept_by(name) else return
  @seats[at].is_kept = false
}

pub fn Rotation.rename(edit self, name: Str, new_name: Str) {
  proved require name != new_name and @kept_by(new_name) is none
  claim is_carried(old self, name, new_name, self)

  at = @kept_by(name) else return
  @seats[at].name = new_name
}

pub spec fn further_back(seat: Size?, other: Size?) -> Size? {
  a = seat else return other
  b = other else return seat
  if a == 0 or b == 0 { 0 } else { max(a, b) }
}

// Each player who is there keeps their seat, and the others' are left under their names.
pub spec fn is_settled(players: [Player], now: Rotation) -> Bool {
  every name: Text {
    now.kept_by(name) == players.find_where(player => player.name == name and not player.is_away)
      and now.left_under(name)
        == players.find_where(player => player.name == name and player.is_away)
  }
}

// Any seat that this player kept is now left under their name. Nobody else's has changed.
pub spec fn is_left(was: Rotation, name: Str, now: Rotation) -> Bool {
  now.kept_by(name) is none
    and now.left_under(name) == further_back(was.kept_by(name), was.left_under(name))
    and every other: Text {
      other == name
        or (now.kept_by(other) == was.kept_by(other)
          and now.left_under(other) == was.left_under(other))
    }
}

// Any seat that this player kept has gone with them to their new name, and no other has moved.
pub spec fn is_carried(was: Rotation, name: Str, new_name: Str, now: Rotation) -> Bool {
  now.kept_by(new_name) == was.kept_by(name)
    and now.kept_by(name) is none
    and (every other: Text {
      other == name or other == new_name or now.kept_by(other) == was.kept_by(other)
    })
    and every other: Text { now.left_under(other) == was.left_under(other) }
}

// Whoever went first now goes last, and the others who are still here have all moved nearer to the
// front. So whoever comes and goes, nobody who stays can be kept from going first.
pub spec fn has_rotated(previous: Rotation, names: [Text]) -> Bool {
  every to, name in names {
    if (previous.kept_by(name) else previous.left_under(name)) is some(from) {
      if from == 0 { to == names.size - 1 } else { to < from }
    }
  }
}

// The last game's players keep their order, newcomers follow in the order that they came in, and
// whoever went first goes to the back.
pub fn Rotation.next_seating(self, here: [Text]) -> List<Text> {
  proved require here.all_distinct(name => name)
  claim result.all_distinct(name => name) and has_rotated(self, result)
  claim (every name in result { here.has(name) }) and every name in here { result.has(name) }
  claim if here.all(name => @seat_of(name) is none) { result == here }

  var names = List<Text>()
  for seat in 1..@seats.size {
    invariant every to, name in names {
      here.has(name) and @seat_of(name) is some(from) and to < from < seat
    }

    invariant every name in here {
      if @seat_of(name) is some(from) and 0 < from < seat { names.has(name) }
    }

    if here.first_where(name => @seat_of(name) == seat) is some(player) { names.push(player) }
  }

  spec players = names
  for at, name in here {
    invariant names == players + here[..at].filter(each => @seat_of(each) is none)
    invariant names.all_distinct(each => each)

    if @seat_of(name) is none { names.push(name) }
  }

  if here.first_where(name => @seat_of(name) == 0) is some(opener) { names.push(opener) }
  names
}
