// Going first is an advantage, so a room's players stand in line for it. This remembers each one's
// place in that line, and seats the next deal.
import ./game { Player }

// A place is kept by a player who has stayed since the game ended, and follows them to any name.
// Any other is left under its name, for whoever has that name at the next deal.
data PlaceInLine { name: Text, is_kept: Bool = false }

// A place has the number of the seat that it had in the last deal, so place 0 went first.
pub type Rotation { places: List<PlaceInLine> = [] }
  claim every at, place in @places { not place.is_kept or @places.find(place) == at }

// `names` are the players of a deal, in the order of their seats. Until the game ends, a place goes
// with its name.
pub fn Rotation.new(names: [Text]) -> Rotation {
  claim every name: Text { result.kept_by(name) is none }
  claim if names.all_distinct(name => name) {
    every name: Text { result.left_under(name) == names.find(name) }
  }

  Rotation { places: names.map(name => PlaceInLine { name }) }
}

pub fn Rotation.kept_by(self, name: Str) -> Size? {
  @places.find_where(place => place.name == name and place.is_kept)
}

// Of several places, it's the one that's furthest back in line. Place 0 goes last.
pub fn Rotation.left_under(self, name: Str) -> Size? {
  if @places.first() is some(place) and place.name == name and not place.is_kept { return 0 }
  @places.find_last_where(place => place.name == name and not place.is_kept)
}

// The place in line that counts for someone of this name. It's none for a newcomer.
pub fn Rotation.place_of(self, name: Str) -> Size? { @kept_by(name) else @left_under(name) }

// `players` are those of a game that has just ended. Whoever is there keeps their place.
pub fn Rotation.after_game(players: [Player]) -> Rotation {
  proved require players.all_distinct(player => player.name)
  claim is_settled(players, result)

  Rotation {
    places: players.map(player => PlaceInLine { name: player.name, is_kept: not player.is_away }),
  }
}

pub fn Rotation.leave(edit self, name: Str) {
  claim is_left(old self, name, self)

  at = @kept_by(name) else return
  @places[at].is_kept = false
}

pub fn Rotation.rename(edit self, name: Str, new_name: Str) {
  proved require name != new_name and @kept_by(new_name) is none
  claim is_carried(old self, name, new_name, self)

  at = @kept_by(name) else return
  @places[at].name = new_name
}

pub spec fn further_back(place: Size?, other: Size?) -> Size? {
  a = place else return other
  b = other else return place
  if a == 0 or b == 0 { 0 } else { max(a, b) }
}

// Each player who is there keeps their place, and the others' are left under their names.
pub spec fn is_settled(players: [Player], now: Rotation) -> Bool {
  every name: Text {
    now.kept_by(name) == players.find_where(player => player.name == name and not player.is_away)
      and now.left_under(name)
        == players.find_where(player => player.name == name and player.is_away)
  }
}

// Any place that this player kept is now left under their name. Nobody else's has changed.
pub spec fn is_left(was: Rotation, name: Str, now: Rotation) -> Bool {
  now.kept_by(name) is none
    and now.left_under(name) == further_back(was.kept_by(name), was.left_under(name))
    and every other: Text {
      other == name
        or (now.kept_by(other) == was.kept_by(other)
          and now.left_under(other) == was.left_under(other))
    }
}

// Any place that this player kept has gone with them to their new name, and no other has moved.
pub spec fn is_carried(was: Rotation, name: Str, new_name: Str, now: Rotation) -> Bool {
  now.kept_by(new_name) == was.kept_by(name)
    and now.kept_by(name) is none
    and (every other: Text {
      other == name or other == new_name or now.kept_by(other) == was.kept_by(other)
    })
    and every other: Text { now.left_under(other) == was.left_under(other) }
}

// Whoever went first now goes last, and the others who are still here have all moved nearer to the
// front. So whoever comes and goes, nobody who stays can be kept from going first.
pub spec fn has_rotated(previous: Rotation, names: [Text]) -> Bool {
  every to, name in names {
    if (previous.kept_by(name) else previous.left_under(name)) is some(from) {
      if from == 0 { to == names.size - 1 } else { to < from }
    }
  }
}

// The last game's players keep their order, newcomers follow in the order that they came in, and
// whoever went first goes to the back.
pub fn Rotation.next_seating(self, here: [Text]) -> List<Text> {
  proved require here.all_distinct(name => name)
  claim result.all_distinct(name => name) and has_rotated(self, result)
  claim (every name in result { here.has(name) }) and every name in here { result.has(name) }
  claim if here.all(name => @place_of(name) is none) { result == here }

  var names = List<Text>()
  for place in 1..@places.size {
    invariant every to, name in names {
      here.has(name) and @place_of(name) is some(from) and to < from < place
    }

    invariant every name in here {
      if @place_of(name) is some(from) and 0 < from < place { names.has(name) }
    }

    if here.first_where(name => @place_of(name) == place) is some(player) { names.push(player) }
  }

  spec players = names
  for at, name in here {
    invariant names == players + here[..at].filter(each => @place_of(each) is none)
    invariant names.all_distinct(each => each)

    if @place_of(name) is none { names.push(name) }
  }

  if here.first_where(name => @place_of(name) == 0) is some(opener) { names.push(opener) }
  names
}
