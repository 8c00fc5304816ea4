expect Rotation([]).next_seating(["bob", "ann"]) == ["bob", "ann"]

test "players move up, newcomers follow them, and whoever went first goes last" {
  last = Rotation(["ann", "bob", "cat", "dan"])
  expect last.next_seating(["fay", "ann", "dan", "eve", "bob"])
    == ["bob", "dan", "fay", "eve", "ann"]
  expect last.next_seating(["eve", "dan", "cat"]) == ["cat", "dan", "eve"]
}

// All of these were there when their game ended.
fn ended(names: [Text]) -> Rotation { Rotation.after_game(names.map(name => Player { name })) }

test "a place follows its player to a new name, and the old name is a newcomer's" {
  var last = ended(["ann", "bob", "cat"])
  last.rename("ann", "amy")
  last.rename("bob", "rob")
  expect last.next_seating(["amy", "rob", "cat", "ann", "bob"])
    == ["rob", "cat", "ann", "bob", "amy"]
}

test "a newcomer who takes an absent player's name gets their place" {
  var last = ended(["ann", "bob"])
  last.leave("ann")
  last.rename("anm", "ann")
  expect last.next_seating(["bob", "ann", "cat"]) == ["bob", "cat", "ann"]
}

test "a player who takes an absent player's name keeps their own place" {
  var last = ended(["ann", "bob", "cat"])
  (name, new_name, here) = each(("ann", "bob", "cat"), ("cat", "ann", "bob"))
  last.leave(new_name)
  last.rename(name, new_name)
  expect last.next_seating([new_name, here]) == [here, new_name]
  expect last.place_of(new_name) == if name == "ann" { 0 } else { 2 }
}

test "an absent player's place is still there once their name is given up" {
  var last = ended(["ann", "bob"])
  last.leave("ann")
  last.rename("bob", "ann")
  last.rename("ann", "rob")
  expect last.next_seating(["rob", "ann", "cat"]) == ["rob", "cat", "ann"]
}

test "of the places that are left under one name, the furthest back counts" {
  var last = ended(["ann", "bob", "cat", "dan"])
  (names, furthest): (List<Text>, Int) =
    each((["bob", "dan", "cat"], 3), (["ann", "dan"], 0), (["dan", "ann"], 0))
  for name in names {
    last.rename(name, "eve")
    last.leave("eve")
  }

  expect last.place_of("eve") == furthest
}

test "a player who was away when the game ended doesn't take their place to a new name" {
  var last = Rotation.after_game([Player { name: "ann" }, Player { name: "bob", is_away: true }])
  last.rename("bob", "rob")
  expect last.place_of("rob") is none and last.place_of("bob") == 1
}
