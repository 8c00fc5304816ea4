expect Rotation([]).next_seating(["bob", "ann"]) == ["bob", "ann"]

test "players move up, newcomers follow them, and whoever went first goes last" {
  last = Rotation(["ann", "bob", "cat", "dan"])
  expect last.next_seating(["fay", "ann", "dan", "eve", "bob"])
    == ["bob", "dan", "fay", "eve", "ann"]
  expect last.next_seating(["eve", "dan", "cat"]) == ["cat", "dan", "eve"]
}
