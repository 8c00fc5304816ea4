import random
import ./boards { move }

test "the passwords of people who have gone don't pile up" {
  var den = Room()
  for id in 0..100 {
    _ = den.enter(Guest { name: "p{id}", kind: :person(id) }, Password("plum"), may_try: true)
    _ = den.leave("p{id}")
  }

  expect den.passwords.is_empty()
}

test "an absent player's password is kept until their game ends or is dealt over" {
  var den = Room()
  now = Clock.monotonic()
  _ = den.enter(Guest { name: "ann", kind: :person(1) }, Password("plum"), may_try: true)
  _ = den.enter(Guest { name: "bob", kind: :person(2) }, Password("fig"), may_try: true)
  _ = den.start("ann", 1, 4, now)
  _ = den.play("ann", move("1n 1s straight"), now)
  _ = den.leave("ann")
  expect den.passwords.size == 2

  if each(true, false) {
    _ = den.play("bob", move("1e 1w straight"), now)
    expect den.passwords.keys() == ["bob"]
  } else {
    _ = den.enter(Guest { name: "cat", kind: :person(3) }, Password("pear"), may_try: true)
    _ = den.leave("bob")
    _ = den.start("cat", 1, 4, now)
    expect den.passwords.keys() == ["cat"]
  }
}

test "a password isn't kept under the names that its holder has given up" {
  var den = Room()
  _ = den.enter(Guest { name: "p0", kind: :person(1) }, Password("plum"), may_try: true)
  for at in 0..100 { _ = den.rename("p{at}", "p{at + 1}", may_try: true) }
  expect den.passwords.size == 1
}

// Has this person come, go or change their name, unless that's refused.
fn Room.come_or_go(edit self, id: Int, name: Name, leaves: Bool) {
  _ = match @name_of(id) {
    none => @enter(Guest { name, kind: :person(id) }, none, may_try: true) catch _ { "" }
    some(own) if leaves => @leave(own)
    some(own) => @rename(own, name, may_try: true) catch _ { "" }
  }
}

fn Room.name_of(self, id: Int) -> Name? {
  @guests.first_where(guest => guest.kind == :person(id))?.name
}

// This follows each person by their connection, and knows nothing of how places in line are kept.
test "whoever went first goes last, unless they both leave and change their name" (seed: Int) {
  var rng = random.new(seed)
  names: List<Name> = ["ann", "bob", "cat", "dan", "eve"]
  now = Clock.monotonic()
  for _ in 0..300 {
    var den = Room()
    for id in 0..3 { den.come_or_go(id, names[id], leaves: false) }
    _ = den.start("ann", 1, 4, now)
    _ = den.play("ann", move("1n 1s straight"), now)
    if rng.below(2) == 0 { _ = den.leave("ann") }
    _ = den.play("bob", move("1e 1w straight"), now)

    var left_as: Name? = if den.name_of(0) is none { "ann" } else { none }
    for _ in 0..rng.below(20) {
      before = den.name_of(0)
      den.come_or_go(rng.below(4), names[rng.below(5)], leaves: rng.below(3) == 0)
      if left_as is none and den.name_of(0) is none { left_as = before }
    }

    name = den.name_of(0) else continue
    if left_as is some(then) and then != name { continue }
    _ = den.start(name, 1, 4, now)
    expect den.game?.players.last()?.name == name
  }
}
