test "the passwords of people who have gone don't pile up" {
  var den = Room()
  for id in 0..100 {
    _ = den.enter(Guest { name: "p{id}", kind: :person(id) }, Password("plum"), may_try: true)
    _ = den.leave("p{id}")
  }

  expect den.passwords.size == 1
}

test "a password isn't kept under the names that its holder has given up" {
  var den = Room()
  _ = den.enter(Guest { name: "p0", kind: :person(1) }, Password("plum"), may_try: true)
  for at in 0..100 { _ = den.rename("p{at}", "p{at + 1}", may_try: true) }
  expect den.passwords.size == 1
}
