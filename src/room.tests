test "the passwords of people who have gone don't pile up" {
  var den = Room()
  for id in 0..100 {
    _ = den.enter(Guest { name: "p{id}", kind: :person(id) }, Password("plum"))
    _ = den.leave("p{id}")
  }

  expect den.passwords.size == 1
}
