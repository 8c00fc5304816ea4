test "a seed repeats its deal" (count: SquareCount, seed: Int) {
  expect deal(count, seed).size == count
  expect deal(count, seed) == deal(count, seed)
}

test "a deal uses every pattern and every number of crumbs" {
  prints = deal(max_squares, 1).map(square => square.print(:back))
  for pattern in Pattern.all { expect prints.any(print => print.pattern == pattern) }
  for crumbs in 0..=3 { expect prints.any(print => print.crumbs(:n) == crumbs) }
  expect deal(6, 1) != deal(6, 2)
}

test "crumbs belong to a trail" {
  print = Print { pattern: :to_west, north_crumbs: 3, other_crumbs: 1 }
  expect Side.all.map(side => print.crumbs(side)) == [3, 1, 1, 3]
}
