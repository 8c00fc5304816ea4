const start = MonotonicTime.distant_past() + 1h

fn address(number: Int) -> Address { Address { ip: :v4(u32(number)) } }

test "the minute runs from an address's first wrong password, and the next has ten more" {
  var guesses = Guesses()
  for began in [start, start + 1m] {
    for at in 0..10 {
      expect guesses.may_try(address(1), began + at * 6s)
      guesses.add_wrong(address(1), began + at * 6s)
    }

    expect not guesses.may_try(address(1), began + 59_999ms)
    expect guesses.may_try(address(2), began + 59_999ms)
  }
}

test "the addresses of old guesses don't pile up" {
  var guesses = Guesses()
  for number in 0..1000 { guesses.add_wrong(address(number), start + number * 1s) }
  expect guesses.tallies.size() == 60 and guesses.oldest_first.size() == 60
}
