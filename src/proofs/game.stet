// Lemmas about scores.
part of game

proof fn earnings_add_up(tours: [Tour], seats: Int) {
  require seats >= 0
  claim range_list(0, seats).sum(seat => earnings(tours, seat))
    == tours.sum(each => if each.ant < seats { worth(each) } else { 0 })

  if seats > 0 { earnings_add_up(tours, seats - 1) }
}
