import random

const start = MonotonicTime.distant_past() + 1h

test "a notice is only left out beyond 16 KB in a minute" (seed: Int) {
  var pace = Pace(), rng = random.new(seed), now = start, told = List<(MonotonicTime, Int)>()
  longest_gap = rng.between(1, 3000)
  for _ in 0..500 {
    now += rng.below(longest_gap) * 1ms
    size = rng.between(1, 700)
    told.retain(((at, _)) => now - at < 1m)
    pace.note_backlog(0)
    if pace.admit(size, now) {
      told.push((now, size))
    } else {
      expect told.sum(((_, each)) => each) + size > 16 * 1024
    }

    expect told.sum(((_, each)) => each) <= 32 * 1024
  }
}

test "what's missed is summed up at once, and then once a second" {
  var pace = Pace()
  expect not pace.admit_summary(70, start)
  pace.miss()
  expect pace.admit_summary(70, start) and pace.summary_time() is none
  pace.miss()
  expect pace.summary_time() == start + 1s and not pace.admit_summary(70, start + 999ms)
  expect pace.admit_summary(70, start + 1s) and not pace.admit_summary(70, start + 1h)
}
