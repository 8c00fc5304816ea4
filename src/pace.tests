import random

const start = MonotonicTime.distant_past() + 1h

test "a notice is only left out beyond 16 KB in a minute" (seed: Int) {
  var pace = Pace(), rng = random.new(seed), now = start, told = List<(MonotonicTime, Int)>()
  longest_gap = rng.between(1, 3000)
  for _ in 0..500 {
    now += rng.below(longest_gap) * 1ms
    size = rng.between(1, 700)
    told.retain(((at, _)) => now - at < 1m)
    pace.note_backlog(0)
    if pace.try_spend(size, now) {
      told.push((now, size))
    } else {
      expect told.sum(((_, each)) => each) + size > 16 * 1024
    }

    expect told.sum(((_, each)) => each) <= 32 * 1024
  }
}

test "any notice is left out once the outbox has 16 KB" {
  var pace = Pace()
  expect pace.admit_notice(70, 16 * 1024 - 1, start) and pace.admit_own_notice(16 * 1024 - 1)
  expect not pace.is_owed_summary
  if each(true, false) {
    expect not pace.admit_notice(70, 16 * 1024, start)
  } else {
    expect not pace.admit_own_notice(16 * 1024)
  }

  expect pace.is_owed_summary
}

test "a client that's owed a summary is only sent its own notices" {
  var pace = Pace()
  expect pace.admit_notice(16 * 1024, 0, start) and not pace.admit_notice(70, 0, start)
  pace.note_backlog(0)
  expect pace.admit_own_notice(0) and not pace.admit_notice(70, 0, start + 1h)
  expect pace.admit_summary(70, start + 1h) and pace.admit_notice(70, 0, start + 1h)
}

test "what's missed is summed up at once, and then once a second" {
  var pace = Pace()
  expect not pace.admit_summary(70, start)
  expect not pace.admit_own_notice(16 * 1024)
  expect pace.admit_summary(70, start) and pace.summary_time() is none
  expect not pace.admit_own_notice(16 * 1024)
  expect pace.summary_time() == start + 1s and not pace.admit_summary(70, start + 999ms)
  expect pace.admit_summary(70, start + 1s) and not pace.admit_summary(70, start + 1h)
}
