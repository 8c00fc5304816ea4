// How much one client is told of other people's visits: their comings, goings and changes of name.
// Anyone can cause any number of those, and whatever has been sent is ahead of the next move, so
// what doesn't fit is left out and summed up later.
import rate_limit { Bucket, BucketLimit }

const bytes_told = BucketLimit { n: 16 << 10, per: 1m, burst: 16 << 10 }
const summary_interval = 1s

pub type Pace {
  allowance: Bucket = Bucket.full(bytes_told, MonotonicTime.distant_past()),
  pub readonly has_missed: Bool = false,
  next_summary: MonotonicTime = MonotonicTime.distant_past(),
}

pub fn Pace.new() -> Pace { Pace {} }

// Counts a notice of this size, unless there's no room for it.
pub fn Pace.admit(edit self, size: Size, now: MonotonicTime) -> Bool {
  (@allowance.try_take_many(bytes_told, now, size) catch _ { return false }) is :allowed
}

pub fn Pace.miss(edit self) { @has_missed = true }

// When to call `take_summary`. It's none if the client has missed nothing.
pub fn Pace.summary_time(self) -> MonotonicTime? {
  if @has_missed { @next_summary } else { none }
}

// Whether the client is to be sent a summary now.
pub fn Pace.take_summary(edit self, now: MonotonicTime) -> Bool {
  if not @has_missed or now < @next_summary { return false }
  @next_summary = now + summary_interval
  @has_missed = false
  true
}
