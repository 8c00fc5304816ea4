// How much one client is told of other people's visits: their comings, goings and changes of name.
// Anyone can cause any number of those, and whatever has been sent is ahead of the next move, so
// what doesn't fit is left out and summed up later.
import rate_limit { Bucket, BucketLimit }

const bytes_told = BucketLimit { n: 16 << 10, per: 1m, burst: 16 << 10 }
const summary_interval = 1s

// A client that has stopped reading would fill its socket in the end, however slowly it was told,
// and then be disconnected. So nothing is added once this much is on its way.
const max_unsent = 16 << 10

pub type Pace {
  allowance: Bucket = Bucket.full(bytes_told, MonotonicTime.distant_past()),
  unsent: Size = 0,  // The most bytes of notices and summaries that the server may still hold.
  pub readonly has_missed: Bool = false,
  next_summary: MonotonicTime = MonotonicTime.distant_past(),
}

pub fn Pace.new() -> Pace { Pace {} }

// The server holds just this many bytes for the client, of any kind.
pub fn Pace.note_backlog(edit self, size: Size) { @unsent = min(@unsent, size) }

// Counts a notice of this size, unless there's no room for it.
pub fn Pace.admit(edit self, size: Size, now: MonotonicTime) -> Bool {
  if @unsent >= max_unsent { return false }
  decision = @allowance.try_take_many(bytes_told, now, size) catch _ { return false }
  if decision is :wait(_) { return false }
  @unsent += size
  true
}

pub fn Pace.miss(edit self) { @has_missed = true }

// When to call `admit_summary`. It's none if the client has missed nothing.
pub fn Pace.summary_time(self) -> MonotonicTime? {
  if @has_missed { @next_summary } else { none }
}

// Counts a summary of this size, if the client is to be sent one now.
pub fn Pace.admit_summary(edit self, size: Size, now: MonotonicTime) -> Bool {
  if not @has_missed or now < @next_summary { return false }
  @next_summary = now + summary_interval
  if @unsent >= max_unsent { return false }
  @unsent += size
  @has_missed = false
  true
}
