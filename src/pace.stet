// Decides which notices one client is sent. A notice tells of someone's coming, going or change of
// name. Anyone can cause any number of those, so a client misses any that the three limits here
// have no room for, and is sent a summary in their stead. Nothing else is ever left out.
import rate_limit { Bucket, BucketLimit }

// Other people's notices are limited to this rate, since all that's been sent is ahead of the next
// move, and a slow client has to read it first.
const notice_rate = BucketLimit { n: 16 << 10, per: 1m, burst: 16 << 10 }

// Other people's notices, and summaries, stop while this much of them is unsent, in the outbox or
// the socket. Even a trickle would fill the socket of a client that has stopped reading.
const max_unsent_notices = 16 << 10

// Every notice, even the client's own, stops while its outbox has this much text of any kind. So
// they can't be what fills it.
const max_outbox_for_notices = 16 << 10

const summary_interval = 1s

pub type Pace {
  allowance: Bucket = Bucket.full(notice_rate, MonotonicTime.distant_past()),
  unsent: Size = 0,  // The most bytes of notices and summaries that the server may still hold.
  pub readonly is_owed_summary: Bool = false,
  next_summary: MonotonicTime = MonotonicTime.distant_past(),
}

pub fn Pace.new() -> Pace { Pace {} }

// Whether to send a notice that someone else caused. Once one is missed, so are all the others
// until the summary, which covers them.
pub fn Pace.admit_notice(edit self, size: Size, outbox_size: Size, now: MonotonicTime) -> Bool {
  if not @is_owed_summary and outbox_size < max_outbox_for_notices and @try_spend(size, now) {
    return true
  }

  @is_owed_summary = true
  false
}

// Whether to send a notice that's the reply to the client's own command. It sets its own pace, so
// these aren't counted.
pub fn Pace.admit_own_notice(edit self, outbox_size: Size) -> Bool {
  if outbox_size < max_outbox_for_notices { return true }
  @is_owed_summary = true
  false
}

fn Pace.try_spend(edit self, size: Size, now: MonotonicTime) -> Bool {
  if @unsent >= max_unsent_notices { return false }
  decision = @allowance.try_take_many(notice_rate, now, size) catch _ { return false }
  if decision is :wait(_) { return false }
  @unsent += size
  true
}

// The server holds just this many bytes for the client, of any kind.
pub fn Pace.note_backlog(edit self, size: Size) { @unsent = min(@unsent, size) }

// When to call `admit_summary`. It's none if the client has missed nothing.
pub fn Pace.summary_time(self) -> MonotonicTime? {
  if @is_owed_summary { @next_summary } else { none }
}

// Counts a summary of this size, if the client is to be sent one now.
pub fn Pace.admit_summary(edit self, size: Size, now: MonotonicTime) -> Bool {
  if not @is_owed_summary or now < @next_summary { return false }
  @next_summary = now + summary_interval
  if @unsent >= max_unsent_notices { return false }
  @unsent += size
  @is_owed_summary = false
  true
}
