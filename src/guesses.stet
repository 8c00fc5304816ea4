// The wrong passwords that one room has been given lately, by the address that they came from.
import addr { Addr }
import shared_state { Queue, Table, Visitor }

const max_wrong = 10
const period = 1m

// Clients that have no IP address all count as one.
pub data Address { ip: Addr? }

// One address's wrong passwords, in the minute from the first.
type Tally { first: MonotonicTime, wrong: Size = 0 }

fn Tally.is_over(self, now: MonotonicTime) -> Bool { now - @first >= period }

// There's no limit on the number of addresses, so these are tables, which a change doesn't copy.
pub type Guesses {
  tallies: Table<Address, Tally> = Table(),
  oldest_first: Queue<Address> = Queue(),
}

pub fn Guesses.new() -> Guesses { Guesses {} }

pub fn Guesses.visit_tables(edit self, edit visitor: Visitor) {
  @tallies.visit(edit visitor)
  @oldest_first.visit(edit visitor)
}

pub fn Guesses.may_try(self, address: Address, now: MonotonicTime) -> Bool {
  tally = @tallies.get(address) else return true
  tally.is_over(now) or tally.wrong < max_wrong
}

pub fn Guesses.add_wrong(edit self, address: Address, now: MonotonicTime) {
  while @oldest_first.first() is some(oldest) and @tallies.at(oldest).is_over(now) {
    @tallies.remove(oldest)
    @oldest_first.pop_front()
  }

  if not @tallies.has(address) { @oldest_first.push_back(address) }
  @tallies.get_or_insert(address, Tally { first: now }).wrong += 1
}
