// The state that all connections share: the rooms, and what each client has yet to be sent. A
// change runs on a draft, so one that's refused or panics leaves everything as it was.
import shared_state { KeyQueue, SharedState, Table, Tx, Visitor }
import tasks
import ./bot { Plan }
import ./command { Command, Name }
import ./forecast { Position }
import ./guesses { Address, Guesses }
import ./guest { Guest }
import ./pace { Pace }
import ./password { Password }
import ./refusal { Refusal }
import ./room { Room }
import ./view

const random_seeds = 1_000_000  // A seed is shown so that it can be typed in again.

// A client that falls further behind than this is disconnected.
pub const max_outbox_size = 256 << 10

// Its key for a client's id is woken when that client has something to be sent, now or in a
// summary.
pub const output_added = tasks.Notify.new()

pub const bot_turn_added = tasks.Notify.new()

pub data BotTurn { room: Text, position: Position }

// What a client has yet to be sent. If `is_last` is set, its connection ends after that.
pub data Outbox { text: Text = "", is_last: Bool = false }

// The room that a client is in, and their name there.
data Member { room: Name, name: Name }

data Client {
  address: Address,
  outbox: Outbox = Outbox {},
  member: Member? = none,
  pace: Pace = Pace(),
}

pub shared port Shared = SharedState<Lobby>

pub type Lobby {
  clients: Table<Int, Client> = Table(),
  rooms: Table<Text, Room> = Table(),
  guesses: Table<Text, Guesses> = Table(),  // For each room that has had a wrong password.
  bot_turns: KeyQueue<Text> = KeyQueue(),   // Rooms where a bot has yet to start thinking.
  last_id: Int = 0,
}

fn Lobby.visit_tables(edit self, edit visitor: Visitor) {
  @clients.visit(edit visitor)
  @rooms.visit(edit visitor)
  @guesses.visit_with_rows(edit visitor, Guesses.visit_tables)
  @bot_turns.visit(edit visitor)
}

pub fn new() -> SharedState<Lobby> { shared_state.new(Lobby {}, Lobby.visit_tables) }

// Adds a client, and returns its id.
pub fn Lobby.connect(edit self, address: Address) -> Int {
  @last_id += 1
  @clients.put(@last_id, Client { address, outbox: Outbox { text: view.welcome } })
  @last_id
}

// This is safe to repeat, as a cleanup has to be.
pub fn Lobby.disconnect(edit self, edit tx: Tx, id: Int) {
  if @clients.get(id)?.member is some(member) { @leave(edit tx, id, member) }
  @clients.remove(id)
}

pub fn Lobby.is_in_room(self, id: Int) -> Bool { @clients.at(id).member is not none }

pub fn Lobby.has_output(self, id: Int) -> Bool { @clients.at(id).outbox.text != "" }

pub fn Lobby.is_ending(self, id: Int) -> Bool { @clients.at(id).outbox.is_last }

// When `take_outbox` should be called to sum up the notices that this client has missed, if any.
pub fn Lobby.summary_time(self, id: Int) -> MonotonicTime? { @clients.at(id).pace.summary_time() }

// `unsent` is how much of the earlier outboxes is still in the server's end of the socket.
pub fn Lobby.take_outbox(edit self, id: Int, unsent: Size) -> Outbox {
  edit client = @clients.at_to_edit(id)
  var outbox = replace(edit client.outbox, Outbox {})
  client.pace.note_backlog(unsent + outbox.text.size)
  if client.pace.is_owed_summary and not outbox.is_last and client.member is some(member) {
    summary = @rooms.at(member.room).summary()
    if client.pace.admit_summary(summary.size, Clock.monotonic()) { outbox.text.add(summary) }
  }

  outbox
}

pub fn Lobby.run(edit self, edit tx: Tx, id: Int, request: Command) fails Refusal {
  // A line can arrive just as its connection is replaced, and mustn't take the name back.
  if @is_ending(id) { return }

  match request {
    :join(room_name, name, given) => @join(edit tx, id, Member { room: room_name, name }, given)
    :rename(name) => @rename(edit tx, id, name)
    :start(count, chosen_seed) => {
      member = @member_of(id)
      seed = chosen_seed else Random.below(random_seeds)
      report = @rooms.at_to_edit(member.room).start(member.name, count, seed, Clock.monotonic())
      @send_report(edit tx, member.room, report)
    }
    :tape(move) => {
      member = @member_of(id)
      report = @rooms.at_to_edit(member.room).play(member.name, move, Clock.monotonic())
      @send_report(edit tx, member.room, report)
    }
    :skip => {
      member = @member_of(id)

      // allow(slow-guard): it looks for the sender among 16 guests at most.
      report = @rooms.at_to_edit(member.room).skip(member.name, Clock.monotonic())
      @send_report(edit tx, member.room, report)
    }
    :add_bot(name, level) => {
      member = @member_of(id)
      notice = @rooms.at_to_edit(member.room).add_bot(member.name, name, level)
      @send_notice(edit tx, id, member.room, notice)
    }
    :dismiss(name) => {
      member = @member_of(id)
      notice = @rooms.at_to_edit(member.room).dismiss(member.name, name)
      @send_notice(edit tx, id, member.room, notice)
    }
    :show(topic) => @tell(edit tx, id, @rooms.at(@member_of(id).room).show(topic))
    :leave => @leave(edit tx, id, @member_of(id))
    :help => @tell(edit tx, id, view.help)
    :quit => @hang_up(edit tx, id, :quit)
  }
}

// Takes the turn that has waited longest. A room in line may since have been dealt over or
// forgotten.
pub fn Lobby.next_bot_turn(edit self) -> BotTurn? {
  loop {
    room_name = try @bot_turns.pop_front()
    if @rooms.get(room_name)?.bot_position() is some(position) {
      return BotTurn { room: room_name, position }
    }
  }
}

pub fn Lobby.play_bot(edit self, edit tx: Tx, room_name: Str, chosen: Plan) {
  report = @rooms.get_to_edit(room_name)?.play_bot(chosen, Clock.monotonic()) else return
  @send_report(edit tx, room_name, report)
}

fn Lobby.member_of(self, id: Int) -> Member { @clients.at(id).member else fail Refusal.not_in_room }

fn Lobby.join(edit self, edit tx: Tx, id: Int, wanted: Member, given: Password?) {
  member = @clients.at(id).member else return @enter(edit tx, id, wanted, given)
  if member.room != wanted.room { fail Refusal.already_in_room }
  @ask_for_name(edit tx, id, wanted, (asked, may_try) => {
    // allow(slow-guard): it looks for the sender among 16 guests at most.
    asked.take_seat(member.name, wanted.name, given, may_try)
  })
}

fn Lobby.enter(edit self, edit tx: Tx, id: Int, wanted: Member, given: Password?) {
  @ask_for_name(edit tx, id, wanted, (asked, may_try) => {
    asked.enter(Guest { name: wanted.name, kind: :person(id) }, given, may_try)
  })
}

fn Lobby.rename(edit self, edit tx: Tx, id: Int, new_name: Name) {
  member = @member_of(id)
  @ask_for_name(edit tx, id, Member { room: member.room, name: new_name }, (asked, may_try) => {
    // allow(slow-guard): it looks for the sender among 16 guests at most.
    asked.rename(member.name, new_name, may_try)
  })
}

// Gives a client the name that they want, if `ask` gets it from the room. Any name may be guarded,
// so every such request comes through here, where an address's tries are both checked and counted.
fn Lobby.ask_for_name(
  edit self,
  edit tx: Tx,
  id: Int,
  wanted: Member,
  ask: fn(edit Room, Bool) -> Text fails Refusal,
) {
  address = @clients.at(id).address
  may_try = @guesses.get(wanted.room)?.may_try(address, Clock.monotonic()) else true
  edit asked = @rooms.get_or_insert(wanted.room, Room())
  holder = asked.guests.first_where(guest => guest.name == wanted.name)?.client()
  notice = ask(edit asked, may_try) catch :wrong_password {
    // This doesn't fail as other refusals do, since that would drop the count along with the draft.
    @guesses.get_or_insert(wanted.room, Guesses()).add_wrong(address, Clock.monotonic())
    return @tell(edit tx, id, view.error(:wrong_password))
  }

  if holder is some(replaced) {
    @clients.at_to_edit(replaced).member = none  // So that it doesn't leave the room as it closes.
    @hang_up(edit tx, replaced, :replaced)
  }

  @clients.at_to_edit(id).member = wanted
  @send_notice(edit tx, id, wanted.room, notice)
}

fn Lobby.leave(edit self, edit tx: Tx, id: Int, member: Member) {
  // allow(slow-guard): it looks for the leaver among 16 guests at most.
  notice = @rooms.at_to_edit(member.room).leave(member.name)
  @clients.at_to_edit(id).member = none
  @clients.at_to_edit(id).pace = Pace()
  @tell(edit tx, id, view.leave_reply(member.room))
  @send_notice(edit tx, id, member.room, notice)
  if @rooms.at(member.room).clients().is_empty() {
    @rooms.remove(member.room)
    @guesses.remove(member.room)
  }
}

pub fn Lobby.tell(edit self, edit tx: Tx, id: Int, text: Str) {
  if @clients.at(id).outbox.text.size + text.size > max_outbox_size {
    return @hang_up(edit tx, id, :too_far_behind)
  }

  @post(edit tx, id, text, is_last: false)
}

fn Lobby.hang_up(edit self, edit tx: Tx, id: Int, goodbye: view.Goodbye) {
  @post(edit tx, id, goodbye.line, is_last: true)
}

fn Lobby.post(edit self, edit tx: Tx, id: Int, text: Str, is_last: Bool) {
  edit outbox = @clients.at_to_edit(id).outbox
  if outbox.is_last { return }
  outbox.text.add(text)
  outbox.is_last = is_last
  tx.wake_all(output_added.derive(id))
}

// Tells a room of a deal, a tape or a skip, and puts the next turn in line if it's a bot's.
fn Lobby.send_report(edit self, edit tx: Tx, room_name: Str, report: Str) {
  for id in @rooms.at(room_name).clients() { @tell(edit tx, id, report) }
  if @rooms.at(room_name).is_bots_turn() {
    @bot_turns.push_back(room_name)
    tx.wake_all(bot_turn_added)
  }
}

// Sends a notice to each client in a room whose pace admits it. The others are woken to wait for a
// summary, which `take_outbox` adds.
fn Lobby.send_notice(edit self, edit tx: Tx, sender: Int, room_name: Name, notice: Str) {
  for id in @rooms.at(room_name).clients() {
    // Its pace would refuse this and stay as it is, and an edit would copy the outbox each time.
    if id != sender and @clients.at(id).pace.is_owed_summary { continue }

    edit client = @clients.at_to_edit(id)
    is_admitted = if id == sender {
      client.pace.admit_own_notice(client.outbox.text.size)
    } else {
      client.pace.admit_notice(notice.size, client.outbox.text.size, Clock.monotonic())
    }

    if is_admitted { @tell(edit tx, id, notice) } else { tx.wake_all(output_added.derive(id)) }
  }
}
