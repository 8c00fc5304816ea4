// A room, the people and bots in it, and their game. Each change returns what everyone there should
// be told, in the words of view.stet.
import ./board { Tape }
import ./bot { Plan }
import ./command { Name, Topic }
import ./forecast { Level, Position }
import ./game { Game, Move, Player, can_skip, earnings, is_next, is_skipped }
import ./guest { Guest, has_bot, is_here }
import ./paper { SquareCount }
import ./password { Password }
import ./refusal { Refusal }
import ./rotation { Rotation, has_rotated, is_carried, is_left, is_settled }
import ./view

const max_guests = 16

pub type Room {
  pub readonly guests: List<Guest> = [],
  game: Game? = none,
  turn_began: MonotonicTime = MonotonicTime.distant_past(),
  rotation: Rotation = Rotation([]),
  passwords: Map<Text, Password> = Map(),  // By the name that each guards.
}
  claim @guests.size + awaited_count(@game) <= 16 and @guests.all_distinct(guest => guest.name)

  // Each player has one seat, and is away just when nobody of that name is in the room.
  claim if @game is some(current) { has_attendance(current, @guests) }

  // The rotation goes by the game's own names until it's over.
  claim if @game?.is_over() != true {
    every name: Text {
      @rotation.kept_by(name) is none
        and @rotation.left_under(name) == @game?.players.find_where(player => player.name == name)
    }
  }

  // After that, only someone who is here keeps a place in line, and nobody's arrival changes any.
  claim every name: Text { @rotation.kept_by(name) is none or is_here(@guests, name) }
  claim every method except [
    start,
    play,
    play_bot,
    leave,
    dismiss,
    rename,
    take_seat,
    change_name,
  ] { @rotation == old @rotation }

  // Once whoever went first has left, nothing takes the last place in line away from the name
  // they left under.
  claim every method except [start, play, play_bot] {
    every name: Text {
      (old @rotation).left_under(name) != 0 or @rotation.left_under(name) == 0
    }
  }

  // Until a game is over, each bot's seat has that bot in the room, and no person's seat has one.
  claim if @game is some(current) and not current.is_over() {
    every player in current.players { player.is_bot == has_bot(@guests, player.name) }
  }

  // As long as a name is held, it never passes from a person to a bot, or from a bot to a person.
  claim every method {
    every name: Text {
      if (old self).holds(name) and @holds(name) {
        has_bot(@guests, name) == has_bot(old @guests, name)
      }
    }
  }

  // Only a deal, a tape or a skip changes the game, so nobody's coming, going or change of name can
  // move the turn, restart its time, or change a score or the name on a seat.
  claim every method except [start, play, play_bot, skip] {
    is_undisturbed(old @game, @game, @guests) and @turn_began == old @turn_began
  }

  // A password is forgotten as soon as nobody holds its name.
  claim every name: Text { not @passwords.has(name) or @holds(name) }

  // No password guards a bot's name, so none can be used to replace it.
  claim every guest in @guests { guest.kind is :person(_) or not @passwords.has(guest.name) }

  // As long as a name is held, nothing sets, changes or removes its password.
  claim every method {
    every name: Text {
      if (old self).holds(name) and @holds(name) { @guard_on(name) == (old self).guard_on(name) }
    }
  }

pub spec fn has_attendance(current: Game, guests: [Guest]) -> Bool {
  current.players.all_distinct(player => player.name)
    and every player in current.players { player.is_away == not is_here(guests, player.name) }
}

// The players who have left a game that isn't over. They count toward the room's 16.
pub spec fn awaited_count(running: Game?) -> Int {
  current = running else return 0
  if current.is_over() { 0 } else { current.players.count(player => player.is_away) }
}

pub spec fn is_seated(running: Game?, name: Str) -> Bool {
  running is some(current)
    and not current.is_over()
    and any player in current.players { player.name == name }
}

pub spec fn is_awaited(running: Game?, name: Str) -> Bool {
  running is some(current)
    and not current.is_over()
    and any player in current.players { player.name == name and player.is_away }
}

// The board, the tours, the seats and the turn are as they were. So is who's passed over, apart
// from anyone who has come back.
pub spec fn is_undisturbed(before: Game?, after: Game?, guests: [Guest]) -> Bool {
  was = before else return after is none
  now = after else return false
  now.board == was.board
    and now.tours == was.tours
    and now.turn == was.turn
    and now.players.size == was.players.size
    and every seat, player in was.players {
      now.players[seat].name == player.name
        and now.players[seat].is_passed_over
          == (player.is_passed_over and not is_here(guests, player.name))
    }
}

pub fn Room.new() -> Room { Room {} }

// Someone of this name is in the room, or has a seat in its unfinished game.
fn is_held(guests: [Guest], running: Game?, name: Str) -> Bool {
  guests.any(guest => guest.name == name) or has_seat(running, name)
}

fn has_seat(running: Game?, name: Str) -> Bool {
  current = running else return false
  not current.is_over() and current.players.any(player => player.name == name)
}

pub spec fn Room.holds(self, name: Str) -> Bool {
  is_here(@guests, name) or is_awaited(@game, name)
}

// The password that guards this name, if any does.
pub spec fn Room.guard_on(self, name: Str) -> Password? {
  if @holds(name) { @passwords.get(name) } else { none }
}

// With the right password, a guest replaces one who is still here under that name.
// `may_try` is false if their address has given too many wrong ones.
pub fn Room.enter(edit self, take guest: Guest, given: Password?, may_try: Bool) -> Text
    fails Refusal {
  require guest.kind is :person(_)

  // Nobody gets in under a bot's name.
  claim if has_bot(old @guests, guest.name) { fails }

  // A guarded name lets in nobody without its password, and lets in whoever has it and may try it.
  claim if (old self).guard_on(guest.name) is some(right) {
    succeeds == (given == right and may_try)
  }

  // Without tries, every password gets the same answer. With them, each wrong one is reported.
  spec is_try = (old self).guard_on((old guest).name) is not none and given is not none
  claim (fails :too_many_tries) == (is_try and not may_try)
  claim (fails :wrong_password) == (is_try and may_try and given != (old self).guard_on(guest.name))

  // Any other name gets in if it's an absent player's, or if there's space and nobody here has it.
  claim if (old self).guard_on(guest.name) is none {
    succeeds
      == (is_awaited(old @game, guest.name)
        or ((old @guests).size + awaited_count(old @game) < 16
          and not is_here(old @guests, guest.name)))
  }

  // A name that wasn't held gets just the password that was given.
  claim if succeeds and not (old self).holds(guest.name) { @guard_on(guest.name) == given }
  claim if succeeds {
    @guests == match (old @guests).find_where(other => other.name == guest.name) {
      some(at) => (old @guests).with_item_at(at, guest)
      none => old @guests + [guest]
    }
  }

  claim if fails { identical(self, old self) }

  position = @guests.find_where(other => other.name == guest.name)
  if not is_held(@guests, @game, guest.name) {
    if not @has_space() { fail Refusal.room_full }
    if given is some(word) { @passwords[guest.name] = word }
  } else if @passwords.get(guest.name) is some(right) {
    right.check(given, may_try)
  } else if position is not none {
    fail Refusal.name_taken
  }

  match position {
    some(at) => @guests[at] = guest
    none => @guests.push(guest)
  }

  @game?.set_away(guest.name, false)
  view.join_notice(guest.name, @guests, @game)
}

fn Room.has_space(self) -> Bool {
  if @game is some(current) and not current.is_over() {
    return @guests.size + current.players.count(player => player.is_away) < max_guests
  }

  @guests.size < max_guests
}

// `name` is whoever adds it.
pub fn Room.add_bot(edit self, name: Name, bot_name: Name, level: Level) -> Text fails Refusal {
  claim succeeds
    == (not (old self).holds(bot_name) and (old @guests).size + awaited_count(old @game) < 16)
  claim if succeeds {
    @guests == old @guests + [Guest { name: bot_name, kind: :bot(level) }]
  }

  claim if fails { identical(self, old self) }

  if is_held(@guests, @game, bot_name) { fail Refusal.name_taken }
  if not @has_space() { fail Refusal.room_full }
  @guests.push(Guest { name: bot_name, kind: :bot(level) })
  @game?.set_away(bot_name, false)
  view.add_bot_notice(name, bot_name, @guests, @game)
}

pub fn Room.dismiss(edit self, name: Name, bot_name: Name) -> Text fails Refusal {
  claim succeeds == (has_bot(old @guests, bot_name) and not is_seated(old @game, bot_name))
  claim if succeeds {
    @guests == (old @guests).filter(guest => guest.name != bot_name)
      and is_left(old @rotation, bot_name, @rotation)
  }

  claim if fails { identical(self, old self) }

  if not @guests.any(guest => guest.name == bot_name and guest.is_bot()) {
    fail Refusal.no_such_bot
  }

  if has_seat(@game, bot_name) { fail Refusal.game_running }
  @guests.retain(guest => guest.name != bot_name)
  @rotation.leave(bot_name)
  @game?.set_away(bot_name, true)
  view.dismiss_notice(name, bot_name, @game)
}

pub fn Room.leave(edit self, name: Name) -> Text {
  require not @guests.any(guest => guest.name == name and guest.is_bot())
  claim @guests == (old @guests).filter(guest => guest.name != name)
  claim is_left(old @rotation, name, @rotation)

  @guests.retain(guest => guest.name != name)
  if not has_seat(@game, name) { @passwords.swap_remove(name) }
  @rotation.leave(name)
  @game?.set_away(name, true)
  view.leave_notice(name, @game)
}

pub spec fn is_renamed(before: [Guest], name: Name, new_name: Name, after: [Guest]) -> Bool {
  after == before.map(guest => if guest.name == name {
    Guest { name: new_name, kind: guest.kind }
  } else {
    guest
  })
}

// A watcher who takes an absent player's name gets their seat, just as by joining under it with the
// password that the watcher has.
pub fn Room.rename(edit self, name: Name, new_name: Name, may_try: Bool) -> Text fails Refusal {
  require @guests.any(guest => guest.name == name and not guest.is_bot())
  claim succeeds
    == (not is_seated(old @game, name)
      and not is_here(old @guests, new_name)
      and ((old self).guard_on(new_name) is none
        or ((old self).guard_on(new_name) == (old self).guard_on(name) and may_try)))

  // Their own password counts as a try at a guarded seat's.
  spec is_try = not is_seated(old @game, name)
    and not is_here(old @guests, new_name)
    and (old self).guard_on(new_name) is not none
    and (old self).guard_on(name) is not none
  claim (fails :too_many_tries) == (is_try and not may_try)
  claim (fails :wrong_password)
    == (is_try and may_try and (old self).guard_on(name) != (old self).guard_on(new_name))

  // They keep their connection and their position in the list, and their old name is free.
  claim if succeeds {
    not @holds(name) and is_renamed(old @guests, name, new_name, @guests)
  }

  // A name that was free gets just their password.
  claim if succeeds and not (old self).holds(new_name) {
    @guard_on(new_name) == (old self).guard_on(name)
  }

  claim if succeeds { is_carried(old @rotation, name, new_name, @rotation) }
  claim if fails { identical(self, old self) }

  if has_seat(@game, name) { fail Refusal.game_running }
  if @guests.any(guest => guest.name == new_name) { fail Refusal.name_taken }
  if @passwords.get(new_name) is some(right) { right.check(@passwords.get(name), may_try) }
  @change_name(name, new_name)
}

// A watcher gives the password of an absent player's guarded seat, and renames into it. That's the
// only `join` that works from inside a room.
pub fn Room.take_seat(
  edit self,
  name: Name,
  new_name: Name,
  given: Password?,
  may_try: Bool,
) -> Text fails Refusal {
  require @guests.any(guest => guest.name == name and not guest.is_bot())
  spec is_open = not is_seated(old @game, name)
    and is_awaited(old @game, new_name)
    and (old self).guard_on(new_name) is not none
  claim (fails :already_in_room) == not is_open
  claim succeeds == (is_open and given == (old self).guard_on(new_name) and may_try)
  claim (fails :too_many_tries) == (is_open and given is not none and not may_try)
  claim (fails :wrong_password)
    == (is_open and given is not none and may_try and given != (old self).guard_on(new_name))
  claim if succeeds {
    not @holds(name) and is_renamed(old @guests, name, new_name, @guests)
  }

  claim if fails { identical(self, old self) }

  is_absent = has_seat(@game, new_name) and not @guests.any(guest => guest.name == new_name)
  if has_seat(@game, name) or not is_absent { fail Refusal.already_in_room }
  right = @passwords.get(new_name) else fail Refusal.already_in_room
  right.check(given, may_try)
  @change_name(name, new_name)
}

// Makes a change of name that `rename` or `take_seat` has allowed.
fn Room.change_name(edit self, name: Name, new_name: Name) -> Text {
  proved require is_here(@guests, name) and not has_bot(@guests, name)
  proved require not is_seated(@game, name) and not is_here(@guests, new_name)

  // Their password goes with them to a free name. A seat keeps its own, or its lack of one.
  if @passwords.swap_remove(name) is some(own) and not has_seat(@game, new_name) {
    @passwords[new_name] = own
  }

  for edit guest in @guests {
    if guest.name == name { guest.name = new_name }
  }

  @rotation.rename(name, new_name)

  // They have no seat in an unfinished game, but a finished one still tracks who is away.
  @game?.set_away(name, true)
  @game?.set_away(new_name, false)
  view.rename_notice(name, new_name, @guests, @game)
}

// What to tell someone who has missed some comings and goings.
pub fn Room.summary(self) -> Text { view.summary(@guests, @game) }

// The clients of the people who are here.
pub fn Room.clients(self) -> List<Int> { @guests.filter_map(guest => guest.client()) }

// Once a game has ended or been dealt over, its absent players hold their names no longer.
fn forget_absent(edit passwords: Map<Text, Password>, guests: [Guest]) {
  passwords.retain((name, _) => guests.any(guest => guest.name == name))
}

// Each guest has one seat, and nobody else has any.
pub spec fn seats_everyone(names: [Text], guests: [Guest]) -> Bool {
  names.all_distinct(name => name)
    and (every name in names { is_here(guests, name) })
    and every guest in guests { names.has(guest.name) }
}

pub fn Room.start(edit self, name: Name, count: SquareCount, seed: Int, at: MonotonicTime) -> Text
    fails Refusal {
  // A game can't be dealt over while it has a free edge and a person who plays in it is here.
  claim fails
    == (old @game is some(current) and not current.is_over() and any player in current.players {
      is_here(@guests, player.name) and not has_bot(@guests, player.name)
    })

  claim if fails { identical(self, old self) }
  claim @guests == old @guests
  claim if succeeds { @turn_began == at }

  // The squares depend on the count and the seed alone, and not on what the room has played before.
  claim if succeeds {
    @game is some(dealt) and dealt.board.squares == paper.deal(count, seed)
  }

  claim if succeeds {
    @game is some(dealt)
      and dealt.board.tapes.is_empty()
      and dealt.tours.is_empty()
      and dealt.turn == 0
      and seats_everyone(dealt.players.map(player => player.name), @guests)
  }

  // A room's first game is played in the order that people came in, and later ones rotate.
  claim if succeeds and @game is some(dealt) {
    match old @game {
      some(_) => has_rotated(old @rotation, dealt.players.map(player => player.name))
      none => dealt.players.map(player => player.name) == @guests.map(guest => guest.name)
    }
  }

  if @game is some(current) and not current.is_over() and not current.is_abandoned() {
    fail Refusal.game_running
  }

  bots = @guests.filter(guest => guest.is_bot()).map(guest => guest.name)
  names = @rotation.next_seating(@guests.map(guest => guest.name))
  dealt = Game(paper.deal(count, seed), names, bots)
  @game = dealt
  forget_absent(edit @passwords, @guests)
  @rotation = Rotation(names)
  @turn_began = at
  view.deal_report(dealt, name, seed)
}

// The player whose turn it was has put on this one tape, and the turn has gone to the next.
pub spec fn is_taped(was: Game, move: Move, now: Game) -> Bool {
  is_next(now.players, was.turn, now.turn)
    and now.players == was.players
    and now.board.squares == was.board.squares
    and now.board.tapes
      == was.board.tapes
        + [Tape { first: move.first, second: move.second, join: move.join, seat: was.turn }]
}

pub fn Room.play(edit self, name: Name, move: Move, at: MonotonicTime) -> Text fails Refusal {
  claim terminates
  claim succeeds
    == (old @game is some(was)
      and was.players[was.turn].name == name
      and was.board.can_join(move.first, move.second))
  claim if succeeds and old @game is some(was) { @game is some(now) and is_taped(was, move, now) }

  claim if succeeds and @game is some(now) and now.is_over() { is_settled(now.players, @rotation) }
  claim if succeeds { @turn_began == at }
  claim @guests == old @guests
  claim if fails { identical(self, old self) }

  edit current = @game else fail Refusal.no_game
  closed = current.play(name, move)
  if current.is_over() {
    forget_absent(edit @passwords, @guests)
    @rotation = Rotation.after_game(current.players)
  }

  @turn_began = at
  view.move_report(current, name, move, closed)
}

// It's the turn of a bot that's here, and this is its level, its seat, the board and the scores.
pub spec fn is_faced(running: Game?, guests: [Guest], position: Position) -> Bool {
  current = running else return false
  not current.is_over()
    and (any guest in guests {
      guest.name == current.players[current.turn].name and guest.kind == :bot(position.level)
    })
    and position.seat == current.turn
    and position.board == current.board
    and position.scores.size == current.players.size
    and every seat, score in position.scores { score == earnings(current.tours, seat) }
}

pub fn Room.is_bots_turn(self) -> Bool {
  @game is some(current) and current.players[current.turn].is_bot and not current.is_over()
}

// What the bot whose turn it is has to think about.
pub fn Room.bot_position(self) -> Position? {
  claim (result is not none) == @is_bots_turn()
  claim every position: Position { (result == position) == is_faced(@game, @guests, position) }

  if not @is_bots_turn() { return none }
  current = try @game
  mover = @guests.first_where(guest => guest.name == current.players[current.turn].name)
  some(:bot(level)) = mover?.kind else panic("a bot stays until its game is over")
  scores = List.filled_by(current.players.size, seat => current.score(seat))
  Position { board: current.board, scores, seat: current.turn, level }
}

// Does nothing if the plan is out of date, as it is if the game was dealt over while its bot
// thought.
pub fn Room.play_bot(edit self, chosen: Plan, at: MonotonicTime) -> Text? {
  claim (result is not none) == is_faced(old @game, @guests, chosen.position)
  claim if result is none { identical(self, old self) }
  claim if result is not none and old @game is some(was) {
    @game is some(now)
      and is_taped(was, chosen.move, now)
      and @turn_began == at
      and (not now.is_over() or is_settled(now.players, @rotation))
  }

  claim @guests == old @guests

  if @bot_position() != chosen.position { return none }
  current = try @game

  // allow(slow-guard): it checks a name of 20 bytes at most.
  @play(current.players[current.turn].name, chosen.move, at) catch _ {
    panic("a plan's tape is legal")
  }
}

pub fn Room.skip(edit self, name: Name, at: MonotonicTime) -> Text fails Refusal {
  require @guests.any(guest => guest.name == name)
  claim succeeds == (old @game is some(was) and can_skip(was, name, at - old @turn_began))
  claim if succeeds and old @game is some(was) { @game is some(now) and is_skipped(was, now) }
  claim if succeeds { @turn_began == at }
  claim @guests == old @guests
  claim if fails { identical(self, old self) }

  edit current = @game else fail Refusal.no_game
  skipped = current.skip(name, at - @turn_began)
  @turn_began = at
  view.skip_report(current, name, skipped)
}

pub fn Room.show(self, topic: Topic) -> Text fails Refusal {
  claim terminates

  view.show(@game else fail Refusal.no_game, topic)
}
