// What changes who is in a room: comings, goings and changes of name.
part of room

const max_guests = 16

// With the right password, a guest replaces one who is still here under that name.
// `may_try` is false if their address has given too many wrong ones.
pub fn Room.enter(edit self, take guest: Guest, given: Password?, may_try: Bool) -> Text
    fails Refusal {
  require guest.kind is :person(_)

  // Nobody gets in under a bot's name.
  claim if has_bot(old @guests, guest.name) { fails }

  // A guarded name lets in nobody without its password, and lets in whoever has it and may try it.
  claim if (old self).guard_on(guest.name) is some(right) {
    succeeds == (given == right and may_try)
  }

  // Without tries, every password gets the same answer. With them, each wrong one is reported.
  spec is_try = (old self).guard_on((old guest).name) is not none and given is not none
  claim (fails :too_many_tries) == (is_try and not may_try)
  claim (fails :wrong_password) == (is_try and may_try and given != (old self).guard_on(guest.name))

  // Any other name gets in if it's an absent player's, or if there's space and nobody here has it.
  claim if (old self).guard_on(guest.name) is none {
    succeeds
      == (is_awaited(old @game, guest.name)
        or ((old @guests).size + awaited_count(old @game) < 16
          and not is_here(old @guests, guest.name)))
  }

  // A name that wasn't held gets just the password that was given.
  claim if succeeds and not (old self).holds(guest.name) { @guard_on(guest.name) == given }
  claim if succeeds {
    @guests == match (old @guests).find_where(other => other.name == guest.name) {
      some(at) => (old @guests).with_item_at(at, guest)
      none => old @guests + [guest]
    }
  }

  claim if fails { identical(self, old self) }

  position = @guests.find_where(other => other.name == guest.name)
  if not is_held(@guests, @game, guest.name) {
    if not @has_space() { fail Refusal.room_full }
    if given is some(word) { @passwords[guest.name] = word }
  } else if @passwords.get(guest.name) is some(right) {
    right.check(given, may_try)
  } else if position is not none {
    fail Refusal.name_taken
  }

  match position {
    some(at) => @guests[at] = guest
    none => @guests.push(guest)
  }

  @game?.set_away(guest.name, false)
  view.join_notice(guest.name, @guests, @game)
}

fn Room.has_space(self) -> Bool {
  if @game is some(current) and not current.is_over() {
    return @guests.size + current.players.count(player => player.is_away) < max_guests
  }

  @guests.size < max_guests
}

// `name` is whoever adds it.
pub fn Room.add_bot(edit self, name: Name, bot_name: Name, level: Level) -> Text fails Refusal {
  claim succeeds
    == (not (old self).holds(bot_name) and (old @guests).size + awaited_count(old @game) < 16)
  claim if succeeds {
    @guests == old @guests + [Guest { name: bot_name, kind: :bot(level) }]
  }

  claim if fails { identical(self, old self) }

  if is_held(@guests, @game, bot_name) { fail Refusal.name_taken }
  if not @has_space() { fail Refusal.room_full }
  @guests.push(Guest { name: bot_name, kind: :bot(level) })
  @game?.set_away(bot_name, false)
  view.add_bot_notice(name, bot_name, @guests, @game)
}

pub fn Room.dismiss(edit self, name: Name, bot_name: Name) -> Text fails Refusal {
  claim succeeds == (has_bot(old @guests, bot_name) and not is_seated(old @game, bot_name))
  claim if succeeds {
    @guests == (old @guests).filter(guest => guest.name != bot_name)
      and is_left(old @rotation, bot_name, @rotation)
  }

  claim if fails { identical(self, old self) }

  if not @guests.any(guest => guest.name == bot_name and guest.is_bot()) {
    fail Refusal.no_such_bot
  }

  if has_seat(@game, bot_name) { fail Refusal.game_running }
  @guests.retain(guest => guest.name != bot_name)
  @rotation.leave(bot_name)
  @game?.set_away(bot_name, true)
  view.dismiss_notice(name, bot_name, @game)
}

pub fn Room.leave(edit self, name: Name) -> Text {
  require not @guests.any(guest => guest.name == name and guest.is_bot())
  claim @guests == (old @guests).filter(guest => guest.name != name)
  claim is_left(old @rotation, name, @rotation)

  @guests.retain(guest => guest.name != name)
  if not has_seat(@game, name) { @passwords.swap_remove(name) }
  @rotation.leave(name)
  @game?.set_away(name, true)
  view.leave_notice(name, @game)
}

pub spec fn is_renamed(before: [Guest], name: Name, new_name: Name, after: [Guest]) -> Bool {
  after == before.map(guest => if guest.name == name {
    Guest { name: new_name, kind: guest.kind }
  } else {
    guest
  })
}

// A watcher who takes an absent player's name gets their seat, just as by joining under it with the
// password that the watcher has.
pub fn Room.rename(edit self, name: Name, new_name: Name, may_try: Bool) -> Text fails Refusal {
  require @guests.any(guest => guest.name == name and not guest.is_bot())
  claim succeeds
    == (not is_seated(old @game, name)
      and not is_here(old @guests, new_name)
      and ((old self).guard_on(new_name) is none
        or ((old self).guard_on(new_name) == (old self).guard_on(name) and may_try)))

  // Their own password counts as a try at a guarded seat's.
  spec is_try = not is_seated(old @game, name)
    and not is_here(old @guests, new_name)
    and (old self).guard_on(new_name) is not none
    and (old self).guard_on(name) is not none
  claim (fails :too_many_tries) == (is_try and not may_try)
  claim (fails :wrong_password)
    == (is_try and may_try and (old self).guard_on(name) != (old self).guard_on(new_name))

  // They keep their connection and their position in the list, and their old name is free.
  claim if succeeds {
    not @holds(name) and is_renamed(old @guests, name, new_name, @guests)
  }

  // A name that was free gets just their password.
  claim if succeeds and not (old self).holds(new_name) {
    @guard_on(new_name) == (old self).guard_on(name)
  }

  claim if succeeds { is_carried(old @rotation, name, new_name, @rotation) }
  claim if fails { identical(self, old self) }

  if has_seat(@game, name) { fail Refusal.game_running }
  if @guests.any(guest => guest.name == new_name) { fail Refusal.name_taken }
  if @passwords.get(new_name) is some(right) { right.check(@passwords.get(name), may_try) }
  @change_name(name, new_name)
}

// A watcher gives the password of an absent player's guarded seat, and renames into it. That's the
// only `join` that works from inside a room.
pub fn Room.take_seat(
  edit self,
  name: Name,
  new_name: Name,
  given: Password?,
  may_try: Bool,
) -> Text fails Refusal {
  require @guests.any(guest => guest.name == name and not guest.is_bot())
  spec is_open = not is_seated(old @game, name)
    and is_awaited(old @game, new_name)
    and (old self).guard_on(new_name) is not none
  claim (fails :already_in_room) == not is_open
  claim succeeds == (is_open and given == (old self).guard_on(new_name) and may_try)
  claim (fails :too_many_tries) == (is_open and given is not none and not may_try)
  claim (fails :wrong_password)
    == (is_open and given is not none and may_try and given != (old self).guard_on(new_name))
  claim if succeeds {
    not @holds(name) and is_renamed(old @guests, name, new_name, @guests)
  }

  claim if fails { identical(self, old self) }

  is_absent = has_seat(@game, new_name) and not @guests.any(guest => guest.name == new_name)
  if has_seat(@game, name) or not is_absent { fail Refusal.already_in_room }
  right = @passwords.get(new_name) else fail Refusal.already_in_room
  right.check(given, may_try)
  @change_name(name, new_name)
}

// Makes a change of name that `rename` or `take_seat` has allowed.
fn Room.change_name(edit self, name: Name, new_name: Name) -> Text {
  proved require is_here(@guests, name) and not has_bot(@guests, name)
  proved require not is_seated(@game, name) and not is_here(@guests, new_name)

  // Their password goes with them to a free name. A seat keeps its own, or its lack of one.
  if @passwords.swap_remove(name) is some(own) and not has_seat(@game, new_name) {
    @passwords[new_name] = own
  }

  for edit guest in @guests {
    if guest.name == name { guest.name = new_name }
  }

  @rotation.rename(name, new_name)

  // They have no seat in an unfinished game, but a finished one still tracks who is away.
  @game?.set_away(name, true)
  @game?.set_away(new_name, false)
  view.rename_notice(name, new_name, @guests, @game)
}
