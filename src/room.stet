// A room, the people and bots in it, and their game. This file has the rules that every change
// keeps, and its parts have the changes. Each of those returns what everyone there should be told,
// in the words of view.stet.
part room/guests, room/turns

import ./board { Tape }
import ./bot { Plan }
import ./command { Name, Topic }
import ./forecast { Level, Position }
import ./game { Game, Move, Player, can_skip, earnings, is_next, is_skipped }
import ./guest { Guest, has_bot, is_here }
import ./paper { SquareCount }
import ./password { Password }
import ./refusal { Refusal }
import ./rotation { Rotation, has_rotated, is_carried, is_left, is_settled }
import ./view

pub type Room {
  pub readonly guests: List<Guest> = [],
  game: Game? = none,
  turn_began: MonotonicTime = MonotonicTime.distant_past(),
  rotation: Rotation = Rotation([]),
  passwords: Map<Text, Password> = Map(),  // By the name that each guards.
}
  claim @guests.size + awaited_count(@game) <= 16 and @guests.all_distinct(guest => guest.name)

  // Each player has one seat, and is away just when nobody of that name is in the room.
  claim if @game is some(current) { has_attendance(current, @guests) }

  // The rotation goes by the game's own names until it's over.
  claim if @game?.is_over() != true {
    every name: Text {
      @rotation.kept_by(name) is none
        and @rotation.left_under(name) == @game?.players.find_where(player => player.name == name)
    }
  }

  // After that, only someone who is here keeps a place in line, and nobody's arrival changes any.
  claim every name: Text { @rotation.kept_by(name) is none or is_here(@guests, name) }
  claim every method except [
    start,
    play,
    play_bot,
    leave,
    dismiss,
    rename,
    take_seat,
    change_name,
  ] { @rotation == old @rotation }

  // Once whoever went first has left, nothing takes the last place in line away from the name
  // they left under.
  claim every method except [start, play, play_bot] {
    every name: Text {
      (old @rotation).left_under(name) != 0 or @rotation.left_under(name) == 0
    }
  }

  // Until a game is over, each bot's seat has that bot in the room, and no person's seat has one.
  claim if @game is some(current) and not current.is_over() {
    every player in current.players { player.is_bot == has_bot(@guests, player.name) }
  }

  // As long as a name is held, it never passes from a person to a bot, or from a bot to a person.
  claim every method {
    every name: Text {
      if (old self).holds(name) and @holds(name) {
        has_bot(@guests, name) == has_bot(old @guests, name)
      }
    }
  }

  // Only a deal, a tape or a skip changes the game, so nobody's coming, going or change of name can
  // move the turn, restart its time, or change a score or the name on a seat.
  claim every method except [start, play, play_bot, skip] {
    is_undisturbed(old @game, @game, @guests) and @turn_began == old @turn_began
  }

  // A password is forgotten as soon as nobody holds its name.
  claim every name: Text { not @passwords.has(name) or @holds(name) }

  // No password guards a bot's name, so none can be used to replace it.
  claim every guest in @guests { guest.kind is :person(_) or not @passwords.has(guest.name) }

  // As long as a name is held, nothing sets, changes or removes its password.
  claim every method {
    every name: Text {
      if (old self).holds(name) and @holds(name) { @guard_on(name) == (old self).guard_on(name) }
    }
  }

pub spec fn has_attendance(current: Game, guests: [Guest]) -> Bool {
  current.players.all_distinct(player => player.name)
    and every player in current.players { player.is_away == not is_here(guests, player.name) }
}

// The players who have left a game that isn't over. They count toward the room's 16.
pub spec fn awaited_count(running: Game?) -> Int {
  current = running else return 0
  if current.is_over() { 0 } else { current.players.count(player => player.is_away) }
}

pub spec fn is_seated(running: Game?, name: Str) -> Bool {
  running is some(current)
    and not current.is_over()
    and any player in current.players { player.name == name }
}

pub spec fn is_awaited(running: Game?, name: Str) -> Bool {
  running is some(current)
    and not current.is_over()
    and any player in current.players { player.name == name and player.is_away }
}

// The board, the tours, the seats and the turn are as they were. So is who's passed over, apart
// from anyone who has come back.
pub spec fn is_undisturbed(before: Game?, after: Game?, guests: [Guest]) -> Bool {
  was = before else return after is none
  now = after else return false
  now.board == was.board
    and now.tours == was.tours
    and now.turn == was.turn
    and now.players.size == was.players.size
    and every seat, player in was.players {
      now.players[seat].name == player.name
        and now.players[seat].is_passed_over
          == (player.is_passed_over and not is_here(guests, player.name))
    }
}

pub fn Room.new() -> Room { Room {} }

// Someone of this name is in the room, or has a seat in its unfinished game.
fn is_held(guests: [Guest], running: Game?, name: Str) -> Bool {
  guests.any(guest => guest.name == name) or has_seat(running, name)
}

fn has_seat(running: Game?, name: Str) -> Bool {
  current = running else return false
  not current.is_over() and current.players.any(player => player.name == name)
}

pub spec fn Room.holds(self, name: Str) -> Bool {
  is_here(@guests, name) or is_awaited(@game, name)
}

// The password that guards this name, if any does.
pub spec fn Room.guard_on(self, name: Str) -> Password? {
  if @holds(name) { @passwords.get(name) } else { none }
}

// What to tell someone who has missed some comings and goings.
pub fn Room.summary(self) -> Text { view.summary(@guests, @game) }

// The clients of the people who are here.
pub fn Room.clients(self) -> List<Int> { @guests.filter_map(guest => guest.client()) }

pub fn Room.show(self, topic: Topic) -> Text fails Refusal {
  claim terminates

  view.show(@game else fail Refusal.no_game, topic)
}
