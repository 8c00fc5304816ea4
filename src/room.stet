// A room, the people in it and their game. Each change returns what everyone there should be told.
import ./board { Tape }
import ./command { Name, Topic }
import ./game { Game, Move, Player, is_next }
import ./paper { SquareCount }
import ./refusal { Refusal }
import ./view

const max_guests = 16

pub data Guest { client: Int, name: Name }

pub type Room { pub readonly guests: List<Guest> = [], game: Game? = none, deals: Size = 0 }
  claim @guests.size <= 16 and @guests.all_distinct(guest => guest.name)

  // Each player has one seat, and is away just when nobody of that name is in the room.
  claim if @game is some(current) { has_attendance(current, @guests) }

pub spec fn is_here(guests: [Guest], name: Str) -> Bool {
  any guest in guests { guest.name == name }
}

pub spec fn has_attendance(current: Game, guests: [Guest]) -> Bool {
  current.players.all_distinct(player => player.name)
    and every player in current.players { player.is_away == not is_here(guests, player.name) }
}

// The board, the tours and the seats are as they were, and so is the turn if its player is here.
pub spec fn is_undisturbed(before: Game?, after: Game?, guests: [Guest]) -> Bool {
  was = before else return after is none
  now = after else return false
  now.board == was.board
    and now.tours == was.tours
    and now.players.size == was.players.size
    and (every seat in 0..was.players.size { now.players[seat].name == was.players[seat].name })
    and (now.turn == was.turn or not is_here(guests, was.players[was.turn].name))
}

// Whoever went first now goes last, and the others who are still here have all moved nearer to the
// front. So whoever comes and goes, nobody who stays can be kept from going first.
pub spec fn has_rotated(before: [Player], after: [Player]) -> Bool {
  every from in 0..before.size {
    every to in 0..after.size {
      if after[to].name == before[from].name {
        if from == 0 { to == after.size - 1 } else { to < from }
      }
    }
  }
}

pub fn Room.new() -> Room { Room {} }

pub fn Room.enter(edit self, take guest: Guest) -> Text fails Refusal {
  claim succeeds == ((old @guests).size < 16 and not is_here(old @guests, guest.name))
  claim if succeeds { @guests == old @guests + [guest] }
  claim is_undisturbed(old @game, @game, @guests) and @deals == old @deals
  claim if fails { identical(self, old self) }

  if @guests.any(other => other.name == guest.name) { fail Refusal.name_taken }
  if @guests.size >= max_guests { fail Refusal.room_full }
  @guests.push(guest)
  status = set_away(edit @game, guest.name, false)
  "{guest.name} joins. Here now: {@names().join(", ")}\n{status}"
}

pub fn Room.leave(edit self, name: Name) -> Text {
  claim @guests == (old @guests).filter(guest => guest.name != name)
  claim is_undisturbed(old @game, @game, @guests) and @deals == old @deals

  @guests.retain(guest => guest.name != name)
  "{name} leaves\n{set_away(edit @game, name, true)}"
}

fn Room.names(self) -> List<Text> { @guests.map(guest => guest.name) }

// Returns how the game stands afterward, if there is one.
fn set_away(edit running: Game?, name: Name, is_away: Bool) -> Text {
  edit current = running else return ""
  current.set_away(name, is_away)
  view.status(current)
}

// Everyone in the room plays, in the order that they came in. Going first is an advantage, so each
// deal starts one place further along.
pub fn Room.start(edit self, name: Name, count: SquareCount, seed: Int) -> Text fails Refusal {
  // A game can't be dealt over while it has a free edge and one of its players is here.
  claim fails
    == (old @game is some(current)
      and not current.is_over()
      and any player in current.players { is_here(@guests, player.name) })
  claim if fails { identical(self, old self) }
  claim @guests == old @guests

  // The squares depend on the count and the seed alone, and not on what the room has played before.
  claim if succeeds {
    @game is some(dealt) and dealt.board.squares == paper.deal(count, seed)
  }

  claim if succeeds {
    @game is some(dealt)
      and dealt.board.tapes.is_empty()
      and dealt.tours.is_empty()
      and dealt.turn == 0
      and dealt.players.size == @guests.size
      and every seat in 0..@guests.size {
        dealt.players[seat].name == @guests[(seat + old @deals) % @guests.size].name
      }
  }

  claim if succeeds { @deals == old @deals + 1 }
  claim if succeeds and old @game is some(was) and @game is some(dealt) {
    has_rotated(was.players, dealt.players)
  }

  if @game is some(current) and not current.is_over() and not current.is_abandoned() {
    fail Refusal.game_running
  }

  names = @names()
  first = @deals % names.size
  dealt = Game(paper.deal(count, seed), names[first..] + names[..first])
  @game = dealt
  @deals += 1
  "{name} deals {count.with_noun("square", "squares")} from seed {seed}\n{view.show(dealt, :look)}"
}

pub fn Room.play(edit self, name: Name, move: Move) -> Text fails Refusal {
  claim terminates
  claim succeeds
    == (old @game is some(was)
      and was.players[was.turn].name == name
      and was.board.can_join(move.first, move.second))
  claim if succeeds and old @game is some(was) {
    @game is some(now)
      and is_next(now.players, was.turn, now.turn)
      and now.players == was.players
      and now.board.squares == was.board.squares
      and now.board.tapes
        == was.board.tapes
          + [Tape { first: move.first, second: move.second, join: move.join, seat: was.turn }]
  }

  claim @guests == old @guests and @deals == old @deals
  claim if fails { identical(self, old self) }

  edit current = @game else fail Refusal.no_game
  closed = current.play(name, move)
  view.move_report(current, name, move, closed)
}

pub fn Room.show(self, topic: Topic) -> Text fails Refusal {
  claim terminates

  view.show(@game else fail Refusal.no_game, topic)
}
