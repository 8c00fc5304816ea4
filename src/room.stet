// A room, the people in it and their game. Each change returns what everyone there should be told.
import ./command { Name, Topic }
import ./game { Game, Move }
import ./paper { SquareCount }
import ./refusal { Refusal }
import ./view

const max_guests = 16

pub data Guest { client: Int, name: Name }

pub type Room { pub readonly guests: List<Guest> = [], game: Game? = none, deals: Int = 0 }

pub fn Room.new() -> Room { Room {} }

pub fn Room.enter(edit self, take guest: Guest) -> Text fails Refusal {
  if @guests.any(other => other.name == guest.name) { fail Refusal.name_taken }
  if @guests.size >= max_guests { fail Refusal.room_full }
  @guests.push(guest)
  status = @set_away(guest.name, false)
  "{guest.name} joins. Here now: {@names().join(", ")}\n{status}"
}

pub fn Room.leave(edit self, name: Name) -> Text {
  @guests.retain(guest => guest.name != name)
  "{name} leaves\n{@set_away(name, true)}"
}

fn Room.names(self) -> List<Text> { @guests.map(guest => guest.name) }

// Returns how the game stands afterward, if there is one.
fn Room.set_away(edit self, name: Name, is_away: Bool) -> Text {
  edit current = @game else return ""
  current.set_away(name, is_away)
  view.status(current)
}

// Everyone in the room plays, in the order that they came in. Going first is an advantage, so each
// deal starts one place further along.
pub fn Room.start(edit self, name: Name, count: SquareCount, seed: Int) -> Text fails Refusal {
  if @game is some(current) and not current.is_over() and not current.is_abandoned() {
    fail Refusal.game_running
  }

  names = @names()
  first = @deals % names.size
  dealt = Game(paper.deal(count, seed), names[first..] + names[..first])
  @game = dealt
  @deals += 1
  "{name} deals {count.with_noun("square", "squares")} from seed {seed}\n{view.show(dealt, :look)}"
}

pub fn Room.play(edit self, name: Name, move: Move) -> Text fails Refusal {
  edit current = @game else fail Refusal.no_game
  closed = current.play(name, move)
  view.move_report(current, name, move, closed)
}

pub fn Room.show(self, topic: Topic) -> Text fails Refusal {
  view.show(@game else fail Refusal.no_game, topic)
}
