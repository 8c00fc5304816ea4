// A room, and the people in it. Each change returns what everyone there should be told.
import ./command { Name }
import ./refusal { Refusal }

const max_guests = 16

pub data Guest { client: Int, name: Name }

pub type Room { pub readonly guests: List<Guest> = [] }

pub fn Room.new() -> Room { Room {} }

pub fn Room.enter(edit self, take guest: Guest) -> Text fails Refusal {
  if @guests.any(other => other.name == guest.name) { fail Refusal.name_taken }
  if @guests.size >= max_guests { fail Refusal.room_full }
  @guests.push(guest)
  "{guest.name} joins. Here now: {@guests.map(each => each.name).join(", ")}\n"
}

pub fn Room.leave(edit self, name: Name) -> Text {
  @guests.retain(guest => guest.name != name)
  "{name} leaves\n"
}
