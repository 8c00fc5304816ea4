// A person or a bot who is in a room.
import ./command { Name }
import ./forecast { Level }

pub type Kind = person(client: Int) | bot(Level)
pub data Guest { name: Name, kind: Kind }

pub fn Guest.client(self) -> Int? {
  if @kind is :person(id) { id } else { none }
}

pub fn Guest.is_bot(self) -> Bool { @kind is :bot(_) }

pub spec fn is_here(guests: [Guest], name: Str) -> Bool {
  any guest in guests { guest.name == name }
}

pub spec fn has_bot(guests: [Guest], name: Str) -> Bool {
  any guest in guests { guest.name == name and guest.kind is :bot(_) }
}
