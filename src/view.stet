// The text that players see.
import ./refusal { Refusal }

pub const welcome = "Welcome to Tape and Twist. Type help, or: join ROOM NAME\n"

pub const help = """
  Commands:
    join ROOM NAME           enter a room, or open a new one
    leave, quit              leave the room, or the server

  """

pub fn error(refusal: Refusal) -> Text { "error: {refusal.message}\n" }
