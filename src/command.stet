// Reads the lines that players type.
import ./refusal { Refusal }

const name_bytes = ascii_set("abcdefghijklmnopqrstuvwxyz0123456789-_")

// Other players see a name, so it can't hold anything that could pass for the server's own words.
pub type Name = Text where 1 <= it.size <= 20 and it.bytes.all(byte => name_bytes.has(byte))

pub type Command = join(room: Name, name: Name) | leave | help | quit

pub fn parse(line: [u8]) -> Command fails Refusal {
  text = line.utf8_lossy().lower_ascii()
  match text.words().list() {
    ["join", room, name] => :join(parse_name(room), parse_name(name))
    ["join", ..] => fail Refusal.bad_join
    ["leave"] => :leave
    ["help"] => :help
    ["quit"] => :quit
    else => fail Refusal.unknown_command
  }
}

fn parse_name(word: Str) -> Name { Name.of(word) else fail Refusal.bad_join }
