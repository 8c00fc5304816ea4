// Reads the lines that players type.
import ./board { Join }
import ./forecast { Level }
import ./game { Move }
import ./paper { Edge, Side, SquareCount }
import ./password { Password }
import ./refusal { Refusal }

const default_squares = 6
const name_bytes = ascii_set("abcdefghijklmnopqrstuvwxyz0123456789-_")

// Other players see a name, so it can't hold anything that could pass for the server's own words.
pub type Name = Text where 1 <= it.size <= 20 and it.bytes.all(byte => name_bytes.has(byte))

// Something about a game that anyone in its room can ask to see.
pub type Topic = look | trails | sheets | score

pub type Command =
  | join(room: Name, name: Name, password: Password?)
  | rename(Name)
  | start(count: SquareCount, seed: Int?)
  | tape(Move)
  | skip
  | add_bot(Name, Level)
  | dismiss(Name)
  | show(Topic)
  | leave
  | help
  | quit

pub fn parse(line: [u8]) -> Command fails Refusal {
  text = line.utf8_lossy().lower_ascii()
  match text.words().list() {
    ["join", room, name] => parse_join(room, name, none)
    ["join", room, name, word] => parse_join(room, name, parse_password(word))
    ["join", ..] => fail Refusal.bad_join
    ["rename", name] => :rename(Name.of(name) else fail Refusal.bad_rename)
    ["rename", ..] => fail Refusal.bad_rename
    ["start"] => :start(default_squares, none)
    ["start", count] => :start(parse_count(count), none)
    ["start", count, seed] => :start(parse_count(count), seed.to_int() else fail Refusal.bad_start)
    ["start", ..] => fail Refusal.bad_start
    ["tape", first, second] => :tape(parse_move(first, second, "straight"))
    ["tape", first, second, join] => :tape(parse_move(first, second, join))
    ["tape", ..] => fail Refusal.bad_tape
    ["skip"] => :skip
    ["bot", name] => parse_bot(name, "easy")
    ["bot", name, level] => parse_bot(name, level)
    ["bot", ..] => fail Refusal.bad_bot
    ["dismiss", name] => :dismiss(Name.of(name) else fail Refusal.bad_dismiss)
    ["dismiss", ..] => fail Refusal.bad_dismiss
    ["leave"] => :leave
    ["help"] => :help
    ["quit"] => :quit
    [word] => :show(Topic.from_name(word) else fail Refusal.unknown_command)
    else => fail Refusal.unknown_command
  }
}

fn parse_join(room: Str, name: Str, take password: Password?) -> Command {
  :join(
    Name.of(room) else fail Refusal.bad_join,
    Name.of(name) else fail Refusal.bad_join,
    password,
  )
}

// A password is written like a name.
fn parse_password(word: Str) -> Password { Password(Name.of(word) else fail Refusal.bad_join) }

fn parse_bot(name: Str, level: Str) -> Command {
  :add_bot(
    Name.of(name) else fail Refusal.bad_bot,
    Level.from_name(level) else fail Refusal.bad_bot,
  )
}

fn parse_count(word: Str) -> SquareCount {
  SquareCount.of(word.to_int() else fail Refusal.bad_start) else fail Refusal.bad_start
}

fn parse_move(first: Str, second: Str, join: Str) -> Move {
  Move {
    first: parse_edge(first) else fail Refusal.bad_tape,
    second: parse_edge(second) else fail Refusal.bad_tape,
    join: Join.from_name(join) else fail Refusal.bad_tape,
  }
}

// Reads a square's number and a side, such as "12n".
fn parse_edge(word: Str) -> Edge? {
  side = try Side.all.first_where(each => word.ends_with(each.name))
  number = try Size.of(try word.trim_suffix(side.name).parse_digits(10))
  Edge { square: try Size.of(number - 1), side }
}
