// Why a command was refused, in the words that its player sees.
//
// `needs_password` means that none was given. A player sees no difference from `wrong_password`,
// but the lobby does, since only a wrong one uses up a try.

pub table Refusal | message: Str {
  unknown_command | "that isn't a command (try: help)"
  line_too_long   | "that line is too long"
  bad_join        | "write: join ROOM NAME [PASSWORD], each of 1 to 20 letters, digits, - or _"
  not_in_room     | "you aren't in a room (try: join ROOM NAME)"
  already_in_room | "you're already in a room (try: leave)"
  name_taken      | "someone in that room has that name"
  needs_password  | "that name needs its password"
  wrong_password  | "that name needs its password"
  too_many_tries  | "too many wrong passwords (try again in a minute)"
  room_full       | "that room is full"
  no_such_square  | "there's no such square"
  same_edge       | "an edge can't be taped to itself"
  already_taped   | "one of those edges is already taped"
  game_over       | "the game is over (try: start)"
  only_watching   | "you're watching this game, and can play in the next"
  not_your_turn   | "it isn't your turn"
  own_turn        | "it's your own turn"
  too_early       | "a turn can't be skipped until it has lasted 60 seconds"
  bots_turn       | "a bot's turn can't be skipped"
  bad_start       | "write: start [SQUARES [SEED]], with 1 to 99 squares and a whole number as the seed"
  bad_tape        | "write: tape EDGE EDGE [straight|twist], as in: tape 1e 2w twist"
  no_game         | "no game has started here (try: start)"
  game_running    | "this game isn't over yet"
  bad_bot         | "write: bot NAME [easy|hard]"
  bad_dismiss     | "write: dismiss NAME"
  no_such_bot     | "no bot here has that name"
  bad_rename      | "write: rename NAME"
}
