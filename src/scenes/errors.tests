// The refusals that scenes expect. They're spelled out, so that a slip in the server's words shows.

pub const unknown_command = "error: that isn't a command (try: help)\n"
pub const line_too_long = "error: that line is too long\n"

pub const bad_join =
  "error: write: join ROOM NAME [PASSWORD], each of 1 to 20 letters, digits, - or _\n"

pub const not_in_room = "error: you aren't in a room (try: join ROOM NAME)\n"
pub const already_in_room = "error: you're already in a room (try: leave)\n"
pub const name_taken = "error: someone in that room has that name\n"
pub const needs_password = "error: that name needs its password\n"
pub const too_many_tries = "error: too many wrong passwords (try again in a minute)\n"
pub const room_full = "error: that room is full\n"
pub const no_such_square = "error: there's no such square\n"
pub const already_taped = "error: one of those edges is already taped\n"
pub const only_watching = "error: you're watching this game, and can play in the next\n"
pub const not_your_turn = "error: it isn't your turn\n"
pub const own_turn = "error: it's your own turn\n"
pub const too_early = "error: a turn can't be skipped until it has lasted 60 seconds\n"
pub const no_game = "error: no game has started here (try: start)\n"
pub const game_running = "error: this game isn't over yet\n"
pub const bad_bot = "error: write: bot NAME [easy|hard]\n"
pub const bad_dismiss = "error: write: dismiss NAME\n"
pub const no_such_bot = "error: no bot here has that name\n"
pub const bad_rename = "error: write: rename NAME\n"
