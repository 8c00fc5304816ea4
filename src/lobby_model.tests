// A plain model of rooms, seats, turns, passwords and bots, which says what each client should
// hear. It takes the scores and the bots' tapes from the model of a game, and only asks the real
// code to draw a fresh deal.
import random
import ./board { Join, Tape }
import ./boards { Choice }
import ./forecast { Level }
import ./game { Game, Move }
import ./model { model_bot_move, model_standing }
import ./paper { Edge, Side, Square }
import ./refusal { Refusal }
import ./view

pub const client_count = 4

// There are few of each, so that actions often meet.
pub type Client = Int where 0 <= it < client_count
pub type RoomName = den | attic
pub type PlayerName = ann | bob | cat | robo  // People and bots both try each of these.
pub type Word = plum | fig
pub type FewSquares = Int where 1 <= it <= 3

pub type Action =
  | join(Client, RoomName, PlayerName, password: Word?)
  | leave(Client)
  | quit(Client)
  | come_back(Client)  // Joins the last room again, with the same name and password.
  | rename(Client, PlayerName)
  | start(Client, FewSquares, seed: Int)
  | tape(Client, Choice)
  | take_turn(Client, Choice)  // Whoever has the turn in this client's room tapes.
  | skip(Client)
  | score(Client)
  | add_bot(Client, PlayerName, Level)
  | dismiss(Client, PlayerName)

// Most of these are in the den, and more come than go, so that it lasts through several games.
pub fn random_action(edit rng: random.Rng) -> Action {
  client = rng.below(client_count)
  choice = Choice {
    first: u8(rng.below(12)),
    second: u8(rng.below(12)),
    join: Join.all[rng.below(2)],
  }

  name = PlayerName.all[rng.below(4)]
  password = Word.all.get(rng.below(4))
  match rng.below(32) {
    0..=2 => :join(client, :den, name, password)
    3 => :join(client, :attic, name, password)
    4..=6 => :come_back(client)
    7 | 8 => :leave(client)
    9 => :quit(client)
    10..=12 => :start(client, rng.between(1, 3), rng.below(1000))
    13 | 14 => :tape(client, choice)
    15..=18 => :take_turn(client, choice)
    19..=22 => :skip(client)
    23 | 24 => :add_bot(client, name, Level.all[rng.below(2)])
    25 | 26 => :dismiss(client, name)
    27..=30 => :rename(client, name)
    else => :score(client)
  }
}

// What a `join` asks for.
data Entry { room: RoomName, name: PlayerName, password: Word? = none }

// A client hears text that has this start and this end. If `is_whole`, nothing comes between.
data Message { start: Text = "", end: Text = "", is_whole: Bool = true }

data Visitor {
  entry: Entry = Entry { room: :den, name: :ann },
  guard: Word? = none,      // What guards their name while they're inside.
  last_seat: Size? = none,  // Where they sat in the last game, if they've stayed since it ended.
  quits: Int = 0,
  unheard: List<Message> = [],
}

data Match {
  squares: List<Square>,
  seats: List<Text>,
  guards: List<Word?>,  // What guards each seat.
  turn: Size = 0,
  deadline: Moment,
  passed_over: List<Text> = [],
  tapes: List<Tape> = [],
}

type Occupant = person(Client) | bot(name: Text, level: Level)

data Room {
  present: List<Occupant> = [],
  game: Match? = none,
  wrong_at: List<Moment> = [],  // When each wrong password was given. All clients have one address.

  // The last deal's seats that no person has kept, under the names that they were left with.
  left_seats: List<(Text, Size)> = [],
}

pub type Model {
  visitors: List<Visitor>,
  rooms: List<Room>,
  now: Moment = Moment.epoch(),
  replaced: Text? = none,
}

pub fn Model.new() -> Model {
  Model { visitors: List.filled(client_count, Visitor {}), rooms: List.filled(2, Room {}) }
}

// A client whose connection ends connects again.
pub fn Model.connection(self, client: Client) -> Text { "c{client}-{@visitors[client].quits}" }

// The connection that the last action took over from, if any.
pub fn Model.take_replaced(edit self) -> Text? { @replaced.take() }

pub fn Model.expect_heard(edit self, client: Client, heard: Str) {
  var rest = heard
  for Message { start, end, is_whole } in replace(edit @visitors[client].unheard, []) {
    expect rest.first_bytes(start.size) == start
    (between, after) = rest[start.size..].cut_text(end)
    expect after is not none and (between == "" or not is_whole)
    rest = after else ""
  }

  expect rest == ""
}

// Returns the connection to type on, and what to type. It's none if there's nothing to do.
pub fn Model.act(edit self, action: Action, now: Moment) -> (Text, Text)? {
  @now = now
  (client, line): (Client, Text) = match action {
    :join(client, room, name, password) => (client, @join(client, Entry { room, name, password }))
    :come_back(client) => (client, @join(client, @visitors[client].entry))
    :leave(client) => (client, @leave(client))
    :quit(client) => return @quit(client)
    :rename(client, name) => (client, @rename(client, name))
    :start(client, count, seed) => (client, @start(client, count, seed))
    :tape(client, choice) => (client, @tape(client, choice))
    :take_turn(client, choice) => {
      mover = try @client_on_turn(@room_of(client))
      (mover, @tape(mover, choice))
    }
    :skip(client) => (client, @skip(client))
    :score(client) => (client, @score(client))
    :add_bot(client, name, level) => (client, @add_bot(client, name.name, level))
    :dismiss(client, name) => (client, @dismiss(client, name.name))
  }

  @let_bots_play(@room_of(client))
  (@connection(client), "{line}\n")
}

fn Model.room_of(self, client: Client) -> Size { Int(@visitors[client].entry.room) }

fn Model.name_of(self, client: Client) -> Text { @visitors[client].entry.name.name }

fn Model.is_inside(self, client: Client) -> Bool {
  @rooms[@room_of(client)].present.has(:person(client))
}

fn Model.names_in(self, room: Size) -> List<Text> {
  @rooms[room].present.map(each => match each {
    :person(client) => @name_of(client)
    :bot(name, _) => name
  })
}

fn Model.clients_in(self, room: Size) -> List<Client> {
  @rooms[room].present.filter_map(each => if each is :person(client) { client } else { none })
}

fn Model.level_of(self, room: Size, name: Str) -> Level? {
  :bot(_, level) = @rooms[room].present[try @names_in(room).find(name)] else return none
  level
}

fn Model.here_now(self, room: Size) -> Text {
  marked = @names_in(room).map(name => match @level_of(room, name) {
    some(level) => "{name} ({level.name} bot)"
    none => name
  })

  "Here now: {marked.join(", ")}\n"
}

fn Model.client_named(self, room: Size, name: Str) -> Client? {
  @clients_in(room).first_where(client => @name_of(client) == name)
}

fn Model.client_on_turn(self, room: Size) -> Client? {
  game = try @rooms[room].game
  @client_named(room, game.seats[game.turn])
}

fn Model.unfinished_seat(self, room: Size, name: Str) -> Size? {
  game = try @rooms[room].game
  if game.free_edges().is_empty() { none } else { game.seats.find(name) }
}

fn Model.guard_on(self, room: Size, name: Str) -> Word? {
  if @client_named(room, name) is some(holder) { return @visitors[holder].guard }
  game = try @rooms[room].game
  game.guards[try @unfinished_seat(room, name)]
}

fn Match.begin_next_turn(edit self, now: Moment) {
  @deadline = now + 1m
  loop {
    @turn = (@turn + 1) % @seats.size
    if not @passed_over.has(@seats[@turn]) { return }
  }
}

fn Model.standing(self, room: Size) -> Text {
  game = @rooms[room].game else return ""
  people = @clients_in(room).map(client => @name_of(client))
  bots = @names_in(room).filter(name => not people.has(name))
  model_standing(game.squares, game.tapes, game.seats, game.turn, people, bots)
}

fn Model.status(self, room: Size) -> Text { @standing(room).cut('\n').1 else "" }

fn Model.tell(edit self, client: Client, text: Str) {
  @visitors[client].unheard = [Message { start: text }]
}

fn Model.tell_room(edit self, room: Size, message: Message) {
  for client in @clients_in(room) { @visitors[client].unheard.push(message) }
}

// Returns the line that was refused.
fn Model.refuse(edit self, client: Client, line: Str, refusal: Refusal) -> Text {
  @tell(client, "error: {refusal.message}\n")
  line
}

// Why this password doesn't open a guarded name, if it doesn't.
fn Model.try_password(edit self, room: Size, guard: Word, given: Word?) -> Refusal? {
  if given is none { return :needs_password }
  edit wrong_at = @rooms[room].wrong_at
  if wrong_at.first() is some(first) and @now >= first + 1m { wrong_at.clear() }
  if wrong_at.size == 10 { return :too_many_tries }
  if given == guard { return none }
  wrong_at.push(@now)
  :needs_password
}

fn Model.join(edit self, client: Client, entry: Entry) -> Text {
  name = entry.name.name
  line = "join {entry.room.name} {name} {entry.password?.name else ""}"
  room = Int(entry.room)
  guard = @guard_on(room, name)
  if @is_inside(client) {
    is_watching = room == @room_of(client) and @unfinished_seat(room, @name_of(client)) is none
    if is_watching and guard is not none and not @names_in(room).has(name) {
      return @change_name(client, line, entry.name, entry.password)
    }

    return @refuse(client, line, :already_in_room)
  }

  if guard is some(word) and @try_password(room, word, entry.password) is some(refusal) {
    return @refuse(client, line, refusal)
  }

  if @names_in(room).find(name) is some(at) {
    if guard is none { return @refuse(client, line, :name_taken) }
    :person(holder) =
      replace(edit @rooms[room].present[at], :person(client)) else panic("a bot has no password")
    @replaced = @reconnect(holder)
    @visitors[client].last_seat = @visitors[holder].last_seat
  } else {
    @visitors[client].last_seat = none
    @rooms[room].present.push(:person(client))
  }

  @visitors[client].entry = entry
  @visitors[client].guard = if @unfinished_seat(room, name) is none {
    entry.password
  } else {
    guard
  }

  if edit @rooms[room].game is some(game) { game.passed_over.retain(other => other != name) }
  greeting = "{name} joins. {@here_now(room)}"
  @tell_room(room, Message { start: greeting, end: @status(room) })
  line
}

fn Model.rename(edit self, client: Client, chosen: PlayerName) -> Text {
  @change_name(client, "rename {chosen.name}", chosen, @visitors[client].guard)
}

fn Model.change_name(
  edit self,
  client: Client,
  line: Str,
  chosen: PlayerName,
  given: Word?,
) -> Text {
  (name, new_name) = (@name_of(client), chosen.name)
  room = @room_of(client)
  if not @is_inside(client) { return @refuse(client, line, :not_in_room) }
  if @unfinished_seat(room, name) is not none { return @refuse(client, line, :game_running) }
  if @names_in(room).has(new_name) { return @refuse(client, line, :name_taken) }
  if @unfinished_seat(room, new_name) is not none {
    guard = @guard_on(room, new_name)
    if guard is some(word) and @try_password(room, word, given) is some(refusal) {
      return @refuse(client, line, refusal)
    }

    @visitors[client].guard = guard
  }

  @visitors[client].entry.name = chosen
  if edit @rooms[room].game is some(game) { game.passed_over.retain(other => other != new_name) }
  heading = "{name} is now {new_name}. {@here_now(room)}"
  @tell_room(room, Message { start: heading, end: @status(room) })
  line
}

fn Model.leave(edit self, client: Client) -> Text {
  if not @is_inside(client) { return @refuse(client, "leave", :not_in_room) }
  room = @room_of(client)
  @rooms[room].present.retain(other => other != :person(client))
  if @visitors[client].last_seat is some(seat) {
    @rooms[room].left_seats.push((@name_of(client), seat))
  }

  if @clients_in(room).is_empty() { @rooms[room] = Room {} }
  @tell(client, "you leave {@visitors[client].entry.room.name}\n")
  @tell_room(room, Message { start: "{@name_of(client)} leaves\n", end: @status(room) })
  "leave"
}

fn Model.quit(edit self, client: Client) -> (Text, Text) {
  _ = @leave(client)
  (@reconnect(client), "quit\n")
}

// Gives a client a new connection, and returns its old one.
fn Model.reconnect(edit self, client: Client) -> Text {
  connection = @connection(client)
  @visitors[client].quits += 1
  @tell(client, view.welcome)
  connection
}

// The lowest goes first in the next game.
fn Model.place_in_line(self, room: Size, name: Str) -> Int {
  if @client_named(room, name) is some(client) and @visitors[client].last_seat is some(seat) {
    return place_after(seat)
  }

  left = @rooms[room].left_seats.filter(((left_as, _)) => left_as == name)
  left.map(((_, seat)) => place_after(seat)).max() else newcomers_place
}

const newcomers_place = 16

fn place_after(seat: Size) -> Int {
  if seat == 0 { newcomers_place + 1 } else { seat }
}

fn Model.start(edit self, client: Client, count: FewSquares, seed: Int) -> Text {
  line = "start {count} {seed}"
  room = @room_of(client)
  if not @is_inside(client) { return @refuse(client, line, :not_in_room) }
  if @status(room).starts_with("turn: ") { return @refuse(client, line, :game_running) }

  seats = @names_in(room).sorted_by(name => @place_in_line(room, name))
  @rooms[room].left_seats = List.filled_by(seats.size, seat => (seats[seat], seat))
  for player in @clients_in(room) { @visitors[player].last_seat = none }

  squares = paper.deal(count, seed)
  guards = seats.map(name => @guard_on(room, name))
  @rooms[room].game = Match { squares, seats, guards, deadline: @now + 1m }

  heading = "{@name_of(client)} deals {count.with_noun("square", "squares")} from seed {seed}\n"
  @tell_room(room, Message { start: heading, end: view.show(Game(squares, seats), :look) })
  line
}

fn Match.free_edges(self) -> List<Edge> {
  List
    .filled_by(4 * @squares.size, at => Edge { square: at / 4, side: Side.all[at % 4] })
    .filter(edge => not @tapes.any(tape => tape.first == edge or tape.second == edge))
}

fn edge_name(edge: Edge) -> Text { "{edge.square + 1}{edge.side.name}" }

fn Model.tape(edit self, client: Client, choice: Choice) -> Text {
  room = @room_of(client)
  name = @name_of(client)
  if not @is_inside(client) { return @refuse(client, "tape 1n 1s", :not_in_room) }
  game = copy @rooms[room].game else return @refuse(client, "tape 1n 1s", :no_game)
  var free = game.free_edges()
  if free.is_empty() { return @refuse(client, "tape 1n 1s", :game_over) }

  first = free.remove(choice.first % free.size)
  second = free[choice.second % free.size]
  line = "tape {edge_name(first)} {edge_name(second)} {choice.join.name}"
  if not game.seats.has(name) { return @refuse(client, line, :only_watching) }
  if game.seats[game.turn] != name { return @refuse(client, line, :not_your_turn) }

  @put_on(room, game, Move { first, second, join: choice.join })
  line
}

fn Model.put_on(edit self, room: Size, take game: Match, move: Move) {
  Move { first, second, join } = move
  how = if join == :twist { "with a twist" } else { "straight" }
  heading = "{game.seats[game.turn]} tapes {edge_name(first)} to {edge_name(second)} {how}\n"
  game.tapes.push(Tape { first, second, join, seat: game.turn })
  game.begin_next_turn(@now)
  if game.free_edges().is_empty() {
    for seat, name in game.seats {
      player = @client_named(room, name) else continue
      @visitors[player].last_seat = seat
      @rooms[room].left_seats.retain(left => left.1 != seat)
    }
  }

  @rooms[room].game = game
  @tell_room(room, Message { start: heading, end: @standing(room), is_whole: false })
}

fn Model.let_bots_play(edit self, room: Size) {
  while copy @rooms[room].game is some(game) and not game.free_edges().is_empty() {
    level = @level_of(room, game.seats[game.turn]) else return
    @put_on(room, game, model_bot_move(game.squares, game.tapes, game.seats.size, game.turn, level))
  }
}

fn Model.add_bot(edit self, client: Client, name: Str, level: Level) -> Text {
  line = "bot {name} {level.name}"
  room = @room_of(client)
  if not @is_inside(client) { return @refuse(client, line, :not_in_room) }
  if @names_in(room).has(name) or @unfinished_seat(room, name) is not none {
    return @refuse(client, line, :name_taken)
  }

  @rooms[room].present.push(:bot(name, level))
  @tell_room(room, Message {
    start: "{@name_of(client)} adds {name}. {@here_now(room)}",
    end: @status(room),
  })

  line
}

fn Model.dismiss(edit self, client: Client, name: Str) -> Text {
  line = "dismiss {name}"
  room = @room_of(client)
  if not @is_inside(client) { return @refuse(client, line, :not_in_room) }
  level = @level_of(room, name) else return @refuse(client, line, :no_such_bot)
  if @unfinished_seat(room, name) is not none { return @refuse(client, line, :game_running) }

  @rooms[room].present.retain(other => other != :bot(name, level))
  @tell_room(room, Message { start: "{@name_of(client)} dismisses {name}\n", end: @status(room) })
  line
}

fn Model.skip(edit self, client: Client) -> Text {
  room = @room_of(client)
  name = @name_of(client)
  if not @is_inside(client) { return @refuse(client, "skip", :not_in_room) }
  var game = copy @rooms[room].game else return @refuse(client, "skip", :no_game)
  if game.free_edges().is_empty() { return @refuse(client, "skip", :game_over) }
  if not game.seats.has(name) { return @refuse(client, "skip", :only_watching) }
  skipped = game.seats[game.turn]
  if skipped == name { return @refuse(client, "skip", :own_turn) }
  if @now < game.deadline { return @refuse(client, "skip", :too_early) }

  if not @names_in(room).has(skipped) { game.passed_over.push(skipped) }
  game.begin_next_turn(@now)
  @rooms[room].game = game
  @tell_room(room, Message { start: "{name} skips {skipped}\n", end: @status(room) })
  "skip"
}

fn Model.score(edit self, client: Client) -> Text {
  room = @room_of(client)
  if not @is_inside(client) { return @refuse(client, "score", :not_in_room) }
  if @rooms[room].game is none { return @refuse(client, "score", :no_game) }
  @tell(client, @standing(room))
  "score"
}
