// What changes a room's game: deals, tapes and skips.
part of room

// Each guest has one seat, and nobody else has any.
pub spec fn seats_everyone(names: [Text], guests: [Guest]) -> Bool {
  names.all_distinct(name => name)
    and (every name in names { is_here(guests, name) })
    and every guest in guests { names.has(guest.name) }
}

pub fn Room.start(edit self, name: Name, count: SquareCount, seed: Int, at: MonotonicTime) -> Text
    fails Refusal {
  // A game can't be dealt over while it has a free edge and a person who plays in it is here.
  claim fails
    == (old @game is some(current) and not current.is_over() and any player in current.players {
      is_here(@guests, player.name) and not has_bot(@guests, player.name)
    })

  claim if fails { identical(self, old self) }
  claim @guests == old @guests
  claim if succeeds { @turn_began == at }

  // The squares depend on the count and the seed alone, and not on what the room has played before.
  claim if succeeds {
    @game is some(dealt) and dealt.board.squares == paper.deal(count, seed)
  }

  claim if succeeds {
    @game is some(dealt)
      and dealt.board.tapes.is_empty()
      and dealt.tours.is_empty()
      and dealt.turn == 0
      and seats_everyone(dealt.players.map(player => player.name), @guests)
  }

  // A room's first game is played in the order that people came in, and later ones rotate.
  claim if succeeds and @game is some(dealt) {
    match old @game {
      some(_) => has_rotated(old @rotation, dealt.players.map(player => player.name))
      none => dealt.players.map(player => player.name) == @guests.map(guest => guest.name)
    }
  }

  if @game is some(current) and not current.is_over() and not current.is_abandoned() {
    fail Refusal.game_running
  }

  bots = @guests.filter(guest => guest.is_bot()).map(guest => guest.name)
  names = @rotation.next_seating(@guests.map(guest => guest.name))
  dealt = Game(paper.deal(count, seed), names, bots)
  @game = dealt
  forget_absent(edit @passwords, @guests)
  @rotation = Rotation(names)
  @turn_began = at
  view.deal_report(dealt, name, seed)
}

// Once a game has ended or been dealt over, its absent players hold their names no longer.
fn forget_absent(edit passwords: Map<Text, Password>, guests: [Guest]) {
  passwords.retain((name, _) => guests.any(guest => guest.name == name))
}

// The player whose turn it was has put on this one tape, and the turn has gone to the next.
pub spec fn is_taped(was: Game, move: Move, now: Game) -> Bool {
  is_next(now.players, was.turn, now.turn)
    and now.players == was.players
    and now.board.squares == was.board.squares
    and now.board.tapes
      == was.board.tapes
        + [Tape { first: move.first, second: move.second, join: move.join, seat: was.turn }]
}

pub fn Room.play(edit self, name: Name, move: Move, at: MonotonicTime) -> Text fails Refusal {
  claim terminates
  claim succeeds
    == (old @game is some(was)
      and was.players[was.turn].name == name
      and was.board.can_join(move.first, move.second))
  claim if succeeds and old @game is some(was) { @game is some(now) and is_taped(was, move, now) }

  claim if succeeds and @game is some(now) and now.is_over() { is_settled(now.players, @rotation) }
  claim if succeeds { @turn_began == at }
  claim @guests == old @guests
  claim if fails { identical(self, old self) }

  edit current = @game else fail Refusal.no_game
  closed = current.play(name, move)
  if current.is_over() {
    forget_absent(edit @passwords, @guests)
    @rotation = Rotation.after_game(current.players)
  }

  @turn_began = at
  view.move_report(current, name, move, closed)
}

// It's the turn of a bot that's here, and this is its level, its seat, the board and the scores.
pub spec fn is_faced(running: Game?, guests: [Guest], position: Position) -> Bool {
  current = running else return false
  not current.is_over()
    and (any guest in guests {
      guest.name == current.players[current.turn].name and guest.kind == :bot(position.level)
    })
    and position.seat == current.turn
    and position.board == current.board
    and position.scores.size == current.players.size
    and every seat, score in position.scores { score == earnings(current.tours, seat) }
}

pub fn Room.is_bots_turn(self) -> Bool {
  @game is some(current) and current.players[current.turn].is_bot and not current.is_over()
}

// What the bot whose turn it is has to think about.
pub fn Room.bot_position(self) -> Position? {
  claim (result is not none) == @is_bots_turn()
  claim every position: Position { (result == position) == is_faced(@game, @guests, position) }

  if not @is_bots_turn() { return none }
  current = try @game
  mover = @guests.first_where(guest => guest.name == current.players[current.turn].name)
  some(:bot(level)) = mover?.kind else panic("a bot stays until its game is over")
  scores = List.filled_by(current.players.size, seat => current.score(seat))
  Position { board: current.board, scores, seat: current.turn, level }
}

// Does nothing if the plan is out of date, as it is if the game was dealt over while its bot
// thought.
pub fn Room.play_bot(edit self, chosen: Plan, at: MonotonicTime) -> Text? {
  claim (result is not none) == is_faced(old @game, @guests, chosen.position)
  claim if result is none { identical(self, old self) }
  claim if result is not none and old @game is some(was) {
    @game is some(now)
      and is_taped(was, chosen.move, now)
      and @turn_began == at
      and (not now.is_over() or is_settled(now.players, @rotation))
  }

  claim @guests == old @guests

  if @bot_position() != chosen.position { return none }
  current = try @game

  // allow(slow-guard): it checks a name of 20 bytes at most.
  @play(current.players[current.turn].name, chosen.move, at) catch _ {
    panic("a plan's tape is legal")
  }
}

pub fn Room.skip(edit self, name: Name, at: MonotonicTime) -> Text fails Refusal {
  require @guests.any(guest => guest.name == name)
  claim succeeds == (old @game is some(was) and can_skip(was, name, at - old @turn_began))
  claim if succeeds and old @game is some(was) { @game is some(now) and is_skipped(was, now) }
  claim if succeeds { @turn_began == at }
  claim @guests == old @guests
  claim if fails { identical(self, old self) }

  edit current = @game else fail Refusal.no_game
  skipped = current.skip(name, at - @turn_began)
  @turn_began = at
  view.skip_report(current, name, skipped)
}
