// One game: its board, its players, whose turn it is and the tours that have been paid.
part proofs/game

import ./board { Board, Join, Tape }
import ./paper { Edge, Square }
import ./payout { ants_are_right, are_fair, no_loop_is_unpaid, tape_and_pay }
import ./refusal { Refusal }
import ./tour { Tour }

const min_turn_time = 60s

// A player who is skipped while they're away is passed over until they come back.
pub data Player {
  name: Text,
  is_bot: Bool = false,
  is_away: Bool = false,
  is_passed_over: Bool = false,
}

pub data Move { first: Edge, second: Edge, join: Join }

// A seat is a position in `players`.
pub type Game {
  pub readonly board: Board,
  pub readonly players: List<Player>,
  pub readonly turn: Size = 0,
  pub readonly tours: List<Tour> = [],
}
  claim @turn < @players.size

  // Only someone who is away is passed over, and the game never waits for them.
  claim every player in @players { player.is_away or not player.is_passed_over }
  claim not @players[@turn].is_passed_over

  // A closed tour pays once, and every crumb on it is counted once.
  claim are_fair(@board, @tours)

  // Every trail that has closed into a loop has been paid.
  claim no_loop_is_unpaid(@board, @tours)

  // Every tour is paid to the player whose tapes it crosses most, or in a tie, who taped it first.
  claim ants_are_right(@board, @tours) and every tape in @board.tapes { tape.seat < @players.size }

// `bots` says which of the names are bots'.
pub fn Game.new(take squares: List<Square>, names: [Text], bots: [Text] = []) -> Game {
  require not names.is_empty()
  claim result.board.squares == squares
    and result.board.tapes.is_empty()
    and result.tours.is_empty()
  claim result.players == names.map(name => Player {
    name,
    is_bot: bots.has(name),
    is_away: false,
    is_passed_over: false,
  }) and result.turn == 0

  Game {
    board: Board(squares),
    players: names.map(name => Player { name, is_bot: bots.has(name) }),
  }
}

pub fn Game.is_over(self) -> Bool {
  claim result == every edge: Edge { not @board.is_free(edge) }

  // A game that isn't over has a legal move, so it can't get stuck on one last edge.
  claim result or any first: Edge {
    any second: Edge { @board.can_join(first, second) }
  }

  prove every edge: Edge {
    if @board.is_free(edge) {
      any other: Edge { @board.can_join(edge, other) }
    }
  } by {
    @board.free_edge_has_partner(edge)
  }

  @board.is_full()
}

// Bots aren't company, so it's abandoned once the people have left.
pub fn Game.is_abandoned(self) -> Bool {
  claim result == every player in @players { player.is_bot or player.is_away }

  @players.all(player => player.is_bot or player.is_away)
}

// A point for each crumb, and 5 for each square that's visited on both faces.
pub spec fn worth(paid: Tour) -> Int { paid.haul.crumbs + 5 * paid.haul.bonus_squares.size }

pub spec fn earnings(tours: [Tour], seat: Int) -> Int {
  tours.filter(each => each.ant == seat).sum(each => worth(each))
}

pub fn Game.score(self, seat: Size) -> Int {
  claim result == earnings(@tours, seat)

  @tours.sum(each => if each.ant == seat { each.haul.points() } else { 0 })
}

// Nobody has earned more than this seat.
pub spec fn Game.is_leading(self, seat: Int) -> Bool {
  every other in 0..@players.size { earnings(@tours, other) <= earnings(@tours, seat) }
}

// The names of the players who have the highest score.
pub fn Game.leaders(self) -> List<Text> {
  claim result == range_list(0, @players.size)
    .filter(seat => @is_leading(seat))
    .map(seat => @players[seat].name)
  claim not result.is_empty()

  scores = List.filled_by(@players.size, seat => @score(seat))
  prove every seat in 0..@players.size { scores[seat] == earnings(@tours, seat) }
  prove every seat in 0..@players.size { (scores[seat] == scores.max()) == @is_leading(seat) }
  prove any seat in 0..@players.size { @is_leading(seat) }
  var names = List<Text>()
  for seat, player in @players {
    invariant names
      == range_list(0, seat).filter(each => @is_leading(each)).map(each => @players[each].name)
    invariant names.is_empty() == every each in 0..seat { not @is_leading(each) }

    if scores[seat] == scores.max() { names.push(player.name) }
  }

  names
}

// The players' scores add up to what the tours are worth, so no point is lost or given twice.
pub proof fn Game.scores_add_up(self) {
  claim range_list(0, @players.size).sum(seat => earnings(@tours, seat))
    == @tours.sum(each => worth(each))

  prove every each in @tours { each.ant < @players.size }

  earnings_add_up(@tours, @players.size)
}

// Returns the tours that the move closed.
pub fn Game.play(edit self, name: Str, move: Move) -> ignorable List<Tour> fails Refusal {
  claim never panics

  // The player whose turn it is can tape any two free edges, and no other move is allowed.
  claim succeeds
    == (not (old self).is_over()
      and (old @players)[old @turn].name == name
      and (old @board).can_join(move.first, move.second))
  claim if succeeds {
    @board.tapes
      == old @board.tapes
        + [Tape { first: move.first, second: move.second, join: move.join, seat: old @turn }]
  }

  claim if succeeds { @tours == old @tours + result }
  claim if succeeds { is_next(@players, old @turn, @turn) }
  claim @players == old @players and @board.squares == old @board.squares
  claim if fails { identical(self, old self) }

  // A move adds just its own tours to the scores, and never takes points away.
  claim if succeeds {
    every seat: Size {
      earnings(@tours, seat) == earnings(old @tours, seat) + earnings(result, seat)
    }
  }

  claim every seat: Size { earnings(@tours, seat) >= earnings(old @tours, seat) }

  @check_playing(name)
  if @players[@turn].name != name { fail Refusal.not_your_turn }
  tape = Tape { first: move.first, second: move.second, join: move.join, seat: @turn }
  already_paid = @tours.size
  tape_and_pay(edit @board, edit @tours, tape)
  prove every each in @tours { worth(each) >= 0 }
  @turn = next_seat(@players, @turn)
  copy @tours[already_paid..]
}

// Ends another player's turn, which has `lasted` this long. Returns that player's name.
pub fn Game.skip(edit self, name: Str, lasted: Duration) -> ignorable Text fails Refusal {
  // Whoever skips is here, so there's always someone for the turn to go to.
  proved require every player in @players { player.name != name or not player.is_away }
  claim never panics
  claim succeeds == can_skip(old self, name, lasted)
  claim if succeeds {
    is_skipped(old self, self) and result == @players[old @turn].name
  }

  claim if fails { identical(self, old self) }

  @check_playing(name)
  skipped = @players[@turn].name
  if skipped == name { fail Refusal.own_turn }
  if lasted < min_turn_time { fail Refusal.too_early }
  if @players[@turn].is_bot { fail Refusal.bots_turn }
  @players[@turn].is_passed_over = @players[@turn].is_away
  @turn = next_seat(@players, @turn)
  skipped
}

fn Game.check_playing(self, name: Str) fails Refusal {
  if @is_over() { fail Refusal.game_over }
  if not @players.any(player => player.name == name) { fail Refusal.only_watching }
}

// Any player can skip a turn that isn't their own or a bot's, once it has lasted 60 seconds.
pub spec fn can_skip(current: Game, name: Str, lasted: Duration) -> Bool {
  not current.is_over()
    and (any player in current.players { player.name == name })
    and current.players[current.turn].name != name
    and not current.players[current.turn].is_bot
    and lasted >= 60s
}

// The turn has gone to someone else, and its player is passed over if they were away. Nothing else
// has changed.
pub spec fn is_skipped(was: Game, now: Game) -> Bool {
  skipped = was.players[was.turn]
  now.board == was.board
    and now.tours == was.tours
    and now.players
      == was.players.with_item_at(was.turn, Player { ..skipped, is_passed_over: skipped.is_away })
    and now.turn != was.turn
    and is_next(now.players, was.turn, now.turn)
}

// A player who is away keeps their seat and their turns. This does nothing for someone who is only
// watching.
pub fn Game.set_away(edit self, name: Str, is_away: Bool) {
  claim identical(self, Game { ..old self, players: @players })
  claim @players == match (old @players).find_where(player => player.name == name) {
    some(seat) => (old @players).with_item_at(seat, Player {
      name,
      is_bot: (old @players)[seat].is_bot,
      is_away,
      is_passed_over: is_away and (old @players)[seat].is_passed_over,
    })
    none => old @players
  }

  seat = @players.find_where(player => player.name == name) else return
  @players[seat].is_away = is_away
  if not is_away { @players[seat].is_passed_over = false }
}

// Going round the table from `from`, the turn passes `seat` before it comes to `to`.
pub spec fn is_between(from: Int, seat: Int, to: Int) -> Bool {
  if from < to { from < seat < to } else { seat > from or seat < to }
}

// The turn goes past just the players who are passed over.
pub spec fn is_next(players: [Player], from: Size, to: Size) -> Bool {
  to < players.size and not players[to].is_passed_over and every seat in 0..players.size {
    not is_between(from, seat, to) or players[seat].is_passed_over
  }
}

// The first player after `seat` who isn't passed over, or `seat` itself if there's no other.
fn next_seat(players: [Player], seat: Size) -> Size {
  proved require seat < players.size and any player in players { not player.is_passed_over }
  claim is_next(players, seat, result)

  for step in 1..players.size {
    next = (seat + step) % players.size
    if not players[next].is_passed_over { return next }
  }

  seat
}
