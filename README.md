# Tape and Twist

Tape and Twist is a game in which players tape paper squares edge to edge, with or without a twist,
to send their ants on long tours of both sides. This program is its server, which you reach with any
line-by-line client. You can play alone, with friends or against bots.

## A first game

Build the server and start it:

    stet build
    tmp/main --listen 127.0.0.1:9000

Then connect from another terminal, for example with `nc 127.0.0.1 9000`. Here is a whole game
against a bot, on two squares. Type the lines that follow a `>`, and you'll get these replies.

    Welcome to Tape and Twist. Type help, or: join ROOM NAME
    > join den ann
    ann joins. Here now: ann
    > bot robo
    ann adds robo. Here now: ann, robo (easy bot)
    > start 2 4
    ann deals 2 squares from seed 4
    square  front              back               free edges
    1       n-e *** s-w *      n-w     e-s **     n e s w
    2       n-s **  e-w        n-s     e-w ***    n e s w
    turn: ann
    > tape 2n 2s twist
    ann tapes 2n to 2s with a twist
    ann's ant tours 2 front n-s, 2 back n-s
    ann earns 7 (2 crumbs + 5 for both faces of 2)
    sheet 1: two-sided, 1 rim (1n 1e 1s 1w)
    sheet 2: one-sided, 1 rim (2e 2w)
    score: ann 7, robo 0
    turn: robo
    robo tapes 2e to 2w with a twist
    robo's ant tours 2 front e-w, 2 back e-w
    robo earns 8 (3 crumbs + 5 for both faces of 2)
    sheet 1: two-sided, 1 rim (1n 1e 1s 1w)
    sheet 2: one-sided, 0 rims
    score: ann 7, robo 8
    turn: ann
    > tape 1n 1s
    ann tapes 1n to 1s straight
    sheet 1: two-sided, 2 rims (1e) (1w)
    sheet 2: one-sided, 0 rims
    score: ann 7, robo 8
    turn: robo
    robo tapes 1e to 1w straight
    ann's ant tours 1 front e-n, 1 front s-w
    ann earns 4 (4 crumbs)
    ann's ant tours 1 back e-s, 1 back n-w
    ann earns 2 (2 crumbs)
    sheet 1: two-sided, 0 rims
    sheet 2: one-sided, 0 rims
    score: ann 13, robo 8
    game over: ann wins

The deal lists each square's trails. `n-e ***` is a trail from the north edge to the east edge, with
three crumbs on it. Ann's first tape joins square 2's north edge to its south edge with a twist,
which closes a trail into a loop over both faces, so her ant tours it and eats its crumbs. Robo's
last tape closes two loops, but ann had taped those trails first, so they pay her.

To play with friends, have them join the same room before you `start`. Games are kept in memory, so
they end when the server stops.

## The rules

Each face of a square has two trails, which link its four edges (`n`, `e`, `s` and `w`) in pairs and
carry up to 3 crumbs each. An edge has the same name on both faces, and is free until it's taped.

- On your turn, tape any two free edges together, even two of the same square. A straight tape leads
  from front to front and from back to back, and a twist leads from front to back.
- A trail has the ant of the player whose tapes it crosses most often. In a tie, that's whichever of
  them taped it first. So you can take over a trail by joining a longer one of your own to it.
- When a trail closes into a loop, its ant tours it. That earns 1 point for each crumb, and 5 for
  each square that it visits on both faces.
- The game ends when no edge is free, and the highest score wins.

After each tape, the server also describes the shapes that you've made, which earn no points.

- A **sheet** is one piece of paper: a loose square, or all the squares that are taped together.
  It's **one-sided**, like a Möbius band, if some route across it returns to a square's opposite
  face.
- A **rim** is one border of a sheet: the free edges that your finger would pass as it ran along the
  paper's edge and back to where it began. A loose square has one rim, and a tube has two.

## Commands

| Command | What it does |
|-|-|
| `join ROOM NAME [PASSWORD]` | Enters a room, or opens a new one. A password guards your name there |
| `rename NAME` | Changes your name, unless you have a seat in an unfinished game |
| `start [SQUARES [SEED]]` | Deals 1 to 99 squares (6 by default) for everyone in the room. A seed repeats a deal |
| `tape EDGE EDGE [straight\|twist]` | Makes a move, which is straight by default |
| `skip` | Skips another player's turn, once it has lasted 60 seconds |
| `bot NAME [easy\|hard]` | Adds a computer player, which is easy by default |
| `dismiss NAME` | Sends a bot away, unless it has a seat in an unfinished game |
| `look` | Shows the squares, with a `*` for each crumb that's left |
| `trails` | Lists the open trails that have ants, and what each is worth so far |
| `sheets` | Lists each sheet's rims, and whether it's one-sided |
| `score` | Shows the score, and whose turn it is |
| `help` | Shows the rules in brief, and the commands |
| `leave`, `quit` | Leaves the room, or the server |

## Playing with others

### Leaving and coming back

A room holds 16 people and bots. Each deal gives everyone there a seat, and someone who arrives
during a game watches until the next one.

A player who leaves or drops out keeps their turns, which are shown as `turn: bob (away)`. They get
their seat back by joining under the same name. A game whose players have all left is paused, and
can be dealt over. When its last person leaves, a room is forgotten, with its game, passwords, wrong
tries and bots.

### Skipping a turn

A turn never runs out by itself. Once it has lasted 60 seconds, counting from the deal, tape or skip
that began it, any other player in the room may `skip` it. Someone who is away when they're skipped
is passed over from then on, with no wait, until they come back. Someone who is there gets the full
time on every turn.

### Who goes first

The players stand in line for the first turn. Whoever went first in one game goes last in the next,
just behind any newcomers.

A player who has stayed since the last game ended keeps their place in line under any name. Anyone
else is placed by their name at the next deal. They get the place that was left under it (the
furthest back, if there are several), or else are a newcomer.

### Passwords

Without a password, anyone can take your seat while you're away. Give one when you first join, since
coming back to a seat in an unfinished game never sets or changes its password. **A password travels
unencrypted,** so don't use one that guards anything else.

A password is written like a name, with 1 to 20 letters, digits, `-` or `_`. It guards your name in
that room while you're there or have a seat in an unfinished game. With it you get back in, even to
a full room, and your old connection is closed if it's still there.

A room takes only ten wrong passwords from one address, by `join` or `rename`, in the minute from
the first. For the rest of that minute, any password that the address tries on a guarded name there,
even the right one, gets `error: too many wrong passwords (try again in a minute)`. Giving none
isn't a try.

### Changing your name

If you mistype your name, `rename` it to one that nobody in the room has. You stay in the room, your
password goes with you, and your old name is free at once. A finished game keeps the names that it
was played under.

If you're watching and take an absent player's name, you get their seat, with its score, its turns
and its password or lack of one. So if a password guards that seat, you need to have joined with the
same one. If you didn't, there's no need to leave: `join ROOM NAME PASSWORD` takes that seat just as
`rename` would, with the password that it gives. Any other `join` inside a room is refused.

### Busy rooms

You get a notice whenever someone comes, goes or changes their name, or a bot is added or dismissed.
Beyond 16 KB of other people's notices in a minute, you get a summary once a second instead, such as
`People came and went. Here now: ann, bob`. You still hear every move, and the reply to each of your
own commands.

## Bots

Anyone in a room can add a bot or dismiss one. A bot counts toward the room's 16, has a name that
nobody there holds, and is listed as `robo (hard bot)`. It watches until the next deal, and is then
seated and rotated like anyone else. It tapes by itself when its turn comes, and never skips or
deals. Its turn can't be skipped, even if the server is so busy that it lasts 60 seconds.

A bot looks at how the game would stand after each legal tape:

- To an **easy** bot, a player's standing is twice their score.
- To a **hard** bot, it's that plus the worth of each open trail that has their ant, as `trails`
  would list it. So a hard bot builds trails, and takes yours over.
- Its lead is its own standing less the highest of any other player's, present or not. It makes the
  tape with the greatest lead, even if that's below zero.
- Among equal leads it takes the earliest first edge, then the earliest second edge, then straight
  before twist. Edges go by square and then `n`, `e`, `s`, `w`, and it names the earlier one first.

So the same deal and the same moves always get the same replies.

Bots aren't company. They don't keep a game from being paused, or a room from being forgotten.

## Limits

- Someone who guesses at a room's passwords holds up everyone else at the same address, who can't
  open a guarded name there until the minute is over.
- Each address has its own ten tries, in IPv6 too. One machine can have a whole block of IPv6
  addresses, and so any number of tries.
- A full server lets nobody in, even with a password.
- Someone who leaves and takes another name isn't recognized, so they may go first twice in a row.
- Even on 99 squares a bot tapes within a second, and other rooms are answered within a tenth of
  one. Bots may take longer when more than 20 rooms keep them busy.

## What's proved, and what's only tested

The proofs are about one room and its game. They hold for every deal, every sequence of moves, and
whoever comes, goes or changes their name, for as long as the room lasts. The text that players see,
the network, and the lobby that takes each line to a room are only tested.

### Proved

**Tapes and turns**

- A move is accepted exactly when it's that player's turn and it names two different free edges. A
  refused move changes nothing. No edge is taped twice, and no move takes a tape off.
- A skip is accepted exactly when it's from another player of an unfinished game, and the turn is a
  person's and has lasted 60 seconds or more. It changes no tape or score.
- After a move or a skip, the turn goes to the next player, even one who is away. It passes over
  just those who were skipped while away, until their name is back in the room.
- No coming, going or change of name moves the turn, restarts its time, or changes a tape, a tour, a
  score or the name on a seat.
- A game is over exactly when no edge is free, and until then it has a legal move.

**Sheets and scores**

- Every square is on one sheet, which has just the squares that routes connect. A sheet is found to
  be one-sided exactly when some route across it returns to a square's opposite face.
- A sheet's rims have just its free edges, each once, in the order that a finger passes them on a
  lap.
- The tours are exactly the loops of the printed trails, and no stretch of trail is paid twice.
- Each tour has the worth and the ant that [the rules](#the-rules) give it.
- A score is what that player's tours are worth, so the scores add up to the worth of all the tours.
  No move lowers one, and the leaders are just the players with the highest.

**Names and passwords**

A name is held while someone in the room has it, or while it has a seat in an unfinished game.
Otherwise it's free.

- A room has at most 16 people and bots, counting the absent players of an unfinished game. No two
  share a name, no name has two seats, and a player is away exactly when nobody there has their name.
- Someone is let in under an unguarded name exactly when it's an absent player's in an unfinished
  game, or it's free and the room has space.
- Someone is let in under a guarded name exactly when they give its password and their address has
  tries left, however full the room is. They replace anyone who is still there under that name.
- With no tries left, every password for a guarded name gets the same refusal, right or wrong.
- `rename` is accepted exactly when its sender has no seat in an unfinished game, nobody there has
  the new name, and any password that guards it is the sender's own, with tries left.
- A watcher's `join` in their own room is accepted exactly when it names an absent player's guarded
  seat in an unfinished game, and gives its password with tries left.
- A change of name frees the old one, and keeps its sender's position in the list of who's here. A
  refused one changes nothing.
- A free name gets just the password, if any, of whoever takes it. While a name is held, its
  password is never set, changed or removed, and after that it's forgotten.

**Deals, and who goes first**

- A deal is refused exactly when the room's game is unfinished and a person who plays in it is
  there.
- A deal's squares depend only on their number and the seed. It seats everyone in the room, once.
- A player who is there when a game ends keeps their place in line, under any name, until they
  leave. It's then left under the name that they had, as an absent player's is, and no coming or
  change of name moves it. Anyone who has kept no place gets the furthest back that's under their
  name.
- Whoever has the place that went first goes last in the next game, and those with the other places
  all move nearer to the front.

**Bots**

- A bot is added exactly when its name is free and the room has space. It's dismissed exactly when
  it's there and has no seat in an unfinished game, so it's never away from one.
- Nobody joins under a bot's name, and a name that's held never passes between a person and a bot.
- Given each tape's lead, a bot chooses the earliest of the legal tapes with the greatest, and names
  the earlier edge first.
- A room accepts that choice exactly when it's a bot's turn, and it was made for that bot's level
  and seat, and for the board and scores as they now are. It then puts on just that tape, passes the
  turn and restarts its time.

Working out a person's move, any move's report or a listing always comes to an end. Putting the tape
on, paying its tours and passing the turn can't panic.

### Only tested

- **The text,** including who is named for a tour or as the winner, which crumbs `look` shows and
  which trails `trails` finds, is compared with a separate model after every move of generated
  games.
- **Reading commands, passing them to the right room with the right name and time, and who hears
  what** are compared with a model of rooms in long random runs. Other tests have players who race,
  stall and drop out, and use real sockets for 16 players on 99 squares and for 200 rooms at once.
- **Passwords** are tested for counting ten tries for each address, room and minute, for closing a
  replaced connection, and for never being shown. Their type also keeps them from being printed.
- **The lead that a bot sees in a tape** is compared with a model. Tests also show that a bot gets
  to think on each of its turns, and time 15 hard bots on 99 squares against the limits above.
- **That the proofs' finger runs round a rim as it would on paper** is checked on the familiar
  surfaces, and against a model of which corners meet.
- **A seed** is tested to deal the right number of squares, and to vary them.
- **The limits** on a line's length, on idle time and on unread output are tested. So is the rule
  that others' commands can't push a slow player over the last of those, until that player is
  skipped.
- **Floods of notices** are tested not to disconnect a player, to cost no turn to one who reads
  5,000 bytes a second, and to leave everyone knowing who's there. For a player who has stopped
  reading, this relies on the system to report what a socket has yet to send, as Linux and macOS do.
  Notices that they have received and not read still take up space at their own end.

### Checked as the server runs

The server checks that a skip or a change of name comes from someone in the room. It also checks any
indexes and arithmetic that the compiler can't show to be safe, as in writing a move's report. A
failed check ends that one connection, and leaves the game as it was before the command. One that
fails on a bot's turn is logged, and that game goes no further.

To run the proofs and the tests, use `stet prove --thorough` and `stet test --thorough --scripts`.
