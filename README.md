# Tape and Twist

A TCP server for a path game, in which players tape paper squares edge to edge, with or without a
twist, to send their ants on long tours of both sides.

    stet build
    tmp/main --listen 127.0.0.1:9000

Connect with any line-by-line client, such as `nc 127.0.0.1 9000`, and type `help`. Games are kept
in memory, so they end when the server stops.

## How to play

Each face of a square has two trails, which link its four edges (`n`, `e`, `s` and `w`) in pairs and
carry up to 3 crumbs each. An edge has the same name on both faces.

- On your turn, tape any two free edges together, even two of the same square. A straight tape leads
  from front to front and from back to back, and a twist leads from front to back.
- A trail has the ant of the player whose tapes it crosses most often. In a tie, that's whichever of
  them taped it first. So you can take over a trail by joining a longer one of your own to it.
- When a trail closes into a loop, its ant earns 1 point for each crumb, and 5 for each square that
  it visits on both faces.
- The game ends when no edge is free, and the highest score wins.

| Command | What it does |
|-|-|
| `join ROOM NAME` | Enters a room, or opens a new one |
| `start [SQUARES [SEED]]` | Deals 1 to 99 squares (6 by default) for everyone in the room. A seed repeats a deal |
| `tape EDGE EDGE [straight\|twist]` | Makes a move, which is straight by default |
| `look` | Shows the squares, with a `*` for each crumb that's left |
| `trails` | Lists the open trails that have ants, and what each is worth so far |
| `sheets` | Lists each sheet's rims, and whether it's one-sided |
| `score`, `help`, `leave`, `quit` | What they say |

You can play alone. The first turn rotates from one game to the next. Someone who arrives during a
game watches until the next one. A player who leaves is skipped, and gets their seat back by joining
under the same name.

Here's the start of a game, with `>` before what's typed:

    Welcome to Tape and Twist. Type help, or: join ROOM NAME
    > join den ann
    ann joins. Here now: ann
    > start 2 4
    ann deals 2 squares from seed 4
    square  front              back               free edges
    1       n-e *** s-w *      n-w     e-s **     n e s w
    2       n-s **  e-w        n-s     e-w ***    n e s w
    turn: ann
    > tape 2n 2s twist
    ann tapes 2n to 2s with a twist
    ann's ant tours 2 front n-s, 2 back n-s
    ann earns 7 (2 crumbs + 5 for both faces of 2)
    sheet 1: two-sided, 1 rim (1n 1e 1s 1w)
    sheet 2: one-sided, 1 rim (2e 2w)
    score: ann 7
    turn: ann

## What's proved

These hold for every deal and every sequence of moves:

- Each edge is taped at most once, and a move never takes a tape off.
- Until the game is over, a move is accepted exactly when it's that player's turn and it names two
  different free edges. A refused move leaves the game as it was.
- A sheet is found to be one-sided exactly when some route across it returns to a square's opposite
  face. Every square is on a sheet, and a sheet has just the squares that routes connect.
- Every loop is recorded as a tour for one of the players, and nothing but a loop is. No stretch of
  trail is paid twice, within a tour or between tours.
- A tour is worth the crumbs on its stretches, each counted once, and 5 for each square that it
  visits on both faces.

## What's only tested

- Whose ant a trail has, adding tours up into scores, listing each sheet just once, and when the game
  is over. Generated games are compared after every move with a separate model.
- The rims, against the familiar surfaces and a model of which corners meet.
- Which two edges a printed stretch links, and that a walk round a trail or a rim comes to an end.
- Who has the next turn, rooms, reading commands and all the text that players see. The server is run
  on a simulated network with players who race, drop out and stop reading, and on real sockets with
  16 players on 99 squares, and with 200 rooms at once.

Indexes and arithmetic that the compiler can't show to be safe are checked as the server runs. A
failed check ends that one connection, and leaves the game as it was before the command.
