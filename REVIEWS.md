# Reviews

## 2027-01-09, of 9badb58

I tried the built server on real sockets. These all went right:

- 400 games on 1 to 6 and 99 squares, against a model of my own: every score, winner, sheet and set
  of rims, `look` and `trails` at each person's turn, and 1,222 of the bots' choices.
- Odd bytes, names and numbers, lines of 256, 257 and 100,000 bytes, and a skip at 58 and 61 seconds.
- 100 races of eight connections for one seat, by `join` and `rename`.
- 3,000 clients at once, 20,000 rooms from one client, floods of listings, and a stop while bots think.

### Bugs

**1. A stranger who keeps renaming can disconnect a slow player, and so destroy their game.**

- Input: ann sends `join den ann plum`, `start 2 4` and `tape 2n 2s twist`, and then reads a steady
  1,000 bytes a second. eve joins, and renames back and forth between two 20-letter names, 200 times
  every 0.2 seconds, reading her own replies. Once she hears `ann leaves`, she leaves.
- Right answer: ann stays, with her 7 points. It's her turn and nobody has skipped her. README.md says
  that other people's commands can't push a slow player over the limit on unread output until then.
- What happened: ann was disconnected after 65 seconds. When she joined again with her password,
  `score` gave `error: no game has started here (try: start)`.
- It was the same at 500 bytes a second, and when she read nothing, as a suspended client would. At
  2,000 it took 125 seconds, and at 5,000 or more she was still there after 150. These rates are for
  loopback. With no renames, she kept her game for 150 seconds without reading at all. One burst of
  60,000 renames dropped a client that read nothing in only one try of six.

**2. With `rename`, the same player goes first twice in a row.**

- Input: ann joins and sends `start 1 4`. bob joins. ann sends `tape 1n 1s` and `tape 1e 1w`, which
  ends the game, and her connection drops. bob sends `rename ann` and `rename bob`. ann joins again
  as ann, and sends `start 1 4`.
- Right answer: `turn: bob`, as it is without the two renames. Rule 10 in NOTES.md says that nobody
  goes first twice in a row, "whoever comes, goes or changes their name".
- What happened: `turn: ann`, and `score` gave `score: ann 0, bob 0`.
- A player can also do it for herself. ann, bob and cat finish a game that ann began, and bob leaves.
  On the same connection, ann sends `leave`, `join den bob`, `rename ann` and `start 1 4`. She goes
  first again, ahead of cat, who stayed.
- A later line of NOTES.md gives a leaver's place to whoever takes their name, which both cases
  follow. So if the owner wants that, it's rule 10 that has to change.

### For the owner to decide

README.md or NOTES.md allows or mentions each of these. I saw each, and each could hurt a player.

- **Should wrong passwords be limited?** One connection tried 20,000 in 0.06 seconds. Going through
  the four-letter words, it found `plum` in 0.8 seconds, took the seat, and cut its owner off.
- **Should a dropped player's game wait for them?** Once the only person playing drops, any watcher
  can `start` over it at once, despite a password, and the name is then free for anyone. With no
  watcher, the game is forgotten at once.
- **Should taking a seat drop a password without a word?** bob has an unguarded seat, and drops. He
  sends `join den bbo plum` and `rename bob`, and isn't told that `plum` no longer counts. When he drops
  again, a stranger's `join den bob` gets the seat, and his `join den bob plum` is refused.
- **May a watcher rename into a guarded seat?** This is the open question in NOTES.md. The ticket says
  yes, and the program says `error: that name needs its password`. Keep the program's answer, or
  `rename` would get round any password.
- **Should watchers be able to skip?** If a game's only person stays connected and never moves, a
  watcher can neither `skip` nor `start`, so the room is held for as long as that player likes.
- **Should bots' time be shared out, or the promise of a second be narrowed?** With 15 hard bots on 99
  squares in each of 20 rooms, the slowest tape took 0.24 seconds on four cores. With 100 rooms it took
  1.2, and with 400, 4.8. Beside 200 such rooms, an easy bot on 2 squares took 1.6. Anyone can open
  that many. Other rooms' commands were still answered within a tenth of a second.

## 2027-01-09, of e0255bc

The code is the same as in the review above, so its two bugs stand. I looked at how connections
behave over time, on real sockets. These all went right:

- A tape sent while up to eight others flood the room, by a player who reads 100 KB a second or more.
- Lines sent a byte at a time among other people's news, a tape cut short by a close, a whole game
  piped in, the server's output fed back to it, web requests inside a room, and a line of 500 MB.
- Seeds and square numbers around 2^32, 2^63 and 2^64, and 3,000 joins straight after a `quit`.
- 60 games of 99 squares on the same 16 connections, and 60,000 connections reset in games with bots.
  Memory stayed under 7 MB.
- 15 hard bots on 99 squares, on one core, and with the server suspended for 15 seconds. They made
  the same tapes each time.
- Thirty real minutes of silence, in a room, outside one, after `leave`, and partway through a line.

### Bugs

**1. An opponent can take a slow player's turn away, by flooding the room and then skipping her.**

- Input: ann and bob join. ann sends `start 2 4` and `tape 2n 2s twist`. From then on she reads a
  steady 5,000 bytes a second, and sends `tape 1e 2e` as soon as she reads bob's tape. bob sends `bot
  NAME` and `dismiss NAME` 4,000 times each in two seconds, with a 20-letter name, reading his own
  replies. He then sends `tape 1n 1s`, and 60 seconds later, `skip`.
- Right answer: ann hears of her turn within seconds, and her tape is accepted. README.md says that
  someone who is there gets the full time on every turn. NOTES.md says that a client that's 16 KB
  behind isn't told of each coming and going, and that adding or dismissing a bot counts as one.
- What happened: `bob skips ann`. She was sent about 6,000 of the notices, over 400 KB, and read bob's
  tape 82 to 88 seconds after he made it. Her answer got `error: it isn't your turn`. That was in three
  tries of three. Without the flood, at 3,000 bytes a second, her tape was made within a second.
- A watcher's renames, or leaving and joining, did the same. At 10,000 bytes a second she wasn't
  skipped, but lost 41 of her 60 seconds. With her receive buffer set to 16 KB, she was still sent
  300 KB first. These rates are for loopback.
- **A tape that's sent in time can be lost too.** ann reads 2,000 bytes a second, and hears of her turn
  at once. From its 40th second, bob sends 100 of those pairs every tenth of a second. She sends
  `tape 1e 2e` at 50 seconds. In three tries of four it still hadn't been made at 60, and `skip` gave
  `bob skips ann`.
- Unlike bug 1 above, this needs nobody to be disconnected, and happens at a rate that was safe there.
  That bug isn't only about `rename`, either: `bot` and `dismiss` cut off a player who read 500 bytes a
  second after 65 seconds.

### For the owner to decide

I saw each of these, and each could hurt a player. NOTES.md gives the rules behind the first two.

- **Should a turn's time stop while its game is paused?** ann and bob, who have passwords, both drop
  just after `start 2 4`, and a watcher stays. After 61 seconds bob is back first. He skips ann, makes
  all four tapes and wins 26 to 0, all at once. So after an outage that they share, whoever reconnects
  first can have the whole game.
- **Should a watcher be able to give a seat's password without leaving?** bob's seat has the password
  `fig`. He drops, comes back by `join den bbo`, and then ann drops. `rename bob` gets `error: that name
  needs its password`, and `join den bob fig` gets `error: you're already in a room (try: leave)`. He
  does as it says, and the room is forgotten with his game. Only a second connection would have saved
  it, and nothing tells him so.
- **Should one address's connections be limited?** One client opened about 9,900 in 14 seconds, each
  in a room of its own, where there's no idle limit. Over a minute later, a player's `join` with the
  right password still got `goodbye: the server is full`. Those who were connected were still
  answered. Rule 13 says that whoever has the password always gets back in.
