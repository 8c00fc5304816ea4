# Notes

## Rules that must always hold

1. An edge is taped at most once, and a tape never comes off.
2. A sheet is called one-sided exactly when some route across it returns to a square's opposite face.
3. A sheet's rims are its free edges, each listed once, in the order that they run.
4. Every trail that closes into a loop pays, and pays once. It pays each crumb on it once, and one
   bonus for each square that it visits on both faces.
5. A score is what that player's tours are worth, and the highest wins once no edge is free.
6. The same number of squares and the same seed give the same deal, in any game of any room.
7. Nobody tapes out of turn, and a refused move changes nothing.
8. A player loses a turn only by being skipped after 60 seconds of it, or by being passed over while
   still absent after such a skip.
9. Nobody's coming, going or change of name moves the turn, restarts its time or changes a score. No
   number of them disconnects a player, or costs a turn to one who reads 5,000 bytes a second.
10. Whoever went first goes last in the next game, unless they both leave and change their name. The
    other players who stay get nearer to going first.
11. A room holds 16 people and bots, counting the absent players of an unfinished game, so it's never
    too full for one of them to come back.
12. No two in a room ever have the same name, and nobody has two seats. No bot takes a name or a seat
    that a person holds, and no person takes a bot's.
13. While a password guards a name, nobody joins under it or changes to it without that password.
    Whoever has it gets back in, unless the server is full or their address has used up its tries. An
    address has ten wrong tries in a room, in the minute from the first. For the rest of that minute
    it learns nothing more about the room's passwords, and keeps out nobody at another address.
14. No output ever shows a password.
15. A bot makes exactly one tape on each of its turns, and none at any other time. It's the tape with
    the greatest lead, or the earliest of those, so the same deal and moves get the same replies.

## Other rules that a player would notice

- Commands, names and passwords are read in lower case, and a blank line is ignored.
- A line may have 256 bytes. A longer one gets an error in a room, and ends the connection outside one.
- A client is disconnected once the server holds more than 256 KB for it, has been unable to send it
  anything for a minute, or has heard nothing from it for 30 minutes while it's outside a room.
- A client that's 16 KB behind also gets a summary in place of notices. A summary says how the game
  stands, and a move or a reply can arrive before the summary of what came before it. If the client
  has stopped reading, the summary waits, and follows within a second of its reading on.
- A `join` that gives no password for a guarded name gets `error: that name needs its password`, even
  from a watcher who has that password as their own.
- A right password doesn't use up a try, or give any back. Nor does one that's refused as too many
  make the minute longer.
- `rename` is refused for a seat in an unfinished game first, then for a name that's here, even with
  its password, and then for a missing password.
- A player whose password takes over from their old connection has stayed, and keeps their place in line.
- A game that's dealt over never ended, so everyone is placed in line by their name.
- In a paused game, bots take the turns that are theirs, and stop at the first person's. That turn's
  time runs on, so whoever comes back may be able to skip at once.
- A room's commands don't wait for a bot that's thinking, so a tape sent then is out of turn.
