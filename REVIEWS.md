# Reviews

## 2027-01-08, at db52a4a: no bug found

### What was tried, on the built server
- 3,372 unseeded games of two to six people and computer players, with players quitting and watchers
  taking their names. A separate checker agreed with all 14,346 rulings, the scores, the winners,
  when each computer player challenged, and each line of advice and who read it.
- Odd input: capitals, tabs, CR LF, bytes that aren't text, lines of 256 and 257 bytes, an HTTP
  request, names that are also commands, 3,000 commands at once, and a half-closed connection.
- By the real clock: the warning, the five-minute limit, a computer player's turn after a time-out,
  and ten minutes of silence. On a full server, a player and a watcher each left half a line for over
  11 minutes, and kept their places.
- Size: 14,000 games at once, a roll of 348 names, and a safe one of about 165. The slowest move on
  those rolls took under 1 ms. Up to 15,000 visitors to one town at once dropped no fast reader.
- Stopping the server during a game tells the player so.
- Not tried: guessing the deck from what it has dealt.

### For the owner to decide
README.md or NOTES.md allows each of these, but a player could be hurt by it. The worst is first.

1. **A losing player can win by making an opponent "too slow to read".** With `--seed 7`, ann and bob
   join and start. ann registers GG, bob challenges, and bob registers C, so ann leads 5 to -2 and
   it's her turn. She reads steadily at 1 Mbit/s. bob opens about 22,000 short connections, each of
   which sends a `join` for their town and hangs up. In under two seconds the "arrives" and "leaves"
   lines have ann dropped with `You fell too far behind.`, and the server says `bob wins!`. At
   10 Mbit/s she survived 45 seconds of it. This was over loopback, so a distant attacker would be
   slower. Rule 11 lets a slow reader be dropped, but is that meant to cover noise that anybody can make?
2. **A lost connection loses the game.** At the same 5 to -2, ann's connection closes, and bob wins at
   once. If the server hasn't noticed the loss, her `join ann` is refused, since the name is taken.
3. **Watchers and opponents miss most advice** (the open question in NOTES.md). In the ticket's case 1,
   a watcher reads `ann is fined 10 points.` with no advice after it. The ticket doesn't say that the
   line is private, but showing it would tell of her cards.
4. **A command sent twice can cost a fine against the computer.** With `--seed 7`, ann invites ruby,
   starts, registers G, and sends `challenge` twice. The first wins. ruby opens round 2 at once, so
   the second challenges a roll that ann hasn't seen, and she is fined 10 points.

### What's called proved
Three slips, made in a scratch copy, left the claims of the changed code proved: making a computer
player challenge whatever it chose, timing a move a minute early, and refusing a person an empty town.
The program does none of these. README.md now says that those parts are only tested.

## 2027-01-08, at e3f999e: no bug found

A second review, of what the one above didn't try.

### What was tried, on the built server
- 14,000 turns that ran out within 34 seconds of each other, by the real clock. Every warning and
  time-out came, none early, and none more than 10 ms late.
- The ticket's case 6, played while up to 500 other clients flooded the server with blank lines,
  `help` or moves. The slowest answer to a move took 0.23 seconds.
- Five members who stopped reading, with nearly full outboxes. The sixth could still start a game,
  and they were dropped after a minute.
- Leaks: 20,000 games on one connection, and 200,000 games abandoned by a reset connection. Memory
  stayed under 3 MB, and none of the 2,000 towns that were revisited had anybody left in it.
- A whole game sent a byte at a time, and split in two at each of 330 places. The output was the same.
- First lines that resemble HTTP or TLS, or hold telnet's negotiation or a byte order mark.
- The largest, smallest and bad seeds, IPv6, a port in use, and a restart straight after a kill.
- 100,000 unseeded deals. The notes, pairs of hands, first players and repeats were as chance would
  have them.
- Still not tried: working out a game's seed from its cards. `stet doc random` says that the deck's
  generator isn't for secrets, but I saw no practical attack on a fresh 63-bit seed for each game.

### For the owner to decide
The rules allow each of these, as they do the four above. The worst is first.

1. **One client can keep the server full without ever playing.** With `STET_MEMORY=1G`, it opens 1,024
   connections, and sends a blank line on each every five minutes or so. After ten minutes it still
   held them all. Of 39 newcomers from other addresses, 15 got in. This was over loopback. The
   listener's page says that an address on a private network may also take every place, and one on the
   Internet half of them.
2. **A stranger can take over a town.** With `--seed 7`, ann and bob join, and ann invites ruby. eve
   joins, and types `dismiss ruby` and `start`. ann and bob are now in her game, and she can spend
   five minutes on each of her turns. They can't remove her or start again, and have to disconnect to
   change towns. Their only defense is a town's name that she can't guess.
3. **One long line forfeits a game.** With `--seed 7`, ann and bob join and start, and ann registers
   GG to lead 5 to 0. She pastes a line of 257 bytes by mistake, and is told `That line is too long.
   Goodbye.` The server says `bob wins!`. A shorter mistake only gets a "Sorry."
4. **A game can end before its only person has had a turn.** ann invites ruby (easy) and then opal
   (hard), and starts. If ruby opens and opal fines it in all five rounds, the turn never reaches ann.
   She was told `ann and opal share the win!` with 0 points. This happened once in 50,000 games.
