# Names Made of Chimes

A naming game for two to six players, served over TCP. All but one may be the computer. Crystal
citizens have names made of the notes C, E and G, and the town's roll is chimed with no pauses. Add
short names to the roll, and pounce when one run of notes could mean two different lists of citizens.

## Running it

    stet build
    tmp/main --listen 127.0.0.1:9000

Each player connects with a line-by-line client, such as `nc 127.0.0.1 9000`. Games are kept in
memory, and there are no passwords. The server takes about 1,000 connections for each GB of the
machine's memory, or of `STET_MEMORY` if that's set.

For a demonstration, `--seed NUMBER` deals every game the same way. Cards are then no secret, since
anyone can see them all by playing against themselves in another town.

| Type | To |
|-|-|
| `join NAME [TOWN]` | enter a town. Each has its own game, and the default is belfry |
| `invite NAME [LEVEL]` | add a computer player between games: `easy` (the default), `medium` or `hard` |
| `dismiss NAME` | send a computer player away between games |
| `start` | begin a game with everyone in your town |
| `register NOTES`, `r NOTES` | add a name to the roll |
| `challenge` | claim that the roll can be read in two ways |
| `look` | see the scores, the roll and your cards |
| `help`, `quit` | read the rules, or leave |

## The rules

A round starts with three founders on the roll, who can't be confused. On your turn, either:

- **Register** a new name from your five cards, which are then topped up. Names of 1 to 5 notes score
  8, 5, 3, 2 and 1 points. Nothing stops a confusing name, but you now answer for the whole roll.
- **Challenge** whoever registered last. You win if two different lists of names make the same notes,
  using any name as often as you like. The loser is fined 10 points, and opens the next round.

A turn lasts five minutes at most, and you're warned when one is left. A player who runs out of time
is disconnected, and is out of the game as if they had quit. Only a client that's too slow to read
can be dropped sooner.

Somebody who joins during a game watches it. Each game announces the first 20 arrivals and departures
of watchers, counted together. In place of the 21st it says `Too many visitors to announce. To see
who's here, type: look`, and then no more are announced until it ends. A player's going always is.

The best score after five rounds wins. With `--seed 7`, if ann and then bob join and start, and ann
types `register G`, bob can type `challenge`:

    ann registers G for 8 points.
    Roll: G EG GGE ECEC
    Your cards: C C C E G
    Your turn: register NOTES, or challenge.

    bob challenges ann!
    The challenge succeeds. The run GGEG can be read in two ways:
      |G G E|G|
      |G|G|E G|
    ann is fined 10 points.

Had she registered GG, he would have lost, even though GGE begins with it.

After a fine, one more line says what would have avoided it. It goes by the roll and the fined
player's cards just before their losing move, which is the name that they were challenged on, or their
own failed challenge. Above, ann reads the second of these, and bob reads none:

| Line | When | Who reads it |
|-|-|-|
| `ann could have challenged.` | the roll could already be read in two ways | everyone |
| `ann could have registered C.` | otherwise, if she had a safe name | ann alone |
| `ann had no safe name.` | otherwise | ann alone |

A safe name is one that she could register and leave a roll that can't be read in two ways. She's
given the shortest, and of those the first in alphabetical order. The last two lines are private
because they tell of her cards, and hands carry over to the next round.

## Playing the computer

A computer player is one of a town's six members, and stays from game to game. Its level says what it
can hear:

| Level | It hears a confusion when this can be read in two ways |
|-|-|
| `easy` | some run of at most 3 notes |
| `medium` | some run of at most 5 notes |
| `hard` | any run at all |

It moves at once. If it hears a confusion in the roll, it challenges. Otherwise it registers the
shortest name after which it would hear none, and if it has no such name, it bluffs with its shortest.
Among names of one length, it takes the first in alphabetical order.

People come first. One who joins a full town between games replaces its latest computer player. A game
ends when no person is still playing in it, and computer players leave with a town's last person.

If no person has registered or challenged by the end of round 4, round 5 is opened by the first person
after the loser who is still playing, in seat order and wrapping round.

## Limits

- A lost connection loses the game.
- A command that's typed ahead applies to the game as it stands by then, so a second `challenge` can
  meet a new roll.
- Anybody who knows a town's name can join it, dismiss and start, so friends should pick one that's
  hard to guess.
- The server doesn't stop a determined client from holding its places, or from flooding a town between
  games.

## What's proved, and what's tested

The proofs don't rule out a panic, which is an internal error. One undoes the command that caused it,
and ends that one connection. One in a check of a turn's clock is logged, and the check is tried again
a second later.

**Challenges** (src/confusion.stet, src/game.stet)

- A challenge succeeds exactly when two different lists of the roll's names, of any length, make the
  same notes. The Sardinas-Patterson search always ends.
- Names beginning with others are never enough: unless some name also ends with another, the roll
  can't be read in two ways.
- A challenge takes the fine from its loser and changes no other score. The loser is the latest
  registrant if it succeeds, and otherwise the challenger. Nobody challenges themselves, and there's
  no second challenge until another name is registered.

**Moves and games** (src/game.stet, src/fairness.stet, src/state.stet)

- While a game lasts, a name is accepted exactly when it's your turn, you're in time, it's new, and
  your cards spell it. A shorter name earns more. A refused move changes nothing in the game.
- A name spends its cards, your others stay, and as many new ones come off the deck. No other hand
  changes, and a challenge or a departure changes none. That the deck is random is only tested.
- The turn passes to the next player who remains. The loser opens the next round, or the challenger
  does if the loser has left, but the next person opens round 5 if no person has moved. Leaving
  changes no score.
- No game plays all five rounds without the turn coming to a person, whatever moves are made and
  whoever leaves. With several people, it may not come to each of them.
- A game is over exactly when five rounds have been played, fewer than two players remain, or no
  person does. Its winners are exactly those of the remaining players who have the best score.
  Printing their names is only tested.

**Advice** (src/advice.stet, src/game.stet, src/hindsight.stet, src/state.stet)

- Each challenge's advice is just what the rules above give, for the roll and the loser's cards as
  they were before the losing move, whoever has left since.
- The advice is true. Go back to before that move: an advised challenge is accepted and fines somebody
  else, and an advised name is accepted and survives a challenge. If there was no safe name, every
  name is refused or would be fined, and no challenge would win.
- Advice changes no score, hand or turn. That it doesn't change what's dealt next is only tested.
- Its wording, and that each line reaches those who should read it, once, are only tested.

**Computer players** (src/computer.stet, src/confusion.stet, src/state.stet, src/privacy.stet)

- A computer player chooses to challenge exactly when its level hears a confusion, so it never chooses
  a challenge that would fail. Otherwise it chooses just the name that the rules above give, and it
  always has one. A hard one chooses a confusing name only if it has no safe one.
- It chooses a move that a person could make in its seat, and chooses the same whatever the others
  hold, and whatever is in the deck.
- Those proofs are about the choice. That it plays at the level that it was invited at, and that the
  move made for it is the one that it chose, are only tested.
- No command, departure or check of a clock leaves a game waiting for a computer player. Their moves
  take nobody out of the game, and the person whose turn follows gets a fresh clock. That their moves
  come to an end, and within a second, is only tested.
- Members are seated in order of arrival. A town never has more than six, or computer players alone.
- An invitation is refused exactly when a game is under way, the name is taken or the town is full. A
  dismissal is refused exactly when a game is under way or no computer player has that name. A refusal
  changes nothing.
- A town keeps a person out only if their name is taken, or it's full and has either a game or no
  computer player. One who joins a full town replaces just its latest computer player, and a refused
  join removes nobody. That the first person always gets into an empty town is only tested.

**The time limit** (src/state.stet)

- Every game has a clock. It starts afresh when the game starts, a move is accepted or the player on
  turn goes. A look, a refused move, an arrival or anybody else's going leaves it as it was.
- No move is accepted once its turn is five minutes old, or from a connection that's out of the town.
- When a clock is checked at five minutes or later, the player on turn is taken out of the town and
  the game, and nobody else is, except that computer players go with the last person. An earlier check
  removes nobody. The first check in the last minute warns that player alone, and no other check does.
- These rules go by the time that they're handed. That it's the real time, that each clock is checked
  promptly (src/timekeeper.stet), and that the player is then told and disconnected, are only tested.

**What players read** (src/state.stet, src/notation.stet, src/outbox.stet, src/talk.stet)

Each person has an outbox, which holds what the server has yet to send them.

- Each challenge puts the right ruling in the outbox of each person in the town, playing or watching,
  unless they have fallen too far behind. If the roll can be read in two ways, the text says that the
  challenge succeeds, and spells out the run and two different lists of the roll's names that make
  it. A printed list reads back as the names in it. Otherwise the text says that the challenge fails.
- A town's people are told of each departure, unless it's a watcher's and 21 lines have been counted
  in that game. Each line about a watcher is counted, the 21st says that there are too many, and the
  count only goes back when the game ends. That arrivals follow the same rule, and that nothing else a
  visitor does reaches the players, are only tested.
- Your connection moves only as you, and sends only from your outbox, leaving nothing out. That it
  sends promptly, and that the bytes arrive, is only tested.
- An outbox is cut off exactly when it would pass 64 KB. Once the last of it is being sent, no more
  commands are read. Closing the connection and freeing the seat are only tested.

**Private cards** (src/privacy.stet, src/main.stet, src/state.stet)

- Apart from the moves that they make, nothing that you're told depends on anybody else's cards,
  whether they're a person or a computer player. That covers every join, invitation, dismissal, start,
  look, name, challenge, line of advice, departure, warning and time-out, and the refusals of your own
  moves. Only those steps, the game's own rules and a computer player choosing its move can look up
  cards.
- Nor does it depend on the deck, except when you draw or new founders are drawn. So another player's
  move doesn't show you what they drew.
- Without `--seed`, each game's seed is drawn afresh from the system, among at least 2^62.
- A name does give something away: its player held those cards and, if that's a computer player, had
  no better name. The proof takes one step at a time, and says nothing of timing, or of guessing the
  deck from what it has dealt.
- That a refusal goes only to whoever made the move is only tested. So is that a player who ran out of
  time isn't sent the cards of a newcomer with their name.

**Checked at run time.** Each time founders are drawn, the proved search checks that they can't be
confused.

**Only tested.** Reading commands, and refusing long lines; the first deal; the numbers of points,
cards and the fine; that a town keeps each move's result and takes a leaver out of their game; the
rest of the wording, including who is named in a ruling; and dropping silent clients. Generated games,
with computer players and without, compare every byte that players and watchers are sent with a plain
model of a town (src/town_model.tests), and check when each warning and each end of a turn comes.
Scripted clients also play over 200 games against each other on the built server, and check every
ruling and line of advice by a different method. They play 100 more against the computer, and check
when it challenges and how long it takes.
Another script checks that a crowd that never reads is turned away before it can end anybody's game.
test/floods.py checks that a player plays on through 20,000 visitors, and a line of over 20 MB.
slow/turns.py, which is run by hand, times turns by the real clock in 500 towns, while one player
floods the server and another stops reading.
