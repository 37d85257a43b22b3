# Names Made of Chimes

A naming game for two to six players, served over TCP. All but one may be the computer. Crystal
citizens have names made of the notes C, E and G, and the town's roll is chimed with no pauses. Add
short names to the roll, and pounce when one run of notes could mean two different lists of citizens.

## Running it

    stet build
    tmp/main --listen 127.0.0.1:9000

Each player connects with a line-by-line client, such as `nc 127.0.0.1 9000`. Games are kept in
memory, and there are no passwords. The server takes about 1,000 connections for each GB of the
machine's memory, or of `STET_MEMORY` if that's set.

For a demonstration, `--seed NUMBER` deals every game the same way. Cards are then no secret, since
anyone can see them all by playing against themselves in another town.

| Type | To |
|-|-|
| `join NAME [TOWN]` | enter a town. Each has its own game, and the default is belfry |
| `invite NAME [LEVEL]` | add a computer player between games: `easy` (the default), `medium` or `hard` |
| `dismiss NAME` | send a computer player away between games |
| `start` | begin a game with everyone in your town |
| `register NOTES`, `r NOTES` | add a name to the roll |
| `challenge` | claim that the roll can be read in two ways |
| `look` | see the scores, the roll and your cards |
| `help`, `quit` | read the rules, or leave |

## The rules

A round starts with three founders on the roll, who can't be confused. On your turn, either:

- **Register** a new name from your five cards, which are then topped up. Names of 1 to 5 notes score
  8, 5, 3, 2 and 1 points. Nothing stops a confusing name, but you now answer for the whole roll.
- **Challenge** whoever registered last. You win if two different lists of names make the same notes,
  using any name as often as you like. The loser is fined 10 points, and opens the next round.

A turn lasts five minutes at most, and you're warned when one is left. A player who runs out of time
is disconnected, and is out of the game as if they had quit. Only a client that's too slow to read
can be dropped sooner.

The best score after five rounds wins. With `--seed 7`, if ann and then bob join and start, and ann
types `register G`, bob can type `challenge`:

    ann registers G for 8 points.
    Roll: G EG GGE ECEC
    Your cards: C C C E G
    Your turn: register NOTES, or challenge.

    bob challenges ann!
    The challenge succeeds. The run GGEG can be read in two ways:
      |G G E|G|
      |G|G|E G|
    ann is fined 10 points.

Had she registered GG, he would have lost, even though GGE begins with it.

After a fine, one more line says what would have avoided it. It goes by the roll and the fined
player's cards just before their losing move, which is the name that they were challenged on, or their
own failed challenge. Above, ann reads the second of these, and bob reads none:

| Line | When | Who reads it |
|-|-|-|
| `ann could have challenged.` | the roll could already be read in two ways | everyone |
| `ann could have registered C.` | otherwise, if she had a safe name | ann alone |
| `ann had no safe name.` | otherwise | ann alone |

A safe name is one that she could register and leave a roll that can't be read in two ways. She's
given the shortest, and of those the first in alphabetical order. The last two lines are private
because they tell of her cards, and hands carry over to the next round.

## Playing the computer

A computer player is one of a town's six members, and stays from game to game. Its level says what it
can hear:

| Level | It hears a confusion when this can be read in two ways |
|-|-|
| `easy` | some run of at most 3 notes |
| `medium` | some run of at most 5 notes |
| `hard` | any run at all |

It moves at once. If it hears a confusion in the roll, it challenges. Otherwise it registers the
shortest name after which it would hear none, and if it has no such name, it bluffs with its shortest.
Among names of one length, it takes the first in alphabetical order.

People come first. One who joins a full town between games replaces its latest computer player. A game
ends when no person is still playing in it, and computer players leave with a town's last person.

## What's proved, and what's tested

The proofs are about calls that return. A panic drops its change, and ends that one connection. One
in a check of a clock is logged, and the check is tried again a second later.

**Challenges** (src/confusion.stet, src/game.stet)

- A challenge succeeds exactly when two different lists of the roll's names, of any length, make the
  same notes. The Sardinas-Patterson search always ends.
- Names beginning with others are never enough: unless some name also ends with another, the roll
  can't be read in two ways.
- A challenge takes the fine from its loser and changes no other score. The loser is the latest
  registrant if it succeeds, and otherwise the challenger. Nobody challenges themselves, and there's
  no second challenge until another name is registered.

**Moves and games** (src/game.stet, src/state.stet)

- While a game lasts, a name is accepted exactly when it's your turn, you're in time, it's new, and
  your cards spell it. A shorter name earns more. A refused move changes nothing in the game.
- A name spends its cards, your others stay, and as many new ones come off the deck. No other hand
  changes, and a challenge or a departure changes none. That the deck is random is only tested.
- The turn passes to the next player who remains. The loser opens the next round, or the challenger
  does if the loser has left. Leaving changes no score.
- A game is over exactly when five rounds have been played, fewer than two players remain, or no
  person does. Its winners are exactly those of the remaining players who have the best score.
  Printing their names is only tested.

**Advice** (src/advice.stet, src/game.stet, src/hindsight.stet, src/state.stet)

- Each challenge's advice is just what the rules above give, for the roll and the loser's cards as
  they were before the losing move, whoever has left since.
- The advice is true. Go back to before that move: an advised challenge is accepted and fines somebody
  else, and an advised name is accepted and survives a challenge. If there was no safe name, every
  name is refused or would be fined, and no challenge would win.
- A challenge still changes no hand, and no score or turn but as above. Telling the advice changes
  nothing in any game. That the same cards and founders are dealt as without it is only tested.
- Its wording, and that each line reaches those who should read it, once, are only tested.

**Computer players** (src/computer.stet, src/confusion.stet, src/state.stet, src/privacy.stet)

- One challenges exactly when its level hears a confusion, and the roll can then always be read in
  two ways, so it never loses a challenge that it makes. Otherwise it registers just the name that the
  rules above give, and it always has one. A hard one leaves a confusing roll, and so risks a fine,
  only if every name that it may register would. That each plays at the level that it was invited at
  is only tested.
- While a game lasts, its move is one that a person could make in its seat, and is made by the same
  code. It chooses the same move whatever the others hold, and whatever is in the deck.
- No command, departure or check of a clock leaves a game waiting for a computer player. Their moves
  take nobody out of the game, and the person whose turn follows gets a fresh clock. That their moves
  come to an end, and within a second, is only tested.
- Members are seated in order of arrival. A town never has more than six, or computer players alone.
- An invitation or a dismissal is refused exactly when a game is under way or the name doesn't suit,
  or for an invitation when the town is full, and then changes nothing. A person can't be dismissed.
- A person is kept out of a town only if their name is taken, or it's full and has either a game or no
  computer player. One who joins a full town replaces just its latest computer player, and a refused
  join removes nobody.

**The time limit** (src/state.stet)

- Every game has a clock. It starts afresh when the game starts, a move is accepted or the player on
  turn goes. A look, a refused move, an arrival or anybody else's going leaves it as it was.
- No move is accepted once its turn is five minutes old, or from a connection that's out of the town.
- When a clock is checked at five minutes or later, the player on turn is taken out of the town and
  the game, and nobody else is, except that computer players go with the last person. An earlier check
  removes nobody. The first check in the last minute warns that player alone, and no other check does.
- That each clock is checked on time (src/timekeeper.stet), and that the player is then told and
  closed, is only tested.

**What players read** (src/state.stet, src/notation.stet, src/outbox.stet, src/talk.stet)

- Each challenge puts the right ruling in the outbox of each person in the town, playing or watching,
  unless they have fallen too far behind. If the roll can be read in two ways, the text says that the
  challenge succeeds, and spells out the run and two different lists of the roll's names that make
  it. A printed list reads back as the names in it. Otherwise the text says that the challenge fails.
- A member's connection moves only as that member, collects only their outbox, and is handed all that
  it collects. That it wakes up to collect, and that the bytes arrive, is only tested.
- An outbox is cut off exactly when it would pass 64 KB. Once that has been collected, no more
  commands are read. Closing the connection and freeing the seat are only tested.

**Private cards** (src/privacy.stet, src/main.stet, src/state.stet)

- Change the cards of everyone but you, and you're told just the same when anybody joins, invites,
  dismisses, starts, looks, registers, challenges, leaves, is warned or runs out of time. That goes for
  computer players' cards and moves too, and for the advice after anybody's fine. Your own moves get
  the same refusals. Outside the game's own rules, no other step can look up cards, except for a
  computer player choosing its move.
- Change the deck as well, and the same holds, except when you draw or a challenge draws new founders.
  So another player's move doesn't show you what they drew.
- Without `--seed`, each game's seed is drawn afresh from the system, among at least 2^62.
- The proof takes one step at a time, and leaves out what a registered name itself shows: that its
  player held those cards and, since a computer player's rules are known, that it had no better name.
  It says nothing of timing, or of guessing the deck from what it has dealt.
  That a refusal goes only to whoever made the move is only tested. So is that a player who ran out
  of time isn't sent the cards of a newcomer with their name.

**Checked at run time.** Each time founders are drawn, the proved search checks that they can't be
confused.

**Only tested.** Reading commands; the first deal; the numbers of points, cards and the fine; that a
town keeps each move's result and takes a leaver out of their game; the rest of the wording, including
who is named in a ruling; and dropping silent clients. Generated games, with computer players and
without, compare every byte that players and watchers are sent with a plain model of a town
(src/town_model.tests), and check when each warning and each end of a turn comes. Scripted clients
also play over 200 games against each other on the built server, and check every ruling and line of
advice by a different method. They play 100 more against the computer, and check when it challenges
and how long it takes.
Another script checks that a crowd that never reads is turned away before it can end anybody's game.
slow/turns.py, which is run by hand, times turns by the real clock in 500 towns, while one player
floods the server and another stops reading.
