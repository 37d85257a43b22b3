# Names Made of Chimes

A naming game for two to six players, served over TCP. Crystal citizens have names made of the notes
C, E and G, and the town's roll is chimed with no pauses. Add short names to the roll, and pounce
when one run of notes could mean two different lists of citizens.

## Running it

    stet build
    tmp/main --listen 127.0.0.1:9000

Each player connects with a line-by-line client, such as `nc 127.0.0.1 9000`. Add `--seed NUMBER` to
deal every game the same way. Games are kept in memory, and there are no passwords.

| Type | To |
|-|-|
| `join NAME [TOWN]` | enter a town. Each has its own game, and the default is belfry |
| `start` | begin a game with everyone in your town |
| `register NOTES`, `r NOTES` | add a name to the roll |
| `challenge` | claim that the roll can be read in two ways |
| `look` | see the scores, the roll and your cards |
| `help`, `quit` | read the rules, or leave |

## The rules

A round starts with three founders on the roll, who can't be confused. On your turn, either:

- **Register** a new name from your five cards, which are then topped up. Names of 1 to 5 notes score
  8, 5, 3, 2 and 1 points. Nothing stops a confusing name, but you now answer for the whole roll.
- **Challenge** whoever registered last. You win if two different lists of names make the same notes,
  using any name as often as you like. The loser is fined 10 points, and opens the next round.

The best score after five rounds wins. With `--seed 7`, if ann and then bob join and start, and ann
types `register G`, bob can type `challenge`:

    ann registers G for 8 points.
    Roll: G EG GGE ECEC
    Your cards: C C C E G
    Your turn: register NOTES, or challenge.

    bob challenges ann!
    The challenge succeeds. The run GGEG can be read in two ways:
      |G G E|G|
      |G|G|E G|
    ann is fined 10 points.

Had she registered GG, he would have lost, even though GGE begins with it.

## What's proved, and what's tested

Proved of the rules, in src/confusion.stet and src/game.stet:

- A challenge succeeds exactly when two different lists of the roll's names, of any length, make the
  same notes, and its verdict then holds two such lists. The Sardinas-Patterson search always ends.
- Names beginning with others are never enough: unless some name also ends with another, the roll
  can't be read in two ways.
- A challenge takes the fine from its loser and changes no other score. The loser is the latest
  registrant if it succeeds, and otherwise the challenger. Nobody challenges themselves, and there's
  no second challenge until another name is registered.
- While a game lasts, a name is accepted exactly when it's your turn, it's new, and your cards spell
  it. A shorter name earns more. A refused move changes nothing, and leaving changes no score.

That the founders can't be confused is checked each time they're drawn, by the proved search.

Only tested: reading commands, printing the run and both lists, dealing and replacing cards, keeping
them private, naming the winner, matching connections to seats, and towns and timeouts. Bots also
play 200 games against the built server, and check every ruling by a different method.
