# Names Made of Chimes

Names Made of Chimes is a naming game for two to six players, and this program is its server. You
can play it with friends, or alone against the computer.

Crystal citizens have names made of the notes C, E and G, and the town's roll of names is chimed with
no pauses. You score by adding short names to the roll, and you pounce when one run of notes could
mean two different lists of citizens. With C, E and CE on the roll, the run CE could.

## Your first game

Build the server and start it:

    stet build
    tmp/main --listen 127.0.0.1:9000 --seed 7

In another terminal, connect with a line-by-line client, such as `nc 127.0.0.1 9000`. Then type each
line below that begins with `>`, leaving out the `>`. The other lines are the server's.

```text
Names Made of Chimes
To play, type: join NAME. For the rules, type: help
> join ann
Welcome to belfry.
Here now: ann.
When everyone is here, type: start
To play the computer, type: invite NAME
> invite ruby
ann invites ruby (easy).
> start
ann starts a game.

== Round 1 of 5 ==
Scores: ann 0, ruby 0
Roll: EG GGE ECEC
Your cards: C G G G G
Your turn: register NOTES.
> register G

ann registers G for 8 points.
Roll: G EG GGE ECEC
Your cards: C C G G G
Waiting for ruby.

ruby registers C for 8 points.
Roll: C G EG GGE ECEC
Your cards: C C G G G
Your turn: register NOTES, or challenge.
> challenge

ann challenges ruby!
The challenge succeeds. The run GGEG can be read in two ways:
  |G G E|G|
  |G|G|E G|
ruby is fined 10 points.
ruby could have challenged.

== Round 2 of 5 ==
Scores: ann 8, ruby -2
Roll: GC GCC ECEC
Your cards: C C G G G
Waiting for ruby.

ruby registers E for 8 points.
Roll: E GC GCC ECEC
Your cards: C C G G G
Your turn: register NOTES, or challenge.
> quit
Goodbye.
```

ann's G made the roll confusing, but ruby missed that and added a name, so the fine was ruby's. If you
play on instead of quitting, the game ends after round 5.

The flag `--seed 7` deals every game the same way, so that yours matches this one. Leave it out for a
real game, since anyone could learn the cards by playing against themselves in another town. To play
with friends, have each of them connect and `join` before anybody types `start`.

| Type | To |
|-|-|
| `join NAME [TOWN]` | enter a town. Each has its own game, and the default is belfry |
| `invite NAME [LEVEL]` | add a computer player between games: `easy` (the default), `medium` or `hard` |
| `dismiss NAME` | send a computer player away between games |
| `start` | begin a game with everyone in your town |
| `register NOTES`, `r NOTES` | add a name to the roll |
| `challenge` | claim that the roll can be read in two ways |
| `look` | see the scores, the roll and your cards |
| `help`, `quit` | read the rules, or leave |

## The rules

A game has five rounds, and the best score at the end wins. Each round starts with three founders on
the roll, who can't be confused. On your turn, you do one of two things:

- **Register** a new name from your five cards, which are then topped up. Names of 1 to 5 notes score
  8, 5, 3, 2 and 1 points. Nothing stops a confusing name, but you now answer for the whole roll.
- **Challenge** whoever registered last. You win if two different lists of names make the same notes,
  using any name as often as you like. One name merely beginning with another isn't enough. The loser
  is fined 10 points, and opens the next round.

A turn lasts five minutes at most, and you're warned when one is left. A player who runs out of time
is disconnected, and is out of the game as if they had quit.

### Advice

After a fine, one more line says what would have avoided it. It goes by the roll and the fined
player's cards just before their losing move, which is the name that they were challenged on, or their
own failed challenge.

| Line | When | Who reads it |
|-|-|-|
| `ann could have challenged.` | the roll could already be read in two ways | everyone |
| `ann could have registered C.` | otherwise, if she had a safe name | ann alone |
| `ann had no safe name.` | otherwise | ann alone |

A safe name is one that she could register and leave a roll that can't be read in two ways. She's
given the shortest, and of those the first in alphabetical order. The last two lines are private
because they tell of her cards, and hands carry over to the next round.

### Computer players

A computer player is one of a town's six members, and stays from game to game. Its level says what it
can hear:

| Level | It hears a confusion when this can be read in two ways |
|-|-|
| `easy` | some run of at most 3 notes |
| `medium` | some run of at most 5 notes |
| `hard` | any run at all |

It moves at once. If it hears a confusion in the roll, it challenges. Otherwise it registers the
shortest name after which it would hear none, and if it has no such name, it bluffs with its shortest.
Among names of one length, it takes the first in alphabetical order.

People come first. One who joins a full town between games replaces its latest computer player. A game
ends when no person is still playing in it, and computer players leave with a town's last person. If
no person has registered or challenged by the end of round 4, round 5 is opened by the first person
after the loser who is still playing, in seat order and wrapping round.

### Watchers

Somebody who joins during a game watches it, and plays in the next. Each game announces the first 20
arrivals and departures of watchers, counted together. In place of the 21st it says `Too many visitors
to announce. To see who's here, type: look`, and then no more are announced until it ends. A player's
departure is always announced.

## Limits

- Games are kept in memory, and there are no passwords.
- The server takes about 1,000 connections for each GB of the machine's memory, or of `STET_MEMORY` if
  that's set.
- A lost connection loses the game, and a client that's too slow to read can be dropped.
- A command that's typed ahead applies to the game as it stands by then, so a second `challenge` can
  meet a new roll.
- With several people and computer players, one of the people may go a whole game without a turn.
- Anybody who knows a town's name can join it, dismiss and start, so friends should pick one that's
  hard to guess.
- The server doesn't stop a determined client from holding its places, or from flooding a town between
  games.

## What is proved

`stet prove` proves these for every input.

- **Challenges.** A challenge succeeds exactly when two different lists of names make the same notes.
  That can't happen unless some name ends with another, however many begin with others. Only the loser
  is fined. The right ruling, with any run and both lists, is queued for each person in the town who
  hasn't fallen too far behind.
- **Moves.** A name is accepted exactly when it's your turn, you're in time, it's new and your cards
  spell it. It spends just those cards, and a shorter name earns more. A refused move changes nothing
  in the game.
- **Games.** The turn passes, rounds open, and the game ends and is won as the rules say. No game plays
  all five rounds without the turn coming to a person.
- **Advice.** The move that's advised would have been accepted and escaped the fine, and there's "no
  safe name" only if no move would have.
- **Computer players.** Each chooses the move that its level calls for, from the roll and its own cards
  alone, and never a challenge that would fail. No command leaves a game waiting for one.
- **Time.** No move is accepted once its turn is five minutes old. A check of the clock from then on
  removes the player on turn, and an earlier one removes nobody.
- **Towns.** A town has at most six members, and never computer players alone. A game's count of lines
  about watchers stops at 21, and isn't reset until it ends.
- **Private cards.** Apart from the moves that they make, no step tells you anything that depends on
  anybody else's cards. That says nothing of timing, or of guessing the deck from what it has dealt.

The proofs don't rule out a panic, which is an internal error. One undoes the command that caused it,
and ends that one connection. One in a check of a clock is logged, and the check is tried again a
second later. That founders can't be confused is checked each time that they're drawn.

## What is only tested

`stet test --scripts` tests these, by playing scripted and generated games on a simulated network and
on the built server. Generated games compare every byte with a plain model of a town.

- Commands are read correctly, and mistakes and long lines are refused, to their sender alone.
- The deal is random, advice doesn't change it, and the numbers of points, cards and the fine are right.
- A town keeps each move's result, lets its first person in, and takes a leaver out of their game.
- The rest of the wording is right, including who is named in a ruling or as a winner, and each line of
  advice reaches just those who should read it.
- A computer player plays at the level that it was invited at, makes the move that it chose, and is
  done within a second.
- Clocks go by the real time and are checked promptly. A player who runs out is told and disconnected,
  and isn't sent the cards of a newcomer with their name.
- Watchers' arrivals are counted, and nothing else that they do reaches the players.
- What's queued is sent promptly, silent and slow clients are dropped, and a flood of visitors or a
  crowd that never reads costs nobody their game.

slow/turns.py times turns by the real clock in 500 towns. It takes over five minutes, so it's run by
hand.
