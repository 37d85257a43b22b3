# Notes

## Open questions
None.

## Rules that must always hold
1. A challenge succeeds exactly when two different lists of names on the roll make the same notes, so
   one name merely beginning with another is never enough to lose.
2. Every successful challenge is shown with the confusing run and both lists.
3. A challenge fines its loser, once, and nobody else.
4. I can only move on my turn and with my own cards. A name spends the cards that spell it, and the
   deck replaces them.
5. A refused command, or a mistyped line of any length, costs me nothing and earns me no time.
6. A shorter name is always worth more than a longer one.
7. Nobody else sees a player's cards, whether that's a person or a computer player.
8. A game ends after five rounds, when fewer than two players remain, or when no person is still
   playing in it. The best score among those who remain wins.
9. The loser of a challenge opens the next round, unless they have left, or it's round 5 and no person
   has moved yet. So no game plays all five rounds without a person having a turn.
10. Nobody can keep a game waiting on one turn for more than five minutes, whatever they or anybody
    else does, and a computer player never holds it up.
11. I always get my full five minutes, and only the player whose turn it is can run out of time. The
    one exception is that a client that's too slow to read may be dropped, even in its own turn.
12. A computer player never cheats. It makes only moves that I could make in its seat, and it chooses
    from the roll and its own cards alone.
13. A computer player never loses a challenge that it makes, and a hard one is fined only when it had
    no safe name.
14. The advice after a fine is true, and changes no score, card, deal or turn. I really could have made
    the move that it names, and no challenge would have fined me for it. I'm told that I had no safe
    name only when I had none.
15. However many visitors come and go during my game, they add at most 21 lines to what I read.

## Other rules that a player would notice

### Typing
- Commands, notes and names ignore case. A player's or a town's name is 1 to 16 letters or digits.
- A mistyped command gets a line that begins "Sorry.", and the connection stays open. So does a line of
  over 256 bytes, not counting its LF or CR LF. It's answered once, when it ends, and none of it is
  carried out.
- `join`, `invite` or `dismiss` with too few or too many words is told what to type, before any other
  refusal. So is `invite` with a level alone, though `invite hard easy` is accepted.
- After that, `invite` and `dismiss` are refused for the first of these that applies: a badly formed
  name, an unknown level, a game under way, and then a name that's taken, a full town, or no such
  computer player.
- A connection that begins as a browser's request does is closed with no answer, however long its first
  line is.

### Towns
- A town's only member is told how to invite a computer player, on joining and at each `look`.
- A computer player holds its name. It's seated in order of arrival, and is dealt, scored, fined and
  announced as a person is. Only `Here now:` and its invitation give its level.
- A computer player who is replaced "leaves" before the person arrives. A refused join removes nobody,
  and during a game a full town refuses.
- A watcher is any member without a seat in the game, even one with the name of a player who has left.
  However a watcher goes, it counts towards the 20 announcements. A refused join doesn't.

### Games
- The first player is drawn at random, and the deck never runs out.
- There's no passing, a name that's on the roll already is refused, and the founders alone can't be
  challenged.
- Any challenge ends the round. Scores may go below zero, a fine is paid to nobody, and a tie shares
  the win.
- A player who has left can't rejoin that game, but can still be fined. The challenger then opens the
  next round. Neither they nor a newcomer with their name is given advice about their cards.
- Advice is given once, and `look` doesn't repeat it.
- In deciding who opens round 5, a move by a person who has since left counts. A refused move
  doesn't, and nor does a turn that ended without a move.

### Time
- A turn begins when the game starts, a name is registered, a challenge is decided, or the player
  whose turn it was goes out, even if the same player then moves twice running. Nothing else earns time.
- Only the player on turn is warned, once in the turn. When the time is up, they're told "You ran out
  of time. Goodbye." after whatever they have yet to read, and no later move of theirs is taken. They
  may join again at once to watch. The others are told "NAME ran out of time."
- Nobody is dropped for silence during a game, even with half a line typed. Outside a game, it takes
  ten minutes in which a client typed nothing and was told nothing.
- A client is too slow to read if it falls 64 KB behind, or reads nothing for a minute once the
  network's buffers are full. The town is told that they left.

### The server
- When it has no room for a client, it says that it's full, and the games carry on.
- When it's stopped, it says goodbye to every client, and exits with 0. It exits with 2 for a bad
  option, and with 1 if it can't listen.
