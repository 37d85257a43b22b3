# Notes

## Open questions
None.

## Rules that must always hold
1. A challenge succeeds exactly when two different lists of names on the roll make the same notes.
2. Every successful challenge is shown with the confusing run and both lists.
3. One name merely beginning with another is never enough to lose.
4. A challenge fines its loser, once, and nobody else.
5. I can only move on my turn and with my own cards, and a move that's refused costs me nothing.
6. A shorter name is always worth more than a longer one.
7. Nobody else sees my cards.
8. A name spends the cards that spell it, and the deck replaces them.
9. A game ends after five rounds, when fewer than two players remain, or when no person is still
   playing in it. The best score among those who remain wins. The loser of a challenge opens the next
   round, unless they have left, or it's round 5 and no person has moved yet.
10. Nobody can keep a game waiting on one turn for more than five minutes, whatever they or anybody
    else does.
11. I always get my full five minutes, and only the player whose turn it is can run out of time. The
    one exception is that a client that's too slow to read may be dropped, even in its own turn.
12. A computer player never cheats. It makes only moves that I could make in its seat, it chooses from
    the roll and its own cards alone, and its cards are as secret as mine.
13. A computer player never loses a challenge that it makes, and a hard one is fined only when it had
    no safe name.
14. A computer player never holds up a game, or plays on without a person.
15. The advice after a fine is true. I really could have made the move that it names, and no challenge
    would have fined me for it. I'm told that I had no safe name only when I had none.
16. Advice changes no score, card, deal or turn.
17. However many visitors come and go during my game, they add at most 21 lines to what I read.
18. A mistyped line of any length costs me nothing, and earns me no time.
19. No game plays all five rounds without a person having a turn.

## Other rules that a player would notice
- A successful challenge fines whoever registered the latest name, even if an earlier name spoiled
  the roll. They could have challenged, so by registering they vouched for it.
- Advice goes by the roll and the fined player's cards just before their losing move: the name that
  they were challenged on, or their own failed challenge. It's given once, and `look` doesn't repeat it.
- A player who is fined after leaving gets no advice about their cards, and nor does a newcomer with
  their name.
- A round starts with three founders on the roll. Any challenge ends it, and a game is five rounds.
- No two citizens share a name, so one that's on the roll already is refused.
- Commands, notes and names ignore case. A player's or a town's name is 1 to 16 letters or digits.
- A mistyped command gets a line that begins "Sorry.", and the connection stays open. So does a line of
  over 256 bytes, not counting its LF or CR LF. It's answered once, when it ends, and none of it is
  carried out.
- A connection that begins as a browser's request does is closed with no answer, however long its first
  line is.
- A town holds six members, counting computer players. A person who arrives during a game watches it,
  and plays in the next.
- A watcher is any member without a seat in the game, even one with the name of a player who has left.
  However a watcher goes, it counts towards the 20 announcements. A refused join doesn't.
- The first player is drawn at random. Hands carry over between rounds, and the deck never runs out.
- There's no passing, and the founders alone can't be challenged.
- Scores may go below zero, a fine is paid to nobody, and a tie shares the win.
- A player who quits or disconnects can't rejoin that game or win it, but can still be fined. The
  challenger then opens the next round. When only one player remains, they win.
- A turn begins when the game starts, a name is registered, a challenge is decided, or the player
  whose turn it was goes out. Each has five minutes, even if the same player moves twice running.
  Nothing else earns time: not other typing, slow reading, or anybody else coming or going.
- When a minute is left, that player alone is told so, once in the turn.
- When the time is up, the player is told "You ran out of time. Goodbye." after whatever they have yet
  to read, and is closed. No later move of theirs is taken. The others are told "NAME ran out of
  time." In every other way it's as if they had quit, and they may join again at once to watch.
- Nobody is dropped for silence during a game, even with half a line typed. Outside a game, it takes
  ten minutes in which a client typed nothing and was told nothing.
- A client is also dropped if it falls 64 KB behind in reading, or reads nothing for a minute once
  the network's buffers are full. The town is told that they left.
- When the server has no room for a client, it says that it's full, and the games carry on.
- `join`, `invite` or `dismiss` with too few or too many words is told what to type, as in "Sorry.
  Type: dismiss NAME". So is `invite` with a level alone, though `invite hard easy` is accepted. This
  comes before any other refusal, even before joining or during a game.
- After that, `invite` and `dismiss` are refused for the first of these that applies: a badly formed
  name, an unknown level, a game under way, and then a name that's taken, a full town, or no such
  computer player. A refusal changes nothing.
- A computer player holds its name and stays from game to game. It's seated in order of arrival, and is
  dealt, scored, fined and announced as a person is. Only `Here now:` and its invitation give its level.
- In deciding who opens round 5, a move by a person who has since left counts. A refused move
  doesn't, and nor does a turn that ended without a move.
- A computer player moves as soon as the turn comes to it, with no pause.
- A person who joins a full town between games replaces its most recently invited computer player, who
  "leaves" first. A refused join removes nobody, and during a game a full town refuses.
- When a town's last person goes, for any reason, its computer players go too.
- A town's only member is told how to invite a computer player, on joining and at each `look`.
