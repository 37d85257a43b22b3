# Notes

## Open questions
SPEC.md is a short brief, so these are choices that the owner may want to change.

- **Who loses a successful challenge?** The player who registered the latest name, even if an
  earlier name spoiled the roll. They could have challenged, so by registering they vouched for it.
- **Does the roll start empty?** No, it starts with three founders. On an empty roll the best play
  is always C, E, G, and after that nothing is left to think about.
- **When does a game end?** Any challenge ends the round, and a game is five rounds.
- **Can two citizens share a name?** No. A name that's on the roll already is refused.

## Rules that must always hold
1. A challenge succeeds exactly when two different lists of names on the roll make the same notes.
2. Every successful challenge is shown with the confusing run and both lists.
3. One name merely beginning with another is never enough to lose.
4. A challenge fines its loser, once, and nobody else.
5. I can only move on my turn and with my own cards, and a move that's refused costs me nothing.
6. A shorter name is always worth more than a longer one.
7. Nobody else sees my cards.
