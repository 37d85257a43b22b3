// Proves that the advice after a fine is true, by going back to the game before the losing move and
// playing it again. These claims rest on the moves themselves, and not on how advice is chosen.
// Nothing calls this code.
part of game

// A player registers a name, any players leave, and the name is challenged.
pub fn is_true_after_name(before: Game, name: Tune, leavers: [Size], other: Tune) -> Bool {
  require leavers.all(seat => seat < before.players.size)
  claim result

  var after = copy before
  _ = after.register(before.turn, name) catch _ { return true }
  for seat in leavers { after.leave(seat) }

  verdict = after.challenge(after.turn) catch _ { return true }
  verdict.loser() != before.turn or is_true(verdict.advice, before, other)
}

// A player challenges, and loses.
pub fn is_true_after_challenge(before: Game, other: Tune) -> Bool {
  claim result

  var after = copy before
  verdict = after.challenge(before.turn) catch _ { return true }
  verdict.loser() != before.turn or is_true(verdict.advice, before, other)
}

// `other` is any name that the player might have tried instead.
fn is_true(advice: Advice, before: Game, other: Tune) -> Bool {
  claim if not before.is_over() and advice.is_right(before.roll, before.hands[before.turn]) {
    result
  }

  match advice {
    :challenge => wins_challenge(before)
    :register(name) => gets_away_with(before, name)
    :no_safe_name => not wins_challenge(before) and not gets_away_with(before, other)
  }
}

// The player on turn may challenge, and somebody else is then fined.
fn wins_challenge(take game: Game) -> Bool {
  seat = game.turn
  verdict = game.challenge(seat) catch _ { return false }
  verdict.loser() != seat
}

// The player on turn may register this name, and isn't fined when it's challenged.
fn gets_away_with(take game: Game, name: Tune) -> Bool {
  seat = game.turn
  _ = game.register(seat, name) catch _ { return false }
  verdict = game.challenge(game.turn) catch _ { return false }
  verdict.loser() != seat
}
