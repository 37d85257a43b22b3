// In a scene the timekeeper is never late. On a busy machine it can be, so these tests do without
// it.

// Returns ann and bob. It's ann's turn.
fn start_game(edit state: State, edit tx: Tx, now: MonotonicTime) -> (Member, Member) {
  ann = state.join(edit tx, "belfry", "ann")
  bob = state.join(edit tx, "belfry", "bob")
  state.act(edit tx, ann, :start, now)
  (ann, bob)
}

test "a move is taken until the last instant, and no later" {
  var state = State { fixed_seed: 7 }, tx = Tx.for_test()
  began = Clock.monotonic()
  (ann, bob) = start_game(edit state, edit tx, began)
  expect state.act(edit tx, ann, :register([:g]), began + 5m) fails OutOfTime {}
  expect state.act(edit tx, bob, :challenge, began + 5m) fails game.Refusal.not_your_turn
  state.act(edit tx, ann, :register([:g]), began + 5m - 1us)
}

test "a player whose time is up has run out, whoever's connection ends first" {
  var state = State { fixed_seed: 7 }, tx = Tx.for_test()
  began = Clock.monotonic()
  (ann, bob) = start_game(edit state, edit tx, began)
  cat = state.join(edit tx, "belfry", "cat")
  state.disconnect(edit tx, each(ann, bob), began + 5m)

  heard = state.outboxes.collect(cat).text
  expect heard.contains("ann ran out of time.\n") and heard.contains("bob wins!")
  expect not heard.contains("ann leaves.")
}

test "the next player has five minutes from when a late timekeeper ends the turn" {
  var state = State { fixed_seed: 7 }, tx = Tx.for_test()
  began = Clock.monotonic()
  members = ["ann", "bob", "cat"].map(name => state.join(edit tx, "belfry", name))
  state.act(edit tx, members[0], :start, began)
  for _ in 0..2 { state.warn_or_time_out(edit tx, "belfry", began + 1h) }

  expect state.standing(members[0], began + 1h + 5m - 1us) is :in_game
  expect state.standing(members[0], began + 1h + 5m) is :out_of_time
}
