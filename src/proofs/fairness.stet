// Proves that no game plays all five rounds without a person having a turn, by playing any game
// from its start. Nothing calls this code.
part of game

// The player on turn tries a move, or anybody leaves.
pub type Event = register(Tune) | challenge | leave(Size)

pub fn gives_person_a_turn(names: [Text], computers: [Text], seed: Int, events: [Event]) -> Bool {
  require names.size >= min_players
  claim result

  var game = Game(names, seed, computers)
  for event in events {
    // The loop only goes on while no person has moved, which is when one has to open round 5.
    invariant not game.has_person_moved
    invariant game.rounds_played < 4
      or (game.rounds_played == 4 and game.players[game.turn].is_person)

    if game.players[game.turn].is_person { return true }
    match event {
      :register(name) => _ = game.register(game.turn, name) catch _ { continue }
      :challenge => _ = game.challenge(game.turn) catch _ { continue }
      :leave(seat) => if seat < game.players.size { game.leave(seat) }
    }
  }

  game.rounds_played < 5
}
