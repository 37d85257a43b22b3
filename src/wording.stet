// Puts a game into words for its players.
import ./game { Game, round_count }
import ./tune { Tune }

// What happens next, as one member of the town sees it. This is the only place that shows cards.
pub fn situation(game: Game, viewer: Str) -> Text {
  seat = game.seat_of(viewer)
  names = game.roll.sorted_by(name => (name.size, tune.text(name))).map(name => tune.text(name))
  var text = "Roll: {names.join(" ")}\n"
  if seat is some(own) {
    text.add("Your cards: {game.players[own].hand.map(note => note.letter).join(" ")}\n")
  }

  if seat != game.turn { return "{text}Waiting for {game.players[game.turn].name}." }
  defender = game.defender else return "{text}Your turn: register NOTES."
  "{text}Your turn: register NOTES, or challenge {game.players[defender].name}."
}

pub fn round_heading(game: Game) -> Text {
  "\n== Round {game.rounds_played + 1} of {round_count} ==\n{scores(game)}"
}

fn scores(game: Game) -> Text {
  entries = game.players.map(player => {
    "{player.name} {player.score}{if player.is_present { "" } else { " (left)" }}"
  })

  "Scores: {entries.join(", ")}"
}

pub fn registration(player: Str, name: Tune, points: Int) -> Text {
  "\n{player} registers {tune.text(name)} for {points.with_noun("point", "points")}."
}

pub fn ending(game: Game) -> Text {
  winners = game.leaders().map(player => player.name)
  outcome = if winners.size == 1 { "wins" } else { "share the win" }
  "\n== Game over ==\n{scores(game)}\n{winners.join(" and ")} {outcome}! To play again, type: start"
}
