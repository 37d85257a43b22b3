// What players read, except that a refusal's reason is in the table that declares that refusal.
part proofs/wording

import ./computer { Level }
import ./confusion { Confusion }
import ./game { Game, Verdict, fine, hand_size, points_for, round_count }
import ./notation { shows_confusion, written_confusion, written_list, written_name }
import ./tune { Tune }
import ./turn_clock { turn_minutes }

pub const greeting = """
  Names Made of Chimes
  To play, type: join NAME. For the rules, type: help
  """

pub const goodbye = "Goodbye."
pub const goodbye_out_of_time = "You ran out of time. Goodbye."
pub const goodbye_silent = "You were silent for too long. Goodbye."
pub const goodbye_server_full = "The server is full. Goodbye."
pub const goodbye_server_stopping = "The server is stopping. Goodbye."
pub const too_far_behind = "You fell too far behind."
pub const time_warning = "One minute left for your turn."

pub fn sorry(reason: Str) -> Text { "Sorry. {reason}" }

pub fn help() -> Text {
  points = List.filled_by(hand_size, i => "{points_for(i + 1)}")
  """
    Crystal citizens have names made of the notes C, E and G, and the town's
    roll is chimed with no pauses. On your turn, do one of two things.

    Register a name from your cards, and so vouch for the whole roll. Names of
    1 to {hand_size} notes score {points.join(", ")} points.

    Or challenge whoever registered last. You win if some run of notes can be
    read as two different lists of names, using any name as often as you like.
    With C, E and CE on the roll, the run CE can. With just C and CE, none can:
    one name beginning with another is not enough. The loser is fined {fine} points,
    and opens the next round on a new roll. The best score after {round_count} rounds wins.

    A turn lasts {turn_minutes} minutes at most. If you haven't moved by then, you're out.

    A computer player challenges when it hears a run that can be read in two ways.
    Its level is easy (the default), medium or hard. An easy one hears runs of up
    to 3 notes, a medium one up to 5, and a hard one misses nothing.

      join NAME [TOWN]     enter a town, where your friends can find you
      invite NAME [LEVEL]  add a computer player to your town, between games
      dismiss NAME         send a computer player away, between games
      start                begin a game with everyone in your town
      register NOTES       add a name to the roll: register CEG, or just: r ceg
      challenge            claim that the roll can be read in two ways
      look                 see the scores, the roll and your cards
      help                 see this again
      quit                 leave
    """
}

pub fn what_follows(game: Game, viewer: Str) -> Text {
  if game.is_over() { ending(game) } else { situation(game, viewer) }
}

// What happens next, as one member of the town sees it. This is the only place that shows a hand.
pub fn situation(game: Game, viewer: Str) -> Text {
  seat = game.seat_of(viewer)
  names = game.roll.sorted_by(name => (name.size, tune.text(name))).map(name => tune.text(name))
  var text = "Roll: {names.join(" ")}\n"
  if game.cards_of(viewer) is some(cards) { text.add("Your cards: {spaced(cards)}\n") }

  if seat != game.turn { return "{text}Waiting for {game.players[game.turn].name}." }
  "{text}Your turn: register NOTES{if game.defender is none { "" } else { ", or challenge" }}."
}

pub fn welcome(town: Str) -> Text { "Welcome to {town}." }

pub fn arrival(member: Str) -> Text { "{member} arrives." }

pub fn here_now(introductions: [Text]) -> Text { "Here now: {introductions.join(", ")}." }

// Only the list of members and an invitation give a computer player's level.
pub fn introduction(name: Str, level: Level?) -> Text {
  if level is some(known) { "{name} ({known.name})" } else { name }
}

pub fn invitation(host: Str, guest: Str, level: Level) -> Text {
  "{host} invites {introduction(guest, level)}."
}

pub fn dismissal(host: Str, guest: Str) -> Text { "{host} dismisses {guest}." }

pub fn between_games(member_count: Int) -> Text {
  hint = if member_count == 1 { "\nTo play the computer, type: invite NAME" } else { "" }
  "When everyone is here, type: start{hint}"
}

pub fn game_start(starter: Str) -> Text { "{starter} starts a game." }

pub fn round_heading(game: Game) -> Text {
  "\n== Round {game.rounds_played + 1} of {round_count} ==\n{scores(game)}"
}

fn scores(game: Game) -> Text {
  entries = game.players.map(player => {
    "{player.name} {player.score}{if player.is_present { "" } else { " (left)" }}"
  })

  "Scores: {entries.join(", ")}"
}

pub fn registration(player: Str, name: Tune, points: Int) -> Text {
  "\n{player} registers {tune.text(name)} for {points.with_noun("point", "points")}."
}

pub table Departure | words: Str {
  left              | "leaves"
  out_of_time       | "ran out of time"
}

pub fn departure(member: Str, how: Departure) -> Text { "{member} {how.words}." }

pub const too_many_visitors = "Too many visitors to announce. To see who's here, type: look"

// The text gives the verdict's finding, with any confusion written out in full.
pub spec fn shows_verdict(text: [u8], verdict: Verdict) -> Bool {
  opaque
  found = verdict.confusion else return text.contains("\nThe challenge fails. ")
  if found.first.size > 0 and found.second.size > 0 {
    shows_confusion(text, found.first, found.second)
  }
}

// Follows the ruling, which is the same for everyone, with what this member of the town reads next.
pub fn end_of_round(ruling: Str, game: Game, verdict: Verdict, viewer: Str) -> Text {
  claim result.starts_with(ruling)

  var news = "{ruling}"
  if advice_line(game, verdict, viewer) is some(line) { news.add("\n{line}") }
  if not game.is_over() { news.add("\n{round_heading(game)}") }
  news
}

pub fn ruling(game: Game, verdict: Verdict) -> Text {
  claim shows_verdict(result, verdict)

  challenger = game.players[verdict.challenger].name
  defender = game.players[verdict.defender].name
  loser = game.players[verdict.loser()].name
  finding = match verdict.confusion {
    some(found) => "The challenge succeeds. {evidence(found)}"
    none => "The challenge fails. No run of notes, however long, can be read in two ways."
  }

  opening = "\n{challenger} challenges {defender}!"
  text = "{opening}\n{finding}\n{loser} is fined {fine} points."
  prove if verdict.confusion is none { appears_at(text, "\nThe challenge fails. ", opening.size) }
  text
}

// Anybody can tell from the roll that the loser could have challenged. Other advice tells of cards
// that they may still hold, so it's for them alone.
pub fn advice_line(game: Game, verdict: Verdict, viewer: Str) -> Text? {
  loser = game.players[verdict.loser()].name
  match verdict.advice {
    :challenge => "{loser} could have challenged."
    _ if game.seat_of(viewer) != verdict.loser() => none
    :register(name) => "{loser} could have registered {tune.text(name)}."
    :no_safe_name => "{loser} had no safe name."
  }
}

fn evidence(found: Confusion) -> Text {
  claim if found.first.size > 0 and found.second.size > 0 {
    result.bytes == written_confusion(found.first, found.second)
  }

  """
    The run {tune.text(found.notes())} can be read in two ways:
      {reading(found.first)}
      {reading(found.second)}
    """
}

// Each note gets two columns, so the notes of two readings line up and only their bars differ.
fn reading(names: [Tune]) -> Text {
  claim if names.size > 0 { result.bytes == written_list(names) }

  parts = names.map(name => spaced(name))
  proof names_join(names, parts)
  "|{parts.join("|")}|"
}

fn spaced(notes: Tune) -> Text {
  claim result.bytes == written_name(notes)

  notes.map(note => note.letter).join(" ")
}

fn ending(game: Game) -> Text {
  winners = game.leaders().map(player => player.name)
  outcome = if winners.size == 1 { "wins" } else { "share the win" }
  "\n== Game over ==\n{scores(game)}\n{winners.join(" and ")} {outcome}! To play again, type: start"
}
