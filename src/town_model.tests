// A plain model of one town, which says exactly what each client is sent. It plays by the proved
// rules in game.stet, and shares nothing with the server's state, outboxes, wording, advice or
// choice of a computer player's move.
import ./computer { Level, Move }
import ./computer_model { plain_advice, plain_move }
import ./game { Game, Refusal, Verdict }
import ./tune { Tune }

pub type Person = ann | bob | cat | dan

// The names that computer players are given. One of them is a person's too.
pub type Guest = ruby | opal | jade | onyx | dan

// Most moves by a chosen person are refused, so `spend` and `pounce` are made by whoever has the
// turn. `spend` registers some of their cards, from a position in their hand.
pub type Step =
  | join(Person)
  | quit(Person)
  | invite(Person, Guest, Level)
  | dismiss(Person, Guest)
  | start(Person)
  | look(Person)
  | register(Person, Name)
  | challenge(Person)
  | spend(Position, Count)
  | pounce
  | fidget(Person, Fidget)
  | ramble(Person)

// What a client can type that gets no answer.
pub table Fidget | input: Str {
  blank_line     | "\n"
  half_line      | " "
}

pub type Name = Tune where 1 <= it.size <= 6
pub type Position = Int where 0 <= it <= 4
pub type Count = Int where 1 <= it <= 5

pub type Model {
  seed: Int,
  pub readonly members: List<Person> = [],
  // Everybody's name in order of arrival, and the levels of those who aren't people.
  names: List<Text> = [],
  levels: Map<Text, Level> = Map(),
  pub readonly game: Game? = none,
  // The game as it was before the latest name was registered.
  before_name: Game? = none,
  pub readonly turns_begun: Int = 0,
  warned_turn: Int? = none,
  // How many times a watcher has come or gone since the latest game began.
  watcher_moves: Int = 0,
  unheard: Map<Person, Text> = Map(),
}

pub fn Model.new(seed: Int) -> Model { Model { seed } }

// Returns what a person has been sent since they were last asked.
pub fn Model.hears(edit self, person: Person) -> Text { @unheard.swap_remove(person) else "" }

// Returns who types what, or none if the step doesn't apply now.
pub fn Model.take_step(edit self, step: Step) -> (Person, Text)? {
  match step {
    :join(person) if not @members.has(person) => (person, "{@join(person)}\n")
    :quit(person) if @members.has(person) => (person, "{@quit(person)}\n")
    :invite(person, guest, level) if @members.has(person) =>
      (person, "{@invite(person, guest.name, level)}\n")
    :dismiss(person, guest) if @members.has(person) => (person, "{@dismiss(person, guest.name)}\n")
    :start(person) if @members.has(person) => (person, "{@start(person)}\n")
    :look(person) if @members.has(person) => (person, "{@look(person)}\n")
    :register(person, name) if @members.has(person) =>
      (person, "{@try_move(person, :register(name))}\n")
    :challenge(person) if @members.has(person) => (person, "{@try_move(person, :challenge)}\n")
    :spend(from, count) => {
      person = try @mover()
      cards = try (try @game).cards_of(person.name)
      @take_step(:register(person, (cards + cards)[from..from + count]))
    }
    :pounce => @take_step(:challenge(try @mover()))
    :fidget(person, fidget) if @members.has(person) => (person, fidget.input)
    :ramble(person) if @members.has(person) => {
      @tell(person, "Sorry. That line is too long.")
      (person, "{"challenge".pad_start(300)}\n")
    }
    else => none
  }
}

// Returns whoever has the turn, or none between games.
pub fn Model.mover(self) -> Person? {
  current = try @game
  Person.from_name(current.players[current.turn].name)
}

fn Model.join(edit self, person: Person) -> Text {
  @tell(person, "Names Made of Chimes\nTo play, type: join NAME. For the rules, type: help")
  if @names.has(person.name) {
    return @turn_away(person, "Somebody in that town has that name.")
  }

  if @names.size == 6 {
    if @game is not none {
      return @turn_away(person, "That town is full. Try another: join NAME TOWN")
    }

    // There are only four people.
    latest = copy @names.filter(name => @levels.has(name)).reversed()[0]
    @forget(latest)
    @tell_all("{latest} leaves.")
  }

  @tell_coming_or_going(person, "{person.name} arrives.")
  @members.push(person)
  @names.push(person.name)
  @tell(person, "Welcome to belfry.")
  _ = @look(person)
  "join {person.name}"
}

fn Model.turn_away(edit self, person: Person, reason: Str) -> Text {
  @tell(person, "Sorry. {reason}\nGoodbye.")
  "join {person.name}\nquit"
}

fn Model.invite(edit self, person: Person, name: Str, level: Level) -> Text {
  if @game is not none {
    @tell(person, "Sorry. A game is under way.")
  } else if @names.has(name) {
    @tell(person, "Sorry. Somebody in that town has that name.")
  } else if @names.size == 6 {
    @tell(person, "Sorry. This town is full.")
  } else {
    @names.push(name)
    @levels[name] = level
    @tell_all("{person.name} invites {name} ({level.name}).")
  }

  "invite {name} {level.name}"
}

fn Model.dismiss(edit self, person: Person, name: Str) -> Text {
  if @game is not none {
    @tell(person, "Sorry. A game is under way.")
  } else if not @levels.has(name) {
    @tell(person, "Sorry. No computer player here has that name.")
  } else {
    @forget(name)
    @tell_all("{person.name} dismisses {name}.")
  }

  "dismiss {name}"
}

fn Model.forget(edit self, name: Str) {
  @names.retain(other => other != name)
  _ = @levels.swap_remove(name)
}

fn Model.quit(edit self, person: Person) -> Text {
  @remove(person, "Goodbye.", "{person.name} leaves.")
  "quit"
}

pub fn Model.warn(edit self, person: Person) {
  @tell(person, "One minute left for your turn.")
  @warned_turn = @turns_begun
}

pub fn Model.has_warned(self) -> Bool { @warned_turn == @turns_begun }

pub fn Model.run_out_of_time(edit self, person: Person) {
  @remove(person, "You ran out of time. Goodbye.", "{person.name} ran out of time.")
}

fn Model.remove(edit self, person: Person, farewell: Str, news: Str) {
  if @mover() == person { @turns_begun += 1 }
  @members.retain(other => other != person)
  @forget(person.name)
  if @members.is_empty() {
    @names.clear()
    @levels.clear()
  }

  @tell(person, farewell)
  @tell_coming_or_going(person, news)
  if edit @game is some(current) and current.seat_of(person.name) is some(seat) {
    current.leave(seat)
    @carry_on()
  }
}

fn Model.start(edit self, person: Person) -> Text {
  if @game is not none {
    @tell(person, "Sorry. A game is under way.")
  } else if @names.size < 2 {
    @tell(person, "Sorry. A game needs at least 2 players.")
  } else {
    started = Game(@names, @seed, computers: @levels.keys())
    @tell_all("{person.name} starts a game.\n{heading(started)}")
    @game = started
    @watcher_moves = 0
    @turns_begun += 1
    @carry_on()
  }

  "start"
}

fn Model.look(edit self, person: Person) -> Text {
  entries = @names.map(name => if @levels.get(name) is some(level) {
    "{name} ({level.name})"
  } else {
    name
  })

  @tell(person, "Here now: {entries.join(", ")}.")
  @tell(person, match @game {
    some(current) => "{heading(current)}\n{view(current, person)}"
    none => "When everyone is here, type: start"
  })

  if @names.size == 1 { @tell(person, "To play the computer, type: invite NAME") }
  "look"
}

// Returns none, and says why, unless the person is playing.
fn Model.seat(edit self, person: Person) -> Size? {
  seat = @game?.seat_of(person.name)
  if @game is none {
    @tell(person, "Sorry. No game is under way. To begin one, type: start")
  } else if seat is none {
    @tell(person, "Sorry. You're watching this game, and will play in the next.")
  }

  seat
}

fn Model.try_move(edit self, person: Person, move: Move) -> Text {
  if @seat(person) is some(seat) {
    @make_move(seat, move) catch refusal { @tell(person, "Sorry. {refusal.reason}") }
  }

  if move is :register(name) { "register {letters(name, "")}" } else { "challenge" }
}

fn Model.make_move(edit self, seat: Size, move: Move) fails Refusal {
  var current = copy @game else return
  match move {
    :register(name) => {
      points = current.register(seat, name)
      @before_name = @game
      unit = if points == 1 { "point" } else { "points" }
      @tell_all("\n{current.players[seat].name} registers {letters(name, "")} for {points} {unit}.")
    }
    :challenge => {
      verdict = current.challenge(seat)
      @tell_ruling(current, verdict)
      @tell_advice(if verdict.confusion is none { @game } else { @before_name })
      if current.rounds_played < 5 { @tell_all(heading(current)) }
    }
  }

  @game = current
  @turns_begun += 1
  @carry_on()
}

fn Model.tell_ruling(edit self, current: Game, verdict: Verdict) {
  challenger = current.players[verdict.challenger].name
  defender = current.players[verdict.defender].name
  @tell_all("\n{challenger} challenges {defender}!")
  if verdict.confusion is some(found) {
    run = letters(found.second.flatten(), "")
    @tell_all("The challenge succeeds. The run {run} can be read in two ways:")
    for list in [found.first, found.second] {
      @tell_all("  |{list.map(name => "{letters(name, " ")}|").join("")}")
    }

    @tell_all("{defender} is fined 10 points.")
  } else {
    @tell_all("The challenge fails. No run of notes, however long, can be read in two ways.")
    @tell_all("{challenger} is fined 10 points.")
  }
}

// `before` is the game just before the losing move, so it's the loser's turn.
fn Model.tell_advice(edit self, before: Game?) {
  past = before else panic("nobody has moved")
  loser = past.players[past.turn].name
  cards = past.cards_of(loser) else panic("the loser had no cards")
  line = match plain_advice(past.roll, cards) {
    :challenge => return @tell_all("{loser} could have challenged.")
    :register(name) => "{loser} could have registered {letters(name, "")}."
    :no_safe_name => "{loser} had no safe name."
  }

  if Person.from_name(loser) is some(person)
      and @members.has(person)
      and @game?.seat_of(loser) is not none {
    @tell(person, line)
  }
}

fn Model.carry_on(edit self) {
  current = copy @game else return
  remaining = current.players.filter(player => player.is_present)
  has_person = @members.any(person => current.seat_of(person.name) is not none)
  if current.rounds_played < 5 and remaining.size > 1 and has_person {
    for member in copy @members { @tell(member, view(current, member)) }
    mover = current.players[current.turn].name
    if @levels.get(mover) is some(level) and current.cards_of(mover) is some(cards) {
      @make_move(current.turn, plain_move(level, current.roll, cards)) catch _ { panic("refused") }
    }

    return
  }

  best = remaining.map(player => player.score).max()
  winners = remaining.filter(player => player.score == best).map(player => player.name)
  outcome = if winners.size > 1 { "share the win" } else { "wins" }
  @tell_all("\n== Game over ==\n{scores(current)}")
  @tell_all("{winners.join(" and ")} {outcome}! To play again, type: start")
  @game = none
}

fn Model.tell(edit self, person: Person, lines: Str) {
  @unheard.get_or_insert(person, "").add("{lines}\n")
}

fn Model.tell_all(edit self, lines: Str) {
  for member in copy @members { @tell(member, lines) }
}

fn Model.tell_coming_or_going(edit self, person: Person, news: Str) {
  if @game is none or @game?.seat_of(person.name) is not none { return @tell_all(news) }

  @watcher_moves += 1
  if @watcher_moves <= 20 { @tell_all(news) }
  if @watcher_moves == 21 {
    @tell_all("Too many visitors to announce. To see who's here, type: look")
  }
}

fn letters(notes: Tune, between: Str) -> Text {
  notes.map(note => note.name.upper_ascii()).join(between)
}

fn heading(current: Game) -> Text {
  "\n== Round {current.rounds_played + 1} of 5 ==\n{scores(current)}"
}

fn scores(current: Game) -> Text {
  var entries = List<Text>()
  for player in current.players {
    entries.push("{player.name} {player.score}{if player.is_present { "" } else { " (left)" }}")
  }

  "Scores: {entries.join(", ")}"
}

fn view(current: Game, person: Person) -> Text {
  names = current.roll.map(name => letters(name, "")).sorted().sorted_by(name => name.size)
  var lines: List<Text> = ["Roll: {names.join(" ")}"]
  cards = current.cards_of(person.name)
  if cards is some(own) {
    lines.push("Your cards: {letters(own.sorted_by(note => note.name), " ")}")
  }

  mover = current.players[current.turn].name
  lines.push(
    if cards is none or mover != person.name {
      "Waiting for {mover}."
    } else if current.defender is none {
      "Your turn: register NOTES."
    } else {
      "Your turn: register NOTES, or challenge."
    }
  )

  lines.join("\n")
}
