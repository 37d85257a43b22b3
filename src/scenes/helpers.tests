// What the scenes in this folder share. A scene runs the real main on a simulated network and
// clock.
import server/scenarios { close, wait, write_bytes, write_bytes_until }
import ../computer { Level }
import ../main
import ../town_model { Guest, Model, Person, Step }

// Lines that tests expect. They are written out again here, so that a slip in the server shows.
pub const too_long = "Sorry. That line is too long.\n"
pub const warning = "One minute left for your turn.\n"
pub const too_many_visitors = "Too many visitors to announce. To see who's here, type: look\n"

// What a generated client may type.
pub table Chatter | line: Str {
  look            | "look"
  start           | "start"
  register        | "register C"
  challenge       | "challenge"
  invite          | "invite jet"
  dismiss         | "dismiss jet"
  mistake         | "hello"
  quit            | "quit"
}

// Starting a server

pub fn with_flags(flags: [Text], scenario: fn()) {
  scenarios.run(main.main, settings: ["--listen", "127.0.0.1:8090"] + flags, scenario)
}

pub fn with_seed(seed: Int, scenario: fn()) { with_flags(["--seed", "{seed}"], scenario) }

pub fn with_server(scenario: fn()) { with_seed(7, scenario) }

// Sending and receiving

// Sends text on the named connection, which stays open, and returns what arrives within a second.
pub fn send(connection: Str, text: Str) -> Text {
  write_bytes(connection, text, 1s).bytes().utf8_lossy()
}

pub fn receive(connection: Str) -> Text { send(connection, "") }

// Returns when the turn that this move leads to began.
pub fn move(connection: Str, line: Str) -> MonotonicTime {
  began = Clock.monotonic()
  expect not send(connection, "{line}\n").contains("Sorry.")
  began
}

// The moves that are announced in some text, as in "ruby registers C" or "ruby challenges ann!".
pub fn moves_in(heard: Str) -> List<Text> {
  heard.lines()
    .filter(line => line.contains(" registers ") or line.contains(" challenges "))
    .map(line => "{line.cut_text(" for ").0}")
}

pub fn advice_in(heard: Str) -> List<Text> {
  heard.lines()
    .filter(line => line.contains(" could have ") or line.contains(" safe name"))
    .map(line => "{line}")
}

// Setting up a game

// With seed 7, the roll is EG GGE ECEC. ann holds CGGGG and goes first, and bob has CCCEG.
pub fn with_game(scenario: fn()) {
  with_server(() => {
    _ = send("ann", "join ann\n")
    _ = send("bob", "join bob\n")
    _ = send("ann", "start\n")
    _ = receive("bob")
    scenario()
  })
}

// The turns go to cat, ann and bob, and the roll is EC ECC CEGC. Returns when cat's turn began.
pub fn start_game_of_three() -> MonotonicTime {
  for name in ["ann", "bob", "cat"] { _ = send(name, "join {name}\n") }
  move("ann", "start")
}

// ann joins, and invites each of these.
pub fn invite(guests: [Str]) {
  _ = send("ann", "join ann\n")
  for guest in guests {
    expect send("ann", "invite {guest}\n").starts_with("ann invites ")
  }
}

// ann starts a game against ruby, and types these lines. Returns what she's told after the last.
pub fn play_ruby(level: Str, lines: [Str]) -> Text {
  invite(["ruby {level}"])
  var heard = send("ann", "start\n")
  for line in lines { heard = send("ann", "{line}\n") }
  heard
}

// ann starts a game against five computer players, and `scenario` is given what she's then told.
pub fn with_five_computers(seed: Int, scenario: fn(Text)) {
  with_seed(seed, () => {
    invite(["ruby", "jade", "onyx", "beryl", "opal hard"])
    scenario(send("ann", "start\n"))
  })
}

// Letting time pass

pub fn wait_until(time: MonotonicTime) { wait(time - Clock.monotonic()) }

// Returns what a client is sent within a tenth of a second of `time`, and nothing may come before.
pub fn hear_at(connection: Str, time: MonotonicTime) -> Text {
  wait_until(time - 300ms)
  expect write_bytes(connection, "", 200ms).bytes() == ""
  write_bytes(connection, "", 200ms).bytes().utf8_lossy()
}

// For a player who does nothing in the last minute of the turn that `began` then.
pub fn expect_to_run_out(connection: Str, began: MonotonicTime) {
  expect hear_at(connection, began + 4m) == warning
  expect hear_at(connection, began + 5m) == "You ran out of time. Goodbye.\n"
}

// Clients that make trouble

// Sends one more x each second until just before `time`, and nothing may come back.
pub fn dribble_until(connection: Str, time: MonotonicTime) {
  while Clock.monotonic() + 2s < time { expect send(connection, "x") == "" }
}

// The replies are more than the network holds, so the server is left waiting to send them.
pub fn stop_reading(connection: Str, last_line: Str) {
  _ = write_bytes_until(connection, "{"help\n".repeat(300)}{last_line}\n", 0s, _ => true)
}

// Each visit tells the town about 300 bytes, and takes a tenth of a second. The network holds 64 KB
// for a client that isn't reading, and its outbox holds as much again.
pub fn make_noise(visits: Int) {
  for _ in 0..visits {
    expect send("visitor", "join anoisyvisitor\nstart\nquit\n").ends_with("Goodbye.\n")
    close("visitor")
  }
}

pub fn visit(name: Str, times: Int = 1) {
  for _ in 0..times {
    expect send("visitor", "join {name}\nquit\n").contains("Welcome to belfry.\n")
    close("visitor")
  }
}

// Playing beside the plain model of a town

// Takes a step on the server and in the model, and compares every byte that anybody is sent.
pub fn take_step(edit model: Model, step: Step) {
  (person, input) = model.take_step(step) else return
  expect send(person.name, input) == model.hears(person)
  if input.ends_with("quit\n") { close(person.name) }
  check_others(edit model, person)
}

fn check_others(edit model: Model, person: Person) {
  for other in copy model.members {
    if other != person { expect receive(other.name) == model.hears(other) }
  }
}

// Returns when the first turn began.
pub fn start_modeled_game(edit model: Model) -> MonotonicTime {
  for person in [Person.ann, :bob, :cat] { take_step(edit model, :join(person)) }
  began = Clock.monotonic()
  take_step(edit model, :start(:bob))
  take_step(edit model, :join(:dan))
  began
}

// A computer player's level, and whether a person arrives after it.
pub type Guests = List<(Level, Bool)> where 1 <= it.size <= 5

pub fn gather(edit model: Model, guests: Guests) {
  take_step(edit model, :join(:ann))
  for i, (level, is_followed) in guests {
    take_step(edit model, :invite(:ann, Guest.all[i], level))
    if is_followed { take_step(edit model, :join(Person.all[1 + i % 3])) }
  }
}

// Few generated steps would reach the later rounds.
pub fn finish_game(edit model: Model) {
  while model.game is not none {
    take_step(edit model, :spend(0, 1))
    take_step(edit model, :pounce)
  }
}

pub type Pause = Int where 0 <= it <= 12  // in half minutes
pub type SlowSteps = List<(Pause, Step)> where it.size <= 16

// Lets time pass until `until`, or the end of the game. On the way, a player has to be warned just
// as their turn reaches four minutes, and be out at five. `began` is when the current turn did.
fn pass_time(edit model: Model, edit began: MonotonicTime, until: MonotonicTime) {
  while model.mover() is some(mover) {
    // A step takes a few seconds, and has to be over before the alarm.
    alarm = began + if model.has_warned() { 5m } else { 4m }
    next_step = max(until, Clock.monotonic())
    if next_step + 5s < alarm { return wait_until(next_step) }

    if model.has_warned() {
      model.run_out_of_time(mover)
      began = alarm
    } else {
      model.warn(mover)
    }

    expect hear_at(mover.name, alarm) == model.hears(mover)
    if not model.members.has(mover) { close(mover.name) }
    check_others(edit model, mover)
  }
}

pub fn play_slowly(edit model: Model, take began: MonotonicTime, steps: SlowSteps) {
  for (pause, step) in steps {
    pass_time(edit model, edit began, Clock.monotonic() + 30s * pause)
    now = Clock.monotonic()
    turns_before = model.turns_begun
    take_step(edit model, step)
    if model.turns_begun != turns_before { began = now }
  }

  pass_time(edit model, edit began, Clock.monotonic() + 1h)
}
