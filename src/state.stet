// The state that all connections share: the towns, and their games. A change runs on a draft, so
// if it fails or panics, the state stays as it was and the other connections carry on.
part state_terms, privacy

import shared_state { SharedState, Table, Tx, Visitor }
import ./command { Action }
import ./confusion { are_confused, is_ambiguous }
import ./game { Game }
import ./notation { shows_confusion }
import ./outbox { Member, Outboxes, after_telling }
import ./tune { Tune }
import ./wording

const max_members = 6

pub shared port Shared = SharedState<State>

// A town exists for as long as it has members, so the listener's limit on connections bounds these.
// Members who arrive during a game watch it, and play in the next.
type Town { members: List<Member> = [], game: Game? = none }
  claim @members.all_distinct(member => member.name)

fn Town.names(self) -> List<Text> { @members.map(member => member.name) }

pub type State {
  towns: Table<Text, Town> = Table(),
  pub outboxes: Outboxes = Outboxes(),
  fixed_seed: Int?,
  next_serial: Int = 0,
}

fn State.visit_tables(edit self, edit visitor: Visitor) {
  @towns.visit(edit visitor)
  @outboxes.visit(edit visitor)
}

pub fn new(fixed_seed: Int?) -> SharedState<State> {
  shared_state.new(State { fixed_seed }, State.visit_tables)
}

pub table TownRefusal | reason: Str {
  name_taken          | "Somebody in that town has that name."
  town_full           | "That town is full. Try another: join NAME TOWN"
  too_few             | "A game needs at least {game.min_players} players."
  under_way           | "A game is under way."
  no_game             | "No game is under way. To begin one, type: start"
  only_watching       | "You're watching this game, and will play in the next."
}

pub fn State.join(edit self, edit tx: Tx, town: Str, name: Str) -> Member {
  members = @towns.get_or_insert(town, Town {}).members
  if members.any(other => other.name == name) { fail TownRefusal.name_taken }
  if members.size >= max_members { fail TownRefusal.town_full }

  member = Member { town, name, serial: @next_serial }
  @next_serial += 1
  @announce(edit tx, town, "{name} arrives.")
  @towns.at_to_edit(town).members.push(member)
  @outboxes.open(member)
  @outboxes.tell(edit tx, member, "Welcome to {town}.")
  @look(edit tx, member)
  member
}

pub fn State.leave(edit self, edit tx: Tx, member: Member) {
  @depart(edit tx, member)
  @give_up_seat(edit tx, member)
}

fn State.depart(edit self, edit tx: Tx, member: Member) {
  @outboxes.close(member)
  edit town = @towns.at_to_edit(member.town)
  town.members.retain(other => other != member)
  if town.members.is_empty() { return @towns.remove(member.town) }

  @announce(edit tx, member.town, "{member.name} leaves.")
}

fn State.give_up_seat(edit self, edit tx: Tx, member: Member) {
  edit town = @towns.get_to_edit(member.town) else return
  if edit town.game is some(current) and current.seat_of(member.name) is some(seat) {
    current.leave(seat)
    @move_on(edit tx, member.town)
  }
}

// A member who only watches a game is waiting too.
pub type Standing = between_games | waiting | on_turn

pub fn State.standing(self, member: Member) -> Standing {
  current = @towns.at(member.town).game else return :between_games
  if current.seat_of(member.name) == current.turn { :on_turn } else { :waiting }
}

pub fn State.act(edit self, edit tx: Tx, member: Member, action: Action) {
  // A move is accepted exactly when it's a legal one for this member's own seat.
  claim if action is :register(name) and (old @towns).get(member.town) is some(town) {
    succeeds == may_register(town, member.name, name)
  }

  // The same goes for a challenge, and the whole town is then sent the right ruling.
  claim if action is :challenge and (old @towns).get(member.town) is some(town) {
    succeeds == may_challenge(town, member.name) and (fails or has_ruled(@outboxes, town))
  }

  match action {
    :start => @start(edit tx, member)
    :register(name) => @register(edit tx, member, name)
    :challenge => @challenge(edit tx, member)
    :look => @look(edit tx, member)
  }
}

fn State.start(edit self, edit tx: Tx, member: Member) {
  // The seed gives away every card, so unless the owner fixed it, there are too many to try.
  claim before Game.new(_, seed) {
    old @fixed_seed == seed or last Random.below(count) returned seed and count >= 1 << 62
  }

  town = @towns.at(member.town)
  if town.game is not none { fail TownRefusal.under_way }
  if town.members.size < game.min_players { fail TownRefusal.too_few }

  started = Game(town.names(), @fixed_seed else Random.below(Int.max_value()))
  @begin(edit tx, member, started)
}

fn State.begin(edit self, edit tx: Tx, member: Member, started: Game) {
  @towns.at_to_edit(member.town).game = started
  @announce(edit tx, member.town, "{member.name} starts a game.")
  @announce(edit tx, member.town, wording.round_heading(started))
  @move_on(edit tx, member.town)
}

fn State.register(edit self, edit tx: Tx, member: Member, name: Tune) {
  edit current = @towns.at_to_edit(member.town).game else fail TownRefusal.no_game
  seat = current.seat_of(member.name) else fail TownRefusal.only_watching
  points = current.register(seat, name)
  @announce(edit tx, member.town, wording.registration(member.name, name, points))
  @move_on(edit tx, member.town)
}

fn State.challenge(edit self, edit tx: Tx, member: Member) {
  edit current = @towns.at_to_edit(member.town).game else fail TownRefusal.no_game
  seat = current.seat_of(member.name) else fail TownRefusal.only_watching
  verdict = current.challenge(seat)
  news = wording.end_of_round(current, verdict)
  @announce(edit tx, member.town, news)
  @move_on(edit tx, member.town)
}

fn State.look(edit self, edit tx: Tx, member: Member) {
  town = @towns.at(member.town)
  @outboxes.tell(edit tx, member, "Here now: {town.names().join(", ")}.")
  @outboxes.tell(edit tx, member, match town.game {
    some(current) => "{wording.round_heading(current)}\n{wording.situation(current, member.name)}"
    none => "When everyone is here, type: start"
  })
}

// After a game has changed, this tells each member what comes next. If it's over, it's put away.
fn State.move_on(edit self, edit tx: Tx, town_name: Str) {
  claim @outboxes.keeps(old @outboxes)
  claim every other: Text {
    other == town_name or identical(@towns.get(other), (old @towns).get(other))
  }

  claim (old @towns).get(town_name) is some(town)
    and town.game is some(current)
    and has_briefed(@outboxes, old @outboxes, town.members, current)
    and @towns.get(town_name) is some(after)
    and after.members == town.members
    and if current.is_over() { after.game is none } else { identical(after.game, town.game) }

  town = @towns.at(town_name)
  current = town.game else panic("the game that changed is gone")
  for at, member in town.members {
    invariant has_briefed(@outboxes, old @outboxes, town.members[..at], current)

    @outboxes.tell(edit tx, member, wording.what_follows(current, member.name))
  }

  if current.is_over() { @towns.at_to_edit(town_name).game = none }
}

fn State.announce(edit self, edit tx: Tx, town: Str, lines: Str) {
  claim @outboxes.keeps(old @outboxes) and identical(@towns, old @towns)
  claim @towns.get(town) is some(found) and has_reached(@outboxes, found.members, lines)
  claim @towns.get(town) is some(found)
    and has_told_only(@outboxes, old @outboxes, found.members, lines)

  members = @towns.at(town).members
  for at, member in members {
    invariant @outboxes.keeps(old @outboxes) and has_reached(@outboxes, members[..at], lines)
    invariant has_told_only(@outboxes, old @outboxes, members[..at], lines)

    @outboxes.tell(edit tx, member, lines)
  }
}
