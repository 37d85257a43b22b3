// The state that all connections share: the towns, and their games. A change runs on a draft, so
// if it fails or panics, the state stays as it was and the other connections carry on.
//
// This file has the data, its rules and `act`, which routes a member's commands. Each part in
// state/ has the steps for one concern.
part state/members, state/clocks, state/moves, state/announcements, state/visitors, state/terms
part proofs/privacy, proofs/privacy_traces

import shared_state { SharedState, Table, Tx, Visitor }
import ./command { Action }
import ./computer { Level, Move }
import ./confusion { are_confused, is_ambiguous }
import ./game { Game }
import ./notation { shows_confusion }
import ./outbox { Backlog, Member, Outboxes, after_telling }
import ./tune { Tune }
import ./turn_clock { TurnClock }
import ./wording { Departure }

const max_members = 6

pub shared port Shared = SharedState<State>

// A town exists for as long as it has a person, so the listener's limit on connections bounds
// these. Members are in order of arrival. Those who arrive during a game watch it, and play in the
// next.
type Town {
  members: List<Member> = [],
  game: Game? = none,
  clock: TurnClock? = none,
  visitor_lines: Size = 0,  // how many lines this game has been told of its visitors
}
  claim @members.all_distinct(member => member.name)
  claim @members.size <= max_members
  // Computer players are never left on their own.
  claim @members.is_empty() or any member in @members { member.level is none }
  // No game is ever without a time limit.
  claim (@game is none) == (@clock is none)
  // Visitors add at most 21 lines to a game, and each game counts afresh.
  claim @visitor_lines <= 21 and (@game is not none or @visitor_lines == 0)

fn Town.names(self) -> List<Text> { @members.map(member => member.name) }

fn Town.people(self) -> List<Member> {
  claim every member: Member {
    result.has(member) == (@members.has(member) and member.level is none)
  }

  @members.filter(member => member.is_person())
}

fn Town.computers(self) -> List<Member> { @members.filter(member => not member.is_person()) }

fn Town.has_name(self, name: Str) -> Bool { @members.any(member => member.name == name) }

fn Town.is_full(self) -> Bool { @members.size >= max_members }

// Returns whoever has the turn, or none between games.
fn Town.mover(self) -> Member? {
  current = try @game
  @members.first_where(member => current.seat_of(member.name) == current.turn)
}

pub type State {
  towns: Table<Text, Town> = Table(),
  pub outboxes: Outboxes = Outboxes(),
  fixed_seed: Int?,
  next_serial: Int = 0,
}
  // Each member is listed under their own town.
  claim every name: Text {
    if @towns.get(name) is some(town) {
      every member in town.members { member.town == name }
    }
  }

  // No change leaves a game waiting for a computer player.
  claim every pub method {
    every name: Text {
      if awaits_computer(@towns.get(name)) { awaits_computer((old @towns).get(name)) }
    }
  }

  // Nothing but the end of a game lets its visitors be announced again.
  claim every pub method {
    every name: Text {
      has_no_fewer_visitor_lines(@towns.get(name), (old @towns).get(name))
    }
  }

fn State.visit_tables(edit self, edit visitor: Visitor) {
  @towns.visit(edit visitor)
  @outboxes.visit(edit visitor)
}

pub fn new(fixed_seed: Int?) -> SharedState<State> {
  shared_state.new(State { fixed_seed }, State.visit_tables)
}

// A full town has two refusals, since a newcomer can try another town and a host can't.
pub table TownRefusal | reason: Str {
  name_taken          | "Somebody in that town has that name."
  too_full_to_join    | "That town is full. Try another: join NAME TOWN"
  too_full_to_invite  | "This town is full."
  no_such_computer    | "No computer player here has that name."
  too_few             | "A game needs at least {game.min_players} players."
  under_way           | "A game is under way."
  no_game             | "No game is under way. To begin one, type: start"
  only_watching       | "You're watching this game, and will play in the next."
}

// What a member does after their time is up gets no answer but the goodbye.
pub data OutOfTime {}

pub fn State.act(edit self, edit tx: Tx, member: Member, action: Action, now: MonotonicTime) {
  // A move is accepted exactly when it's a legal one for this member's own seat, made in time.
  claim if action is :register(name) and (old @towns).get(member.town) is some(town) {
    succeeds == (is_in_time(town, member, now) and may_register(town, member.name, name))
  }

  // The same goes for a challenge, and the whole town is then sent the right ruling.
  claim if action is :challenge and (old @towns).get(member.town) is some(town) {
    succeeds == (is_in_time(town, member, now) and may_challenge(town, member.name))
      and (fails or has_ruled(@outboxes, town))
  }

  // Only a start or a move that's accepted begins a turn, and it has all of its time.
  claim every town: Text {
    if succeeds and (action is :start | :register(_) | :challenge) and town == member.town {
      begins_turn(@clock_of(town), now)
    } else {
      @clock_of(town) == (old self).clock_of(town)
    }
  }

  if @standing(member, now) is :out_of_time { fail OutOfTime {} }

  // This step is only here to keep the proof quick.
  prove if @towns.get(member.town) is some(town)
      and town.game is some(current)
      and has_turn(current, member.name) {
    is_in_time(town, member, now)
  }

  match action {
    :invite(name, level) => return @invite(edit tx, member, name, level)
    :dismiss(name) => return @dismiss(edit tx, member, name)
    :look => return @look(edit tx, member)
    :start => @start_game(edit tx, member, now)
    :register(name) => @make_move(edit tx, member, :register(name), now)
    :challenge => @make_move(edit tx, member, :challenge, now)
  }

  @play_computers(edit tx, member.town, now)
}
