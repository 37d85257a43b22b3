// The terms that the claims about the state use, in the order of the parts that they describe. The
// limit on visitors has its own, in visitors.stet.
part of state

// Any change

spec fn State.keeps_other_towns(self, before: State, town: Text) -> Bool {
  every other: Text {
    other == town or identical(@towns.get(other), before.towns.get(other))
  }
}

spec fn has_changed_nothing(after: State, before: State) -> Bool {
  identical(after.outboxes, before.outboxes)
    and after.next_serial == before.next_serial
    and every name: Text { identical(after.towns.get(name), before.towns.get(name)) }
}

// Members

spec fn is_last_person(town: Town, member: Member) -> Bool {
  every other in town.members { other == member or other.level is not none }
}

spec fn has_spare_seat(town: Town) -> Bool {
  town.game is none and any member in town.members { member.level is not none }
}

// Who stays when a person joins: everybody, but for the latest computer player of a full town.
spec fn staying(members: [Member]) -> [Member] {
  if members.size < 6 { return members }
  latest = members.last_where(member => member.level is not none) else return members
  members.filter(member => member != latest)
}

// The town is between games and now has these members, and no other town has changed.
spec fn has_regrouped(after: State, before: State, name: Text, members: [Member]) -> Bool {
  town = after.towns.get(name) else return false
  town.members == members and town.game is none and after.keeps_other_towns(before, name)
}

// The player at this seat is out of the game, and it goes on with all the others if a person and
// another player remain.
spec fn has_lost_only(after: Game?, before: Game, seat: Int) -> Bool {
  next = after
    else return before.is_over() or every i, first in before.players {
      every j, second in before.players {
        i == j
          or i == seat
          or j == seat
          or not (game.is_remaining_person(first) and second.is_present)
      }
    }

  next.players.size == before.players.size and every other, player in next.players {
    player.is_present == (before.players[other].is_present and other != seat)
  }
}

// Whoever had this name is out of any game, which has a new turn only if it was theirs.
spec fn has_freed_seat(after: Town, before: Town, name: Str, now: MonotonicTime) -> Bool {
  if before.game is some(current) and current.seat_of(name) is some(seat) {
    has_lost_only(after.game, current, seat)
      and if seat == current.turn {
        begins_turn(after.clock, now)
      } else {
        after.clock is none or after.clock == before.clock
      }
  } else {
    after.clock == before.clock
  }
}

// Clocks

spec fn State.clock_of(self, town: Text) -> TurnClock? { @towns.get(town)?.clock }

spec fn alarm_time(clock: TurnClock) -> Duration {
  if clock.has_warned { 5m } else { 4m }
}

// The member is still in the town, and its turn began less than five minutes ago.
spec fn is_in_time(town: Town, member: Member, now: MonotonicTime) -> Bool {
  town.members.has(member) and town.clock is some(clock) and now - clock.began < 5m
}

// A turn begins now, unless the game is over.
spec fn begins_turn(clock: TurnClock?, now: MonotonicTime) -> Bool {
  if clock is some(running) { running.began == now and not running.has_warned }
}

// The player who had the turn is out of the town and its game, and nobody else is, unless they were
// its last person.
spec fn has_lost_only_mover(after: Town?, before: Town) -> Bool {
  current = before.game else return false
  name = current.players[current.turn].name
  town = after else return every member in before.people() { member.name == name }
  has_lost_only(town.game, current, current.turn) and every member: Member {
    town.members.has(member) == (before.members.has(member) and member.name != name)
  }
}

proof fn only_mover_goes(after: Town?, before: Town, mover: Member, now: MonotonicTime) {
  require before.members.has(mover)
  require before.game is some(current) and current.seat_of(mover.name) == current.turn
  require match after {
    some(town) => town.members == before.members.filter(other => other != mover)
      and has_freed_seat(town, before, mover.name, now)
    none => is_last_person(before, mover)
  }

  claim has_lost_only_mover(after, before) and begins_turn(after?.clock, now)
}

// Moves

spec fn has_turn(current: Game, name: Str) -> Bool {
  not current.is_over() and current.seat_of(name) == current.turn
}

spec fn may_register(town: Town, name: Str, notes: Tune) -> Bool {
  town.game is some(current) and has_turn(current, name) and current.accepts(notes)
}

spec fn may_challenge(town: Town, name: Str) -> Bool {
  town.game is some(current) and has_turn(current, name) and current.defender is not none
}

spec fn awaits_computer(town: Town?) -> Bool {
  found = town else return false
  current = found.game else return false
  any member in found.members {
    member.level is not none and current.seat_of(member.name) == current.turn
  }
}

// Nobody has come or gone, in the town or in any game that it's still playing.
spec fn has_same_company(after: Town?, before: Town?) -> Bool {
  first = before else return after is none
  after is some(town)
    and town.members == first.members
    and if town.game is some(next) {
      first.game is some(current) and game.keeps_seats(current.players, next.players)
    }
}

// What any move does besides changing its game.
spec fn has_passed_turn(after: State, before: State, town: Text, now: MonotonicTime) -> Bool {
  after.outboxes.keeps(before.outboxes)
    and after.keeps_other_towns(before, town)
    and has_same_company(after.towns.get(town), before.towns.get(town))
    and has_same_visitor_lines(after.towns.get(town), before.towns.get(town))
    and begins_turn(after.clock_of(town), now)
}

// Announcements

spec fn has_reached(outboxes: Outboxes, members: [Member], lines: [u8]) -> Bool {
  every member in members { outboxes.holds(member, lines) }
}

// Each of these members has been told the lines once, and nobody else has been told anything.
spec fn has_told_only(after: Outboxes, before: Outboxes, members: [Member], lines: [u8]) -> Bool {
  every member: Member {
    if members.has(member) {
      after.of(member) == after_telling(before.of(member), lines)
    } else {
      after.of(member) == before.of(member)
    }
  }
}

// The same, where each member is told what follows for them in a game.
spec fn has_briefed(after: Outboxes, before: Outboxes, members: [Member], current: Game) -> Bool {
  every member: Member {
    if members.has(member) {
      wording.what_follows(current, member.name) returns _
        and after.of(member)
          == after_telling(before.of(member), wording.what_follows(current, member.name))
    } else {
      after.of(member) == before.of(member)
    }
  }
}

// What a member is told when a round ends.
fn round_news(current: Game, verdict: game.Verdict, viewer: Str) -> Text {
  wording.end_of_round(wording.ruling(current, verdict), current, verdict, viewer)
}

// Each of these members has been told that once, and nobody else has been told anything.
spec fn has_told_verdict(
  after: Outboxes,
  before: Outboxes,
  members: [Member],
  current: Game,
  verdict: game.Verdict,
) -> Bool {
  every member: Member {
    if members.has(member) {
      round_news(current, verdict, member.name) returns _
        and after.of(member)
          == after_telling(before.of(member), round_news(current, verdict, member.name))
    } else {
      after.of(member) == before.of(member)
    }
  }
}

// It shows two lists that confuse the roll if there are any, and otherwise says that it failed.
spec fn is_right_ruling(news: [u8], roll: [Tune]) -> Bool {
  opaque
  if not is_ambiguous(roll) { return news.contains("\nThe challenge fails. ") }
  any first: List<Tune> {
    any second: List<Tune> {
      are_confused(roll, first, second) and shows_confusion(news, first, second)
    }
  }
}

spec fn is_right_verdict(verdict: game.Verdict, roll: [Tune]) -> Bool {
  match verdict.confusion {
    some(found) => are_confused(roll, found.first, found.second)
    none => not is_ambiguous(roll)
  }
}

proof fn showing_the_verdict_is_right(news: Text, verdict: game.Verdict, roll: [Tune]) {
  about wording.shows_verdict(news, verdict), is_right_ruling(news, roll)

  require wording.shows_verdict(news, verdict), every name in roll { name.size > 0 }
  require is_right_verdict(verdict, roll)

  claim is_right_ruling(news, roll)
}

// Every person in the town, whether playing or watching, has been sent the right ruling on its
// roll.
spec fn has_ruled(outboxes: Outboxes, town: Town) -> Bool {
  town.game is some(current) and any news: Text {
    is_right_ruling(news, current.roll) and has_reached(outboxes, town.people(), news)
  }
}
