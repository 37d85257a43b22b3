// The terms that the claims in state.stet use.
part of state

spec fn has_turn(current: Game, name: Str) -> Bool {
  not current.is_over() and current.seat_of(name) == current.turn
}

// The member is still in the town, and its turn began less than five minutes ago.
spec fn is_in_time(town: Town, member: Member, now: MonotonicTime) -> Bool {
  town.members.has(member) and town.clock is some(clock) and now - clock.began < 5m
}

spec fn may_challenge(town: Town, name: Str) -> Bool {
  town.game is some(current) and has_turn(current, name) and current.defender is not none
}

spec fn may_register(town: Town, name: Str, notes: Tune) -> Bool {
  town.game is some(current) and has_turn(current, name) and current.accepts(notes)
}

// It shows two lists that confuse the roll if there are any, and otherwise says that it failed.
spec fn is_right_ruling(news: [u8], roll: [Tune]) -> Bool {
  opaque
  if not is_ambiguous(roll) { return news.contains("\nThe challenge fails. ") }
  any first: List<Tune> {
    any second: List<Tune> {
      are_confused(roll, first, second) and shows_confusion(news, first, second)
    }
  }
}

proof fn showing_the_verdict_is_right(news: Text, verdict: game.Verdict, roll: [Tune]) {
  about wording.shows_verdict(news, verdict), is_right_ruling(news, roll)

  require wording.shows_verdict(news, verdict), every name in roll { name.size > 0 }
  require match verdict.confusion {
    some(found) => are_confused(roll, found.first, found.second)
    none => not is_ambiguous(roll)
  }

  claim is_right_ruling(news, roll)
}

spec fn has_reached(outboxes: Outboxes, members: [Member], lines: [u8]) -> Bool {
  every member in members { outboxes.holds(member, lines) }
}

// Everyone in the town, whether playing or watching, has been sent the right ruling on its roll.
spec fn has_ruled(outboxes: Outboxes, town: Town) -> Bool {
  town.game is some(current) and any news: Text {
    is_right_ruling(news, current.roll) and has_reached(outboxes, town.members, news)
  }
}

// Each of these members has been told the lines once, and nobody else has been told anything.
spec fn has_told_only(after: Outboxes, before: Outboxes, members: [Member], lines: [u8]) -> Bool {
  every member: Member {
    if members.has(member) {
      after.of(member) == after_telling(before.of(member), lines)
    } else {
      after.of(member) == before.of(member)
    }
  }
}

// The same, where each member is told what follows for them in a game.
spec fn has_briefed(after: Outboxes, before: Outboxes, members: [Member], current: Game) -> Bool {
  every member: Member {
    if members.has(member) {
      wording.what_follows(current, member.name) returns _
        and after.of(member)
          == after_telling(before.of(member), wording.what_follows(current, member.name))
    } else {
      after.of(member) == before.of(member)
    }
  }
}
