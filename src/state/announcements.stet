// Who is told what. The words are in wording.stet.
part of state

// Tells every person in the town the same lines.
fn State.announce(edit self, edit tx: Tx, town: Str, lines: Str) {
  claim @outboxes.keeps(old @outboxes) and identical(@towns, old @towns)
  claim @towns.get(town) is some(found) and has_reached(@outboxes, found.people(), lines)
  claim @towns.get(town) is some(found)
    and has_told_only(@outboxes, old @outboxes, found.people(), lines)

  people = @towns.at(town).people()
  for at, member in people {
    invariant @outboxes.keeps(old @outboxes) and has_reached(@outboxes, people[..at], lines)
    invariant has_told_only(@outboxes, old @outboxes, people[..at], lines)

    @outboxes.tell(edit tx, member, lines)
  }
}

// Everyone is told the same ruling, but not the same advice.
fn State.announce_verdict(edit self, edit tx: Tx, town_name: Str, verdict: game.Verdict) {
  claim @outboxes.keeps(old @outboxes) and identical(@towns, old @towns)
  claim @towns.get(town_name) is some(town)
    and town.game is some(current)
    and wording.ruling(current, verdict) returns _
    and has_told_verdict(@outboxes, old @outboxes, town.people(), current, verdict)
    and wording.shows_verdict(wording.ruling(current, verdict), verdict)
    and has_reached(@outboxes, town.people(), wording.ruling(current, verdict))

  // So the town has had the right ruling on any earlier roll that the verdict is right for.
  claim every earlier: Town {
    if @towns.get(town_name)?.members == earlier.members
        and earlier.game is some(challenged)
        and is_right_verdict(verdict, challenged.roll) {
      has_ruled(@outboxes, earlier)
    }
  }

  town = @towns.at(town_name)
  current = town.game else panic("the game that was challenged is gone")
  ruling = wording.ruling(current, verdict)
  people = town.people()
  for at, member in people {
    invariant @outboxes.keeps(old @outboxes) and has_reached(@outboxes, people[..at], ruling)
    invariant has_told_verdict(@outboxes, old @outboxes, people[..at], current, verdict)

    @outboxes.tell(edit tx, member, wording.end_of_round(ruling, current, verdict, member.name))
  }
}

// Shows each person the next turn from their own seat, or else how the game ended.
fn State.announce_what_follows(edit self, edit tx: Tx, town_name: Str) {
  claim @outboxes.keeps(old @outboxes) and identical(@towns, old @towns)
  claim @towns.get(town_name) is some(town)
    and town.game is some(current)
    and has_briefed(@outboxes, old @outboxes, town.people(), current)

  town = @towns.at(town_name)
  current = town.game else panic("the game that changed is gone")
  people = town.people()
  for at, member in people {
    invariant has_briefed(@outboxes, old @outboxes, people[..at], current)

    // Nobody is listed twice. This step keeps the proof quick.
    prove not people[..at].has(member)
    @outboxes.tell(edit tx, member, wording.what_follows(current, member.name))
  }
}

fn State.look(edit self, edit tx: Tx, member: Member) {
  town = @towns.at(member.town)
  introductions = town.members.map(other => wording.introduction(other.name, other.level))
  @outboxes.tell(edit tx, member, wording.here_now(introductions))
  @outboxes.tell(edit tx, member, match town.game {
    some(current) => "{wording.round_heading(current)}\n{wording.situation(current, member.name)}"
    none => wording.between_games(town.members.size)
  })
}
