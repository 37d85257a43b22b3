// Who is in a town: people join and go, and computer players are invited and dismissed.
part of state

// Makes room for a person if it can, adds them to the town, and shows them who is there.
pub fn State.join(edit self, edit tx: Tx, town: Str, name: Str) -> Member {
  // An arrival neither gives nor takes any time.
  claim every other: Text { @clock_of(other) == (old self).clock_of(other) }

  // Only a name that's taken, a game or six people keep a person out. A refusal removes nobody.
  claim if (old @towns).get(town) is some(before) {
    succeeds == (not before.has_name(name) and (before.members.size < 6 or has_spare_seat(before)))
      and @towns.get(town) is some(after)
      and after.members
        == if succeeds { staying(before.members) + [result] } else { before.members }
  }

  if @towns.get(town)?.displaced_by(name) is some(guest) {
    @remove_from_town(edit tx, guest, :left)
  }

  member = @add_person(edit tx, town, name)
  @look(edit tx, member)
  member
}

// The step of `join` that may refuse, or else announces the person and gives them an outbox.
fn State.add_person(edit self, edit tx: Tx, town: Str, name: Str) -> Member {
  found = @towns.get_or_insert(town, Town {})
  if found.has_name(name) { fail TownRefusal.name_taken }
  if found.is_full() { fail TownRefusal.too_full_to_join }

  member = Member { town, name, serial: @next_serial }
  @next_serial += 1
  @announce_coming_or_going(edit tx, member, wording.arrival(name))
  @towns.at_to_edit(town).members.push(member)
  @outboxes.open(member)
  @outboxes.tell(edit tx, member, wording.welcome(town))
  member
}

// Returns the computer player who has to go if a person is to join by this name. Nobody goes for a
// person who will be refused.
fn Town.displaced_by(self, name: Str) -> Member? {
  if not @is_full() or @game is not none or @has_name(name) { return none }
  @members.last_where(member => not member.is_person())
}

// Call this when a member's connection ends, whether they quit, hung up or were dropped.
pub fn State.disconnect(edit self, edit tx: Tx, member: Member, now: MonotonicTime) {
  @check_clock(edit tx, member.town, now)  // The timekeeper may be a moment behind.
  @outboxes.close(member)
  @remove_if_still_in_town(edit tx, member, now)
  @play_computers(edit tx, member.town, now)
}

// A member who ran out of time was removed then, before their connection ended.
fn State.remove_if_still_in_town(edit self, edit tx: Tx, member: Member, now: MonotonicTime) {
  // A departure begins a turn only if it was the leaver's. Otherwise it's as it was, or is over.
  claim if (old @towns).get(member.town) is some(town) and town.members.has(member) {
    if town.game is some(current) and current.seat_of(member.name) == current.turn {
      begins_turn(@clock_of(member.town), now)
    } else {
      @clock_of(member.town) is none or @clock_of(member.town) == town.clock
    }
  } else {
    identical(@towns, old @towns)
  }

  claim @keeps_other_towns(old self, member.town)
  claim has_no_fewer_visitor_lines(@towns.get(member.town), (old @towns).get(member.town))

  if @towns.get(member.town) is some(town) and town.members.has(member) {
    @remove_from_town_and_game(edit tx, member, :left, now)
  }
}

// These are two steps because a computer player who makes room for a person only takes the first.
fn State.remove_from_town_and_game(
  edit self,
  edit tx: Tx,
  member: Member,
  how: Departure,
  now: MonotonicTime,
) {
  claim has_no_fewer_visitor_lines(@towns.get(member.town), (old @towns).get(member.town))
  claim @keeps_other_towns(old self, member.town)
  claim (old @towns).get(member.town) is some(town) and match @towns.get(member.town) {
    some(after) => after.members == town.members.filter(other => other != member)
    none => is_last_person(town, member)
  }

  claim if (old @towns).get(member.town) is some(town) and @towns.get(member.town) is some(after) {
    has_freed_seat(after, town, member.name, now)
  }

  @remove_from_town(edit tx, member, how)
  @remove_from_game(edit tx, member, now)
}

// Tells the others that the member has gone. A town that loses its last person is forgotten.
fn State.remove_from_town(edit self, edit tx: Tx, member: Member, how: Departure) {
  claim @keeps_other_towns(old self, member.town)
  claim (old @towns).get(member.town) is some(town) and match @towns.get(member.town) {
    some(after) => after.members == town.members.filter(other => other != member)
      and not is_last_person(town, member)
      and identical(after.game, town.game)
      and after.clock == town.clock
      and wording.departure(member.name, how) returns _
      and has_told_within_visitor_limit(self, old self, member, wording.departure(member.name, how))
    none => is_last_person(town, member) and identical(@outboxes, old @outboxes)
  }

  edit town = @towns.at_to_edit(member.town)
  if town.people().all(person => person == member) { return @towns.remove(member.town) }

  town.remove_member(member)
  @announce_coming_or_going(edit tx, member, wording.departure(member.name, how))
}

// Does nothing unless the member is playing. If it was their turn, the next one begins.
fn State.remove_from_game(edit self, edit tx: Tx, member: Member, now: MonotonicTime) {
  claim has_no_fewer_visitor_lines(@towns.get(member.town), (old @towns).get(member.town))
  claim @keeps_other_towns(old self, member.town)
  claim match (old @towns).get(member.town) {
    some(town) => @towns.get(member.town) is some(after)
      and after.members == town.members
      and has_freed_seat(after, town, member.name, now)
    none => @towns.get(member.town) is none
  }

  edit town = @towns.get_to_edit(member.town) else return
  if edit town.game is some(current) and current.seat_of(member.name) is some(seat) {
    had_turn = seat == current.turn
    current.leave(seat)
    if had_turn { town.clock = TurnClock(now) }
    @continue_or_end_game(edit tx, member.town)
  }
}

fn Town.remove_member(edit self, member: Member) {
  proved require any other in @members { other != member and other.level is none }
  claim @members == (old @members).filter(other => other != member)
  claim every other in @members { (old @members).has(other) }

  @members.retain(other => other != member)
}

fn State.invite(edit self, edit tx: Tx, host: Member, name: Text, level: Level) {
  proved require @towns.get(host.town)?.members.has(host) == true

  // The first refusal that applies is given.
  claim (old @towns).get(host.town) is some(town)
    and if town.game is not none {
      fails TownRefusal.under_way
    } else if any member in town.members { member.name == name } {
      fails TownRefusal.name_taken
    } else if town.members.size >= 6 {
      fails TownRefusal.too_full_to_invite
    } else {
      succeeds
    }

  spec guest = Member { town: host.town, name, serial: old @next_serial, level }
  claim if succeeds {
    (old @towns).get(host.town) is some(town)
      and has_regrouped(self, old self, host.town, town.members + [guest])
      and @next_serial == old @next_serial + 1
      and wording.invitation(host.name, name, level) returns _
      and has_told_only(
        @outboxes,
        old @outboxes,
        town.people(),
        wording.invitation(host.name, name, level),
      )
  } else {
    has_changed_nothing(self, old self)
  }

  edit town = @towns.at_to_edit(host.town)
  if town.game is not none { fail TownRefusal.under_way }
  if town.has_name(name) { fail TownRefusal.name_taken }
  if town.is_full() { fail TownRefusal.too_full_to_invite }

  town.members.push(Member { town: host.town, name, serial: @next_serial, level })
  @next_serial += 1
  @announce(edit tx, host.town, wording.invitation(host.name, name, level))
}

fn State.dismiss(edit self, edit tx: Tx, host: Member, name: Text) {
  // Only a computer player can be dismissed, and only between games.
  claim (old @towns).get(host.town) is some(town)
    and if town.game is not none {
      fails TownRefusal.under_way
    } else if any member in town.members { member.name == name and member.level is not none } {
      succeeds
    } else {
      fails TownRefusal.no_such_computer
    }

  claim if succeeds {
    (old @towns).get(host.town) is some(town)
      and has_regrouped(
        self,
        old self,
        host.town,
        town.members.filter(member => member.name != name),
      )
      and wording.dismissal(host.name, name) returns _
      and has_told_only(@outboxes, old @outboxes, town.people(), wording.dismissal(host.name, name))
  } else {
    has_changed_nothing(self, old self)
  }

  edit town = @towns.at_to_edit(host.town)
  if town.game is not none { fail TownRefusal.under_way }
  guest = copy town.members.first_where(member => member.name == name and not member.is_person())
    else fail TownRefusal.no_such_computer

  town.remove_member(guest)
  @announce(edit tx, host.town, wording.dismissal(host.name, name))
}
