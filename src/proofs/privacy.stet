// Proves that nobody else sees a player's cards. Nothing calls this code.
//
// Take two servers that differ only in cards that aren't the viewer's, and in what other members
// have been told. Each method below takes one step on both, and has to leave them just as alike. So
// the viewer is told the same on both, however long the game goes on. main.stet claims that these
// steps are the only ones that can read cards and tell anybody.
//
// The deck holds what the others are about to draw, so the two decks may differ too. They only have
// to agree in a step that shows the viewer what's drawn: new founders, or the viewer's own cards.
part of state

// Every method that edits Twins has to keep these claims, so most need none of their own.
pub type Twins { left: State, right: State, viewer: Member, has_same_decks: Bool }
  claim @left.next_serial == @right.next_serial
  claim @left.outboxes.of(@viewer) == @right.outboxes.of(@viewer)
  claim every town: Text {
    are_alike(@left.towns.get(town), @right.towns.get(town), town, @viewer)
  }

  claim every town: Text {
    if @has_same_decks {
      are_decks_alike(@left.towns.get(town), @right.towns.get(town))
    }
  }

spec fn are_alike(left: Town?, right: Town?, town: Text, viewer: Member) -> Bool {
  first = left else return right is none
  second = right else return false
  first.members == second.members
    and first.clock == second.clock
    and first.visitor_lines == second.visitor_lines
    and match first.game {
      some(current) => second.game is some(other) and are_games_alike(current, other, town, viewer)
      none => second.game is none
    }
}

spec fn are_games_alike(left: Game, right: Game, town: Text, viewer: Member) -> Bool {
  left.looks_like(right) and (town != viewer.town or left.deals_alike(right, viewer.name))
}

spec fn are_decks_alike(left: Town?, right: Town?) -> Bool {
  if left?.game is some(current) and right?.game is some(other) { current.draws_alike(other) }
}

// A refusal could give cards away too, so a step that can be refused returns whether both agreed.
type Outcome = done | town_refused(TownRefusal) | game_refused(game.Refusal)

inline fn outcome(step: fn() fails TownRefusal | game.Refusal) -> Outcome {
  step() catch e {
    return match e {
      TownRefusal(refusal) => :town_refused(refusal)
      game.Refusal(refusal) => :game_refused(refusal)
    }
  }

  :done
}

pub fn Twins.add_person(edit self, edit tx: Tx, town: Text, name: Text) -> Bool fails nothing {
  claim result

  first = outcome(() => { _ = @left.add_person(edit tx, town, name) })
  second = outcome(() => { _ = @right.add_person(edit tx, town, name) })
  first == second
}

pub fn Twins.invite(edit self, edit tx: Tx, host: Member, name: Text, level: Level) -> Bool
    fails nothing {
  proved require @left.towns.get(host.town)?.members.has(host) == true
  claim result

  first = outcome(() => @left.invite(edit tx, host, name, level))
  second = outcome(() => @right.invite(edit tx, host, name, level))
  first == second
}

pub fn Twins.dismiss(edit self, edit tx: Tx, host: Member, name: Text) -> Bool fails nothing {
  claim result

  first = outcome(() => @left.dismiss(edit tx, host, name))
  second = outcome(() => @right.dismiss(edit tx, host, name))
  first == second
}

pub fn Twins.remove_from_town(edit self, edit tx: Tx, member: Member, how: Departure)
    fails nothing {
  @left.remove_from_town(edit tx, member, how)
  @right.remove_from_town(edit tx, member, how)
}

pub fn Twins.remove_from_game(edit self, edit tx: Tx, member: Member, now: MonotonicTime)
    fails nothing {
  proof {
    if @left.towns.get(member.town)?.game is some(one)
        and @right.towns.get(member.town)?.game is some(two)
        and one.seat_of(member.name) is some(seat) {
      prove two.seat_of(member.name) == seat
      leaving_is_alike(one, two, seat, member.town, @viewer)
    }
  }

  @left.traced_removal(edit tx, member, now, @viewer)
  @right.traced_removal(edit tx, member, now, @viewer)
}

pub fn Twins.warn(edit self, edit tx: Tx, member: Member) fails nothing {
  @left.warn(edit tx, member)
  @right.warn(edit tx, member)
}

// The others may be dealt anything.
pub fn Twins.put_in_play(
  edit self,
  edit tx: Tx,
  member: Member,
  left: Game,
  right: Game,
  now: MonotonicTime,
) fails nothing {
  proved require are_games_alike(left, right, member.town, @viewer)
  proved require if @has_same_decks { left.draws_alike(right) }

  @left.traced_put_in_play(edit tx, member, left, now, @viewer)
  @right.traced_put_in_play(edit tx, member, right, now, @viewer)
  prove if @has_same_decks {
    are_decks_alike(@left.towns.get(member.town), @right.towns.get(member.town))
  }
}

pub fn Twins.look(edit self, edit tx: Tx, member: Member) fails nothing {
  @left.look(edit tx, member)
  @right.look(edit tx, member)
}

// A move that's refused is dropped with its draft, and only its player hears why.
pub fn Twins.challenge(edit self, edit tx: Tx, member: Member, now: MonotonicTime) fails nothing {
  proved require @has_same_decks

  var left = copy @left, right = copy @right
  left.traced_challenge(edit tx, member, now, @viewer) catch _ { return }
  right.traced_challenge(edit tx, member, now, @viewer) catch _ { return }
  proof {
    if @left.towns.get(member.town)?.game is some(one)
        and @right.towns.get(member.town)?.game is some(two)
        and one.seat_of(member.name) is some(seat) {
      prove two.seat_of(member.name) == seat
      challenges_are_alike(one, two, seat, member.town, @viewer)
      prove after_challenge(one, seat) returns _ and after_challenge(two, seat) returns _
      if after_challenge(one, seat) returns first and after_challenge(two, seat) returns second {
        prove are_games_alike(first.1, second.1, member.town, @viewer)
        prove if first.1.is_over() {
          left.towns.get(member.town)?.game is none and right.towns.get(member.town)?.game is none
        } else {
          identical(left.towns.get(member.town)?.game, first.1)
            and identical(right.towns.get(member.town)?.game, second.1)
        }

        // The games are alike, so the towns that now hold them are.
        prove are_alike(
          left.towns.get(member.town),
          right.towns.get(member.town),
          member.town,
          @viewer,
        )

        // The viewer reads the same news, and then the same view of the next turn.
        prove if member.town == @viewer.town
            and wording.what_follows(first.1, @viewer.name) returns left_view
            and wording.what_follows(second.1, @viewer.name) returns right_view {
          left_view == right_view
        }

        prove left.outboxes.of(@viewer) == right.outboxes.of(@viewer)
      }
    }
  }

  @left = left
  @right = right
}

// A name does show that its player held the cards for it, so this covers one that's accepted on
// both servers.
pub fn Twins.register(edit self, edit tx: Tx, member: Member, name: Tune, now: MonotonicTime)
    fails nothing {
  proved require @has_same_decks or member.town != @viewer.town or member.name != @viewer.name

  var left = copy @left, right = copy @right
  left.traced_name(edit tx, member, name, now, @viewer) catch _ { return }
  right.traced_name(edit tx, member, name, now, @viewer) catch _ { return }
  proof {
    if @left.towns.get(member.town)?.game is some(one)
        and @right.towns.get(member.town)?.game is some(two)
        and one.seat_of(member.name) is some(seat) {
      prove two.seat_of(member.name) == seat
      names_are_alike(one, two, seat, name, member.town, @viewer)
    }
  }

  prove left.keeps_other_towns(@left, member.town) and right.keeps_other_towns(@right, member.town)
  @left = left
  @right = right
  prove if @has_same_decks {
    are_decks_alike(@left.towns.get(member.town), @right.towns.get(member.town))
  }

  prove every town: Text {
    if @has_same_decks {
      are_decks_alike(@left.towns.get(town), @right.towns.get(town))
    }
  }
}

// Anybody's challenge is accepted on both servers, or gets the same refusal.
pub fn Twins.agree_on_challenge(self, edit tx: Tx, member: Member, now: MonotonicTime) -> Bool
    fails nothing {
  claim result

  var left = copy @left, right = copy @right
  outcome(() => left.challenge(edit tx, member, now))
    == outcome(() => right.challenge(edit tx, member, now))
}

// So is the viewer's own name.
pub fn Twins.agree_on_name(self, edit tx: Tx, name: Tune, now: MonotonicTime) -> Bool
    fails nothing {
  claim result

  var left = copy @left, right = copy @right
  outcome(() => left.register(edit tx, @viewer, name, now))
    == outcome(() => right.register(edit tx, @viewer, name, now))
}

// A computer player chooses the same move, whatever the others hold and whatever is in the deck.
// The move is then made by the same steps as a person's.
pub fn Twins.agree_on_computer_move(self) -> Bool {
  claim result

  if @left.towns.get(@viewer.town)?.mover() != @viewer { return true }
  @left.computer_move(@viewer.town) == @right.computer_move(@viewer.town)
}
