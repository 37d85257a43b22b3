// A town's game, from its deal to its end. The rules of each move are in game.stet.
part of state

// Deals a game to everybody in the town, unless it has to refuse.
fn State.start_game(edit self, edit tx: Tx, member: Member, now: MonotonicTime) {
  claim @keeps_other_towns(old self, member.town)
  claim if succeeds { begins_turn(@clock_of(member.town), now) } else { identical(self, old self) }
  claim has_no_fewer_visitor_lines(@towns.get(member.town), (old @towns).get(member.town))

  // The seed gives away every card, so unless the owner fixed it, there are too many to try.
  claim before Game.new(_, seed, _) {
    old @fixed_seed == seed or last Random.below(count) returned seed and count >= 1 << 62
  }

  // Everybody is seated in order of arrival, and the game knows which of them are people.
  claim before State.put_in_play(_, _, _, started, _) {
    (old @towns).get(member.town) is some(town)
      and started.players.size == town.members.size
      and every seat, player in started.players {
        player.name == town.members[seat].name
          and player.is_person == (town.members[seat].level is none)
      }
  }

  town = @towns.at(member.town)
  if town.game is not none { fail TownRefusal.under_way }
  if town.members.size < game.min_players { fail TownRefusal.too_few }

  seed = @fixed_seed else Random.below(Int.max_value())
  started = Game(town.names(), seed, computers: town.computers().map(guest => guest.name))
  @put_in_play(edit tx, member, started, now)
}

// Opens a game that has been dealt. This is a step of its own so that the proof of privacy can hand
// it two different deals.
fn State.put_in_play(edit self, edit tx: Tx, member: Member, started: Game, now: MonotonicTime) {
  edit town = @towns.at_to_edit(member.town)
  town.game = started
  town.clock = TurnClock(now)
  @announce(edit tx, member.town, wording.game_start(member.name))
  @announce(edit tx, member.town, wording.round_heading(started))
  @continue_or_end_game(edit tx, member.town)
}

// People and computer players both move by this.
fn State.make_move(edit self, edit tx: Tx, member: Member, move: Move, now: MonotonicTime) {
  claim (old @towns).get(member.town) is some(town) and match move {
    :register(name) => succeeds == may_register(town, member.name, name)
    :challenge =>
      succeeds == may_challenge(town, member.name) and (fails or has_ruled(@outboxes, town))
  }

  claim if succeeds { has_passed_turn(self, old self, member.town, now) }
  claim if fails {
    every name: Text { identical(@towns.get(name), (old @towns).get(name)) }
  }

  match move {
    :register(name) => @register(edit tx, member, name, now)
    :challenge => @challenge(edit tx, member, now)
  }

  // These steps are only here to keep the proof quick.
  prove @keeps_other_towns(old self, member.town)
  prove @outboxes.keeps(old @outboxes)
  prove has_same_company(@towns.get(member.town), (old @towns).get(member.town))
  prove has_same_visitor_lines(@towns.get(member.town), (old @towns).get(member.town))
  prove begins_turn(@clock_of(member.town), now)
}

fn State.register(edit self, edit tx: Tx, member: Member, name: Tune, now: MonotonicTime) {
  edit town = @towns.at_to_edit(member.town)
  edit current = town.game else fail TownRefusal.no_game
  seat = current.seat_of(member.name) else fail TownRefusal.only_watching
  points = current.register(seat, name)
  town.clock = TurnClock(now)
  @announce(edit tx, member.town, wording.registration(member.name, name, points))
  @continue_or_end_game(edit tx, member.town)
}

fn State.challenge(edit self, edit tx: Tx, member: Member, now: MonotonicTime) {
  edit town = @towns.at_to_edit(member.town)
  edit current = town.game else fail TownRefusal.no_game
  seat = current.seat_of(member.name) else fail TownRefusal.only_watching
  verdict = current.challenge(seat)
  town.clock = TurnClock(now)
  @announce_verdict(edit tx, member.town, verdict)
  @continue_or_end_game(edit tx, member.town)
}

// After a game has changed, this tells each person what comes next. If it's over, it's put away.
fn State.continue_or_end_game(edit self, edit tx: Tx, town_name: Str) {
  claim @outboxes.keeps(old @outboxes)
  claim every earlier: Town {
    if has_ruled(old @outboxes, earlier) { has_ruled(@outboxes, earlier) }
  }

  claim @keeps_other_towns(old self, town_name)
  claim (old @towns).get(town_name) is some(town)
    and town.game is some(current)
    and has_briefed(@outboxes, old @outboxes, town.people(), current)
    and @towns.get(town_name) is some(after)
    and after.members == town.members
    and if current.is_over() { after.game is none } else { identical(after, town) }

  @announce_what_follows(edit tx, town_name)
  town = @towns.at(town_name)
  if town.game is some(current) and current.is_over() {
    @towns.put(town_name, Town { members: town.members })
  }
}

// Makes moves for computer players until it's a person's turn, or the game is over. Each change
// that can pass the turn ends with this, so nobody ever waits for them. It's soon done: a round
// comes to a person within five moves, unless a challenge ends it first.
fn State.play_computers(edit self, edit tx: Tx, town: Str, now: MonotonicTime) {
  claim not awaits_computer(@towns.get(town))
  claim @outboxes.keeps(old @outboxes) and @keeps_other_towns(old self, town)

  // It never moves for a person, or costs one their place or any of their time.
  claim if awaits_computer((old @towns).get(town)) {
    begins_turn(@clock_of(town), now)
  } else {
    identical(self, old self)
  }

  claim has_same_company(@towns.get(town), (old @towns).get(town))
  claim has_same_visitor_lines(@towns.get(town), (old @towns).get(town))

  while @computer_move(town) is some((mover, move)) {
    invariant identical(self, old self)
      or (awaits_computer((old @towns).get(town)) and begins_turn(@clock_of(town), now))
    invariant has_same_company(@towns.get(town), (old @towns).get(town))

    @make_move(edit tx, mover, move, now) catch _ { panic("a computer player's move was refused") }
  }
}

// Returns the computer player whose turn it is, if there is one, and the move that it chooses.
fn State.computer_move(self, town_name: Str) -> (Member, Move)? {
  claim (result is not none) == awaits_computer(@towns.get(town_name))

  // A person could make the same move in that seat, and if it's a challenge then it will succeed.
  claim if result is some((mover, move)) {
    @towns.get(town_name) is some(town)
      and town.game is some(current)
      and town.members.has(mover)
      and not mover.is_person()
      and (current.is_over() or match move {
        :register(name) => may_register(town, mover.name, name)
        :challenge => may_challenge(town, mover.name) and is_ambiguous(current.roll)
      })
  }

  town = try @towns.get(town_name)
  current = try town.game
  mover = try town.mover()
  level = try mover.level
  cards = current.cards_of(mover.name) else panic("the player on turn has no cards")
  (mover, computer.choose(level, current.roll, cards))
}
