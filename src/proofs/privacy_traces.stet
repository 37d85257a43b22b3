// Says what a move does to one server, so that privacy.stet can compare two of them without
// following both through the code. Nothing calls this code.
part of state

spec fn is_listening(town: Town, viewer: Member) -> Bool {
  town.members.has(viewer) and viewer.is_person()
}

// The town's game has become `next`, and a viewer in that town has heard what follows. `told` is
// their backlog just before that, with any news of the move.
spec fn has_moved_on(
  after: State,
  before: State,
  town_name: Text,
  next: Game,
  clock: TurnClock?,
  told: Backlog?,
  viewer: Member,
) -> Bool {
  town = before.towns.get(town_name) else return false
  changed = after.towns.get(town_name) else return false
  after.keeps_other_towns(before, town_name)
    and identical(changed.members, town.members)
    and if next.is_over() {
      changed.game is none
    } else {
      identical(changed.game, next)
        and changed.clock == clock
        and changed.visitor_lines == town.visitor_lines
    }
    and if is_listening(town, viewer) {
      wording.what_follows(next, viewer.name) returns _
        and after.outboxes.of(viewer)
          == after_telling(told, wording.what_follows(next, viewer.name))
    } else {
      after.outboxes.of(viewer) == before.outboxes.of(viewer)
    }
}

// What each move makes of a game, in a form that a claim can call.
fn after_leaving(take current: Game, seat: Size) -> Game {
  require seat < current.players.size

  current.leave(seat)
  current
}

fn after_name(take current: Game, seat: Size, name: Tune) -> (Int, Game) {
  (current.register(seat, name), current)
}

fn after_challenge(take current: Game, seat: Size) -> (game.Verdict, Game) {
  (current.challenge(seat), current)
}

fn State.traced_put_in_play(
  edit self,
  edit tx: Tx,
  member: Member,
  started: Game,
  now: MonotonicTime,
  viewer: Member,
) fails nothing {
  spec first = after_telling((old @outboxes).of(viewer), wording.game_start(member.name))
  spec told = after_telling(first, wording.round_heading(started))
  claim wording.game_start(member.name) returns _
    and wording.round_heading(started) returns _
    and has_moved_on(self, old self, member.town, started, TurnClock(now), told, viewer)

  @put_in_play(edit tx, member, started, now)
}

fn State.traced_removal(edit self, edit tx: Tx, member: Member, now: MonotonicTime, viewer: Member)
    fails nothing {
  claim if (old @towns).get(member.town) is some(town)
      and town.game is some(current)
      and current.seat_of(member.name) is some(seat) {
    after_leaving(current, seat) returns _
      and has_moved_on(
        self,
        old self,
        member.town,
        after_leaving(current, seat),
        if seat == current.turn { TurnClock(now) } else { town.clock },
        (old @outboxes).of(viewer),
        viewer,
      )
  } else {
    identical(@outboxes, old @outboxes)
      and every name: Text { identical(@towns.get(name), (old @towns).get(name)) }
  }

  @remove_from_game(edit tx, member, now)
}

fn State.traced_name(
  edit self,
  edit tx: Tx,
  member: Member,
  name: Tune,
  now: MonotonicTime,
  viewer: Member,
) {
  claim if succeeds {
    (old @towns).get(member.town) is some(town)
      and town.game is some(current)
      and current.seat_of(member.name) is some(seat)
      and after_name(current, seat, name) returns (points, next)
      and wording.registration(member.name, name, points) returns _
      and has_moved_on(
        self,
        old self,
        member.town,
        next,
        TurnClock(now),
        after_telling((old @outboxes).of(viewer), wording.registration(member.name, name, points)),
        viewer,
      )
  }

  @register(edit tx, member, name, now)
}

fn State.traced_challenge(
  edit self,
  edit tx: Tx,
  member: Member,
  now: MonotonicTime,
  viewer: Member,
) {
  claim if succeeds {
    (old @towns).get(member.town) is some(town)
      and town.game is some(current)
      and current.seat_of(member.name) is some(seat)
      and after_challenge(current, seat) returns (verdict, next)
      and (not is_listening(town, viewer) or round_news(next, verdict, viewer.name) returns _)
      and has_moved_on(
        self,
        old self,
        member.town,
        next,
        TurnClock(now),
        if is_listening(town, viewer) {
          after_telling((old @outboxes).of(viewer), round_news(next, verdict, viewer.name))
        } else {
          none
        },
        viewer,
      )
  }

  @challenge(edit tx, member, now)

  // These steps are only here to keep the proof quick.
  prove @keeps_other_towns(old self, member.town)
  prove if (old @towns).get(member.town) is some(town) {
    town.people().has(viewer) == is_listening(town, viewer)
  }
}

proof fn leaving_is_alike(left: Game, right: Game, seat: Size, town: Text, viewer: Member) {
  require are_games_alike(left, right, town, viewer), seat < left.players.size
  claim are_games_alike(after_leaving(left, seat), after_leaving(right, seat), town, viewer)
  claim if left.draws_alike(right) {
    after_leaving(left, seat).draws_alike(after_leaving(right, seat))
  }
}

proof fn names_are_alike(
  left: Game,
  right: Game,
  seat: Size,
  name: Tune,
  town: Text,
  viewer: Member,
) {
  require are_games_alike(left, right, town, viewer), seat < left.players.size
  require left.draws_alike(right) or town != viewer.town or left.players[seat].name != viewer.name
  claim if after_name(left, seat, name) returns first
      and after_name(right, seat, name) returns second {
    first.0 == second.0
      and are_games_alike(first.1, second.1, town, viewer)
      and if left.draws_alike(right) { first.1.draws_alike(second.1) }
  }
}

proof fn challenges_are_alike(left: Game, right: Game, seat: Size, town: Text, viewer: Member) {
  require are_games_alike(left, right, town, viewer), left.draws_alike(right)
  claim if after_challenge(left, seat) returns first
      and after_challenge(right, seat) returns second {
    are_games_alike(first.1, second.1, town, viewer)
      and first.1.draws_alike(second.1)
      and if town == viewer.town
          and round_news(first.1, first.0, viewer.name) returns _
          and round_news(second.1, second.0, viewer.name) returns _ {
            round_news(first.1, first.0, viewer.name) == round_news(second.1, second.0, viewer.name)
          }
  }

  if after_challenge(left, seat) returns first and after_challenge(right, seat) returns second {
    prove first.0.confusion == second.0.confusion and first.0.loser() == second.0.loser()
    prove first.1.looks_like(second.1) and first.1.is_over() == second.1.is_over()

    // Advice that tells of cards is only read by the loser, whose cards are the same in both.
    prove if town == viewer.town and first.1.seat_of(viewer.name) == first.0.loser() {
      first.0.advice == second.0.advice
    }

    // The news is quicker to compare a piece at a time.
    prove if wording.ruling(first.1, first.0) returns one
        and wording.ruling(second.1, second.0) returns two {
      one == two
    }

    prove if town == viewer.town
        and wording.advice_line(first.1, first.0, viewer.name) returns one
        and wording.advice_line(second.1, second.0, viewer.name) returns two {
      one == two
    }
  }
}
