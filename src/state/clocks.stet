// The time limit on a turn: who is still in time, who has to be warned, and who has run out.
part of state

// A member who only watches a game is in it too.
pub type Standing = between_games | in_game | out_of_time

// A player is out of time from the moment that it's up, even if `check_clock` has yet to see that.
pub fn State.standing(self, member: Member, now: MonotonicTime) -> Standing {
  // Nobody in a town is out of time but the player on turn, after five minutes.
  claim if @towns.get(member.town) is some(town) and town.members.has(member) {
    (result is :out_of_time)
      == (town.game is some(current)
        and current.seat_of(member.name) == current.turn
        and not is_in_time(town, member, now))
  }

  town = @towns.get(member.town) else return :out_of_time
  if not town.members.has(member) { return :out_of_time }
  clock = town.clock else return :between_games
  if clock.is_up(now) and town.mover() == member { :out_of_time } else { :in_game }
}

// Call this when a town is due. If its turn is over, the next may be a computer player's.
pub fn State.check_clock(edit self, edit tx: Tx, town: Str, now: MonotonicTime) {
  @warn_or_time_out(edit tx, town, now)
  @play_computers(edit tx, town, now)
}

// Warns a player who has a minute left, and takes one whose time is up out of the town. Their
// outbox stays until their connection ends, so they're still sent what they have yet to read.
fn State.warn_or_time_out(edit self, edit tx: Tx, town_name: Str, now: MonotonicTime) {
  // After five minutes the player on turn goes, and nobody else. Until then the turn goes on.
  claim if (old @towns).get(town_name) is some(town) {
    if town.clock is some(clock) and now - clock.began >= 5m {
      has_lost_only_mover(@towns.get(town_name), town) and begins_turn(@clock_of(town_name), now)
    } else {
      @towns.get(town_name) is some(after)
        and after.members == town.members
        and identical(after.game, town.game)
        and after.clock?.began == town.clock?.began
    }
  }

  // In its last minute, that player alone is warned, once.
  claim if (old @towns).get(town_name) is some(town) and town.clock is some(clock) {
    if now - clock.began < 4m or (now - clock.began < 5m and clock.has_warned) {
      identical(self, old self)
    } else if now - clock.began < 5m {
      town.mover() is some(mover)
        and has_told_only(@outboxes, old @outboxes, [mover], "One minute left for your turn.")
        and @clock_of(town_name)?.has_warned == true
    }
  }

  claim @keeps_other_towns(old self, town_name)
  claim has_no_fewer_visitor_lines(@towns.get(town_name), (old @towns).get(town_name))

  town = @towns.get(town_name) else return
  clock = town.clock else return
  mover = town.mover() else panic("a game is waiting for somebody who has left")
  if clock.is_up(now) {
    @remove_from_town_and_game(edit tx, mover, :out_of_time, now)

    // This step is only here to keep the proof quick.
    proof only_mover_goes(@towns.get(town_name), (old @towns).at(town_name), mover, now)
    tx.wake_all(mover.bell())
  } else if clock.is_due(now) {
    @warn(edit tx, mover)
  }
}

fn State.warn(edit self, edit tx: Tx, mover: Member) {
  claim has_told_only(@outboxes, old @outboxes, [mover], "One minute left for your turn.")

  if edit @towns.at_to_edit(mover.town).clock is some(clock) { clock.mark_warned() }
  @outboxes.tell(edit tx, mover, wording.time_warning)
}

// Returns the towns in which `check_clock` has something to do.
pub fn State.towns_due(self, now: MonotonicTime) -> List<Text> {
  claim every name: Text {
    if @clock_of(name) is some(clock) and now - clock.began >= alarm_time(clock) {
      result.has(name)
    }
  }

  @towns.keys_where((_, town) => town.clock is some(clock) and clock.is_due(now))
}

// No town is due sooner than this, even if a turn begins meanwhile.
pub fn State.time_to_alarm(self, now: MonotonicTime) -> Duration {
  var soonest = TurnClock(now).time_to_alarm(now)
  @towns.each((_, town) => {
    if town.clock is some(clock) { soonest = min(soonest, clock.time_to_alarm(now)) }
  })

  soonest
}
