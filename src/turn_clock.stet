// Times one turn. A clock can't be set back, so only a new turn brings more time.

pub const turn_minutes = 5
const turn_time = 1m * turn_minutes
const warning_time = turn_time - 1m

pub type TurnClock { pub readonly began: MonotonicTime, pub readonly has_warned: Bool = false }

pub fn TurnClock.new(now: MonotonicTime) -> TurnClock { TurnClock { began: now } }

pub fn TurnClock.is_up(self, now: MonotonicTime) -> Bool { now - @began >= turn_time }

// How long it is until the player has to be warned or, once they have been, until their time is up.
pub fn TurnClock.time_to_alarm(self, now: MonotonicTime) -> Duration {
  (if @has_warned { turn_time } else { warning_time }) - (now - @began)
}

pub fn TurnClock.is_due(self, now: MonotonicTime) -> Bool { @time_to_alarm(now) <= 0s }

pub fn TurnClock.mark_warned(edit self) { @has_warned = true }
