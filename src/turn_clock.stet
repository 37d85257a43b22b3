// Times one turn. A clock can't be set back, so only a new turn brings more time.

pub const turn_minutes = 5
pub const turn_time = 1m * turn_minutes

pub type TurnClock { pub readonly began: MonotonicTime }

pub fn TurnClock.new(now: MonotonicTime) -> TurnClock { TurnClock { began: now } }

pub fn TurnClock.is_up(self, now: MonotonicTime) -> Bool { now - @began >= turn_time }

// How long it is until something has to be done about this turn.
pub fn TurnClock.time_to_alarm(self, now: MonotonicTime) -> Duration { turn_time - (now - @began) }
