// Gives each turn its warning, and ends the ones that run out of time. A player's own task can't be
// trusted with that, since its client can keep it waiting to write.
import shared_state
import tasks
import ./state { Shared }

const retry_delay = 1s

// Runs until it's canceled.
pub fn run() {
  loop {
    var has_failed = false
    for town in shared_state.read(Shared, state => state.towns_due(Clock.monotonic())) {
      // A panic here would otherwise end the whole server.
      tasks.isolated(() => {
        now = Clock.monotonic()
        shared_state.change(Shared, (state, tx) => state.check_clock(edit tx, town, now))
      }) catch stop {
        Log.line("couldn't keep time in {town}: {stop}")
        has_failed = true
      }
    }

    pause = shared_state.read(Shared, state => state.time_to_alarm(Clock.monotonic()))
    if tasks.sleep(if has_failed { retry_delay } else { pause }) is not :woke { return }
  }
}
