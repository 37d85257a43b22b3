// Handles one connection: it reads each line, runs its command, and sends the reply.
import net
import shared_state
import tasks
import server/listener { Connection }
import ./command { Action, Mistake }
import ./game { Refusal }
import ./outbox { Member, Outbox, Outboxes }
import ./state { OutOfTime, Shared, Standing, State, TownRefusal }
import ./wording { sorry }

const max_line_size = 256
const too_long_size = max_line_size + 2  // This much is too long, even if it ends with a CR.
const patience = 10m

pub const options: listener.Options = listener.Options {
  idle_timeout: patience,
  read_timeout: patience,
  shutdown_timeout: 4s,
  files_per_connection: 0,
  // A client that stops reading can leave a full outbox, the one that's being sent, and the
  // connection's own buffers. The listener admits only as many as fit with all of that.
  memory_per_connection: 512 << 10,
  limits: tasks.Limits { cpu: :per_slice(10s), memory: 1 << 20 },
}

// However a connection ends, even in a panic, dropping this takes its member out of the town.
unique type Visit { member: Member } cleanup disconnect(member)

fn disconnect(member: Member) {
  shared_state.change(Shared, (state, tx) => state.disconnect(edit tx, member, Clock.monotonic()))
}

pub fn handle_connection(edit connection: Connection) {
  connection.send("{wording.greeting}\n")
  var farewell = wording.goodbye
  if admit(edit connection) is some(visit) {
    serve_member(edit connection, visit.member)
    if is_out_of_time(visit.member) { farewell = wording.goodbye_out_of_time }
  }

  connection.send("{farewell}\n")
}

// Reads commands until the client has joined a town. Returns none if it quits first.
//
// People type these lines by hand, so a mistake doesn't end the connection. The listener itself
// closes one that begins as a browser's request does, even while its first line is being skipped.
fn admit(edit connection: Connection) -> Visit? {
  loop {
    connection.mark_idle()
    line = connection.read_line(max_line_size) catch :too_long {
      connection.skip_line()
      connection.send("{sorry(Mistake.too_long.reason)}\n")
      continue
    }

    request = command.parse(line) catch mistake {
      connection.send("{sorry(mistake.reason)}\n")
      continue
    }

    match request {
      :join(town, name) => {
        member = shared_state.change(
          Shared,
          (state, tx) => state.join(edit tx, town, name),
        ) catch refusal {
          connection.send("{sorry(refusal.reason)}\n")
          continue
        }

        return Visit { member }
      }
      :act(_) => connection.send("{sorry(Mistake.not_joined.reason)}\n")
      :help => connection.send("{wording.help()}\n")
      :quit => return none
      :blank => {}
    }
  }
}

spec fn has_fallen_behind() -> Bool {
  any collect(_) returned (pending, _) { pending.is_last }
}

// Returns when the member quits, runs out of time or has fallen too far behind.
fn serve_member(edit connection: Connection, member: Member) {
  // A client is sent what was in its own outbox, and all of it.
  claim before Connection.send(_, bytes) {
    last collect(owner) returned (pending, _) and owner == member and bytes == pending.text
  }

  claim after collect(_) returned (pending, _) { Connection.send(_, pending.text) called }

  // It only ever acts as itself.
  claim before State.act(_, _, actor, _, _) { actor == member }

  // Once it has fallen too far behind, nothing more is read from it or collected for it.
  claim before next_line(_, _, _) { not has_fallen_behind() }
  claim before collect(_) { not has_fallen_behind() }

  // The listener would count from the last input, but time spent waiting for others mustn't count,
  // even in the middle of a line. So `next_line` times their silence instead.
  connection.read_timeout = forever
  loop {
    (pending, standing) = collect(member)
    connection.send(pending.text)
    if pending.is_last or standing is :out_of_time { return }

    connection.mark_idle()
    timeout = if standing is :in_game { forever } else { patience }
    line = next_line(edit connection, member, timeout) else continue
    request = command.parse(line) catch mistake {
      reply(member, sorry(mistake.reason))
      continue
    }

    match request {
      :join(_, _) => reply(member, sorry(Mistake.already_joined.reason))
      :act(action) => act(member, action)
      :help => reply(member, wording.help())
      :quit => return
      :blank => {}
    }
  }
}

// Empties a member's outbox. Also returns their standing at that moment.
fn collect(member: Member) -> (Outbox, Standing) {
  claim before Outboxes.collect(_, owner) { owner == member }
  claim last Outboxes.collect(_, _) returned pending and result.0 == pending

  shared_state.change(Shared, (state, _) => {
    (state.outboxes.collect(member), state.standing(member, Clock.monotonic()))
  })
}

// Returns none if there may be something to send first. Fails after `timeout` with no input.
fn next_line(edit connection: Connection, member: Member, timeout: Duration) -> List<u8>? {
  while not connection.buffered().has('\n') {
    // Of a long line, just enough is kept for it to be refused when it ends. Its sender may never
    // pause, so their news can't wait for that.
    if connection.buffered_size() > too_long_size {
      connection.skip(connection.buffered_size() - too_long_size)
      connection.flush()
      return none
    }

    match connection.wait_for_more_input_or(member.bell(), timeout, () => has_news(member)) {
      :input => {}
      :condition_met => return none
      :timed_out => fail listener.EndReason.idle
    }
  }

  // Unlike read_line, this lets the other members' tasks run between the lines of a burst.
  connection.read_line_or(max_line_size, member.bell(), () => has_news(member)) catch :too_long {
    connection.skip_line()
    reply(member, sorry(Mistake.too_long.reason))
    none
  }
}

fn has_news(member: Member) -> Bool {
  shared_state.read(Shared, state => {
    state.outboxes.has_output(member) or state.standing(member, Clock.monotonic()) is :out_of_time
  })
}

fn is_out_of_time(member: Member) -> Bool {
  shared_state.read(Shared, state => state.standing(member, Clock.monotonic()) is :out_of_time)
}

fn act(member: Member, action: Action) {
  now = Clock.monotonic()
  shared_state.change(Shared, (state, tx) => state.act(edit tx, member, action, now)) catch e {
    reply(member, sorry(match e {
      TownRefusal(refusal) => refusal.reason
      Refusal(refusal) => refusal.reason
      OutOfTime(_) => return
    }))
  }
}

fn reply(member: Member, lines: Str) {
  shared_state.change(Shared, (state, tx) => state.outboxes.tell(edit tx, member, lines))
}

// The listener calls this whenever a connection ends, unless handle_connection returned normally.
pub fn send_goodbye(socket: net.Conn, reason: listener.EndReason) {
  farewell = match reason {
    :full => wording.goodbye_server_full
    :draining => wording.goodbye_server_stopping
    :idle => wording.goodbye_silent
    :stopped(_) | :too_long | :closed | :aborted => return
  }

  _ = Net.write(socket, "{farewell}\n")
}
