// Handles one connection: it carries out each request, and sends the reply. A client is a stranger
// until it joins a town, and then a member.
import net
import shared_state
import tasks
import server/listener { Connection }
import ./command { Action, Mistake }
import ./game { Refusal }
import ./input
import ./outbox { Member, Outbox, Outboxes }
import ./state { OutOfTime, Shared, Standing, State, TownRefusal }
import ./wording { sorry }

const patience = 10m

pub const options: listener.Options = listener.Options {
  idle_timeout: patience,
  read_timeout: patience,
  shutdown_timeout: 4s,
  files_per_connection: 0,
  // A client that stops reading can leave a full outbox, the one that's being sent, and the
  // connection's own buffers. The listener admits only as many as fit with all of that.
  memory_per_connection: 512 << 10,
  limits: tasks.Limits { cpu: :per_slice(10s), memory: 1 << 20 },
}

// However a connection ends, even in a panic, dropping this takes its member out of the town.
unique type Membership { member: Member } cleanup disconnect(member)

fn disconnect(member: Member) {
  shared_state.change(Shared, (state, tx) => state.disconnect(edit tx, member, Clock.monotonic()))
}

pub fn handle_connection(edit connection: Connection) {
  connection.send("{wording.greeting}\n")
  var farewell = wording.goodbye
  if serve_stranger(edit connection) is some(membership) {
    serve_member(edit connection, membership.member)
    if is_out_of_time(membership.member) { farewell = wording.goodbye_out_of_time }
  }

  connection.send("{farewell}\n")
}

// Returns once the client has joined a town, or with none if it quits first. A stranger has no
// outbox, so its answers are sent directly.
fn serve_stranger(edit connection: Connection) -> Membership? {
  loop {
    connection.mark_idle()
    match input.next_request(edit connection) {
      :join(town, name) => return join(town, name) catch refusal {
        connection.send("{sorry(refusal.reason)}\n")
        continue
      }
      :act(_) => connection.send("{sorry(Mistake.not_joined.reason)}\n")
      :answer(lines) => connection.send("{lines}\n")
      :quit => return none
      :nothing => {}
    }
  }
}

fn join(town: Str, name: Str) -> Membership {
  Membership { member: shared_state.change(Shared, (state, tx) => state.join(edit tx, town, name)) }
}

spec fn has_fallen_behind() -> Bool {
  any collect(_) returned (pending, _) { pending.is_last }
}

// Returns when the member quits, runs out of time or has fallen too far behind.
fn serve_member(edit connection: Connection, member: Member) {
  // A client is sent what was in its own outbox, and all of it.
  claim before Connection.send(_, bytes) {
    last collect(owner) returned (pending, _) and owner == member and bytes == pending.text
  }

  claim after collect(_) returned (pending, _) { Connection.send(_, pending.text) called }

  // It only ever acts as itself.
  claim before State.act(_, _, actor, _, _) { actor == member }

  // Once it has fallen too far behind, nothing more is read from it or collected for it.
  claim before input.next_request_or_news(_, _, _, _) { not has_fallen_behind() }
  claim before collect(_) { not has_fallen_behind() }

  // The listener would count from the last input, but time spent waiting for others mustn't count,
  // even in the middle of a line. So their silence is timed by `timeout` instead.
  connection.read_timeout = forever
  bell = member.bell()
  loop {
    (pending, standing) = collect(member)
    connection.send(pending.text)
    if pending.is_last or standing is :out_of_time { return }

    connection.mark_idle()
    timeout = if standing is :in_game { forever } else { patience }
    match input.next_request_or_news(edit connection, timeout, bell, () => has_news(member)) {
      :join(_, _) => reply(member, sorry(Mistake.already_joined.reason))
      :act(action) => act(member, action)
      :answer(lines) => reply(member, lines)
      :quit => return
      :nothing => {}
    }
  }
}

// Empties a member's outbox. Also returns their standing at that moment.
fn collect(member: Member) -> (Outbox, Standing) {
  claim before Outboxes.collect(_, owner) { owner == member }
  claim last Outboxes.collect(_, _) returned pending and result.0 == pending

  shared_state.change(Shared, (state, _) => {
    (state.outboxes.collect(member), state.standing(member, Clock.monotonic()))
  })
}

fn has_news(member: Member) -> Bool {
  shared_state.read(Shared, state => {
    state.outboxes.has_output(member) or state.standing(member, Clock.monotonic()) is :out_of_time
  })
}

fn is_out_of_time(member: Member) -> Bool {
  shared_state.read(Shared, state => state.standing(member, Clock.monotonic()) is :out_of_time)
}

fn act(member: Member, action: Action) {
  now = Clock.monotonic()
  shared_state.change(Shared, (state, tx) => state.act(edit tx, member, action, now)) catch e {
    reply(member, sorry(match e {
      TownRefusal(refusal) => refusal.reason
      Refusal(refusal) => refusal.reason
      OutOfTime(_) => return
    }))
  }
}

fn reply(member: Member, lines: Str) {
  shared_state.change(Shared, (state, tx) => state.outboxes.tell(edit tx, member, lines))
}

// The listener calls this whenever a connection ends, unless handle_connection returned normally.
pub fn send_goodbye(socket: net.Conn, reason: listener.EndReason) {
  farewell = match reason {
    :full => wording.goodbye_server_full
    :draining => wording.goodbye_server_stopping
    :idle => wording.goodbye_silent
    :stopped(_) | :too_long | :closed | :aborted => return
  }

  _ = Net.write(socket, "{farewell}\n")
}
