// Handles one connection: it reads each line, runs its command, and sends the reply.
import net
import shared_state
import tasks
import server/listener { Connection }
import ./command { Command }
import ./state { Member, Shared }

const max_line_size = 256
const greeting = "Names Made of Chimes\nType: join NAME, or join NAME TOWN.\n"

pub const options: listener.Options = listener.Options {
  idle_timeout: 10m,
  shutdown_timeout: 4s,
  files_per_connection: 0,
  limits: tasks.Limits { cpu: :per_slice(10s), memory: 1 << 20 },
}

// However a connection ends, even in a panic, dropping this takes its member out of the town.
unique type Visit { member: Member } cleanup leave(member)

fn leave(member: Member) {
  shared_state.change(Shared, (state, _) => state.leave(member))
}

pub fn handle_connection(edit connection: Connection) {
  connection.send(greeting)
  if admit(edit connection) is some(visit) { serve_member(edit connection, visit) }
  connection.send("Goodbye.\n")
}

// Reads commands until the client has joined a town. Returns none if it quits first.
fn admit(edit connection: Connection) -> Visit? {
  loop {
    connection.mark_idle()
    line = connection.read_line(max_line_size)
    match parse_or_refuse(edit connection, line) else continue {
      :join(member) => {
        members = shared_state.change(Shared, (state, _) => state.join(member)) catch refusal {
          refuse(edit connection, refusal.reason)
          continue
        }

        visit = Visit { member }
        connection.send("Welcome to {member.town}. Here now: {members.join(", ")}.\n")
        return visit
      }
      :quit => return none
      :blank => {}
    }
  }
}

// Returns when the member quits.
fn serve_member(edit connection: Connection, _visit: Visit) {
  loop {
    connection.mark_idle()
    line = connection.read_line(max_line_size)
    match parse_or_refuse(edit connection, line) else continue {
      :join(_) => refuse(edit connection, "You have joined a town already.")
      :quit => return
      :blank => {}
    }
  }
}

// People type these lines by hand, so a mistake doesn't end the connection. The listener itself
// closes one that begins as a browser's request does.
fn parse_or_refuse(edit connection: Connection, line: [u8]) -> Command? {
  command.parse(line) catch mistake {
    refuse(edit connection, mistake.reason)
    return none
  }
}

fn refuse(edit connection: Connection, reason: Str) { connection.send("Sorry. {reason}\n") }

// The listener calls this whenever a connection ends, unless handle_connection returned normally.
pub fn send_goodbye(socket: net.Conn, reason: listener.EndReason) {
  _ = Net.write(socket, match reason {
    :full => "The server is full. Goodbye.\n"
    :draining => "The server is stopping. Goodbye.\n"
    :idle => "You were silent for too long. Goodbye.\n"
    :too_long => "That line is too long. Goodbye.\n"
    :stopped(_) | :closed | :aborted => return
  })
}
