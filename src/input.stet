// Reads a client's next line, however long, and works out what to do about it. Whatever doesn't
// depend on having joined a town is settled here.
//
// People type these lines by hand, so a mistake doesn't end the connection. The listener itself
// closes one that begins as a browser's request does, even while its first line is being skipped.
import tasks
import server/listener { Connection, EndReason }
import ./command { Action, Mistake }
import ./wording { sorry }

const max_line_size = 256
const too_long_size = max_line_size + 2  // This much is too long, even if it ends with a CR.

pub type Request =
  | join(town: Text, name: Text)
  | act(Action)
  | answer(Text)  // the help, or what's wrong with the line
  | quit
  | nothing  // a blank line, or no line yet

// Waits for as long as the listener allows.
pub fn next_request(edit connection: Connection) -> Request {
  read_request(edit connection, reader => reader.read_line(max_line_size))
}

// The same for a client who is also sent news. It gives up with `:nothing` when there may be some
// to send, and fails after `timeout` with no input. `bell` rings whenever `has_news` may be true.
pub fn next_request_or_news(
  edit connection: Connection,
  timeout: Duration,
  bell: tasks.Notify,
  has_news: concurrent nonblocking fn() -> Bool,
) -> Request {
  if not wait_for_line(edit connection, timeout, bell, has_news) { return :nothing }

  // Unlike read_line, this lets the other members' tasks run between the lines of a burst.
  read_request(edit connection, reader => reader.read_line_or(max_line_size, bell, has_news))
}

// `read_line` returns none if it gave way to news.
fn read_request(
  edit connection: Connection,
  read_line: fn(edit Connection) -> List<u8>? fails EndReason,
) -> Request {
  found = read_line(edit connection) catch :too_long {
    connection.skip_line()
    return :answer(sorry(Mistake.too_long.reason))
  }

  line = found else return :nothing
  parsed = command.parse(line) catch mistake { return :answer(sorry(mistake.reason)) }
  match parsed {
    :join(town, name) => :join(town, name)
    :act(action) => :act(action)
    :help => :answer(wording.help())
    :quit => :quit
    :blank => :nothing
  }
}

// Returns true once a line's end has arrived, or false if there may be news to send first.
fn wait_for_line(
  edit connection: Connection,
  timeout: Duration,
  bell: tasks.Notify,
  has_news: concurrent nonblocking fn() -> Bool,
) -> Bool {
  while not connection.buffered().has('\n') {
    // Of a long line, just enough is kept for `read_request` to refuse it when it ends. Its sender
    // may never pause, so their news can't wait for that.
    if connection.buffered_size() > too_long_size {
      connection.skip(connection.buffered_size() - too_long_size)
      connection.flush()
      return false
    }

    match connection.wait_for_more_input_or(bell, timeout, has_news) {
      :input => {}
      :condition_met => return false
      :timed_out => fail EndReason.idle
    }
  }

  true
}
