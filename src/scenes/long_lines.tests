// Lines of over 256 bytes, and browsers' requests.
import server/scenarios { write_bytes }
import ./helpers {
  Chatter, dribble_until, hear_at, move, receive, send, too_long, warning, with_game, with_server,
}

test "a stranger whose line is too long can still join" with scenarios {
  with_server(() => {
    _ = receive("ann")
    expect send("ann", "{"x".repeat(300)}\n") == too_long
    expect send("ann", "join ann\n").starts_with("Welcome to belfry.\n")
  })
}

test "a member's line may have 256 bytes, in any pieces, and no more" with scenarios {
  with_server(() => {
    _ = send("ann", "join ann\n")
    expect send("ann", "{"look".pad_end(256)}\r") == ""
    expect send("ann", "\n").starts_with("Here now: ann.\n")

    expect send("ann", "look".pad_end(each(257, 258))) == ""
    expect send("ann", "\n") == too_long
  })
}

test "a line that's too long costs a player nothing" with scenarios {
  with_game(() => {
    _ = move("ann", "register GG")
    _ = receive("bob")
    expect send("ann", "{"x".repeat(257)}\n") == too_long
    for _ in 0..100 { expect send("ann", " ".repeat(10_000)) == "" }
    expect send("ann", "quit\n") == too_long
    expect receive("bob") == ""
    expect send("ann", "look\n").contains("Scores: ann 5, bob 0\n")
    expect send("ann", "{"x".repeat(256)}\n")
      == "Sorry. That isn't a command. For a list, type: help\n"
  })
}

// These sizes, and sums of them, fall on both sides of the limit and of the server's buffers.
table Padding   | size: Size {
  nothing       | 0
  byte          | 1
  nearly_a_line | 250
  line          | 256
  page          | 4096
  flood         | 70_000
}

// Each piece arrives by itself, and is a command followed by spaces.
type Pieces = List<(Chatter, Padding)> where 1 <= it.size <= 6

test "any long line is refused once, and none of it is carried out" (pieces: Pieces, has_cr: Bool)
    with scenarios {
  set_time_limit(120s)
  with_game(() => {
    _ = receive("stranger")
    before = send("ann", "look\n")
    texts = pieces.map(((word, padding)) => word.line + " ".repeat(padding.size))
    filler = " ".repeat(max(257 - texts.sum(text => text.size), 0))
    for name in ["ann", "stranger"] {
      for text in [filler] + texts { expect send(name, text) == "" }
      if has_cr { expect send(name, "\r") == "" }
      expect send(name, "\nregister\n").lines() == [
        too_long.trim(),
        "Sorry. Write a name as one word, from the notes C, E and G: register CEG",
      ]
    }

    expect send("ann", "look\n") == before and receive("bob") == ""
  })
}

test "a player whose line never ends is told the news, warned and timed out" with scenarios {
  with_game(() => {
    _ = move("ann", "register GG")
    expect send("ann", "x".repeat(300)) == ""
    dribble_until("ann", Clock.monotonic() + 10s)
    began = move("bob", "register C")
    news = write_bytes("ann", "", 100ms).bytes()
    expect news.starts_with("\nbob registers C for 8 points.\n")
    expect news.ends_with("Your turn: register NOTES, or challenge.\n")

    dribble_until("ann", began + 4m)
    expect hear_at("ann", began + 4m) == warning
    dribble_until("ann", began + 5m)
    expect hear_at("ann", began + 5m) == "You ran out of time. Goodbye.\n"
  })
}

test "a browser's request is closed, however long its first line is" with scenarios {
  with_server(() => {
    _ = send("ann", "join ann\n")
    _ = receive("browser")
    start = each("POST /", "OPTIONS /", "GET http://host/") + "a".repeat(each(1, 300, 100_000))
    rest = " HTTP/1.1\r\nHost: host\r\n\r\njoin eve\n"
    pieces: List<Text> = if each(true, false) { [start + rest] } else { [start, rest] }
    var is_closed = false
    for piece in pieces {
      reply = write_bytes("browser", piece, 1s)
      expect not reply.bytes().contains("Sorry.")
      is_closed = reply.is_closed()
      if is_closed { break }
    }

    expect is_closed and receive("ann") == ""
  })
}

test "a long line that only resembles a browser's request is refused, and the client can join"
    with scenarios {
  with_server(() => {
    _ = receive("ann")
    start = each("join ", "JOIN ", "cat /", " /", "GET READY ", "\nGET /")
    expect send("ann", "{start}{"x".repeat(300)}\n") == too_long
    expect send("ann", "join ann\n").starts_with("Welcome to belfry.\n")
  })
}
