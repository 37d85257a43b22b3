// When the server hangs up on a silent client, and when it stops.
import server/scenarios { checkpoint, send_sigterm, wait, write_bytes }
import ./helpers { hear_at, move, receive, send, start_game_of_three, with_game, with_server }

test "outside a game, a silent client is dropped after ten minutes" with scenarios {
  with_server(() => {
    _ = receive("stranger")
    _ = send("ann", "join ann\n")
    wait(9m)
    expect receive("stranger") == "" and receive("ann") == ""
    wait(2m)
    for name in ["stranger", "ann"] {
      expect receive(name) == "You were silent for too long. Goodbye.\n"
    }
  })
}

test "between games, half a line earns a member ten minutes more" with scenarios {
  with_server(() => {
    _ = send("ann", "join ann\n")
    wait(9m)
    typed = Clock.monotonic()
    _ = send("ann", "sta".pad_end(each(3, 300)))
    expect hear_at("ann", typed + 10m) == "You were silent for too long. Goodbye.\n"
  })
}

test "between games, an arrival earns a silent member ten minutes more" with scenarios {
  with_server(() => {
    _ = send("ann", "join ann\n")
    wait(9m)
    _ = send("bob", "join bob\n")
    wait(9m)
    expect receive("ann") == "bob arrives.\n"
  })
}

test "nobody is dropped for silence while they wait or watch, even with half a line"
    with scenarios {
  with_server(() => {
    _ = start_game_of_three()
    _ = send("dan", "join dan\n{"x".repeat(each(0, 300))}")
    _ = send("bob", "chall")
    for (name, line) in [("cat", "register G"), ("ann", "register C")] {
      wait(4m + 50s)
      _ = move(name, line)
    }

    wait(4m + 50s)
    expect send("bob", "enge\n").contains("bob challenges ann!")
    expect send("dan", "\nlook\n").contains("Here now: ann, bob, cat, dan.\n")
  })
}

test "a shutdown doesn't wait for an idle client" with scenarios {
  with_server(() => {
    _ = send("ann", "join ann\n")
    since = checkpoint()
    send_sigterm()
    expect since.exit_codes() == [0]
    expect checkpoint().at - since.at < 1000
    expect receive("ann") == "The server is stopping. Goodbye.\n"
  })
}

test "a shutdown says goodbye to players, watchers and strangers" with scenarios {
  with_game(() => {
    _ = send("cat", "join cat\n")
    _ = receive("stranger")
    since = checkpoint()
    send_sigterm()
    expect since.exit_codes() == [0]
    for name in ["ann", "bob", "cat", "stranger"] {
      reply = write_bytes(name, "", 1s)
      expect reply.bytes().ends_with("The server is stopping. Goodbye.\n")
      expect reply.is_closed()
    }
  })
}
