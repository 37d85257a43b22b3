// These tests run the real main on a simulated network and clock.
import tasks
import server/scenarios { checkpoint, close, send_sigterm, wait, write_bytes }

fn with_server(scenario: fn()) {
  scenarios.run(main, settings: ["--listen", "127.0.0.1:8090"], scenario)
}

// Sends text on the named connection, which stays open, and returns what arrives within a second.
fn send(connection: Str, text: Str) -> Text {
  write_bytes(connection, text, 1s).bytes().utf8_lossy()
}

fn receive(connection: Str) -> Text { send(connection, "") }

test "a client is greeted, survives a typing mistake, joins and quits" with scenarios {
  with_server(() => {
    expect receive("ann").starts_with("Names Made of Chimes\n")
    expect send("ann", "jion ann\n\n").starts_with("Sorry. That isn't a command.")
    expect send("ann", "Join Ann\r\n").starts_with("Welcome to belfry. Here now: ann.\n")
    expect send("ann", "join bob\n") == "Sorry. You have joined a town already.\n"

    reply = write_bytes("ann", "quit\n", 1s)
    expect reply.bytes() == "Goodbye.\n"
    expect reply.is_closed()
  })
}

test "a name is taken in one town, until its connection ends" with scenarios {
  with_server(() => {
    _ = send("first", "join ann\n")
    expect send("second", "join ann\n").ends_with("Sorry. Somebody in that town has that name.\n")
    expect send("third", "join ann harbor\n").contains("Welcome to harbor. Here now: ann.\n")
    close("first")
    wait(1s)
    expect send("second", "join ann\n").starts_with("Welcome to belfry. Here now: ann.\n")
  })
}

test "a town hears who comes and goes, and other towns don't" with scenarios {
  with_server(() => {
    _ = send("ann", "join ann\n")
    _ = send("far", "join far harbor\n")
    expect send("bob", "join bob\n").contains("Here now: ann, bob.\n")
    close("bob")
    wait(1s)
    expect receive("ann") == "bob arrives.\nbob leaves.\n"
    expect receive("far") == ""
  })
}

test "of seven clients that join at once, six get in" with scenarios {
  with_server(() => {
    replies = simulate(only: [], () => tasks.map_index(7, i => send("p{i}", "join p{i}\n")))
    expect replies.count(reply => reply.contains("Welcome")) == 6
    expect replies.count(reply => reply.contains("That town is full.")) == 1
  })
}

test "a line that's too long ends the connection" with scenarios {
  with_server(() => {
    reply = write_bytes("ann", "c".repeat(300), 1s)
    expect reply.bytes().ends_with("That line is too long. Goodbye.\n")
    expect reply.is_closed()
  })
}

test "a shutdown doesn't wait for an idle client" with scenarios {
  with_server(() => {
    _ = send("ann", "join ann\n")
    since = checkpoint()
    send_sigterm()
    expect since.exit_codes() == [0]
    expect checkpoint().at - since.at < 1000
    expect receive("ann") == "The server is stopping. Goodbye.\n"
  })
}
