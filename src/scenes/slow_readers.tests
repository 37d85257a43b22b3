// Clients that fall behind in reading, or stop.
import server/scenarios { close, wait, write_bytes }
import ./helpers {
  hear_at, invite, make_noise, move, moves_in, receive, send, start_game_of_three, stop_reading,
  wait_until, with_game, with_server,
}

test "a client that's less than 64 KB behind misses nothing" with scenarios {
  with_server(() => {
    _ = send("ann", "join ann\n")
    make_noise(400)
    heard = receive("ann")
    expect heard.size > 110_000
    expect heard.count("== Game over ==") == 400
    expect send("ann", "look\n").starts_with("Here now: ann.\n")
  })
}

test "a client that falls too far behind is told so, closed and taken out of its town"
    with scenarios {
  with_server(() => {
    _ = send("ann", "join ann\n")
    make_noise(500)
    reply = write_bytes("ann", "", 1s)
    expect reply.bytes().ends_with("You fell too far behind.\nGoodbye.\n")
    expect reply.is_closed()
    expect send("bob", "join bob\n").contains("Here now: bob.\n")
  })
}

test "a client that never reads again is dropped a minute after the network fills" with scenarios {
  with_server(() => {
    _ = send("ann", "join ann\n")
    make_noise(250)
    expect send("bob", "join bob\n").contains("Here now: ann, bob.\n")
    wait(61s)
    expect receive("bob") == "ann leaves.\n"
  })
}

test "a player who is slow to read runs out on time, and their late move isn't taken"
    with scenarios {
  with_game(() => {
    began = move("ann", "register G")
    wait_until(began + 4m + 30s)
    _ = receive("bob")
    stop_reading("bob", each("challenge", "register C", "quit"))
    expect hear_at("ann", began + 5m)
      == "bob ran out of time.\n\n== Game over ==\nScores: ann 8, bob 0 (left)\nann wins! To play again, type: start\n"

    reply = write_bytes("bob", "", 1s)
    expect reply.bytes().ends_with("leave\nYou ran out of time. Goodbye.\n")
    expect reply.is_closed()
    expect receive("ann") == ""
  })
}

test "a computer player doesn't wait for a stuck client that has run out of time" with scenarios {
  with_server(() => {
    invite(["ruby hard"])
    _ = send("cat", "join cat\n")
    _ = send("ann", "start\n")
    began = move("cat", "register G")
    wait_until(began + 4m + 30s)
    stop_reading("ann", "challenge")
    expect moves_in(hear_at("cat", began + 5m)) == ["ruby registers E"]
  })
}

test "a player who ran out of time may watch at once, whatever their old connection does"
    with scenarios {
  with_server(() => {
    began = start_game_of_three()
    wait_until(began + 4m + 30s)
    stop_reading("cat", "register G")
    wait_until(began + 5m + 1s)
    seen = send("newcomer", "join cat\nr g\n")
    expect seen.contains("Scores: ann 0, bob 0, cat 0 (left)\n")
    expect seen.ends_with("Sorry. You're watching this game, and will play in the next.\n")

    // In the next game, the name has a seat again.
    _ = send("bob", "quit\n")
    expect send("newcomer", "start\n").contains("Scores: ann 0, cat 0\n")
    _ = receive("ann")
    if each(true, false) {
      expect receive("cat").ends_with("leave\nYou ran out of time. Goodbye.\n")
    }

    close("cat")
    wait(2m)
    expect receive("ann") == ""
    expect send("newcomer", "look\n").starts_with("Here now: ann, cat.\n")
  })
}
