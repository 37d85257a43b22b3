// The five minutes that a turn may last, and its warning.
import tasks
import server/scenarios { close, wait, write_bytes }
import ../town_model { Model }
import ./helpers {
  Guests, SlowSteps, expect_to_run_out, gather, hear_at, invite, move, moves_in, play_slowly,
  receive, send, start_game_of_three, start_modeled_game, take_step, wait_until, warning, with_game,
  with_server,
}

test "a losing player can't win by never moving" with scenarios {
  with_game(() => {
    _ = send("ann", "register G\n")
    began = move("bob", "challenge")
    _ = receive("ann")
    for half_minutes in 1..10 {
      time = began + 30s * half_minutes
      expect hear_at("ann", time) == if half_minutes == 8 { warning } else { "" }
      expect send("ann", "\n") == ""
    }

    expect hear_at("bob", began + 5m) == """
      ann ran out of time.

      == Game over ==
      Scores: ann -2 (left), bob 0
      bob wins! To play again, type: start

      """
    reply = write_bytes("ann", "", 1s)
    expect reply.bytes() == "You ran out of time. Goodbye.\n"
    expect reply.is_closed()
  })
}

test "only the player who holds up a game is dropped, five minutes into their turn" with scenarios {
  with_game(() => {
    wait(4m + 50s)
    began = move("ann", "register G")
    expect receive("bob").ends_with("Your turn: register NOTES, or challenge.\n")
    expect_to_run_out("bob", began)
    expect receive("ann").contains("ann wins!")
    expect send("ann", "look\n").starts_with("Here now: ann.\n")
  })
}

test "visitors don't keep a silent player in their turn" with scenarios {
  with_game(() => {
    _ = send("ann", each("", "regis", "look\nregis"))
    wait(3m)
    _ = send("cat", "join cat\nquit\n")
    wait(2m)
    expect receive("ann") == "cat arrives.\ncat leaves.\n{warning}You ran out of time. Goodbye.\n"
    expect receive("bob").contains("bob wins!")
  })
}

test "half a line doesn't hold up a game for ever" with scenarios {
  with_game(() => {
    _ = send("ann", "regis")
    wait(5m)
    expect receive("bob").contains("bob wins!")
  })
}

test "half a line typed while waiting neither costs a player time nor earns any" with scenarios {
  with_game(() => {
    _ = send("bob", "chall")
    wait(4m + 50s)
    began = move("ann", "register G")
    expect receive("bob").ends_with("Your turn: register NOTES, or challenge.\n")
    wait(3m)
    _ = send("bob", each("", "en"))
    expect_to_run_out("bob", began)
  })
}

test "a challenger who loses gets five minutes more to open the next round" with scenarios {
  with_game(() => {
    wait(4m + 49s)
    first = move("ann", "register GG")
    expect receive("bob").contains("ann registers GG for 5 points.\n")
    expect hear_at("bob", first + 4m) == warning
    wait_until(first + 4m + 50s)
    second = move("bob", "challenge")
    expect receive("ann").contains("== Round 2 of 5 ==\nScores: ann 5, bob -10\n")

    expect hear_at("bob", second + 4m) == warning
    wait_until(second + 4m + 55s)
    expect send("bob", "register C\n").starts_with("\nbob registers C for 8 points.\n")
    expect receive("ann").ends_with("Your turn: register NOTES, or challenge.\n")
  })
}

test "looking, help, a refusal, a visitor and half a line earn no time" with scenarios {
  with_server(() => {
    _ = start_game_of_three()
    _ = move("cat", "register G")
    began = move("ann", "register C")
    for (time, line) in [(1m, "look"), (2m, "help")] {
      wait_until(began + time)
      _ = move("bob", line)
    }

    wait_until(began + 3m)
    expect send("bob", "register GGGGG\n") == "Sorry. You don't hold the cards for that name.\n"
    wait_until(began + 3m + 30s)
    _ = send("dan", "join dan\n")
    expect receive("bob") == "dan arrives.\n"
    expect hear_at("bob", began + 4m) == warning
    wait_until(began + 4m + 30s)
    expect send("bob", "chall") == ""
    wait_until(began + 4m + 40s)
    _ = send("dan", "quit\n")
    expect receive("bob") == "dan leaves.\n"
    for name in ["ann", "cat"] { expect not receive(name).contains(warning) }

    expect hear_at("bob", began + 5m) == "You ran out of time. Goodbye.\n"
    for (name, ending) in [("ann", "Waiting for cat.\n"), ("cat", "or challenge.\n")] {
      heard = receive(name)
      expect heard.starts_with("bob ran out of time.\nRoll: ") and heard.ends_with(ending)
    }

    wait_until(began + 5m + 4m + 50s)
    ruling = send("cat", "challenge\n")
    expect ruling.contains("The challenge succeeds. The run ECC can be read in two ways:\n")
    expect ruling.contains("== Round 2 of 5 ==\nScores: ann -2, bob 0 (left), cat 8\n")
    expect ruling.ends_with("Waiting for ann.\n")
  })
}

test "another player's leaving doesn't begin a new turn" with scenarios {
  with_server(() => {
    began = start_game_of_three()
    _ = receive("cat")
    wait_until(began + 3m)
    _ = send("bob", "quit\n")
    heard = receive("cat")
    expect heard.starts_with("bob leaves.\n") and heard.ends_with("Your turn: register NOTES.\n")
    expect_to_run_out("cat", began)
    expect receive("ann").ends_with("ann wins! To play again, type: start\n")
  })
}

test "a player who never stops looking is warned once, and runs out on time" with scenarios {
  set_time_limit(120s)
  with_game(() => {
    _ = move("ann", "register G")
    began = move("bob", "challenge")
    var heard = ""
    while Clock.monotonic() < began + 4m + 59s { heard.add(send("ann", "look\nlook\n")) }
    (last, news) = tasks.all(
      () => {
        var replies = ""
        while not replies.contains("Goodbye.") { replies.add(send("ann", "look\n".repeat(20))) }
        replies
      },
      () => hear_at("bob", began + 5m),
    )

    expect heard.count(warning) == 1 and not last.contains(warning)
    expect last.ends_with("Your turn: register NOTES.\nYou ran out of time. Goodbye.\n")
    expect news.starts_with("ann ran out of time.\n") and news.contains("bob wins!")
  })
}

test "each town keeps its own time" with scenarios {
  with_server(() => {
    var turns = List<MonotonicTime>()
    for i, pause in [3m, 10s, 25s] {
      wait(pause)
      _ = send("ann{i}", "join ann town{i}\n")
      turns.push(move("bob{i}", "join bob town{i}\nstart"))
      _ = receive("ann{i}")
    }

    tasks.each_index(3, i => expect_to_run_out("ann{i}", turns[i]))
  })
}

test "a move or a departure just as the time is up has one outcome, for everybody" with scenarios {
  with_server(() => {
    began = start_game_of_three()
    wait_until(began + 5m - 1ms * each(0, 2, 20))
    lines = [("cat", "register G\n"), ("bob", each("look\n", "quit\n"))]
    replies = simulate(only: [], () => tasks.map(lines, ((name, line)) => send(name, line)))

    heard = receive("ann")
    has_moved = heard.contains("cat registers G")
    expect heard.count("cat ran out of time.") == if has_moved { 0 } else { 1 }
    expect (replies[0] + receive("cat")).contains("You ran out of time.") == not has_moved
    expect not heard.contains("cat leaves.") and not heard.contains("cat wins")
    expect not heard.contains("ann ran out") and not heard.contains("bob ran out")
  })
}

test "a computer player moves when a person goes out, and the next has five minutes"
    with scenarios {
  with_server(() => {
    invite(["ruby hard"])
    _ = send("cat", "join cat\n")
    _ = send("ann", "start\n")
    ended = move("cat", "register G") + 5m
    (heard, news) = if each(true, false) {
      (hear_at("cat", ended), "ann ran out of time.\n")
    } else {
      wait_until(ended - 10ms)
      close("ann")
      (receive("cat"), "ann leaves.\n")
    }

    expect heard.starts_with(news) and moves_in(heard) == ["ruby registers E"]
    expect_to_run_out("cat", ended)
  })
}

test "a turn with no move lasts exactly five minutes, whatever anybody does" (steps: SlowSteps)
    with scenarios {
  set_time_limit(120s)
  with_server(() => {
    var model = Model(7)
    began = start_modeled_game(edit model)
    play_slowly(edit model, began, steps)
  })
}

test "computer players take none of a person's five minutes" (guests: Guests, steps: SlowSteps)
    with scenarios {
  set_time_limit(120s)
  with_server(() => {
    var model = Model(7)
    gather(edit model, guests)
    began = Clock.monotonic()
    take_step(edit model, :start(:ann))
    play_slowly(edit model, began, steps)
  })
}
