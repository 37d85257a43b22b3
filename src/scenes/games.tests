// Games between people: the deal, names, challenges and the ending.
import tasks
import server/scenarios
import ./helpers {
  advice_in, move, receive, send, start_game_of_three, with_flags, with_game, with_server,
}

const readme: [u8] = embed "../../README.md"

test "README.md's first game runs as shown" with scenarios {
  (_, rest) = readme.utf8_lossy().cut_text("```text\n")
  (shown, _) = (rest else panic("README.md has no example")).cut_text("```")
  with_server(() => {
    var played = receive("ann")
    for line in shown.lines() {
      if line.strip_prefix("> ") is some(typed) {
        played.add("{line}\n" + send("ann", "{typed}\n"))
      }
    }

    expect played == shown
  })
}

test "a challenger reads the name and then the ruling, and the loser reads advice" with scenarios {
  with_game(() => {
    _ = send("ann", "register G\n")
    expect send("bob", "challenge\n").starts_with("""

      ann registers G for 8 points.
      Roll: G EG GGE ECEC
      Your cards: C C C E G
      Your turn: register NOTES, or challenge.

      bob challenges ann!
      The challenge succeeds. The run GGEG can be read in two ways:
        |G G E|G|
        |G|G|E G|
      ann is fined 10 points.

      == Round 2 of 5 ==
      """)
    expect advice_in(receive("ann")) == ["ann could have registered C."]
  })
}

test "a game needs a town, and two players" with scenarios {
  with_server(() => {
    expect send("ann", "start\n").ends_with("Sorry. First type: join NAME\n")
    _ = send("ann", "join ann\n")
    expect send("ann", "start\n") == "Sorry. A game needs at least 2 players.\n"
    expect send("ann", "r c\n") == "Sorry. No game is under way. To begin one, type: start\n"
  })
}

test "each player is dealt in, and sees only their own cards" with scenarios {
  with_server(() => {
    _ = send("ann", "join ann\n")
    _ = send("bob", "join bob\n")
    _ = receive("ann")
    opening = "bob starts a game.\n\n== Round 1 of 5 ==\nScores: ann 0, bob 0\nRoll: EG GGE ECEC\n"
    expect send("bob", "start\n") == "{opening}Your cards: C C C E G\nWaiting for ann.\n"
    expect receive("ann") == "{opening}Your cards: C G G G G\nYour turn: register NOTES.\n"
  })
}

test "without a seed, games are dealt differently" with scenarios {
  with_flags([], () => {
    var deals = Set<Text>()
    for i in 0..5 {
      _ = send("ann{i}", "join ann town{i}\n")
      (_, deal) = send("bob{i}", "join bob town{i}\nstart\n").cut_text("Roll: ")
      deals.add(deal else panic("no game began"))
    }

    expect deals.size == 5
  })
}

test "when two players start at once, there's one game" with scenarios {
  with_server(() => {
    for i in 0..2 { _ = send("p{i}", "join p{i}\n") }
    replies = simulate(only: [], () => tasks.map_index(2, i => send("p{i}", "start\n")))
    expect replies.all(reply => reply.count("starts a game") == 1)
    expect replies.count(reply => reply.contains("Sorry. A game is under way.")) == 1
  })
}

test "a name is announced, and a refusal is private and changes nothing" with scenarios {
  with_game(() => {
    before = send("ann", "look\n")
    expect send("bob", "register C\n") == "Sorry. It isn't your turn.\n"
    expect send("bob", "start\n") == "Sorry. A game is under way.\n"
    expect send("ann", "register E\n") == "Sorry. You don't hold the cards for that name.\n"
    expect send("ann", "look\n") == before

    news = "\nann registers GC for 5 points.\nRoll: EG GC GGE ECEC\n"
    expect send("ann", "register gc\n").starts_with(news)
    expect receive("bob")
      == "{news}Your cards: C C C E G\nYour turn: register NOTES, or challenge.\n"
  })
}

test "a move gets the first refusal that applies" with scenarios {
  with_game(() => {
    for (line, reason) in [
      ("challenge", "Nobody has registered a name yet, and the founders are never confusing."),
      ("register CGGGGG", "A name has 1 to 5 notes."),
      ("register EG", "You don't hold the cards for that name."),
    ] {
      expect send("ann", "{line}\n") == "Sorry. {reason}\n"
    }

    expect send("ann", "register GGCGG\n").starts_with("\nann registers GGCGG for 1 point.\n")
    _ = receive("bob")
    expect send("bob", "register EG\n") == "Sorry. That name is on the roll already.\n"
  })
}

test "a successful challenge is shown to everyone, with both lists" with scenarios {
  with_game(() => {
    _ = send("cat", "join cat\n")
    _ = send("ann", "register G\n")
    ruling = """
      bob challenges ann!
      The challenge succeeds. The run GGEG can be read in two ways:
        |G G E|G|
        |G|G|E G|
      ann is fined 10 points.
      """
    heading = "\n== Round 2 of 5 ==\nScores: ann -2, bob 0\n"
    expect send("bob", "challenge\n").contains("{ruling}\n{heading}")
    expect receive("ann").contains("{ruling}\nann could have registered C.\n{heading}")
    expect receive("cat").contains("{ruling}\n{heading}")
  })
}

test "a name that only begins another survives a challenge" with scenarios {
  with_game(() => {
    expect send("ann", "register GG\n").contains("Roll: EG GG GGE ECEC\n")
    expect send("bob", "challenge\n").contains("""
      The challenge fails. No run of notes, however long, can be read in two ways.
      bob is fined 10 points.
      bob could have registered C.

      == Round 2 of 5 ==
      Scores: ann 5, bob -10
      """)
  })
}

test "when everyone challenges twice at once, one fine is paid" with scenarios {
  with_game(() => {
    _ = send("ann", "register G\n")
    _ = simulate(
      only: [],
      () => tasks.map(["ann", "bob"], name => send(name, "challenge\nchallenge\n")),
    )
    expect send("ann", "look\n").contains("== Round 2 of 5 ==\nScores: ann -2, bob 0\n")
  })
}

test "quitting just as one is challenged doesn't dodge the fine" with scenarios {
  with_server(() => {
    _ = start_game_of_three()
    _ = send("cat", "register G\n")
    expect send("ann", "register C\n").contains("Roll: C G EC ECC CEGC\n")
    moves = [("ann", "quit\n"), ("bob", "challenge\n")]
    _ = simulate(only: [], () => tasks.map(moves, ((name, line)) => send(name, line)))

    heard = send("cat", "look\n")
    expect heard.count("The run ECC can be read in two ways:\n  |E C|C|\n  |E C C|\n") == 1
    expect heard.contains("== Round 2 of 5 ==\nScores: ann -2 (left), bob 0, cat 8\n")
    expect heard.ends_with("Waiting for bob.\n")
  })
}

test "when all but one have left, the game ends and another can begin" with scenarios {
  with_game(() => {
    _ = send("ann", "r g\nquit\n")
    expect receive("bob").ends_with(
      "ann leaves.\n\n== Game over ==\nScores: ann 8 (left), bob 0\nbob wins! To play again, type: start\n"
    )
    expect send("cat", "join cat\nstart\n").contains("Scores: bob 0, cat 0\n")
  })
}

test "players who tie after five rounds are told that they share the win" with scenarios {
  with_game(() => {
    for (opener, name, challenger) in [
      ("ann", "GCG", "bob"),
      ("bob", "CE", "ann"),
      ("ann", "EC", "bob"),
      ("bob", "GG", "ann"),
    ] {
      _ = move(opener, "register {name}")
      _ = move(challenger, "challenge")
    }

    _ = move("bob", "register G")
    ending = """
      == Game over ==
      Scores: ann -12, bob -12
      ann and bob share the win! To play again, type: start

      """
    expect send("ann", "challenge\n").ends_with(ending)
    expect receive("bob").ends_with(ending)
  })
}
