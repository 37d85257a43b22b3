// The advice after a fine, and who reads it.
import server/scenarios
import ./helpers {
  advice_in, move, play_ruby, receive, send, start_game_of_three, with_game, with_server,
}

test "a fined player is told a safe name, once" with scenarios {
  with_server(() => {
    expect play_ruby("hard", ["register G"]).ends_with("""
      Waiting for ruby.

      ruby challenges ann!
      The challenge succeeds. The run GGEG can be read in two ways:
        |G G E|G|
        |G|G|E G|
      ann is fined 10 points.
      ann could have registered C.

      == Round 2 of 5 ==
      Scores: ann -2, ruby 0
      Roll: EG CGC CECE
      Your cards: C C G G G
      Your turn: register NOTES.

      """)
    expect advice_in(send("ann", "look\n")) == []
  })
}

test "advice counts the cards that the losing name spent" with scenarios {
  with_server(() => {
    expect play_ruby("hard", ["register GC"]).contains("Your cards: C E G G G\nYour turn")
    heard = send("ann", "register E\n")
    expect heard.contains("ann is fined 10 points.\nann could have registered GE.\n\n")
    expect heard.lines().all(line => not (line.starts_with("Your cards") and line.has('E')))
  })
}

test "a player who missed a confusion is told that they could have challenged" with scenarios {
  with_server(() => {
    expect play_ruby("easy", ["register C", "register G"])
      .contains("ann is fined 10 points.\nann could have challenged.\n\n")
  })
}

test "a challenger who loses is told a safe name" with scenarios {
  with_server(() => {
    expect play_ruby("hard", ["register C", "challenge"]).contains("""
      ann is fined 10 points.
      ann could have registered GG.

      == Round 2 of 5 ==
      Scores: ann -2, ruby 5
      """)
  })
}

test "a trapped player is told that they had no safe name, whatever they tried and then drew"
    with scenarios {
  with_server(() => {
    expect play_ruby("hard", ["register C", "register GG"])
      .ends_with("Your cards: C C G G G\nYour turn: register NOTES, or challenge.\n")
    expect send("ann", each("register G\n", "challenge\n"))
      .contains("ann is fined 10 points.\nann had no safe name.\n\n")
  })
}

test "each round ends with advice, and the last comes before the game is over" with scenarios {
  with_server(() => {
    heard = play_ruby("hard", ["r G\nr C\nr G\nr G\nr G\nr C"])
    expect advice_in(heard)
      == ["C", "GG", "C", "C", "CC"].map(name => "ann could have registered {name}.")
    expect heard.ends_with("""
      ann is fined 10 points.
      ann could have registered CC.

      == Game over ==
      Scores: ann -2, ruby 5
      ruby wins! To play again, type: start

      """)
  })
}

test "those who weren't fined are only told advice that follows from the roll" with scenarios {
  with_game(() => {
    _ = send("cat", "join cat\n")
    (names, line, is_public) = each(
      ("C CG", "ann could have registered GG.", false),
      ("C CG GG EE", "ann had no safe name.", false),
      ("C E G", "ann could have challenged.", true),
    )

    players = ["ann", "bob"]
    moves = names.words().map(name => "register {name}\n") + ["challenge\n"]
    var heard = Map<Text, Text>()
    for i, typed in moves {
      heard.get_or_insert(players[i % 2], "").add(send(players[i % 2], typed))
    }

    for name in ["ann", "bob", "cat"] { heard.get_or_insert(name, "").add(receive(name)) }

    for name, text in heard {
      expect advice_in(text) == if is_public or name == "ann" { [line] } else { [] }
    }
  })
}

test "nobody is told of a fined computer player's cards" with scenarios {
  with_server(() => {
    heard = play_ruby("hard", ["register G", "register C", "register GG", "challenge"])
    expect heard.contains("ruby is fined 10 points.\n\n== Round 3 of 5 ==\n")
  })
}

test "a newcomer isn't told of the cards of a fined player who had their name" with scenarios {
  with_server(() => {
    _ = start_game_of_three()
    _ = move("cat", "register G")
    _ = move("ann", "register C\nquit")
    expect send("newcomer", "join ann\n").contains("Welcome")
    news = "ann is fined 10 points.\n\n== Round 2 of 5 ==\n"
    expect send("bob", "challenge\n").contains(news)
    expect receive("newcomer").contains(news)
  })
}
