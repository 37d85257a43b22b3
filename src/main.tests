// These tests run the real main on a simulated network and clock.
import tasks
import server/scenarios
import ./computer { Level }
import ./town_model { Model, Step }
import ./scenes/helpers {
  Guests, advice_in, finish_game, gather, invite, move, moves_in, play_ruby, receive, send,
  start_game_of_three, start_modeled_game, take_step, with_five_computers, with_flags, with_game,
  with_seed, with_server,
}

test "a game needs a town, and two players" with scenarios {
  with_server(() => {
    expect send("ann", "start\n").ends_with("Sorry. First type: join NAME\n")
    _ = send("ann", "join ann\n")
    expect send("ann", "start\n") == "Sorry. A game needs at least 2 players.\n"
    expect send("ann", "r c\n") == "Sorry. No game is under way. To begin one, type: start\n"
  })
}

test "each player is dealt in, and sees only their own cards" with scenarios {
  with_server(() => {
    _ = send("ann", "join ann\n")
    _ = send("bob", "join bob\n")
    _ = receive("ann")
    opening = "bob starts a game.\n\n== Round 1 of 5 ==\nScores: ann 0, bob 0\nRoll: EG GGE ECEC\n"
    expect send("bob", "start\n") == "{opening}Your cards: C C C E G\nWaiting for ann.\n"
    expect receive("ann") == "{opening}Your cards: C G G G G\nYour turn: register NOTES.\n"
  })
}

test "a name is announced, and a refusal is private and changes nothing" with scenarios {
  with_game(() => {
    before = send("ann", "look\n")
    expect send("bob", "register C\n") == "Sorry. It isn't your turn.\n"
    expect send("bob", "start\n") == "Sorry. A game is under way.\n"
    expect send("ann", "register E\n") == "Sorry. You don't hold the cards for that name.\n"
    expect send("ann", "look\n") == before

    news = "\nann registers GC for 5 points.\nRoll: EG GC GGE ECEC\n"
    expect send("ann", "register gc\n").starts_with(news)
    expect receive("bob")
      == "{news}Your cards: C C C E G\nYour turn: register NOTES, or challenge.\n"
  })
}

test "when all but one have left, the game ends and another can begin" with scenarios {
  with_game(() => {
    _ = send("ann", "r g\nquit\n")
    expect receive("bob").ends_with(
      "ann leaves.\n\n== Game over ==\nScores: ann 8 (left), bob 0\nbob wins! To play again, type: start\n"
    )
    expect send("cat", "join cat\nstart\n").contains("Scores: bob 0, cat 0\n")
  })
}

test "when two players start at once, there's one game" with scenarios {
  with_server(() => {
    for i in 0..2 { _ = send("p{i}", "join p{i}\n") }
    replies = simulate(only: [], () => tasks.map_index(2, i => send("p{i}", "start\n")))
    expect replies.all(reply => reply.count("starts a game") == 1)
    expect replies.count(reply => reply.contains("Sorry. A game is under way.")) == 1
  })
}

test "a successful challenge is shown to everyone, with both lists" with scenarios {
  with_game(() => {
    _ = send("cat", "join cat\n")
    _ = send("ann", "register G\n")
    ruling = """
      bob challenges ann!
      The challenge succeeds. The run GGEG can be read in two ways:
        |G G E|G|
        |G|G|E G|
      ann is fined 10 points.
      """
    heading = "\n== Round 2 of 5 ==\nScores: ann -2, bob 0\n"
    expect send("bob", "challenge\n").contains("{ruling}\n{heading}")
    expect receive("ann").contains("{ruling}\nann could have registered C.\n{heading}")
    expect receive("cat").contains("{ruling}\n{heading}")
  })
}

test "a name that only begins another survives a challenge" with scenarios {
  with_game(() => {
    expect send("ann", "register GG\n").contains("Roll: EG GG GGE ECEC\n")
    expect send("bob", "challenge\n").contains("""
      The challenge fails. No run of notes, however long, can be read in two ways.
      bob is fined 10 points.
      bob could have registered C.

      == Round 2 of 5 ==
      Scores: ann 5, bob -10
      """)
  })
}

test "when everyone challenges twice at once, one fine is paid" with scenarios {
  with_game(() => {
    _ = send("ann", "register G\n")
    _ = simulate(
      only: [],
      () => tasks.map(["ann", "bob"], name => send(name, "challenge\nchallenge\n")),
    )
    expect send("ann", "look\n").contains("== Round 2 of 5 ==\nScores: ann -2, bob 0\n")
  })
}

test "quitting just as one is challenged doesn't dodge the fine" with scenarios {
  with_server(() => {
    _ = start_game_of_three()
    _ = send("cat", "register G\n")
    expect send("ann", "register C\n").contains("Roll: C G EC ECC CEGC\n")
    moves = [("ann", "quit\n"), ("bob", "challenge\n")]
    _ = simulate(only: [], () => tasks.map(moves, ((name, line)) => send(name, line)))

    heard = send("cat", "look\n")
    expect heard.count("The run ECC can be read in two ways:\n  |E C|C|\n  |E C C|\n") == 1
    expect heard.contains("== Round 2 of 5 ==\nScores: ann -2 (left), bob 0, cat 8\n")
    expect heard.ends_with("Waiting for bob.\n")
  })
}

test "an easy player misses a run of four notes, and is fined as a person would be" with scenarios {
  with_server(() => {
    invite(["ruby"])
    _ = send("ann", "start\n")
    expect send("ann", "register G\n") == """

      ann registers G for 8 points.
      Roll: G EG GGE ECEC
      Your cards: C C G G G
      Waiting for ruby.

      ruby registers C for 8 points.
      Roll: C G EG GGE ECEC
      Your cards: C C G G G
      Your turn: register NOTES, or challenge.

      """
    heard = send("ann", "challenge\n")
    expect heard.contains(
      "ruby is fined 10 points.\nruby could have challenged.\n\n== Round 2 of 5 ==\nScores: ann 8, ruby -2\n"
    )
    expect moves_in(heard) == ["ann challenges ruby!", "ruby registers E"]
  })
}

test "a hard player pounces, and bluffs when it has no safe name" with scenarios {
  with_server(() => {
    invite(["ruby hard"])
    heard = send("ann", "start\nregister G\n")
    expect moves_in(heard) == ["ann registers G", "ruby challenges ann!"]
    expect heard.contains("ann is fined 10 points.\n")
    expect moves_in(send("ann", "register C\n")) == ["ann registers C", "ruby registers GE"]
    expect moves_in(send("ann", "register GG\n")) == ["ann registers GG", "ruby registers G"]

    ruling = send("ann", "challenge\n")
    expect ruling.contains("== Round 3 of 5 ==\nScores: ann 11, ruby 3\n")
    expect moves_in(ruling) == ["ann challenges ruby!", "ruby registers C"]
  })
}

test "a run of six notes gets past a medium player, but not a hard one" with scenarios {
  with_server(() => {
    (level, answer, scores) = each(
      ("medium", "ruby registers CCE", "ann 10, ruby 11"),
      ("hard", "ruby challenges ann!", "ann 0, ruby 8"),
    )
    invite(["ruby {level}"])
    expect moves_in(send("ann", "start\nregister GG\n")) == ["ann registers GG", "ruby registers C"]
    expect moves_in(send("ann", "register GE\n")) == ["ann registers GE", answer]
    expect send("ann", "look\n").contains("Scores: {scores}\n")
  })
}

test "a computer player's challenge gets the usual ruling, whatever run it heard" with scenarios {
  with_server(() => {
    invite(["ruby easy"])
    opening = send("ann", "start\nregister GGG\n")
    expect moves_in(opening) == ["ann registers GGG", "ruby registers C"]

    heard = send("ann", "register G\n")
    expect heard.contains("ruby challenges ann!\nThe challenge succeeds. The run GGGG can be read")
    expect heard.contains("Scores: ann 1, ruby 8\n")
  })
}

test "computer players open a game, and play each other until it's a person's turn" with scenarios {
  with_server(() => {
    invite(["ruby", "opal hard"])
    expect moves_in(send("ann", "start\n")) == ["opal registers E"]

    heard = send("ann", "register G\n")
    expect moves_in(heard) == [
      "ann registers G",
      "ruby registers GC",
      "opal challenges ruby!",
      "ruby registers C",
      "opal registers CG",
    ]
    expect heard.contains("Scores: ann 8, ruby -5, opal 8\n")
    expect heard.contains("opal registers CG for 5 points.\nRoll: C CG EC CGG GEEG\n")
    expect heard.ends_with("Your turn: register NOTES, or challenge.\n")
  })
}

test "a game ends when its last person goes, even if somebody is watching" with scenarios {
  with_server(() => {
    invite(["ruby", "opal hard"])
    _ = send("ann", "start\n")
    _ = send("dan", "join dan\n")
    expect send("dan", "invite jet\ndismiss ruby\n") == "Sorry. A game is under way.\n".repeat(2)
    _ = send("ann", "quit\n")
    expect receive("dan") == """
      ann leaves.

      == Game over ==
      Scores: ann 0 (left), ruby 0, opal 8
      opal wins! To play again, type: start

      """
    expect send("dan", "look\n").starts_with("Here now: ruby (easy), opal (hard), dan.\n")
    _ = send("dan", "quit\n")
    expect send("newcomer", "join ruby\n").contains("Welcome to belfry.\nHere now: ruby.\n")
  })
}

test "a person who has had no turn opens the last round" with scenarios {
  with_five_computers(1891, heard => {
    expect heard.count("beryl is fined") == 4 and heard.count("Your turn") == 1
    expect heard.ends_with("""
      == Round 5 of 5 ==
      Scores: ann 0, ruby 8, jade 5, onyx 5, beryl -11, opal 0
      Roll: EE EEC GEEG
      Your cards: C E G G G
      Your turn: register NOTES.

      """)
  })
}

test "a person who has had no turn opens the last round, even if it would have reached them"
    with scenarios {
  with_five_computers(515, heard => {
    (_, last_round) = heard.cut_text("== Round 5 of 5 ==\n")
    expect last_round is some(text) and moves_in(text) == []
    expect heard.contains("Roll: GE EEC GCEC\n") and heard.ends_with("Your turn: register NOTES.\n")
  })
}

test "once a person has moved, the loser opens the last round" with scenarios {
  with_five_computers(9, heard => {
    expect heard.contains("== Round 4 of 5 ==") and not heard.contains("== Round 5 of 5 ==")
    (fourth, fifth) = send("ann", "register GC\n").cut_text("== Round 5 of 5 ==\n")
    expect fourth.contains("beryl is fined 10 points.\n")
    expect fifth is some(text)
      and text.lines()[1] == "Roll: GC EGE GGEG"
      and text.lines()[3] == "Waiting for beryl."
  })
}

test "a fined player is told a safe name, once" with scenarios {
  with_server(() => {
    expect play_ruby("hard", ["register G"]).ends_with("""
      Waiting for ruby.

      ruby challenges ann!
      The challenge succeeds. The run GGEG can be read in two ways:
        |G G E|G|
        |G|G|E G|
      ann is fined 10 points.
      ann could have registered C.

      == Round 2 of 5 ==
      Scores: ann -2, ruby 0
      Roll: EG CGC CECE
      Your cards: C C G G G
      Your turn: register NOTES.

      """)
    expect advice_in(send("ann", "look\n")) == []
  })
}

test "advice counts the cards that the losing name spent" with scenarios {
  with_server(() => {
    expect play_ruby("hard", ["register GC"]).contains("Your cards: C E G G G\nYour turn")
    heard = send("ann", "register E\n")
    expect heard.contains("ann is fined 10 points.\nann could have registered GE.\n\n")
    expect heard.lines().all(line => not (line.starts_with("Your cards") and line.has('E')))
  })
}

test "a player who missed a confusion is told that they could have challenged" with scenarios {
  with_server(() => {
    expect play_ruby("easy", ["register C", "register G"])
      .contains("ann is fined 10 points.\nann could have challenged.\n\n")
  })
}

test "a challenger who loses is told a safe name" with scenarios {
  with_server(() => {
    expect play_ruby("hard", ["register C", "challenge"]).contains("""
      ann is fined 10 points.
      ann could have registered GG.

      == Round 2 of 5 ==
      Scores: ann -2, ruby 5
      """)
  })
}

test "a trapped player is told that they had no safe name, whatever they tried and then drew"
    with scenarios {
  with_server(() => {
    expect play_ruby("hard", ["register C", "register GG"])
      .ends_with("Your cards: C C G G G\nYour turn: register NOTES, or challenge.\n")
    expect send("ann", each("register G\n", "challenge\n"))
      .contains("ann is fined 10 points.\nann had no safe name.\n\n")
  })
}

test "each round ends with advice, and the last comes before the game is over" with scenarios {
  with_server(() => {
    heard = play_ruby("hard", ["r G\nr C\nr G\nr G\nr G\nr C"])
    expect advice_in(heard)
      == ["C", "GG", "C", "C", "CC"].map(name => "ann could have registered {name}.")
    expect heard.ends_with("""
      ann is fined 10 points.
      ann could have registered CC.

      == Game over ==
      Scores: ann -2, ruby 5
      ruby wins! To play again, type: start

      """)
  })
}

test "README.md's example runs as shown" with scenarios {
  with_game(() => {
    _ = send("ann", "register G\n")
    expect send("bob", "challenge\n").starts_with("""

      ann registers G for 8 points.
      Roll: G EG GGE ECEC
      Your cards: C C C E G
      Your turn: register NOTES, or challenge.

      bob challenges ann!
      The challenge succeeds. The run GGEG can be read in two ways:
        |G G E|G|
        |G|G|E G|
      ann is fined 10 points.

      == Round 2 of 5 ==
      """)
    expect advice_in(receive("ann")) == ["ann could have registered C."]
  })
}

test "those who weren't fined are only told advice that follows from the roll" with scenarios {
  with_game(() => {
    _ = send("cat", "join cat\n")
    (names, line, is_public) = each(
      ("C CG", "ann could have registered GG.", false),
      ("C CG GG EE", "ann had no safe name.", false),
      ("C E G", "ann could have challenged.", true),
    )

    players = ["ann", "bob"]
    moves = names.words().map(name => "register {name}\n") + ["challenge\n"]
    var heard = Map<Text, Text>()
    for i, typed in moves {
      heard.get_or_insert(players[i % 2], "").add(send(players[i % 2], typed))
    }

    for name in ["ann", "bob", "cat"] { heard.get_or_insert(name, "").add(receive(name)) }

    for name, text in heard {
      expect advice_in(text) == if is_public or name == "ann" { [line] } else { [] }
    }
  })
}

test "nobody is told of a fined computer player's cards" with scenarios {
  with_server(() => {
    heard = play_ruby("hard", ["register G", "register C", "register GG", "challenge"])
    expect heard.contains("ruby is fined 10 points.\n\n== Round 3 of 5 ==\n")
  })
}

test "a newcomer isn't told of the cards of a fined player who had their name" with scenarios {
  with_server(() => {
    _ = start_game_of_three()
    _ = move("cat", "register G")
    _ = move("ann", "register C\nquit")
    expect send("newcomer", "join ann\n").contains("Welcome")
    news = "ann is fined 10 points.\n\n== Round 2 of 5 ==\n"
    expect send("bob", "challenge\n").contains(news)
    expect receive("newcomer").contains(news)
  })
}

type Steps = List<Step> where it.size <= 60

test "a town is told just what a plain model says" (seed: u16, steps: Steps) with scenarios {
  set_time_limit(120s)
  with_seed(seed, () => {
    var model = Model(seed)
    _ = start_modeled_game(edit model)
    for step in steps { take_step(edit model, step) }
    finish_game(edit model)
  })
}

type FewSteps = List<Step> where it.size <= 20

test "a town with computer players agrees with the model, from one game to the next" (
  seed: u16,
  guests: Guests,
  games: [(FewSteps, FewSteps); 2],
) with scenarios {
  set_time_limit(120s)
  with_seed(seed, () => {
    var model = Model(seed)
    gather(edit model, guests)
    for (before, during) in games {
      for step in before + [:join(:ann), :start(:ann)] + during { take_step(edit model, step) }
      finish_game(edit model)
    }
  })
}

test "a town whose computer players keep the first rounds agrees with the model" with scenarios {
  seed = each(1891, 515, 9)
  with_seed(seed, () => {
    var model = Model(seed)
    gather(edit model, List.filled(4, (Level.easy, false)) + [(Level.hard, false)])
    take_step(edit model, :start(:ann))
    finish_game(edit model)
  })
}

type VisitCount = Int where 8 <= it <= 11

test "a town with many visitors agrees with the model" (games: [(VisitCount, FewSteps); 2])
    with scenarios {
  set_time_limit(120s)
  with_server(() => {
    var model = Model(7)
    for (visits, steps) in games {
      take_step(edit model, :quit(:dan))
      _ = start_modeled_game(edit model)
      for _ in 0..visits {
        for step in [Step.quit(:dan), :join(:dan)] { take_step(edit model, step) }
      }

      for step in steps + [:quit(:dan), :join(:dan)] { take_step(edit model, step) }
      finish_game(edit model)
    }
  })
}

test "without a seed, games are dealt differently" with scenarios {
  with_flags([], () => {
    var deals = Set<Text>()
    for i in 0..5 {
      _ = send("ann{i}", "join ann town{i}\n")
      (_, deal) = send("bob{i}", "join bob town{i}\nstart\n").cut_text("Roll: ")
      deals.add(deal else panic("no game began"))
    }

    expect deals.size == 5
  })
}

test "a move gets the first refusal that applies" with scenarios {
  with_game(() => {
    for (line, reason) in [
      ("challenge", "Nobody has registered a name yet, and the founders are never confusing."),
      ("register CGGGGG", "A name has 1 to 5 notes."),
      ("register EG", "You don't hold the cards for that name."),
    ] {
      expect send("ann", "{line}\n") == "Sorry. {reason}\n"
    }

    expect send("ann", "register GGCGG\n").starts_with("\nann registers GGCGG for 1 point.\n")
    _ = receive("bob")
    expect send("bob", "register EG\n") == "Sorry. That name is on the roll already.\n"
  })
}

test "a challenge that's typed ahead meets the computer's next name" with scenarios {
  with_server(() => {
    heard = play_ruby("easy", ["register G", "challenge\nchallenge"])
    (first, rest) = heard.cut_text("== Round 2 of 5 ==\n")
    second = rest else panic("round 2 didn't begin")
    expect first.contains("ann challenges ruby!\nThe challenge succeeds.")
    expect moves_in(second) == ["ruby registers E", "ann challenges ruby!"]
    expect second.contains("The challenge fails.")
    expect second.contains(
      "ann could have registered G.\n\n== Round 3 of 5 ==\nScores: ann -2, ruby 6\n"
    )
  })
}

test "players who tie after five rounds are told that they share the win" with scenarios {
  with_game(() => {
    for (opener, name, challenger) in [
      ("ann", "GCG", "bob"),
      ("bob", "CE", "ann"),
      ("ann", "EC", "bob"),
      ("bob", "GG", "ann"),
    ] {
      _ = move(opener, "register {name}")
      _ = move(challenger, "challenge")
    }

    _ = move("bob", "register G")
    ending = """
      == Game over ==
      Scores: ann -12, bob -12
      ann and bob share the win! To play again, type: start

      """
    expect send("ann", "challenge\n").ends_with(ending)
    expect receive("bob").ends_with(ending)
  })
}
