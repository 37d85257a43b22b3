// How computer players play, and that they leave a person a turn.
import server/scenarios
import ./helpers { invite, moves_in, play_ruby, receive, send, with_five_computers, with_server }

test "an easy player misses a run of four notes, and is fined as a person would be" with scenarios {
  with_server(() => {
    invite(["ruby"])
    _ = send("ann", "start\n")
    expect send("ann", "register G\n") == """

      ann registers G for 8 points.
      Roll: G EG GGE ECEC
      Your cards: C C G G G
      Waiting for ruby.

      ruby registers C for 8 points.
      Roll: C G EG GGE ECEC
      Your cards: C C G G G
      Your turn: register NOTES, or challenge.

      """
    heard = send("ann", "challenge\n")
    expect heard.contains(
      "ruby is fined 10 points.\nruby could have challenged.\n\n== Round 2 of 5 ==\nScores: ann 8, ruby -2\n"
    )
    expect moves_in(heard) == ["ann challenges ruby!", "ruby registers E"]
  })
}

test "a hard player pounces, and bluffs when it has no safe name" with scenarios {
  with_server(() => {
    invite(["ruby hard"])
    heard = send("ann", "start\nregister G\n")
    expect moves_in(heard) == ["ann registers G", "ruby challenges ann!"]
    expect heard.contains("ann is fined 10 points.\n")
    expect moves_in(send("ann", "register C\n")) == ["ann registers C", "ruby registers GE"]
    expect moves_in(send("ann", "register GG\n")) == ["ann registers GG", "ruby registers G"]

    ruling = send("ann", "challenge\n")
    expect ruling.contains("== Round 3 of 5 ==\nScores: ann 11, ruby 3\n")
    expect moves_in(ruling) == ["ann challenges ruby!", "ruby registers C"]
  })
}

test "a run of six notes gets past a medium player, but not a hard one" with scenarios {
  with_server(() => {
    (level, answer, scores) = each(
      ("medium", "ruby registers CCE", "ann 10, ruby 11"),
      ("hard", "ruby challenges ann!", "ann 0, ruby 8"),
    )
    invite(["ruby {level}"])
    expect moves_in(send("ann", "start\nregister GG\n")) == ["ann registers GG", "ruby registers C"]
    expect moves_in(send("ann", "register GE\n")) == ["ann registers GE", answer]
    expect send("ann", "look\n").contains("Scores: {scores}\n")
  })
}

test "a computer player's challenge gets the usual ruling, whatever run it heard" with scenarios {
  with_server(() => {
    invite(["ruby easy"])
    opening = send("ann", "start\nregister GGG\n")
    expect moves_in(opening) == ["ann registers GGG", "ruby registers C"]

    heard = send("ann", "register G\n")
    expect heard.contains("ruby challenges ann!\nThe challenge succeeds. The run GGGG can be read")
    expect heard.contains("Scores: ann 1, ruby 8\n")
  })
}

test "computer players open a game, and play each other until it's a person's turn" with scenarios {
  with_server(() => {
    invite(["ruby", "opal hard"])
    expect moves_in(send("ann", "start\n")) == ["opal registers E"]

    heard = send("ann", "register G\n")
    expect moves_in(heard) == [
      "ann registers G",
      "ruby registers GC",
      "opal challenges ruby!",
      "ruby registers C",
      "opal registers CG",
    ]
    expect heard.contains("Scores: ann 8, ruby -5, opal 8\n")
    expect heard.contains("opal registers CG for 5 points.\nRoll: C CG EC CGG GEEG\n")
    expect heard.ends_with("Your turn: register NOTES, or challenge.\n")
  })
}

test "a challenge that's typed ahead meets the computer's next name" with scenarios {
  with_server(() => {
    heard = play_ruby("easy", ["register G", "challenge\nchallenge"])
    (first, rest) = heard.cut_text("== Round 2 of 5 ==\n")
    second = rest else panic("round 2 didn't begin")
    expect first.contains("ann challenges ruby!\nThe challenge succeeds.")
    expect moves_in(second) == ["ruby registers E", "ann challenges ruby!"]
    expect second.contains("The challenge fails.")
    expect second.contains(
      "ann could have registered G.\n\n== Round 3 of 5 ==\nScores: ann -2, ruby 6\n"
    )
  })
}

test "a game ends when its last person goes, even if somebody is watching" with scenarios {
  with_server(() => {
    invite(["ruby", "opal hard"])
    _ = send("ann", "start\n")
    _ = send("dan", "join dan\n")
    expect send("dan", "invite jet\ndismiss ruby\n") == "Sorry. A game is under way.\n".repeat(2)
    _ = send("ann", "quit\n")
    expect receive("dan") == """
      ann leaves.

      == Game over ==
      Scores: ann 0 (left), ruby 0, opal 8
      opal wins! To play again, type: start

      """
    expect send("dan", "look\n").starts_with("Here now: ruby (easy), opal (hard), dan.\n")
    _ = send("dan", "quit\n")
    expect send("newcomer", "join ruby\n").contains("Welcome to belfry.\nHere now: ruby.\n")
  })
}

test "a person who has had no turn opens the last round" with scenarios {
  with_five_computers(1891, heard => {
    expect heard.count("beryl is fined") == 4 and heard.count("Your turn") == 1
    expect heard.ends_with("""
      == Round 5 of 5 ==
      Scores: ann 0, ruby 8, jade 5, onyx 5, beryl -11, opal 0
      Roll: EE EEC GEEG
      Your cards: C E G G G
      Your turn: register NOTES.

      """)
  })
}

test "a person who has had no turn opens the last round, even if it would have reached them"
    with scenarios {
  with_five_computers(515, heard => {
    (_, last_round) = heard.cut_text("== Round 5 of 5 ==\n")
    expect last_round is some(text) and moves_in(text) == []
    expect heard.contains("Roll: GE EEC GCEC\n") and heard.ends_with("Your turn: register NOTES.\n")
  })
}

test "once a person has moved, the loser opens the last round" with scenarios {
  with_five_computers(9, heard => {
    expect heard.contains("== Round 4 of 5 ==") and not heard.contains("== Round 5 of 5 ==")
    (fourth, fifth) = send("ann", "register GC\n").cut_text("== Round 5 of 5 ==\n")
    expect fourth.contains("beryl is fined 10 points.\n")
    expect fifth is some(text)
      and text.lines()[1] == "Roll: GC EGE GGEG"
      and text.lines()[3] == "Waiting for beryl."
  })
}
