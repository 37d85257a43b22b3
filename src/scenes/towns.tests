// Joining a town, and inviting and dismissing its computer players.
import tasks
import server/scenarios { close, wait }
import ./helpers { invite, receive, send, start_game_of_three, with_game, with_server }

test "a name is taken in one town, until its connection ends" with scenarios {
  with_server(() => {
    _ = send("first", "join ann\n")
    expect send("second", "join ann\n").ends_with("Sorry. Somebody in that town has that name.\n")
    expect send("third", "join ann harbor\n").contains("Welcome to harbor.\nHere now: ann.\n")
    close("first")
    wait(1s)
    expect send("second", "join ann\n").starts_with("Welcome to belfry.\nHere now: ann.\n")
  })
}

test "a town hears who comes and goes, and other towns don't" with scenarios {
  with_server(() => {
    _ = send("ann", "join ann\n")
    _ = send("far", "join far harbor\n")
    expect send("bob", "join bob\n").contains("Here now: ann, bob.\n")
    close("bob")
    wait(1s)
    expect receive("ann") == "bob arrives.\nbob leaves.\n"
    expect receive("far") == ""
  })
}

test "of seven clients that join at once, six get in" with scenarios {
  with_server(() => {
    replies = simulate(only: [], () => tasks.map_index(7, i => send("p{i}", "join p{i}\n")))
    expect replies.count(reply => reply.contains("Welcome")) == 6
    expect replies.count(reply => reply.contains("That town is full.")) == 1
  })
}

test "somebody who arrives during a game watches it, and sees no cards" with scenarios {
  with_game(() => {
    expect send("cat", "join cat\n").ends_with("bob 0\nRoll: EG GGE ECEC\nWaiting for ann.\n")
    expect send("cat", "r c\n") == "Sorry. You're watching this game, and will play in the next.\n"
    _ = send("ann", "r g\n")
    expect receive("cat")
      == "\nann registers G for 8 points.\nRoll: G EG GGE ECEC\nWaiting for bob.\n"
  })
}

test "taking the name of a player who has left doesn't take their seat" with scenarios {
  with_server(() => {
    _ = start_game_of_three()
    _ = send("ann", "quit\n")
    seen = send("newcomer", "join ann\nr c\n")
    expect seen.contains("Scores: ann 0 (left), bob 0, cat 0\n")
    expect not seen.contains("Your cards")
    expect seen.ends_with("Sorry. You're watching this game, and will play in the next.\n")
  })
}

test "a town's only member is told how to play the computer" with scenarios {
  with_server(() => {
    prompt = "When everyone is here, type: start\n"
    alone = "Here now: ann.\n{prompt}To play the computer, type: invite NAME\n"
    expect send("ann", "join ann\n").ends_with(alone)
    _ = send("ann", "invite ruby\n")
    expect send("ann", "look\n") == "Here now: ann, ruby (easy).\n{prompt}"
    expect send("ann", "dismiss ruby\nlook\n") == "ann dismisses ruby.\n{alone}"
  })
}

test "anybody may invite or dismiss a computer player, and the town is told" with scenarios {
  with_server(() => {
    expect send("ann", "invite ruby\n").ends_with("Sorry. First type: join NAME\n")
    _ = send("ann", "join ann\n")
    expect send("ann", "invite ruby\n") == "ann invites ruby (easy).\n"
    expect send("bob", "join bob\n").contains("Here now: ann, ruby (easy), bob.\n")
    news = "bob invites opal (hard).\nbob dismisses ruby.\n"
    expect send("bob", "invite Opal HARD\ndismiss RUBY\n") == news
    expect receive("ann") == "bob arrives.\n{news}"
    expect send("ann", "look\n").starts_with("Here now: ann, bob, opal (hard).\n")
  })
}

test "an invitation or a dismissal gets the first refusal that applies" with scenarios {
  with_server(() => {
    invite(["ruby", "opal", "jade", "onyx", "jet"])
    before = send("ann", "look\n")
    for (line, reason) in [
      ("invite r-2 expert", "A player's or a town's name is 1 to 16 letters or digits."),
      ("invite flint expert", "A level is easy, medium or hard."),
      ("invite ruby", "Somebody in that town has that name."),
      ("invite ann", "Somebody in that town has that name."),
      ("invite flint", "This town is full."),
      ("dismiss ann", "No computer player here has that name."),
      ("dismiss flint", "No computer player here has that name."),
    ] {
      expect send("ann", "{line}\n") == "Sorry. {reason}\n"
    }

    expect send("ann", "look\n") == before
    _ = send("ann", "start\n")
    expect send("ann", "invite ruby expert\n") == "Sorry. A level is easy, medium or hard.\n"
    for line in ["invite ruby", "invite flint", "dismiss ruby", "dismiss flint"] {
      expect send("ann", "{line}\n") == "Sorry. A game is under way.\n"
    }
  })
}

test "computer players go with the last person, however they leave" with scenarios {
  with_server(() => {
    invite(["ruby"])
    if each(true, false) { _ = send("ann", "start\n") }
    match each("quit", "hang up", "say nothing") {
      "quit" => _ = send("ann", "quit\n")
      "hang up" => close("ann")
      else => wait(10m)
    }

    wait(1s)
    expect send("newcomer", "join ruby\n").contains("Welcome to belfry.\nHere now: ruby.\n")
  })
}

test "a person who joins a full town replaces its latest computer player" with scenarios {
  with_server(() => {
    invite(["ruby", "opal", "jade", "onyx", "jet"])
    expect send("bob", "join jet\n").ends_with("Sorry. Somebody in that town has that name.\n")
    expect send("ann", "look\n").starts_with(
      "Here now: ann, ruby (easy), opal (easy), jade (easy), onyx (easy), jet (easy).\n"
    )

    expect send("bob", "join bob\n").starts_with("Welcome to belfry.\n")
    expect receive("ann") == "jet leaves.\nbob arrives.\n"
    expect send("bob", "dismiss RUBY\n") == "bob dismisses ruby.\n"
    expect receive("ann") == "bob dismisses ruby.\n"
    expect send("bob", "look\n")
      .starts_with("Here now: ann, opal (easy), jade (easy), onyx (easy), bob.\n")

    _ = send("cat", "join cat\n")
    _ = send("dan", "join dan\n")
    expect receive("ann") == "cat arrives.\nonyx leaves.\ndan arrives.\n"
  })
}

test "during a game, a full town keeps its computer players" with scenarios {
  with_server(() => {
    invite(["ruby", "opal", "jade", "onyx", "jet"])
    _ = send("ann", "start\n")
    expect send("bob", "join bob\n")
      .ends_with("Sorry. That town is full. Try another: join NAME TOWN\n")
    expect receive("ann") == ""
  })
}

test "when people join and invite at once, the people get the seats" with scenarios {
  with_server(() => {
    invite(["ruby", "opal", "jade"])
    replies =
      simulate(only: [], () => tasks.map_index(6, i => send("p{i}", "join p{i}\ninvite c{i}\n")))
    expect replies.count(reply => reply.contains("Welcome")) == 5
    expect replies.count(reply => reply.contains("That town is full.")) == 1

    _ = receive("ann")
    (members, _) = send("ann", "look\n").cut('\n')
    expect members.count(", p") == 5 and not members.contains("(easy)")
  })
}
