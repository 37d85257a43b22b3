// What a client may type, and what it's told of its mistakes.
import server/scenarios { write_bytes }
import ./helpers { receive, send, with_game, with_server }

test "a client is greeted, survives a typing mistake, joins and quits" with scenarios {
  with_server(() => {
    expect receive("ann").starts_with("Names Made of Chimes\n")
    expect send("ann", "jion ann\n\n").starts_with("Sorry. That isn't a command.")
    expect send("ann", "Join Ann\r\n").starts_with("Welcome to belfry.\nHere now: ann.\n")
    expect send("ann", "join bob\n") == "Sorry. You have joined a town already.\n"

    reply = write_bytes("ann", "quit\n", 1s)
    expect reply.bytes() == "Goodbye.\n"
    expect reply.is_closed()
  })
}

test "a stranger can quit, and a member survives a typing mistake" with scenarios {
  with_server(() => {
    reply = write_bytes("stranger", "quit\n", 1s)
    expect reply.bytes().ends_with("help\nGoodbye.\n")
    expect reply.is_closed()

    _ = send("ann", "join ann\n")
    expect send("ann", "lok\n") == "Sorry. That isn't a command. For a list, type: help\n"
    expect send("ann", "look\n").starts_with("Here now: ann.\n")
  })
}

test "a client has to join first, by a plain name, and only once" with scenarios {
  with_server(() => {
    bad_name = "Sorry. A player's or a town's name is 1 to 16 letters or digits.\n"
    _ = receive("ann")
    for line in ["look", "challenge"] {
      expect send("ann", "{line}\n") == "Sorry. First type: join NAME\n"
    }

    expect send("ann", "join r-2\n") == bad_name
    expect send("ann", "join\tANN\tHarbor\n").starts_with("Welcome to harbor.\nHere now: ann.\n")
    expect send("ann", "join r-2\n") == bad_name
    expect send("ann", "join bob\n") == "Sorry. You have joined a town already.\n"
  })
}

test "help gives the rules, before and after joining" with scenarios {
  with_server(() => {
    _ = receive("ann")
    rules = send("ann", "help\n")
    expect rules.contains("1 to 5 notes score 8, 5, 3, 2, 1 points.")
    expect rules.contains("A turn lasts 5 minutes at most.")
    expect rules.contains("invite NAME [LEVEL]") and rules.contains("dismiss NAME")
    expect rules.contains("easy (the default), medium or hard")
    expect rules.lines().all(line => line.size <= 80)
    _ = send("ann", "join ann\n")
    expect send("ann", "help\n") == rules
  })
}

test "a one-word command with another word after it isn't a command" with scenarios {
  with_game(() => {
    for line in ["start now", "look x", "challenge bob", "help me", "quit now"] {
      expect send("ann", "{line}\n") == "Sorry. That isn't a command. For a list, type: help\n"
    }

    expect receive("bob") == ""
    expect send("ann", "look\n").ends_with("Your turn: register NOTES.\n")
  })
}

test "a join, an invitation or a dismissal with the wrong words is told what to type"
    with scenarios {
  with_server(() => {
    _ = receive("ann")
    for line in ["join", "join a b c"] {
      expect send("ann", "{line}\n") == "Sorry. Type: join NAME [TOWN]\n"
    }

    _ = send("ann", "join ann\n")
    for line in ["invite", "invite hard", "invite EASY", "invite ruby hard now"] {
      expect send("ann", "{line}\n") == "Sorry. Type: invite NAME [LEVEL]\n"
    }

    for line in ["dismiss", "dismiss ruby now"] {
      expect send("ann", "{line}\n") == "Sorry. Type: dismiss NAME\n"
    }

    expect send("ann", "look\n").starts_with("Here now: ann.\n")
    expect send("ann", "invite hard easy\n") == "ann invites hard (easy).\n"
    expect send("ann", "dismiss hard\n") == "ann dismisses hard.\n"
  })
}

test "a command's usage comes before any other refusal, even before joining or in a game"
    with scenarios {
  with_game(() => {
    _ = receive("stranger")
    name = each("stranger", "ann", "bob")
    expect send(name, "join r-2 b c\ninvite medium\ndismiss r-2 now\n") == """
      Sorry. Type: join NAME [TOWN]
      Sorry. Type: invite NAME [LEVEL]
      Sorry. Type: dismiss NAME

      """
  })
}
