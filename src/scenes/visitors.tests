// The limit on what a game is told of its visitors.
import server/scenarios { close, wait }
import ../town_model { Person }
import ./helpers {
  Chatter, move, receive, send, start_game_of_three, too_many_visitors, visit, with_game,
  with_server,
}

// test/floods.py has 20,000 visitors, who would take more than a turn here.
test "a player who isn't reading is told of only ten visits in a hundred, and plays on"
    with scenarios {
  with_game(() => {
    _ = move("ann", "register GG")
    _ = move("bob", "challenge\nregister C")
    _ = receive("ann")
    visit("eve", times: 100)
    expect receive("ann") == "eve arrives.\neve leaves.\n".repeat(10) + too_many_visitors
    expect send("ann", "register GG\n").starts_with("\nann registers GG for 5 points.\n")
  })
}

test "once visitors go unannounced, players don't, and the next game counts afresh" with scenarios {
  with_server(() => {
    _ = start_game_of_three()
    visit("dan", times: 11)
    for name in ["ann", "bob", "cat"] { expect receive(name).ends_with(too_many_visitors) }

    expect send("eve", "join eve\n")
      .contains("Welcome to belfry.\nHere now: ann, bob, cat, eve.\n\n== Round 1 of 5 ==\n")
    for name in ["ann", "bob", "cat"] { expect receive(name) == "" }
    expect send("ann", "look\n").starts_with("Here now: ann, bob, cat, eve.\n")

    _ = send("cat", "quit\n")
    for name in ["ann", "bob", "eve"] { expect receive(name).starts_with("cat leaves.\n") }
    visit("cat")
    for name in ["ann", "bob", "eve"] { expect receive(name) == "" }

    _ = send("bob", "quit\n")
    expect receive("ann").starts_with("bob leaves.\n\n== Game over ==\n")
    visit("dan")
    expect receive("ann") == "dan arrives.\ndan leaves.\n"
    _ = move("ann", "start")
    visit("dan")
    expect receive("ann") == "dan arrives.\ndan leaves.\n"
  })
}

test "each town counts its own visitors" with scenarios {
  with_game(() => {
    _ = send("cat", "join cat harbor\n")
    _ = move("dan", "join dan harbor\nstart")
    _ = receive("cat")
    visit("eve", times: 11)
    expect receive("ann") == "eve arrives.\neve leaves.\n".repeat(10) + too_many_visitors

    _ = move("eve", "join eve harbor\nquit")
    expect receive("cat") == "eve arrives.\neve leaves.\n"
    expect receive("ann") == ""
  })
}

// Each visitor tries for a name and types two lines. They hang up once all of them have.
type Visitors = List<(Person, [Chatter; 2])> where 1 <= it.size <= 6

test "whatever visitors do, they add at most 21 lines to what a player reads" (visitors: Visitors)
    with scenarios {
  set_time_limit(120s)
  with_server(() => {
    _ = start_game_of_three()
    _ = send("cat", "quit\n")
    for name in ["ann", "bob"] { _ = receive(name) }
    for _ in 0..12 {
      for i, (person, lines) in visitors {
        _ = send("visitor{i}", "join {person.name}\n{lines[0].line}\n{lines[1].line}\n")
      }

      for i in 0..visitors.size { close("visitor{i}") }
      wait(1s)
    }

    for name in ["ann", "bob"] { expect receive(name).lines().size <= 21 }
    expect send("ann", "look\n").contains("Scores: ann 0, bob 0, cat 0 (left)\n")
  })
}
