import ./helpers { notes, tunes }

// It's ann's turn, and bob and cat follow her. They all hold the given cards.
fn game_with(roll: Str, hand: Str) -> Game {
  require hand.size == hand_size

  names: List<Text> = ["ann", "bob", "cat"]
  players = names.map(name => Player { name })
  hands = names.map(_ => notes(hand))
  Game { players, roll: tunes(roll), turn: 0, hands, deck: random.new(1) }
}

fn Game.scores(self) -> List<Int> { @players.map(player => player.score) }

test "a game begins with full hands and three founders" (seed: Int) {
  game = Game(["ann", "bob"], seed)
  expect game.hands.map(hand => hand.size) == [5, 5]
  expect game.roll.map(name => name.size) == [2, 3, 4]
  expect game.scores() == [0, 0]
}

test "names score by their length, and the turn goes around" {
  var game = game_with("GG", "CCEEG")
  expect game.register(0, notes("C")) == 8
  expect game.register(1, notes("EC")) == 5
  expect game.register(2, notes("GECEC")) == 1
  expect game.scores() == [8, 5, 1]
  expect game.roll == tunes("GG C EC GECEC")
  expect game.turn == 0
}

test "spent cards are replaced, and the others are kept" (seed: Int) {
  var game = Game { ..game_with("GG", "CCEEG"), deck: random.new(seed) }
  _ = game.register(0, notes("EC"))
  hand = game.hands[0]
  expect hand.size == 5
  expect Note.all.all(note => hand.has(note))
}

test "a spent card is only back in the hand if the deck deals it again" {
  var seen = Set<Tune>()
  for seed in 0..100 {
    var game = Game { ..game_with("GG", "CCCCC"), deck: random.new(seed) }
    _ = game.register(0, notes("CC"))
    seen.add(game.hands[0])
  }

  expect seen == Set.of(tunes("CCCCC CCCCE CCCCG CCCEE CCCEG CCCGG"))
}

test "a refused name changes nothing" {
  before = game_with("CE", "CCEEG")
  var game = copy before
  expect game.register(1, notes("C")) fails :not_your_turn
  expect game.register(0, []) fails :bad_size
  expect game.register(0, notes("CCEEGG")) fails :bad_size
  expect game.register(0, notes("GG")) fails :missing_cards
  expect game.register(0, notes("CE")) fails :on_the_roll
  expect game.players == before.players and game.roll == before.roll and game.turn == 0
  expect game.hands == before.hands
}

test "a successful challenge fines whoever registered last, even if the roll was confusing before" {
  var game = game_with("C E", "CCEEG")
  _ = game.register(0, notes("CE"))
  _ = game.register(1, notes("G"))
  verdict = game.challenge(2)
  expect verdict.confusion == Confusion { first: tunes("C E"), second: tunes("CE") }
  expect game.scores() == [5, 8 - 10, 0]
  expect game.turn == 1
  expect game.roll.map(name => name.size) == [2, 3, 4]
}

test "challenging names that only begin with others fines the challenger" {
  var game = game_with("C CEE", "CCEEG")
  _ = game.register(0, notes("CE"))
  expect game.challenge(1).confusion is none
  expect game.scores() == [5, -10, 0]
  expect game.turn == 1
}

test "advice on a losing name goes by the cards that were spent, not those drawn" (seed: Int) {
  var game = Game { ..game_with("C CE", "CCCEE"), deck: random.new(seed) }
  _ = game.register(0, notes("E"))
  expect game.challenge(1).advice == :register(notes("EE"))

  game = Game { ..game_with("C CE", "CCCCE"), deck: random.new(seed) }
  _ = game.register(0, notes("E"))
  expect game.challenge(1).advice is :no_safe_name
}

test "advice on a failed challenge goes by the challenger's cards, and the whole roll" {
  var game = game_with("GG", "CCCCC")
  game.hands[1] = notes("CEEEE")
  _ = game.register(0, notes("C"))
  expect game.challenge(1).advice == :register(notes("E"))
}

test "whoever vouched for a roll that was confusing already could have challenged" {
  var game = game_with("C E", "CCEEG")
  _ = game.register(0, notes("CE"))
  _ = game.register(1, notes("G"))
  expect game.challenge(2).advice is :challenge
}

test "a challenge needs the turn, and somebody to challenge" {
  var game = game_with("CE", "CCEEG")
  expect game.challenge(0) fails :only_founders
  _ = game.register(0, notes("G"))
  expect game.challenge(0) fails :not_your_turn
  expect game.challenge(2) fails :not_your_turn
  expect game.scores() == [8, 0, 0]
}

test "the fifth challenge ends the game, and a tie is shared" {
  var game = Game { ..game_with("CE", "CCEEG"), rounds_played: 4 }
  _ = game.register(0, notes("G"))
  _ = game.register(1, notes("C"))
  expect not game.is_over()
  _ = game.challenge(2)
  expect game.is_over()
  expect game.leaders().map(player => player.name) == ["ann", "bob"]
  expect game.register(game.turn, notes("C")) fails :game_over
}

test "a player who has left is skipped" {
  var game = game_with("CE", "CCEEG")
  game.leave(0)
  expect game.turn == 1 and game.seat_of("ann") is none
  _ = game.register(1, notes("G"))
  _ = game.register(2, notes("C"))
  expect game.turn == 1
}

test "a roll can be challenged after its defender has left" {
  var game = game_with("C E", "CCEEG")
  _ = game.register(0, notes("CE"))
  game.leave(0)
  expect game.challenge(1).loser() == 0
  expect game.scores() == [5 - 10, 0, 0]
  expect game.turn == 1
}

test "the last player to stay wins, whatever the scores" {
  var game = game_with("CE", "CCEEG")
  _ = game.register(0, notes("G"))
  game.leave(0)
  expect not game.is_over()
  game.leave(1)
  expect game.is_over()
  expect game.leaders().map(player => player.name) == ["cat"]
}

test "computer players don't play on without a person, and the best of them wins" {
  var game = Game(["ann", "ruby", "bob", "opal"], 7, computers: ["ruby", "opal"])
  for seat, score in [20, 3, 20, 5] { game.players[seat].score = score }
  game.leave(0)
  expect not game.is_over()
  game.leave(2)
  expect game.is_over()
  expect game.leaders().map(player => player.name) == ["opal"]
  expect game.register(game.turn, [game.hands[game.turn][0]]) fails :game_over
}

test "a computer player is dealt just what a person would be" (seed: Int) {
  people = Game(["ann", "ruby"], seed)
  mixed = Game(["ann", "ruby"], seed, computers: ["ruby"])
  expect mixed.hands == people.hands and mixed.roll == people.roll and mixed.turn == people.turn
}

test "a game ends with its fifth round, and each loser opens the next" (seed: Int) {
  var game = Game(["ann", "bob", "cat"], seed)
  for _ in 0..5 {
    expect not game.is_over()
    opener = game.turn
    _ = game.register(opener, [game.hands[opener][0]])
    challenger = (opener + 1) % 3
    has_succeeded = game.challenge(challenger).confusion is not none
    expect game.turn == if has_succeeded { opener } else { challenger }
  }

  expect game.is_over()
  expect game.challenge(game.turn) fails :game_over
}

// It's ruby's turn in round 4, and nobody has moved. She and opal are the computer players.
fn fourth_round() -> Game {
  var game = Game(["ann", "bob", "ruby", "opal", "cat"], 7, computers: ["ruby", "opal"])
  hands = game.hands.map(_ => notes("CCEEG"))
  Game { ..game, roll: tunes("C E"), turn: 2, rounds_played: 3, hands }
}

test "if no person has moved, round 5 opens with the next one who is still playing" {
  (leavers, opener): (List<Size>, Size) = each(([], 4), ([4], 0), ([4, 0], 1), ([0, 1], 4))
  var game = fourth_round()
  expect game.register(0, notes("G")) fails :not_your_turn
  _ = game.register(2, notes(each("CE", "G")))
  for seat in leavers { game.leave(seat) }

  _ = game.challenge(3)
  expect game.turn == opener
}

test "a person's move leaves round 5 to the loser, even if it ends round 4" {
  var game = fourth_round()
  _ = game.register(2, notes("CE"))
  _ = game.register(3, notes("G"))
  expect game.challenge(4).loser() == 3 and game.turn == 3
}

test "a move by a person who has since left still leaves round 5 to the loser" {
  var game = Game { ..fourth_round(), turn: 1 }
  _ = game.register(1, notes("G"))
  game.leave(1)
  _ = game.register(2, notes("CE"))
  expect game.challenge(3).loser() == 2 and game.turn == 2
}

test "the best of those who remain wins, even with a score below zero" {
  var game = game_with("CE", "CCEEG")
  for seat, score in [20, -7, -2] { game.players[seat].score = score }
  game.leave(0)
  expect game.leaders().map(player => player.name) == ["cat"]
}

test "anyone may be drawn to go first" {
  first_seats = List.filled_by(50, seed => Game(["ann", "bob", "cat"], seed).turn)
  expect [0, 1, 2].all(seat => first_seats.has(seat))
}
