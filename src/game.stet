// The rules of one game. Players are known by their seats, which are their places in `players`.
part proofs/fairness, proofs/hindsight

import random { Rng }
import ./advice { Advice, advise }
import ./confusion { Confusion, are_confused, is_ambiguous }
import ./tune { Note, Tune }

pub const min_players = 2
pub const hand_size = 5
pub const fine = 10
pub const round_count = 5

// On an empty roll, or among names of one length, it would be plain which names are safe.
const founder_sizes = [2, 3, 4]

pub type NameSize = Int where 1 <= it <= hand_size

pub table points_for(size: NameSize) -> Int {
  1 => 8
  2 => 5
  3 => 3
  4 => 2
  5 => 1
}

// A shorter name is always worth more, and every name is worth something.
claim every short: NameSize {
  every long: NameSize {
    if short < long { points_for(short) > points_for(long) > 0 }
  }
}

// A player who has left keeps their seat, and can still be fined, but has no turns and can't win.
pub data Player { name: Text, is_person: Bool = true, score: Int = 0, is_present: Bool = true }

fn Player.is_person_in_play(self) -> Bool { @is_present and @is_person }

// The same for claims, which mustn't share a slip with the code.
pub spec fn is_remaining_person(player: Player) -> Bool { player.is_present and player.is_person }

pub type Game {
  pub readonly players: List<Player>,
  pub readonly roll: List<Tune>,
  pub readonly turn: Size,
  pub readonly rounds_played: Size = 0,
  // Whoever registered the latest name, and so vouched for the whole roll.
  pub readonly defender: Size? = none,
  // Whether any person has registered or challenged, even one who has since left.
  has_person_moved: Bool = false,
  // The cards at each seat. They're kept apart from `players`, which anyone may see.
  hands: List<Tune>,
  // What the defender held just before registering the latest name.
  previous_hand: Tune = [],
  deck: Rng,
}
  claim @turn < @players.size
  claim every name in @roll { name.size > 0 }
  claim @players.size >= min_players
  claim @hands.size == @players.size and every hand in @hands { hand.size == hand_size }
  claim if @defender is not none { @roll.size > 0 and @previous_hand.size == hand_size }
  // The game never waits for somebody who has left.
  claim @players[@turn].is_present or not @players.any(player => player.is_present)
  // Somebody answers for any roll that's ambiguous, and the next player along may challenge them.
  claim match @defender {
    some(seat) => seat < @players.size and have_left_between(@players, seat, @turn)
    none => not is_ambiguous(@roll)
  }

// Everyone who sits after `from` and before `to`, going around the table, has left.
spec fn have_left_between(players: [Player], from: Int, to: Int) -> Bool {
  every seat, player in players { not (is_between(seat, from, to) and player.is_present) }
}

spec fn is_between(seat: Int, from: Int, to: Int) -> Bool {
  if from < to { from < seat < to } else { seat > from or seat < to }
}

// Going around the table from `from`, the first person who is still playing sits at `to`.
spec fn is_next_person(players: [Player], from: Int, to: Int) -> Bool {
  0 <= to < players.size and is_remaining_person(players[to]) and every seat, player in players {
    not (is_between(seat, from, to) and is_remaining_person(player))
  }
}

spec fn two_remain(players: [Player]) -> Bool {
  any i in 0..players.size {
    any j in 0..i { players[i].is_present and players[j].is_present }
  }
}

spec fn person_remains(players: [Player]) -> Bool {
  any player in players { is_remaining_person(player) }
}

// A game ends after its fifth round, or as soon as no two of its players remain, or no person does.
pub fn Game.is_over(self) -> Bool {
  claim result == (@rounds_played >= 5 or not two_remain(@players) or not person_remains(@players))

  @rounds_played >= round_count
    or @players.count(player => player.is_present) < min_players
    or not @players.any(player => player.is_person_in_play())
}

// Returns none for somebody who isn't playing, even if a player who has left had the same name.
pub fn Game.seat_of(self, name: Str) -> Size? {
  claim match result {
    some(seat) => seat < @players.size and @players[seat].is_present and @players[seat].name == name
    none => every player in @players { not player.is_present or player.name != name }
  }

  @players.find_where(player => player.is_present and player.name == name)
}

// Returns none for somebody who isn't playing.
pub fn Game.cards_of(self, name: Str) -> Tune? {
  claim match @seat_of(name) {
    some(seat) => result == @hands[seat]
    none => result is none
  }

  @hands[try @seat_of(name)]
}

pub table Refusal | reason: Str {
  game_over       | "The game is over."
  not_your_turn   | "It isn't your turn."
  bad_size        | "A name has 1 to {hand_size} notes."
  missing_cards   | "You don't hold the cards for that name."
  on_the_roll     | "That name is on the roll already."
  only_founders   | "Nobody has registered a name yet, and the founders are never confusing."
}

// The seed decides the founders, the cards and who goes first. `computers` says which of the names
// aren't people.
pub fn Game.new(names: [Text], seed: Int, computers: [Text] = []) -> Game {
  require names.size >= min_players
  claim not is_ambiguous(result.roll) and result.defender is none and result.rounds_played == 0
  claim result.players.map(player => player.name) == names and not result.has_person_moved
  claim every player in result.players { player.is_present and player.score == 0 }
  claim every player in result.players { player.is_person == not computers.has(player.name) }

  var deck = random.new(seed)
  players = names.map(name => Player { name, is_person: not computers.has(name) })
  hands = names.map(_ => refilled([], edit deck))
  roll = draw_founders(edit deck)
  turn = deck.below(names.size)
  Game { players, roll, turn, hands, deck }
}

// Nobody has come, gone or become somebody else.
pub spec fn keeps_seats(before: [Player], after: [Player]) -> Bool {
  after.size == before.size and every seat, player in after {
    player.name == before[seat].name
      and player.is_person == before[seat].is_person
      and player.is_present == before[seat].is_present
  }
}

pub spec fn can_spell(hand: [Note], name: [Note]) -> Bool {
  every note: Note { name.count_of(note) <= hand.count_of(note) }
}

// The name is new, and the player whose turn it is holds the cards for it.
pub spec fn Game.accepts(self, name: Tune) -> Bool {
  1 <= name.size <= hand_size and can_spell(@hands[@turn], name) and not @roll.has(name)
}

// Returns the points that the name earned. A name that confuses the roll is accepted like any
// other.
pub fn Game.register(edit self, seat: Size, name: Tune) -> Int fails Refusal {
  claim succeeds == (not (old self).is_over() and seat == old @turn and (old self).accepts(name))
  claim if fails { identical(self, old self) }
  claim if succeeds {
    @roll == old @roll + [name]
      and @defender == seat
      and result == points_for(name.size)
      and @players.size == (old @players).size
      and @players[seat].score == (old @players)[seat].score + result
      and every other, player in @players { other == seat or player == (old @players)[other] }
  }

  claim if succeeds { @previous_hand == (old @hands)[seat] }
  claim if succeeds {
    @has_person_moved == (old @has_person_moved or @players[seat].is_person)
  }

  // A name never ends a round or a game, and the turn passes to the next player who remains.
  claim @rounds_played == old @rounds_played and @is_over() == (old self).is_over()
  claim if succeeds { @turn != seat and have_left_between(@players, seat, @turn) }
  claim keeps_seats(old @players, @players)

  // The cards that spelled the name are spent, the others are kept, and new ones come off the deck.
  claim if succeeds {
    @deck == deck_after(old @deck, name.size) and every note: Note {
      @hands[seat].count_of(note)
        == (old @hands)[seat].count_of(note)
          - name.count_of(note)
          + top_cards(old @deck, name.size).count_of(note)
    }
  }

  claim every other, hand in @hands { other == seat or hand == (old @hands)[other] }

  @check_turn(seat)
  points = points_for(NameSize.of(name.size) else fail Refusal.bad_size)
  kept = cards_left(@hands[seat], name) else fail Refusal.missing_cards
  if @roll.has(name) { fail Refusal.on_the_roll }

  @roll.push(name)
  @previous_hand = replace(edit @hands[seat], refilled(kept, edit @deck))
  @players[seat].score += points
  if @players[seat].is_person { @has_person_moved = true }
  @defender = seat
  @turn = next_seat(@players, seat)
  points
}

// How a challenge was decided. It succeeded if there's a confusion. The advice is for its loser,
// and may tell of their cards.
pub data Verdict { challenger: Size, defender: Size, confusion: Confusion?, advice: Advice }

pub fn Verdict.loser(self) -> Size {
  if @confusion is none { @challenger } else { @defender }
}

// Fines the loser, ends the round, and gives the turn to whoever opens the next.
pub fn Game.challenge(edit self, seat: Size) -> Verdict fails Refusal {
  claim succeeds == (not (old self).is_over() and seat == old @turn and old @defender is not none)
  claim if fails { identical(self, old self) }
  claim if succeeds {
    match result.confusion {
      some(found) =>
        are_confused(old @roll, found.first, found.second) and old @defender == result.loser()
      none => not is_ambiguous(old @roll) and result.loser() == seat
    }
  }

  claim if succeeds {
    @players.size == (old @players).size and every other, player in @players {
      player.score == (old @players)[other].score - if other == result.loser() { fine } else { 0 }
    }
  }

  // A challenge counts as a move.
  claim if succeeds {
    @has_person_moved == (old @has_person_moved or @players[seat].is_person)
  }

  // The loser opens the next round. If they have left, the challenger does. But if no person has
  // moved by the end of round 4, the next person after the loser does.
  claim if succeeds {
    if @rounds_played == 4 and not @has_person_moved {
      is_next_person(@players, result.loser(), @turn)
    } else {
      @turn == if (old @players)[result.loser()].is_present { result.loser() } else { seat }
    }
  }

  // The advice is right for the roll and the loser's cards just before the losing move.
  claim if succeeds {
    if result.confusion is none {
      result.advice.is_right(old @roll, (old @hands)[seat])
    } else {
      result.advice.is_right((old @roll)[..(old @roll).size - 1], old @previous_hand)
    }
  }

  // Seats and hands carry over to the next round.
  claim keeps_seats(old @players, @players)
  claim @hands == old @hands

  // Nobody ever has to challenge themselves.
  claim if succeeds { result.challenger == seat and result.defender != seat }
  claim if succeeds { old @defender == result.defender }

  // Nobody can be fined a second time for the same roll.
  claim if succeeds {
    @defender is none and @rounds_played == old @rounds_played + 1
  }

  @check_turn(seat)
  defender = @defender else fail Refusal.only_founders
  found = confusion.find(@roll)

  // The losing move is this challenge if it fails, and otherwise the latest name.
  advice = if found is none {
    advise(@roll, @hands[seat])
  } else {
    advise(@roll[..@roll.size - 1], @previous_hand)
  }

  verdict = Verdict { challenger: seat, defender, confusion: found, advice }

  @players[verdict.loser()].score -= fine
  @rounds_played += 1
  @roll = draw_founders(edit @deck)
  @defender = none
  if @players[seat].is_person { @has_person_moved = true }
  @turn = @opener_after(verdict)
  verdict
}

// Returns who opens the round that follows this verdict, once the last has been counted as played.
// That's usually the loser, since an opener has the most to gain.
fn Game.opener_after(self, verdict: Verdict) -> Size {
  proved require verdict.loser() < @players.size and person_remains(@players)

  loser = verdict.loser()

  // Computer players could otherwise keep all five rounds to themselves.
  is_last_round = @rounds_played == round_count - 1
  if is_last_round and not @has_person_moved { return next_person(@players, loser) }

  if @players[loser].is_present { loser } else { verdict.challenger }
}

pub fn Game.leave(edit self, seat: Size) {
  require seat < @players.size

  // Leaving changes no score or hand, and doesn't shift the blame for the roll to anyone else.
  claim @roll == old @roll and @defender == old @defender
  claim @players.map(player => player.score) == (old @players).map(player => player.score)
  claim @hands == old @hands and @previous_hand == old @previous_hand

  // Only this player goes, the round goes on, and nobody else loses their turn.
  claim @players.size == (old @players).size and every other, player in @players {
    player.name == (old @players)[other].name
      and player.is_person == (old @players)[other].is_person
      and player.is_present == ((old @players)[other].is_present and other != seat)
  }

  claim @rounds_played == old @rounds_played and @has_person_moved == old @has_person_moved
  claim if seat == old @turn {
    have_left_between(@players, seat, @turn)
  } else {
    @turn == old @turn
  }

  @players[seat].is_present = false
  if seat == @turn { @turn = next_seat(@players, seat) }
}

// This player remains, and nobody who remains has more points.
spec fn is_unbeaten(player: Player, players: [Player]) -> Bool {
  player.is_present and not any other in players { other.is_present and other.score > player.score }
}

// Returns those of the remaining players who have the highest score.
pub fn Game.leaders(self) -> List<Player> {
  claim result == @players.filter(player => is_unbeaten(player, @players))

  // A game is never left without a winner while somebody is there to win it.
  claim result.is_empty() == every player in @players { not player.is_present }

  remaining = @players.filter(player => player.is_present)
  best = remaining.max_by(player => player.score) else return []
  prove is_unbeaten(best, @players)
  @players.filter(player => player.is_present and player.score == best.score)
}

// Returns `seat` itself if everyone else has left.
fn next_seat(players: [Player], seat: Size) -> Size {
  require seat < players.size
  claim result < players.size and have_left_between(players, seat, result)
  claim result == seat or players[result].is_present

  next_seat_where(players, seat, player => player.is_present) else seat
}

fn next_person(players: [Player], seat: Size) -> Size {
  proved require seat < players.size and person_remains(players)
  claim is_next_person(players, seat, result)

  next_seat_where(players, seat, player => player.is_person_in_play())
    else panic("no person remains")
}

// Looks around the table from the seat after this one, and comes to this one last.
fn next_seat_where(players: [Player], seat: Size, fits: fn(Player) -> Bool) -> Size? {
  if players[seat + 1..].find_where(fits) is some(offset) { return seat + 1 + offset }
  players[..=seat].find_where(fits)
}

fn Game.check_turn(self, seat: Size) fails Refusal {
  if @is_over() { fail Refusal.game_over }
  if seat != @turn { fail Refusal.not_your_turn }
}

// Returns what's left of a hand once it has spelled a name, or none if it can't.
fn cards_left(hand: [Note], name: [Note]) -> Tune? {
  claim (result is not none) == can_spell(hand, name)
  claim if result is some(kept) {
    kept.size == hand.size - name.size and every note: Note {
      kept.count_of(note) == hand.count_of(note) - name.count_of(note)
    }
  }

  var left = copy hand
  for at, note in name {
    invariant every kind: Note {
      left.count_of(kind) + name[..at].count_of(kind) == hand.count_of(kind)
    }

    _ = left.remove(try left.find(note))
  }

  left
}

// The deck never runs out, and each card is as likely to be one note as another.
fn draw(edit deck: Rng) -> Note { Note.all[deck.below(Note.all.size)] }

// What `draw` returns and what it leaves, in a form that a claim can call.
fn drawn(take deck: Rng) -> (Note, Rng) { (draw(edit deck), deck) }

spec fn deck_after(deck: Rng, count: Int) -> Rng {
  if count <= 0 { deck } else { drawn(deck_after(deck, count - 1)).1 }
}

spec fn top_cards(deck: Rng, count: Int) -> [Note] {
  if count <= 0 {
    []
  } else {
    top_cards(deck, count - 1) + [drawn(deck_after(deck, count - 1)).0]
  }
}

fn refilled(take hand: Tune, edit deck: Rng) -> Tune {
  proved require hand.size <= hand_size
  claim result.size == hand_size and deck == deck_after(old deck, hand_size - old hand.size)
  claim every note: Note {
    result.count_of(note)
      == (old hand).count_of(note) + top_cards(old deck, hand_size - old hand.size).count_of(note)
  }

  while hand.size < hand_size {
    invariant deck == deck_after(old deck, hand.size - old hand.size)
    invariant hand == old hand + top_cards(old deck, hand.size - old hand.size)

    hand.push(draw(edit deck))
  }

  hand.sort_by(note => Int(note))
  hand
}

// Most draws are unambiguous, so this takes few tries.
fn draw_founders(edit deck: Rng) -> List<Tune> {
  claim every name in result { name.size > 0 }
  claim not is_ambiguous(result)

  loop {
    var founders = List<Tune>()
    for size in founder_sizes { founders.push(List.filled_by(size, _ => draw(edit deck))) }
    if confusion.find(founders) is none { return founders }
  }
}

// The two games are the same in everything but the players' cards and the deck.
pub spec fn Game.looks_like(self, other: Game) -> Bool {
  @players == other.players
    and @roll == other.roll
    and @turn == other.turn
    and @rounds_played == other.rounds_played
    and @defender == other.defender
    and @has_person_moved == other.has_person_moved
}

pub spec fn Game.draws_alike(self, other: Game) -> Bool { @deck == other.deck }

// Whoever has this name holds the same cards in both games, and did before any name that they
// answer for.
pub spec fn Game.deals_alike(self, other: Game, name: Str) -> Bool {
  every seat, player in @players {
    if player.is_present and player.name == name {
      @hands.get(seat) == other.hands.get(seat)
        and (@defender != seat or @previous_hand == other.previous_hand)
    }
  }
}
