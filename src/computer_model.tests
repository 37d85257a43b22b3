// A slow, plain computer player and adviser, written from the rules in README.md.
import ./advice { Advice }
import ./computer { Level, Move }
import ./confusion
import ./helpers { has_repeated_run, notes }
import ./tune { Note, Tune }

pub fn plain_move(level: Level, roll: List<Tune>, cards: [Note]) -> Move {
  if hears(level, roll) { return :challenge }

  allowed = new_names(roll, cards)
  for name in allowed {
    if not hears(level, roll + [name]) { return :register(name) }
  }

  :register(allowed[0])
}

pub fn plain_advice(roll: List<Tune>, cards: [Note]) -> Advice {
  if confusion.find(roll) is not none { return :challenge }

  for name in new_names(roll, cards) {
    if confusion.find(roll + [name]) is none { return :register(name) }
  }

  :no_safe_name
}

// Returns them shortest first, and then in alphabetical order.
fn new_names(roll: [Tune], cards: [Note]) -> List<Tune> {
  words = arrangements("", tune.text(cards)).sorted().sorted_by(word => word.size)
  words.map(word => notes(word)).filter(name => not roll.has(name))
}

fn hears(level: Level, roll: [Tune]) -> Bool {
  match level {
    :easy => has_repeated_run(roll, 3)
    :medium => has_repeated_run(roll, 5)
    :hard => confusion.find(roll) is not none
  }
}

// Returns each word that's made by adding some of these letters to `word`.
fn arrangements(word: Str, letters: Str) -> List<Text> {
  var words = List<Text>()
  for at in 0..letters.size {
    longer = "{word}{letters[at..at + 1]}"
    words.push(longer)
    words.append(arrangements(longer, "{letters[..at]}{letters[at + 1..]}"))
  }

  words
}
