// A slow, plain computer player, written from the rules in README.md.
import ./computer { Level, Move }
import ./confusion
import ./helpers { has_repeated_run, notes }
import ./tune { Note, Tune }

pub fn plain_move(level: Level, roll: List<Tune>, cards: [Note]) -> Move {
  if hears(level, roll) { return :challenge }

  words = arrangements("", tune.text(cards)).sorted().sorted_by(word => word.size)
  allowed = words.map(word => notes(word)).filter(name => not roll.has(name))
  for name in allowed {
    if not hears(level, roll + [name]) { return :register(name) }
  }

  :register(allowed[0])
}

fn hears(level: Level, roll: [Tune]) -> Bool {
  match level {
    :easy => has_repeated_run(roll, 3)
    :medium => has_repeated_run(roll, 5)
    :hard => confusion.find(roll) is not none
  }
}

// Returns each word that's made by adding some of these letters to `word`.
fn arrangements(word: Str, letters: Str) -> List<Text> {
  var words = List<Text>()
  for at in 0..letters.size {
    longer = "{word}{letters[at..at + 1]}"
    words.push(longer)
    words.append(arrangements(longer, "{letters[..at]}{letters[at + 1..]}"))
  }

  words
}
