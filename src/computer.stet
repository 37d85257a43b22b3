// How a computer player chooses its move. It's given the roll and its own cards, and nothing else.
import ./confusion
import ./tune { Note, Tune }

// A level hears a confusion in a run of at most `max_notes` notes, or in any run if that's none.
pub table Level | max_notes: u8? {
  easy          | 3
  medium        | 5
  hard          | none
}

pub type Move = challenge | register(Tune)

// If every name would leave a confusion that it can hear, it bluffs.
pub fn choose(level: Level, roll: [Tune], cards: [Note]) -> Move {
  if level.hears_confusion(roll) { return :challenge }

  names = spellings(cards).filter(name => not roll.has(name))
  if names.first_where(name => not level.hears_confusion(roll + [name])) is some(safe) {
    return :register(safe)
  }

  // A hand has two cards of some note, and a roll with both C and CC would have been challenged.
  :register(names.first() else panic("a computer player has no move"))
}

fn Level.hears_confusion(self, roll: [Tune]) -> Bool {
  match @max_notes {
    some(max_notes) => confusion.exists_within(roll, max_notes)
    none => confusion.find(roll) is not none
  }
}

// Returns every name that these cards can spell, shortest first and then in alphabetical order.
fn spellings(cards: [Note]) -> List<Tune> {
  var names = List<Tune>(), latest: List<Tune> = [[]]
  for _ in cards {
    latest = latest.flat_map(stem => extensions(stem, cards))
    names.extend(latest)
  }

  names
}

// Returns `stem` followed by each note that the cards still have.
fn extensions(stem: Tune, cards: [Note]) -> List<Tune> {
  Note.all
    .filter(note => stem.count(used => used == note) < cards.count(card => card == note))
    .map(note => stem + [note])
}
