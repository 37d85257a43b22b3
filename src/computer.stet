// How a computer player chooses its move. It's given the roll and its own cards, and nothing else.
part proofs/computer

import ./confusion { is_ambiguous, is_ambiguous_within }
import ./game { can_spell, hand_size }
import ./notation { letter_of }
import ./tune { Note, Tune }

// A level hears a confusion in a run of at most `max_notes` notes, or in any run if that's none.
pub table Level | max_notes: u8? {
  easy          | 3
  medium        | 5
  hard          | none
}

pub type Move = challenge | register(Tune)

pub spec fn hears(level: Level, roll: [Tune]) -> Bool {
  match level {
    :easy => is_ambiguous_within(roll, 3)
    :medium => is_ambiguous_within(roll, 5)
    :hard => is_ambiguous(roll)
  }
}

pub spec fn is_allowed(name: Tune, roll: [Tune], cards: [Note]) -> Bool {
  1 <= name.size <= hand_size and can_spell(cards, name) and not roll.has(name)
}

// The first name is shorter, or is as long and earlier in the alphabet.
pub spec fn comes_before(first: [Note], second: [Note]) -> Bool {
  if first.size != second.size or first.size == 0 { return first.size < second.size }
  end = first.size - 1
  comes_before(first[..end], second[..end])
    or (first[..end] == second[..end] and letter_of(first[end]) < letter_of(second[end]))
}

// A name that sounds safe beats one that doesn't, and otherwise the one that comes first wins.
spec fn is_preferred(name: Tune, other: Tune, level: Level, roll: [Tune]) -> Bool {
  is_bluff = hears(level, roll + [name])
  if is_bluff == hears(level, roll + [other]) { comes_before(name, other) } else { not is_bluff }
}

// If every name would leave a confusion that it can hear, it bluffs.
pub fn choose(level: Level, roll: [Tune], cards: [Note]) -> Move {
  proved require cards.size == hand_size and every name in roll { name.size > 0 }
  claim (result is :challenge) == hears(level, roll)
  claim if result is :register(name) {
    is_allowed(name, roll, cards) and every other: Tune {
      if is_allowed(other, roll, cards) { other == name or is_preferred(name, other, level, roll) }
    }
  }

  // No challenge of its own can fail, and a hard one leaves itself open only if every name would.
  claim if result is :challenge { is_ambiguous(roll) }
  claim if level is :hard and result is :register(name) and is_ambiguous(roll + [name]) {
    every other: Tune {
      if is_allowed(other, roll, cards) { is_ambiguous(roll + [other]) }
    }
  }

  if level.hears_confusion(roll) { return :challenge }

  names = spellings(cards).filter(name => not roll.has(name))
  if names.first_where(name => not level.hears_confusion(roll + [name])) is some(safe) {
    return :register(safe)
  }

  // It's never left without a move.
  prove names.size > 0 by { some_name_is_new(level, roll, cards) }
  :register(names[0])
}

fn Level.hears_confusion(self, roll: [Tune]) -> Bool {
  proved require every name in roll { name.size > 0 }
  claim result == hears(self, roll)

  match @max_notes {
    some(max_notes) => confusion.exists_within(roll, max_notes)
    none => confusion.find(roll) is not none
  }
}

// Returns every name that these cards can spell, shortest first and then in alphabetical order.
fn spellings(cards: [Note]) -> List<Tune> {
  claim are_in_order(result) and are_spellings(result, cards, 1, cards.size)

  var names = List<Tune>(), latest: List<Tune> = [[]]
  for size in 0..cards.size {
    invariant are_in_order(names) and are_spellings(names, cards, 1, size)

    latest = extensions(latest, cards, size)
    names.extend(latest)
  }

  names
}

// Returns each stem followed by each note that the cards still have.
fn extensions(stems: [Tune], cards: [Note], size: Int) -> List<Tune> {
  proved require size >= 0 and are_in_order(stems) and are_spellings(stems, cards, size, size)
  claim are_in_order(result) and are_spellings(result, cards, size + 1, size + 1)

  var names = List<Tune>()
  for i, stem in stems {
    invariant are_in_order(names)
    invariant every name in names {
      name.size == size + 1 and can_spell(cards, name) and stems[..i].has(name[..size])
    }

    invariant every done in stems[..i] {
      every note: Note {
        if can_spell(cards, done + [note]) { names.has(done + [note]) }
      }
    }

    spec before = names
    for j, note in Note.all {
      invariant are_in_order(names) and before.is_prefix_of(names)
      invariant every name in names {
        name.size == size + 1
          and can_spell(cards, name)
          and (stems[..i].has(name[..size]) or (name[..size] == stem and Int(name[size]) < j))
      }

      invariant every done: Note {
        if Int(done) < j and can_spell(cards, stem + [done]) { names.has(stem + [done]) }
      }

      if stem.count(used => used == note) < cards.count(card => card == note) {
        prove every name in names { comes_before(name, stem + [note]) }
        names.push(stem + [note])
      }
    }
  }

  prove every name: Tune {
    if name.size == size + 1 and can_spell(cards, name) { names.has(name) }
  } by {
    prove name == name[..size] + [name[size]]
    prove can_spell(cards, name[..size])
  }

  names
}
