// Why a computer player considers every name, and always has one.
part of computer

spec fn are_in_order(names: [Tune]) -> Bool {
  every j in 0..names.size {
    every i in 0..j { comes_before(names[i], names[j]) }
  }
}

// These are all the names of `least` to `most` notes that the cards can spell.
spec fn are_spellings(names: [Tune], cards: [Note], least: Int, most: Int) -> Bool {
  (every name in names { least <= name.size <= most and can_spell(cards, name) })
    and every name: Tune {
      if least <= name.size <= most and can_spell(cards, name) { names.has(name) }
    }
}

// Five cards have two of some note, say C. If both C and CC were on the roll, any level would hear
// it.
proof fn some_name_is_new(level: Level, roll: [Tune], cards: [Note]) {
  require cards.size == hand_size, not hears(level, roll)
  claim any name: Tune { is_allowed(name, roll, cards) }

  notes_add_up(cards)
  note: Note = if cards.count_of(:c) >= 2 { :c } else if cards.count_of(:e) >= 2 { :e } else { :g }
  prove not confusion.are_confused(roll, [[note], [note]], [[note, note]])
}

proof fn notes_add_up(cards: [Note]) {
  claim cards.count_of(:c) + cards.count_of(:e) + cards.count_of(:g) == cards.size
  decreases cards.size

  if cards.size > 0 { notes_add_up(cards[..cards.size - 1]) }
}
