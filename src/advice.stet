// What would have spared a player their fine.
import ./computer { comes_before, is_allowed }
import ./confusion { is_ambiguous }
import ./game { hand_size }
import ./tune { Note, Tune }

pub type Advice = challenge | register(Tune) | no_safe_name

pub spec fn is_safe(name: Tune, roll: [Tune], cards: [Note]) -> Bool {
  is_allowed(name, roll, cards) and not is_ambiguous(roll + [name])
}

pub spec fn Advice.is_right(self, roll: [Tune], cards: [Note]) -> Bool {
  match self {
    :challenge => is_ambiguous(roll)
    :register(name) => not is_ambiguous(roll) and is_safe(name, roll, cards) and every other: Tune {
      if is_safe(other, roll, cards) { other == name or comes_before(name, other) }
    }
    :no_safe_name => not is_ambiguous(roll) and every name: Tune { not is_safe(name, roll, cards) }
  }
}

// Give it the roll and the player's cards as they were just before the losing move. A hard computer
// player would have made the move to advise, unless it had to bluff.
pub fn advise(roll: [Tune], cards: [Note]) -> Advice {
  proved require cards.size == hand_size and every name in roll { name.size > 0 }
  claim result.is_right(roll, cards)

  match computer.choose(:hard, roll, cards) {
    :challenge => :challenge
    :register(name) if confusion.find(roll + [name]) is none => :register(name)
    :register(_) => :no_safe_name
  }
}
