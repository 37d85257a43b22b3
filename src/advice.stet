// What would have spared a player their fine.
import ./computer
import ./confusion
import ./game { hand_size }
import ./tune { Note, Tune }

pub type Advice = challenge | register(Tune) | no_safe_name

// Give it the roll and the player's cards as they were just before the losing move. A hard computer
// player would have made the move to advise, unless it had to bluff.
pub fn advise(roll: [Tune], cards: [Note]) -> Advice {
  proved require cards.size == hand_size and every name in roll { name.size > 0 }

  match computer.choose(:hard, roll, cards) {
    :challenge => :challenge
    :register(name) if confusion.find(roll + [name]) is none => :register(name)
    :register(_) => :no_safe_name
  }
}
