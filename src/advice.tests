import ./computer_model { plain_advice }
import ./helpers { notes, tunes }

fn advice_for(roll: Str, cards: Str) -> Advice { advise(tunes(roll), notes(cards)) }

test "a roll that's confusing already should have been challenged, however long the run" {
  expect advice_for("C E CE", "GGGGG") is :challenge
  expect advice_for("EG GGE ECEC GG C GE", "CCCEG") is :challenge
}

test "the name to advise is the shortest safe one that's new, and the first of those" {
  expect advice_for("GG", "GECEC") == :register(notes("C"))
  expect advice_for("C CE", "EECCC") == :register(notes("EE"))
  expect advice_for("C CE", "CCCCG") == :register(notes("G"))
}

test "there's no safe name when each one is confusing, or on the roll" {
  expect advice_for("C", "CCCCC") is :no_safe_name
  expect advice_for("C CE", "CCCCE") is :no_safe_name
  expect advice_for("C E G", "CCEEG") is :no_safe_name
}

type Name = Tune where 1 <= it.size <= 5

test "advice agrees with a plain model" (drawn: [Name; 6], count: u8, cards: [Note; 5]) {
  var roll = List<Tune>()
  for name in drawn[..count % 7] { roll.push_unique(name) }
  expect advise(roll, cards) == plain_advice(roll, cards)
}
