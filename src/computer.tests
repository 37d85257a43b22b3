import ./computer_model { plain_move }
import ./helpers { notes, tunes }

fn move_for(level: Level, roll: Str, cards: Str) -> Text {
  match choose(level, tunes(roll), notes(cards)) {
    :challenge => "challenge"
    :register(name) => tune.text(name)
  }
}

test "each level hears runs up to its own length" {
  // The shortest confusing runs have 3, 4 and 5 notes, and in the last roll 6.
  rolls = ["C CCC", "C CCCC", "C CCCCC"]
  expect rolls.map(roll => move_for(:easy, roll, "GGGGG")) == ["challenge", "G", "G"]
  expect rolls.all(roll => move_for(:medium, roll, "GGGGG") == "challenge")
  expect move_for(:medium, "EG GGE ECEC GG C GE", "CCCEG") == "CCE"
  expect move_for(:hard, "EG GGE ECEC GG C GE", "CCCEG") == "challenge"
}

test "a computer player takes the first of the shortest names that it hears no confusion in" {
  expect move_for(each(Level.all), "GG", "GECEC") == "C"
  expect move_for(each(Level.all), "C CE", "CCCEE") == "EE"

  // With ECC the shortest confusing run is CECC, and with ECCCC it's CECCCC.
  expect move_for(:easy, "C CE", "CCCCE") == "ECC"
  expect move_for(:medium, "C CE", "CCCCE") == "ECCCC"
}

test "a computer player with no safe name bluffs with the shortest that's new" {
  expect move_for(:medium, "C", "CCCCC") == "CC"
  expect move_for(:hard, "C CE", "CCCCE") == "E"
  expect move_for(:hard, "C E G", "GGECG") == "CE"
}

type Name = Tune where 1 <= it.size <= 5

test "a computer player moves as a plain model does" (
  level: Level,
  drawn: [Name; 6],
  count: u8,
  cards: [Note; 5],
) {
  var roll = List<Tune>()
  for name in drawn[..count % 7] { roll.push_unique(name) }
  expect choose(level, roll, cards) == plain_move(level, roll, cards)
}

test "a computer player has a move until it challenges, however full the roll gets" (
  level: Level,
  cards: [Note; 5],
) {
  var roll = List<Tune>()
  while choose(level, roll, cards) is :register(name) {
    expect not roll.has(name)
    roll.push(name)
  }

  expect confusion.find(roll) is not none
}
