import ./helpers { has_repeated_run, tunes }

fn confusion_of(first: Str, second: Str) -> Confusion {
  Confusion { first: tunes(first), second: tunes(second) }
}

expect find([]) is none
expect find(tunes("C E G")) is none
expect find(tunes("C E CE")) == confusion_of("C E", "CE")
expect find(tunes("CC CCC")) == confusion_of("CCC CC", "CC CCC")

// A name that's given twice is still one name.
expect find(tunes("CE CE")) is none

// The textbook's example, in which the lead changes hands.
expect find(tunes("E CEE CEEEC EEEC ECCEE")) == confusion_of("CEEEC CEE", "CEE ECCEE")

test "one name beginning with another isn't enough to confuse a roll" {
  expect find(tunes("C CE")) is none
  expect find(tunes("C CE CEE CEEE")) is none

  // After a C, a listener can't tell what the first name was until the run of Es has ended.
  expect find(tunes("C CE EE")) is none

  // Here names both begin and end with others.
  expect find(tunes("C CEC")) is none
}

type ShortName = Tune where 1 <= it.size <= 4

test "the search for a confusion agrees with chiming every list" (
  drawn: [ShortName; 5],
  count: u8,
) {
  var names = List<Tune>()
  for name in drawn[..count % 6] { names.push_unique(name) }

  found = find(names) else {
    expect not has_repeated_run(names, 8)
    return
  }

  expect found.first != found.second
  expect (found.first + found.second).all(name => names.has(name))
  expect found.second.flat_map(name => name) == found.notes()
}

test "a short run is found, even where `find` shows a longer one" {
  names = tunes("EG GGE ECEC GGG C G")
  expect find(names)?.notes() == tunes("GGGG")[0]
  expect exists_within(names, 3) and not exists_within(names, 2)
}

test "a search for short runs agrees with chiming every list" (drawn: [ShortName; 7], count: u8) {
  var names = List<Tune>()
  for name in drawn[..count % 8] { names.push_unique(name) }
  for max_notes in 0..=7 {
    expect exists_within(names, u8(max_notes)) == has_repeated_run(names, max_notes)
  }
}

fn every_name_of(size: Int) -> List<Tune> {
  if size == 0 { return [[]] }
  every_name_of(size - 1).flat_map(name => Note.all.map(note => name + [note]))
}

test "the search decides the fullest rolls that a game allows" {
  expect find(every_name_of(5)) is none
  expect find(every_name_of(5) + tunes("CEGC")) is not none

  names = [1, 2, 3, 4, 5].flat_map(size => every_name_of(size))
  expect names.size == 363
  expect find(names) == confusion_of("C C", "CC")
  expect exists_within(names, 2) and not exists_within(names, 1)
}
