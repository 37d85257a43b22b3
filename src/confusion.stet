// The Sardinas-Patterson test, which finds out whether some run of notes can be read in two ways.
part proofs/confusion

import ./tune { Note, Tune }

// The notes that are heard when a list of names is chimed with no pauses.
pub spec fn chimed(list: [Tune]) -> [Note] { list.flat_map(name => name) }

pub spec fn is_list_of(names: [Tune], list: [Tune]) -> Bool {
  every name in list { names.has(name) }
}

// These are two different lists of the given names, and they make the same notes.
pub spec fn are_confused(names: [Tune], first: [Tune], second: [Tune]) -> Bool {
  is_list_of(names, first)
    and is_list_of(names, second)
    and first != second
    and chimed(first) == chimed(second)
}

pub spec fn is_ambiguous(names: [Tune]) -> Bool {
  any first: List<Tune> {
    any second: List<Tune> { are_confused(names, first, second) }
  }
}

// Some run of at most `max_notes` notes can be read in two ways.
pub spec fn is_ambiguous_within(names: [Tune], max_notes: Int) -> Bool {
  any first: List<Tune> {
    any second: List<Tune> {
      are_confused(names, first, second) and chimed(first).size <= max_notes
    }
  }
}

spec fn ends_with(name: [Note], ending: [Note]) -> Bool {
  ending.size <= name.size and name[name.size - ending.size..] == ending
}

spec fn has_no_name_ending_another(names: [Tune]) -> Bool {
  every name in names {
    every other in names { other == name or not ends_with(name, other) }
  }
}

// However many names begin with others, it also takes one that ends with another to confuse a roll.
pub proof fn beginnings_are_not_enough(names: [Tune]) {
  require every name in names { name.size > 0 }
  require has_no_name_ending_another(names)
  claim not is_ambiguous(names)

  prove every first: List<Tune> {
    every second: List<Tune> { not are_confused(names, first, second) }
  } by {
    reads_backward(names, first, second)
  }
}

// Two different lists of names that make the same notes.
pub data Confusion { first: List<Tune>, second: List<Tune> }

pub fn Confusion.notes(self) -> Tune {
  claim result == chimed(@first)

  @first.flat_map(name => name)
}

// Two lists that begin with different names, and make the same notes until `behind` runs out.
// `dangling` is the notes that `ahead` has left.
data Chase { behind: List<Tune>, ahead: List<Tune>, dangling: Tune }

// Returns none if no run of notes, however long, can be read as two different lists of these names.
// The search is breadth first, so the lists that it returns have as few names as possible.
pub fn find(names: [Tune]) -> Confusion? {
  require names.all(name => not name.is_empty())
  claim (result is not none) == is_ambiguous(names)
  claim if result is some(found) { are_confused(names, found.first, found.second) }
  claim terminates

  var chases = openings(names), at: Size = 0
  while at < chases.size {
    // Every chase is real, and none of the openings is missing.
    invariant at <= chases.size and are_sound(names, chases) and has_openings(names, chases)

    // Each chase before `at` has been tried with every name.
    invariant every i in 0..at { is_explored(names, chases, chases[i].dangling) }
    decreases endings(names).size - at

    proof chases_are_bounded(names, chases)
    chase = copy chases[at]
    if names.has(chase.dangling) {
      proof catching_up_confuses(names, chase)
      return Confusion { first: chase.behind + [chase.dangling], second: chase.ahead }
    }

    spec before = chases
    for done, name in names {
      invariant are_sound(names, chases) and before.is_prefix_of(chases)
      invariant every other in names[..done] { has_remainder(chases, chase.dangling, other) }

      proof extension_is_sound(names, chase, name)
      if chase.extended(name) is some(next) { add_if_new(edit chases, next) }
    }

    at += 1
  }

  proof finished_search_finds_all(names, chases)
  none
}

// A chase starts wherever one name begins with another.
fn openings(names: [Tune]) -> List<Chase> {
  proved require every name in names { name.size > 0 }
  claim are_sound(names, result) and has_openings(names, result)

  var chases = List<Chase>()
  for i, short in names {
    invariant every other in names[..i] {
      every long in names { has_overhang(chases, long, other) }
    }

    for long in names {
      invariant are_sound(names, chases)

      if overhangs(long, short) {
        add_if_new(edit chases, Chase {
          behind: [short],
          ahead: [long],
          dangling: long[short.size..],
        })
      }
    }
  }

  chases
}

// Adds a name to the list that's behind, which may overtake the other. Returns none if the name's
// notes don't fit, or leave nothing dangling.
fn Chase.extended(self, name: Tune) -> Chase? {
  if overhangs(@dangling, name) {
    Chase { behind: @behind + [name], ahead: @ahead, dangling: @dangling[name.size..] }
  } else if overhangs(name, @dangling) {
    Chase { behind: @ahead, ahead: @behind + [name], dangling: name[@dangling.size..] }
  } else {
    none
  }
}

// What can happen to a chase depends only on its dangling notes, so one of each is enough. Those
// are always the end of some name, which is why the search ends.
fn add_if_new(edit chases: List<Chase>, take chase: Chase) {
  claim chases
    == if dangles(old chases, chase.dangling) { old chases } else { old chases + [chase] }

  if not chases.any(known => known.dangling == chase.dangling) { chases.push(chase) }
}

// Whether some run of at most `max_notes` notes can be read in two ways. `find` can't tell, since
// its lists have the fewest names, which needn't make the fewest notes.
pub fn exists_within(names: [Tune], max_notes: u8) -> Bool {
  require names.all(name => not name.is_empty())
  claim result == is_ambiguous_within(names, max_notes)
  claim terminates

  proof short_confusions_have_openings(names, max_notes)
  for i, long in names {
    invariant every other in names[..i] {
      every short in names { not opens_within(names, other, short, max_notes) }
    }

    if long.size > max_notes { continue }
    for short in names {
      proof opening_confuses(names, long, short, max_notes)
      if overhangs(long, short) and can_catch_up(names, long[short.size..], max_notes - long.size) {
        return true
      }
    }
  }

  false
}

// Whether a list that's behind another by the `dangling` notes can draw level with it, while the
// run grows by at most `spare` notes.
// allow(deep-input): each call leaves fewer notes, dangling or spare, and there are at most 255.
fn can_catch_up(names: [Tune], dangling: [Note], spare: Int) -> Bool {
  proved require every name in names { name.size > 0 }
  proved require dangling.size > 0 and spare >= 0 and dangling.size + spare <= 255
  claim result == draws_level(names, dangling, spare)
  claim terminates
  decreases spare + dangling.size

  proof drawing_level_takes_a_name(names, dangling, spare)
  for at, name in names {
    invariant every other in names[..at] { not leads_level(names, dangling, spare, other) }

    proof name_draws_level(names, dangling, spare, name)
    if name == dangling { return true }
    if overhangs(dangling, name) and can_catch_up(names, dangling[name.size..], spare) {
      return true
    }

    growth = name.size - dangling.size
    if growth <= spare
        and overhangs(name, dangling)
        and can_catch_up(names, name[dangling.size..], spare - growth) {
      return true
    }
  }

  false
}

fn overhangs(long: [Note], short: [Note]) -> Bool {
  claim result == extends(long, short)

  short.size < long.size and long.starts_with(short)
}
