// Why the search is right: each chase is what it says it is, a search that runs dry has missed
// nothing, and there can only be so many chases.
part of confusion

spec fn extends(long: [Note], short: [Note]) -> Bool {
  short.size < long.size and long[..short.size] == short
}

// ---- What it finds is a confusion.

spec fn is_ending(names: [Tune], notes: [Note]) -> Bool {
  any name in names {
    notes.size <= name.size and name[name.size - notes.size..] == notes
  }
}

spec fn is_sound(names: [Tune], behind: [Tune], ahead: [Tune], dangling: [Note]) -> Bool {
  is_list_of(names, behind)
    and is_list_of(names, ahead)
    and behind.size > 0
    and ahead.size > 0
    and behind[0] != ahead[0]
    and chimed(behind) + dangling == chimed(ahead)
    and dangling.size > 0
    and is_ending(names, dangling)
}

spec fn are_sound(names: [Tune], chases: [Chase]) -> Bool {
  chases.all_distinct(chase => chase.dangling)
    and every chase in chases { is_sound(names, chase.behind, chase.ahead, chase.dangling) }
}

proof fn extension_is_sound(names: [Tune], chase: Chase, name: Tune) {
  require is_sound(names, chase.behind, chase.ahead, chase.dangling), names.has(name)
  claim if extends(chase.dangling, name) {
    is_sound(names, chase.behind + [name], chase.ahead, chase.dangling[name.size..])
  }

  claim if extends(name, chase.dangling) {
    is_sound(names, chase.ahead, chase.behind + [name], name[chase.dangling.size..])
  }
}

proof fn catching_up_confuses(names: [Tune], chase: Chase) {
  require is_sound(names, chase.behind, chase.ahead, chase.dangling), names.has(chase.dangling)
  claim are_confused(names, chase.behind + [chase.dangling], chase.ahead)
}

// ---- If it finds nothing, there's nothing to find.

spec fn dangles(chases: [Chase], notes: [Note]) -> Bool {
  any chase in chases { chase.dangling == notes }
}

spec fn has_overhang(chases: [Chase], long: [Note], short: [Note]) -> Bool {
  if extends(long, short) { dangles(chases, long[short.size..]) }
}

spec fn has_remainder(chases: [Chase], notes: [Note], name: [Note]) -> Bool {
  has_overhang(chases, notes, name) and has_overhang(chases, name, notes)
}

spec fn has_openings(names: [Tune], chases: [Chase]) -> Bool {
  every short in names {
    every long in names { has_overhang(chases, long, short) }
  }
}

// These dangling notes aren't a name, and all that they lead to is among the chases.
spec fn is_explored(names: [Tune], chases: [Chase], notes: [Note]) -> Bool {
  every name in names { name != notes and has_remainder(chases, notes, name) }
}

proof fn chimed_from_front(list: [Tune]) {
  require list.size > 0
  claim chimed(list) == list[0] + chimed(list[1..])
}

// No list can make up the dangling notes of a finished search. Its first name would only leave
// other dangling notes, for shorter lists to make up.
proof fn never_catches_up(
  names: [Tune],
  chases: [Chase],
  dangling: [Note],
  behind: [Tune],
  ahead: [Tune],
) {
  require every chase in chases { is_explored(names, chases, chase.dangling) }
  require dangles(chases, dangling), dangling.size > 0
  require is_list_of(names, behind), is_list_of(names, ahead)
  claim chimed(behind) != dangling + chimed(ahead)
  decreases behind.size + ahead.size

  if behind.size > 0 and chimed(behind) == dangling + chimed(ahead) {
    name = behind[0]
    rest = behind[1..]
    chimed_from_front(behind)
    if name.size <= dangling.size {
      never_catches_up(names, chases, dangling[name.size..], rest, ahead)
    } else {
      never_catches_up(names, chases, name[dangling.size..], ahead, rest)
    }
  }
}

// Two confused lists would part at some name, and that would be one of the openings.
proof fn never_confused(names: [Tune], chases: [Chase], first: [Tune], second: [Tune]) {
  require every name in names { name.size > 0 }
  require has_openings(names, chases)
  require every chase in chases { is_explored(names, chases, chase.dangling) }
  claim not are_confused(names, first, second)
  decreases first.size

  if first.size > 0 { chimed_from_front(first) }
  if second.size > 0 { chimed_from_front(second) }
  if first.size > 0 and second.size > 0 and are_confused(names, first, second) {
    (long, short) = if first[0].size < second[0].size { (second, first) } else { (first, second) }
    if long[0].size == short[0].size {
      never_confused(names, chases, first[1..], second[1..])
    } else {
      never_catches_up(names, chases, long[0][short[0].size..], short[1..], long[1..])
    }
  }
}

proof fn finished_search_finds_all(names: [Tune], chases: [Chase]) {
  require every name in names { name.size > 0 }
  require has_openings(names, chases)
  require every chase in chases { is_explored(names, chases, chase.dangling) }
  claim not is_ambiguous(names)

  prove every first: List<Tune> {
    every second: List<Tune> { not are_confused(names, first, second) }
  } by {
    never_confused(names, chases, first, second)
  }
}

// ---- It ends.

spec fn endings(names: [Tune]) -> [Tune] {
  name = names.first() else return []
  range_list(0, name.size).map(i => name[i..]) + endings(names[1..])
}

proof fn ending_is_listed(names: [Tune], notes: Tune) {
  require is_ending(names, notes), notes.size > 0
  claim endings(names).has(notes)

  name = names[0]
  if ends_with(name, notes) {
    prove endings(names)[name.size - notes.size] == notes
  } else {
    ending_is_listed(names[1..], notes)
  }
}

proof fn chases_are_bounded(names: [Tune], chases: [Chase]) {
  require are_sound(names, chases)
  claim chases.size <= endings(names).size

  prove every chase in chases { endings(names).has(chase.dangling) } by {
    ending_is_listed(names, chase.dangling)
  }

  pigeonhole(chases, chase => chase.dangling, endings(names))
}

// ---- The search for short runs finds one just when there is one.

// These lists make up the dangling notes, and add at most `spare` notes to the run.
spec fn are_level(
  names: [Tune],
  dangling: [Note],
  spare: Int,
  behind: [Tune],
  ahead: [Tune],
) -> Bool {
  is_list_of(names, behind)
    and is_list_of(names, ahead)
    and chimed(behind) == dangling + chimed(ahead)
    and chimed(ahead).size <= spare
}

spec fn draws_level(names: [Tune], dangling: [Note], spare: Int) -> Bool {
  opaque
  any behind: List<Tune> {
    any ahead: List<Tune> { are_level(names, dangling, spare, behind, ahead) }
  }
}

// The list that's behind can draw level if it goes on with this name.
spec fn leads_level(names: [Tune], dangling: [Note], spare: Int, name: [Note]) -> Bool {
  growth = name.size - dangling.size
  name == dangling
    or (extends(dangling, name) and draws_level(names, dangling[name.size..], spare))
    or (extends(name, dangling)
      and growth <= spare
      and draws_level(names, name[dangling.size..], spare - growth))
}

// Two confused lists of at most `max_notes` notes begin with these names.
spec fn opens_within(names: [Tune], long: [Note], short: [Note], max_notes: Int) -> Bool {
  long.size <= max_notes
    and extends(long, short)
    and draws_level(names, long[short.size..], max_notes - long.size)
}

// A run has no more names than notes, so the lists that make a short one fit in a List.
proof fn names_are_few(names: [Tune], list: [Tune]) {
  require every name in names { name.size > 0 }, is_list_of(names, list)
  claim list.size <= chimed(list).size
  decreases list.size

  if list.size > 0 { names_are_few(names, list[..list.size - 1]) }
}

proof fn name_draws_level(names: [Tune], dangling: [Note], spare: Int, name: Tune) {
  require every other in names { other.size > 0 }
  require names.has(name), spare >= 0, dangling.size + spare <= 255
  claim if leads_level(names, dangling, spare, name) { draws_level(names, dangling, spare) }

  if name == dangling {
    prove are_level(names, dangling, spare, [name], [])
  } else if extends(dangling, name) {
    prove every behind: List<Tune> {
      every ahead: List<Tune> {
        if are_level(names, dangling[name.size..], spare, behind, ahead) {
          draws_level(names, dangling, spare)
        }
      }
    } by {
      names_are_few(names, behind)
      chimed_from_front([name] + behind)
    }
  } else if extends(name, dangling) {
    prove every behind: List<Tune> {
      every ahead: List<Tune> {
        if are_level(
          names,
          name[dangling.size..],
          spare - (name.size - dangling.size),
          behind,
          ahead,
        ) {
          draws_level(names, dangling, spare)
        }
      }
    } by {
      chimed_from_front([name] + ahead)
    }
  }
}

proof fn drawing_level_takes_a_name(names: [Tune], dangling: [Note], spare: Int) {
  require dangling.size > 0
  claim if draws_level(names, dangling, spare) {
    any name in names { leads_level(names, dangling, spare, name) }
  }

  prove every behind: List<Tune> {
    every ahead: List<Tune> {
      if are_level(names, dangling, spare, behind, ahead) {
        behind.size > 0 and leads_level(names, dangling, spare, behind[0])
      }
    }
  } by {
    chimed_from_front(behind)
  }
}

proof fn opening_confuses(names: [Tune], long: Tune, short: Tune, max_notes: Int) {
  require every name in names { name.size > 0 }
  require names.has(long), names.has(short), max_notes <= 255
  claim if opens_within(names, long, short, max_notes) { is_ambiguous_within(names, max_notes) }

  if extends(long, short) {
    prove every behind: List<Tune> {
      every ahead: List<Tune> {
        if are_level(names, long[short.size..], max_notes - long.size, behind, ahead) {
          is_ambiguous_within(names, max_notes)
        }
      }
    } by {
      names_are_few(names, behind)
      chimed_from_front([short] + behind)
      chimed_from_front([long] + ahead)
    }
  }
}

spec fn has_opening_within(names: [Tune], max_notes: Int) -> Bool {
  any long in names {
    any short in names { opens_within(names, long, short, max_notes) }
  }
}

// Two confused lists part at some name, and what's left of them is no longer.
proof fn lists_part(names: [Tune], first: [Tune], second: [Tune], max_notes: Int) {
  require every name in names { name.size > 0 }
  require are_confused(names, first, second), chimed(first).size <= max_notes
  claim has_opening_within(names, max_notes)
  decreases first.size

  if first.size > 0 { chimed_from_front(first) }
  if second.size > 0 { chimed_from_front(second) }
  (long, short) = if first[0].size < second[0].size { (second, first) } else { (first, second) }
  if long[0].size == short[0].size {
    lists_part(names, first[1..], second[1..], max_notes)
  } else {
    prove are_level(
      names,
      long[0][short[0].size..],
      max_notes - long[0].size,
      short[1..],
      long[1..],
    )
  }
}

proof fn short_confusions_have_openings(names: [Tune], max_notes: Int) {
  require every name in names { name.size > 0 }
  claim if is_ambiguous_within(names, max_notes) { has_opening_within(names, max_notes) }

  prove every first: List<Tune> {
    every second: List<Tune> {
      if are_confused(names, first, second) and chimed(first).size <= max_notes {
        has_opening_within(names, max_notes)
      }
    }
  } by {
    lists_part(names, first, second, max_notes)
  }
}

// ---- If no name ends with another, a run can be read from its end.

proof fn reads_backward(names: [Tune], first: [Tune], second: [Tune]) {
  require every name in names { name.size > 0 }
  require has_no_name_ending_another(names)
  claim not are_confused(names, first, second)
  decreases first.size

  if first.size > 0 and second.size > 0 and are_confused(names, first, second) {
    i = first.size - 1
    j = second.size - 1
    reads_backward(names, first[..i], second[..j])
  }
}
