// Why the search is right: each chase is what it says it is, a search that runs dry has missed
// nothing, and there can only be so many chases.
part of confusion

spec fn extends(long: [Note], short: [Note]) -> Bool {
  short.size < long.size and long[..short.size] == short
}

// ---- What it finds is a confusion.

spec fn is_ending(names: [Tune], notes: [Note]) -> Bool {
  any name in names {
    notes.size <= name.size and name[name.size - notes.size..] == notes
  }
}

spec fn is_sound(names: [Tune], behind: [Tune], ahead: [Tune], dangling: [Note]) -> Bool {
  is_list_of(names, behind)
    and is_list_of(names, ahead)
    and behind.size > 0
    and ahead.size > 0
    and behind[0] != ahead[0]
    and chimed(behind) + dangling == chimed(ahead)
    and dangling.size > 0
    and is_ending(names, dangling)
}

spec fn are_sound(names: [Tune], chases: [Chase]) -> Bool {
  chases.all_distinct(chase => chase.dangling)
    and every chase in chases { is_sound(names, chase.behind, chase.ahead, chase.dangling) }
}

proof fn extension_is_sound(names: [Tune], chase: Chase, name: Tune) {
  require is_sound(names, chase.behind, chase.ahead, chase.dangling), names.has(name)
  claim if extends(chase.dangling, name) {
    is_sound(names, chase.behind + [name], chase.ahead, chase.dangling[name.size..])
  }

  claim if extends(name, chase.dangling) {
    is_sound(names, chase.ahead, chase.behind + [name], name[chase.dangling.size..])
  }
}

proof fn catching_up_confuses(names: [Tune], chase: Chase) {
  require is_sound(names, chase.behind, chase.ahead, chase.dangling), names.has(chase.dangling)
  claim are_confused(names, chase.behind + [chase.dangling], chase.ahead)
}

// ---- If it finds nothing, there's nothing to find.

spec fn dangles(chases: [Chase], notes: [Note]) -> Bool {
  any chase in chases { chase.dangling == notes }
}

spec fn has_overhang(chases: [Chase], long: [Note], short: [Note]) -> Bool {
  if extends(long, short) { dangles(chases, long[short.size..]) }
}

spec fn has_remainder(chases: [Chase], notes: [Note], name: [Note]) -> Bool {
  has_overhang(chases, notes, name) and has_overhang(chases, name, notes)
}

spec fn has_openings(names: [Tune], chases: [Chase]) -> Bool {
  every short in names {
    every long in names { has_overhang(chases, long, short) }
  }
}

// These dangling notes aren't a name, and all that they lead to is among the chases.
spec fn is_explored(names: [Tune], chases: [Chase], notes: [Note]) -> Bool {
  every name in names { name != notes and has_remainder(chases, notes, name) }
}

proof fn chimed_from_front(list: [Tune]) {
  require list.size > 0
  claim chimed(list) == list[0] + chimed(list[1..])
}

// No list can make up the dangling notes of a finished search. Its first name would only leave
// other dangling notes, for shorter lists to make up.
proof fn never_catches_up(
  names: [Tune],
  chases: [Chase],
  dangling: [Note],
  behind: [Tune],
  ahead: [Tune],
) {
  require every chase in chases { is_explored(names, chases, chase.dangling) }
  require dangles(chases, dangling), dangling.size > 0
  require is_list_of(names, behind), is_list_of(names, ahead)
  claim chimed(behind) != dangling + chimed(ahead)
  decreases behind.size + ahead.size

  if behind.size > 0 and chimed(behind) == dangling + chimed(ahead) {
    name = behind[0]
    rest = behind[1..]
    chimed_from_front(behind)
    if name.size <= dangling.size {
      never_catches_up(names, chases, dangling[name.size..], rest, ahead)
    } else {
      never_catches_up(names, chases, name[dangling.size..], ahead, rest)
    }
  }
}

// Two confused lists would part at some name, and that would be one of the openings.
proof fn never_confused(names: [Tune], chases: [Chase], first: [Tune], second: [Tune]) {
  require every name in names { name.size > 0 }
  require has_openings(names, chases)
  require every chase in chases { is_explored(names, chases, chase.dangling) }
  claim not are_confused(names, first, second)
  decreases first.size

  if first.size > 0 { chimed_from_front(first) }
  if second.size > 0 { chimed_from_front(second) }
  if first.size > 0 and second.size > 0 and are_confused(names, first, second) {
    (long, short) = if first[0].size < second[0].size { (second, first) } else { (first, second) }
    if long[0].size == short[0].size {
      never_confused(names, chases, first[1..], second[1..])
    } else {
      never_catches_up(names, chases, long[0][short[0].size..], short[1..], long[1..])
    }
  }
}

proof fn finished_search_finds_all(names: [Tune], chases: [Chase]) {
  require every name in names { name.size > 0 }
  require has_openings(names, chases)
  require every chase in chases { is_explored(names, chases, chase.dangling) }
  claim not is_ambiguous(names)

  prove every first: List<Tune> {
    every second: List<Tune> { not are_confused(names, first, second) }
  } by {
    never_confused(names, chases, first, second)
  }
}

// ---- It ends.

spec fn endings(names: [Tune]) -> [Tune] {
  name = names.first() else return []
  range_list(0, name.size).map(i => name[i..]) + endings(names[1..])
}

proof fn ending_is_listed(names: [Tune], notes: Tune) {
  require is_ending(names, notes), notes.size > 0
  claim endings(names).has(notes)

  name = names[0]
  if ends_with(name, notes) {
    prove endings(names)[name.size - notes.size] == notes
  } else {
    ending_is_listed(names[1..], notes)
  }
}

proof fn chases_are_bounded(names: [Tune], chases: [Chase]) {
  require are_sound(names, chases)
  claim chases.size <= endings(names).size

  prove every chase in chases { endings(names).has(chase.dangling) } by {
    ending_is_listed(names, chase.dangling)
  }

  pigeonhole(chases, chase => chase.dangling, endings(names))
}

// ---- If no name ends with another, a run can be read from its end.

proof fn reads_backward(names: [Tune], first: [Tune], second: [Tune]) {
  require every name in names { name.size > 0 }
  require has_no_name_ending_another(names)
  claim not are_confused(names, first, second)
  decreases first.size

  if first.size > 0 and second.size > 0 and are_confused(names, first, second) {
    i = first.size - 1
    j = second.size - 1
    reads_backward(names, first[..i], second[..j])
  }
}
