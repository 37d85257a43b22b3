// The Sardinas-Patterson test, which finds out whether some run of notes can be read in two ways.
import ./tune { Note, Tune }

// Two different lists of names that make the same notes.
pub data Confusion { first: List<Tune>, second: List<Tune> }

pub fn Confusion.notes(self) -> Tune { @first.flat_map(name => name) }

// Two lists that begin with different names, and make the same notes until `behind` runs out.
// `dangling` is the notes that `ahead` has left.
data Chase { behind: List<Tune>, ahead: List<Tune>, dangling: Tune }

// Returns none if no run of notes, however long, can be read as two different lists of these names.
// The search is breadth first, so the lists that it returns have as few names as possible.
pub fn find(names: [Tune]) -> Confusion? {
  require names.all(name => not name.is_empty())

  var chases = openings(names), at: Size = 0
  while at < chases.size {
    chase = copy chases[at]
    if names.has(chase.dangling) {
      return Confusion { first: chase.behind + [chase.dangling], second: chase.ahead }
    }

    for name in names {
      if chase.extended(name) is some(next) { add_if_new(edit chases, next) }
    }

    at += 1
  }

  none
}

// A chase starts wherever one name begins with another.
fn openings(names: [Tune]) -> List<Chase> {
  var chases = List<Chase>()
  for short in names {
    for long in names {
      if overhangs(long, short) {
        add_if_new(edit chases, Chase {
          behind: [short],
          ahead: [long],
          dangling: long[short.size..],
        })
      }
    }
  }

  chases
}

// Adds a name to the list that's behind, which may overtake the other. Returns none if the name's
// notes don't fit, or leave nothing dangling.
fn Chase.extended(self, name: Tune) -> Chase? {
  if overhangs(@dangling, name) {
    Chase { behind: @behind + [name], ahead: @ahead, dangling: @dangling[name.size..] }
  } else if overhangs(name, @dangling) {
    Chase { behind: @ahead, ahead: @behind + [name], dangling: name[@dangling.size..] }
  } else {
    none
  }
}

// What can happen to a chase depends only on its dangling notes, so one of each is enough. Those
// are always the end of some name, which is why the search ends.
fn add_if_new(edit chases: List<Chase>, take chase: Chase) {
  if not chases.any(known => known.dangling == chase.dangling) { chases.push(chase) }
}

fn overhangs(long: [Note], short: [Note]) -> Bool {
  short.size < long.size and long.starts_with(short)
}
