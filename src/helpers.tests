import ./tune { Tune }

pub fn notes(word: Str) -> Tune { tune.parse(word) else panic("not a tune") }

pub fn tunes(words: Str) -> List<Tune> { words.words().map(word => notes(word)) }

// Chimes every list of names that has at most `max_notes` notes, and returns whether two agree.
pub fn has_repeated_run(names: [Tune], max_notes: Int) -> Bool {
  var runs: List<Tune> = [[]], seen = Set<Tune>()
  while runs.pop() is some(run) {
    if not seen.add(run) { return true }
    for name in names {
      if run.size + name.size <= max_notes { runs.push(run + name) }
    }
  }

  false
}
