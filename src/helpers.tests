import ./tune { Tune }

pub fn notes(word: Str) -> Tune { tune.parse(word) else panic("not a tune") }

pub fn tunes(words: Str) -> List<Tune> { words.words().map(word => notes(word)) }
