// Notes and tunes, and how players write them.
import ./notation { written_run }

pub table Note | letter: Str {
  c            | "C"
  e            | "E"
  g            | "G"
}

// A citizen's name, or any other run of notes.
pub type Tune = List<Note>

// Reads a word such as "CEG" or "ceg". Returns none if it has any other letter.
pub fn parse(word: Str) -> Tune? {
  var notes = Tune()
  for letter in word.lower_ascii().chars { notes.push(try Note.from_name("{letter}")) }
  notes
}

pub fn text(notes: [Note]) -> Text {
  claim result.bytes == written_run(notes)

  notes.map(note => note.letter).join("")
}

expect parse("GeC") == [Note.g, Note.e, Note.c]
expect parse("CD") is none
expect parse("Cé") is none

test "a tune reads back as it was written" (notes: Tune) { expect parse(text(notes)) == notes }
