// What players must be shown of a confusion, byte for byte. Only claims use this, so it shares
// nothing with the code that prints.
import ./confusion { chimed }
import ./tune { Note, Tune }

// The text says that the challenge succeeded, and then gives the run and both lists, each of which
// has a line to itself.
pub spec fn shows_confusion(text: [u8], first: [Tune], second: [Tune]) -> Bool {
  text.contains("\nThe challenge succeeds. ".bytes + written_confusion(first, second) + ['\n'])
}

pub spec fn written_confusion(first: [Tune], second: [Tune]) -> [u8] {
  "The run ".bytes
    + written_run(chimed(first))
    + " can be read in two ways:\n  ".bytes
    + written_list(first)
    + "\n  ".bytes
    + written_list(second)
}

// As in GGEG.
pub spec fn written_run(notes: [Note]) -> [u8] {
  last = notes.last() else return []
  written_run(notes[..notes.size - 1]) + [letter_of(last)]
}

// As in |G G E|G|.
pub spec fn written_list(list: [Tune]) -> [u8] {
  last = list.last() else return ['|']
  written_list(list[..list.size - 1]) + written_name(last) + ['|']
}

// As in G G E.
pub spec fn written_name(name: [Note]) -> [u8] {
  last = name.last() else return []
  if name.size == 1 { return [letter_of(last)] }
  written_name(name[..name.size - 1]) + [' ', letter_of(last)]
}

pub spec fn letter_of(note: Note) -> u8 {
  match note {
    :c => 'C'
    :e => 'E'
    :g => 'G'
  }
}

// The notes that somebody would find in some text, passing over everything else.
spec fn notes_in(text: [u8]) -> List<Note> {
  text.flat_map(byte => Note.all.filter(note => letter_of(note) == byte))
}

// A player who splits a list at its bars gets back its names, so two different lists never look
// alike. Nothing comes before the first bar or after the last.
pub proof fn list_reads_back(list: [Tune]) {
  claim written_list(list).parts('|').map(part => notes_in(part)) == [[]] + list + [[]]
  decreases list.size

  if list.last() is some(last) {
    rest = list[..list.size - 1]
    list_reads_back(rest)
    name_reads_back(last)
    line = written_list(rest)
    open = line[..line.size - 1]
    prove written_list(list).parts('|') == open.parts('|') + [written_name(last)] + [[]]
  }
}

proof fn name_reads_back(name: [Note]) {
  claim notes_in(written_name(name)) == name and not written_name(name).has('|')
  decreases name.size

  if name.size > 1 { name_reads_back(name[..name.size - 1]) }
}
