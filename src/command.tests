// Words that could be a name, a level, a command, or none of those.
table Word | typed: Str {
  name     | "ruby"
  easy     | "easy"
  medium   | "Medium"
  hard     | "HARD"
  command  | "invite"
  junk     | "r-2"
}

table Verb | max_words: Int | usage: Str {
  join     | 2              | "Type: join NAME [TOWN]"
  invite   | 2              | "Type: invite NAME [LEVEL]"
  dismiss  | 1              | "Type: dismiss NAME"
}

// A test that calls this runs with every list of up to three words.
fn each_words() -> List<Word> { List.filled_by(each(0..=3), _ => each(Word.all)) }

fn line_of(verb: Verb, words: [Word]) -> Text {
  "{verb.name} {words.map(word => word.typed).join(" ")}"
}

test "a command is never called unknown, and gets its usage just when its words don't fit" {
  verb = each(Verb.all)
  words = each_words()
  is_level_alone = verb is :invite and words is [:easy | :medium | :hard]
  fits = 1 <= words.size <= verb.max_words and not is_level_alone
  _ = parse(line_of(verb, words)) catch mistake {
    expect mistake is not :unknown
    expect (mistake.reason == verb.usage) == not fits
    return
  }

  expect fits
}

test "whoever ends an invitation with a level gets that level, or nobody" {
  level = each(Level.all)
  request = parse("{line_of(:invite, each_words())} {level.name}") catch _ { return }
  expect request is :act(:invite(_, invited)) and invited == level
}
