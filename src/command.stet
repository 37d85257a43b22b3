// Reads the lines that players type.
import ./computer { Level }
import ./tune { Tune }

const default_town = "belfry"
const max_name_size = 16

pub type Command = join(town: Text, name: Text) | act(Action) | help | quit | blank

// What only a member of a town can do.
pub type Action = invite(Text, Level) | dismiss(Text) | start | register(Tune) | challenge | look

// `parse` can't find the last three, which depend on the connection.
pub table Mistake | reason: Str {
  unknown         | "That isn't a command. For a list, type: help"
  join_usage      | "Type: join NAME [TOWN]"
  invite_usage    | "Type: invite NAME [LEVEL]"
  dismiss_usage   | "Type: dismiss NAME"
  bad_name        | "A player's or a town's name is 1 to {max_name_size} letters or digits."
  bad_level       | "A level is easy, medium or hard."
  bad_notes       | "Write a name as one word, from the notes C, E and G: register CEG"
  too_long        | "That line is too long."
  not_joined      | "First type: join NAME"
  already_joined  | "You have joined a town already."
}

// Upper and lower case mean the same.
pub fn parse(line: [u8]) -> Command fails Mistake {
  text = line.utf8_lossy().lower_ascii()
  match text.words().list() {
    [] => :blank
    ["join", name] => :join(default_town, checked_name(name))
    ["join", name, town] => :join(checked_name(town), checked_name(name))
    ["join", ..] => fail Mistake.join_usage
    ["invite", name] if Level.from_name(name) is none => :act(:invite(checked_name(name), :easy))
    ["invite", name, level] => :act(:invite(checked_name(name), checked_level(level)))
    ["invite", ..] => fail Mistake.invite_usage
    ["dismiss", name] => :act(:dismiss(checked_name(name)))
    ["dismiss", ..] => fail Mistake.dismiss_usage
    ["start"] => :act(:start)
    ["register" | "r", word] => :act(:register(tune.parse(word) else fail Mistake.bad_notes))
    ["register" | "r", ..] => fail Mistake.bad_notes
    ["challenge"] => :act(:challenge)
    ["look"] => :act(:look)
    ["help"] => :help
    ["quit"] => :quit
    else => fail Mistake.unknown
  }
}

// Other players see these names, so they mustn't hold anything that a terminal would act on.
fn checked_name(word: Str) -> Text fails Mistake {
  is_plain = word.bytes.all(byte => byte is 'a'..='z' | '0'..='9')
  if not is_plain or word.size > max_name_size { fail Mistake.bad_name }
  word
}

fn checked_level(word: Str) -> Level fails Mistake {
  Level.from_name(word) else fail Mistake.bad_level
}

expect parse("  JOIN Ann  Harbor ") == :join("harbor", "ann")
expect parse("join ann") == :join("belfry", "ann")
expect parse("join abcdefghijklmnop") is :join(_, _)
expect parse("join abcdefghijklmnopq") fails :bad_name
expect parse("join ann \u{1b}[2J") fails :bad_name
expect parse("join") fails :join_usage
expect parse([0xff]) fails :unknown
expect parse("invite Ruby") == :act(:invite("ruby", :easy))
expect parse("invite ruby HARD") == :act(:invite("ruby", :hard))
expect parse("invite ruby expert") fails :bad_level
expect parse("invite ruby! expert") fails :bad_name
expect parse("invite") fails :invite_usage
expect parse("dismiss RUBY") == :act(:dismiss("ruby"))
expect parse("dismiss ruby!") fails :bad_name
expect parse("r Gc") == :act(:register([:g, :c]))
expect parse("register C E") fails :bad_notes
expect parse("register CD") fails :bad_notes
