import ./helpers { notes }

type Name = Tune where 1 <= it.size <= 5

fn names_in(line: Str) -> List<Tune> {
  line.trim().trim_chars("|").split('|').map(name => notes(name.replace(" ", "")))
}

test "the run and both lists can be read back from a ruling" (first: [Name; 3], second: [Name; 2]) {
  found = Confusion { first: first.map(name => name), second: second.map(name => name) }
  verdict = Verdict { challenger: 0, defender: 1, confusion: found, advice: :challenge }
  lines = ruling(Game(["ann", "bob"], 1), verdict).lines().map(line => "{line}")
  expect lines[2].contains(" {tune.text(first[0] + first[1] + first[2])} ")
  expect names_in(lines[3]) == found.first
  expect names_in(lines[4]) == found.second
}
