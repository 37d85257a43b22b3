// Why joining the pieces of a list gives its written form.
part of wording

proof fn names_join(names: [Tune], parts: [Text]) {
  require parts.size == names.size, every i, name in names { parts[i].bytes == written_name(name) }
  claim if names.size > 0 { ['|'] + parts.join("|") + ['|'] == written_list(names) }
  decreases names.size

  if names.size > 1 { names_join(names[..names.size - 1], parts[..parts.size - 1]) }
}
