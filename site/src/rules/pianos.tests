// A wrong line misplaces at least two keys, so a tune that skips one string still shows it up.
test "a tune is played on its piano's strings, and leaves out at most one" {
  piano = each(Piano.all)
  used = Set.of(piano.tune.notes().map(note => note.number - piano.lowest_note))
  on_strings = piano.scale.strings.count(string => used.has(string))
  expect on_strings == used.size and on_strings >= piano.scale.size() - 1
}
