import ./game { wired }
import ./pianos { Piano }

fn notes_for(game: Game, request: Request) -> List<Int>? {
  answer(game, request).map(phrase => phrase.strikes.map(strike => strike.note))
}

test "the piano answers more as the round goes on" {
  // The School piano's lowest note is 69.
  var game = wired(:school, [7, 0, 10, 3, 5])
  expect notes_for(game, :pair(Pair.of_keys(0, 3))) is none
  expect notes_for(game, :example(7)) is none
  game.press(Pair.of_keys(0, 3))
  expect notes_for(game, :pair(Pair.of_keys(0, 3))) == [55, 59, 55, 59]
  expect notes_for(game, :example(7)) == [55, 62, 55, 62] and notes_for(game, :example(6)) is none
  expect notes_for(game, :final_note) is none and notes_for(game, :key(0)) is none
  expect notes_for(game, :lowest_string) is none and notes_for(game, :tune) is none

  game.take_final_note()
  expect notes_for(game, :final_note) == [76]
  expect notes_for(game, :lowest_string) == [69] and notes_for(game, :highest_string) == [79]
  expect notes_for(game, :key(2)) is none and notes_for(game, :tune_as_written) is none

  game.finish()
  expect notes_for(game, :key(2)) == [79] and notes_for(game, :key(5)) is none
  expect notes_for(game, :tune_as_written)?.first() == 76 and notes_for(game, :tune)?.first() == 72
}

// The claims are only about calls that return, and a tune could have a note with no string.
test "every piano can play its tune on a wrong line, and as it's written" {
  piano = each(Piano.all)
  var game = wired(piano, piano.scale.mirror(piano.scale.strings))
  game.take_final_note()
  game.finish()
  written = piano.tune.notes().map(note => note.number)
  expect notes_for(game, :tune_as_written) == written
  expect notes_for(game, :tune)
    == written.map(note => 2 * piano.lowest_note + piano.scale.top() - note)
}
