// A game with a chosen wiring, for this file's tests and for others.
pub fn wired(piano: Piano, wiring: Arrangement) -> Game {
  Game { piano, wiring, line: piano.scale.strings }
}

test "a new game is never solved already, even in the mirror" (seed: Int) {
  game = Game(:toy, seed)
  expect game.line == [0, 2, 4, 6] and game.wiring != [0, 2, 4, 6] and game.wiring != [6, 4, 2, 0]
}

test "every other wiring can be dealt" {
  var dealt = Set<Arrangement>()
  for seed in 0..400 { dealt.add(Game(:toy, seed).wiring) }
  expect dealt.size == 22
}

test "every piano can be dealt, and the seed decides how" {
  piano = each(Piano.all)
  expect Set.of([1, 2, 3, 4].map(seed => Game(piano, seed).wiring)).size >= 3
}

test "a pair is written down once, with its exact interval" {
  var game = wired(:school, [7, 0, 10, 3, 5])
  game.press(Pair.of_keys(3, 0))
  game.press(Pair.of_keys(1, 2))
  game.pencil_in(Pair.of_keys(1, 2), [7])
  game.press(Pair.of_keys(0, 3))
  expect game.evidence().intervals.map(interval => interval.steps) == [4, 10]
  expect game.entries.map(entry => entry.guess()) == [[], [7]]
}

test "after the final note, the line can only be flipped" {
  var game = wired(:toy, [4, 0, 6, 2])
  game.swap(Pair.of_keys(0, 1))
  game.take_final_note()
  expect game.evidence().final_note == SingleNote { key: 1, pitch: 0 }

  game.press(Pair.of_keys(0, 1))
  game.swap(Pair.of_keys(2, 3))
  game.flip()
  game.take_final_note()
  expect game.entries.is_empty() and game.line == [4, 6, 2, 0] and game.stage == :turning(1)
  expect game.revealed_wiring() is none

  game.finish()
  game.flip()
  expect game.line == [4, 6, 2, 0] and game.revealed_wiring() == [4, 0, 6, 2]
}

test "a guess can't change after the final note" {
  var game = wired(:toy, [4, 0, 6, 2])
  pair = Pair.of_keys(0, 1)
  game.press(pair)
  game.pencil_in(pair, [2, 4])
  game.take_final_note()
  game.pencil_in(pair, [4])
  game.finish()
  game.pencil_in(pair, [])
  expect game.entries.map(entry => entry.guess()) == [[2, 4]]
}

test "the final note is never the middle string" {
  var game = wired(:school, [5, 0, 10, 3, 7])
  game.take_final_note()
  expect game.evidence().final_note == SingleNote { key: 4, pitch: 7 }
}

test "a saved game that breaks the rules can't be read" {
  saved = json.encode(wired(:toy, [4, 0, 6, 2]))
  expect json.try_decode<Game>(saved) is not none
  expect json.try_decode<Game>(saved.replace("[4,0,6,2]", "[4,0,6,6]")) is none
  expect json.try_decode<Game>(saved.replace("[0,2,4,6]", "[0,2,4]")) is none
}

test "a saved game can't have a pair twice" {
  var game = wired(:toy, [4, 0, 6, 2])
  game.press(Pair.of_keys(0, 1))
  game.press(Pair.of_keys(0, 2))
  saved = json.encode(game)
  expect json.try_decode<Game>(saved) == game
  expect json.try_decode<Game>(saved.replace(`"second":2`, `"second":1`)) is none
}
