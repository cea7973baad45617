import ./guess { Guess }

const toy = Scale { strings: [0, 2, 4, 6] }

fn guessed(first: Size, second: Size, guess: Guess) -> PairGuess {
  PairGuess { pair: Pair { first, second }, guess }
}

fn on_toy(guesses: List<PairGuess>) -> Reasoning { Reasoning(Notebook(toy, Evidence {}), guesses) }

test "each number in a guess lets more arrangements fit, and no guess lets them all" {
  guesses: List<Guess> = [[6], [4], [4, 6], [2, 4, 6], []]
  expect guesses.map(guess => on_toy([guessed(0, 1, guess)]).fitting.size) == [4, 8, 12, 24, 24]
  expect on_toy([]).fitting.size == 24
}

test "a clash marks only the pairs that could end it alone" {
  reasoning =
    on_toy([guessed(0, 1, [6]), guessed(1, 2, []), guessed(0, 3, [2]), guessed(0, 2, [6])])
  expect reasoning.has_clash()
  expect reasoning.marked.map(pair => (pair.first, pair.second)).sorted() == [(0, 1), (0, 2)]
}

test "if two guesses have to go, no pair is marked" {
  reasoning = on_toy([guessed(0, 1, [6]), guessed(0, 2, [6]), guessed(0, 3, [6])])
  expect reasoning.has_clash() and reasoning.marked.is_empty()
}

test "a saved guess that isn't one of the piano's gaps clashes by itself" {
  expect on_toy([guessed(0, 1, [each(-2, 0, 3, 99)])]).marked == [Pair { first: 0, second: 1 }]
}
