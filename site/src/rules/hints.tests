import ./evidence { Evidence, Interval }

const four = Scale { strings: [0, 2, 4, 6] }
const five = Scale { strings: [0, 3, 5, 7, 10] }

fn after_hearing(scale: Scale, wiring: Arrangement, pairs: [Pair]) -> Notebook {
  intervals = pairs.map(pair => Interval { pair, steps: pair.gap_in(wiring) })
  Notebook(scale, Evidence { intervals })
}

test "an interval can be known without being heard" {
  // Keys 0 and 1 are at the ends, so 2 and 3 must be the neighbors between them.
  notebook = after_hearing(four, [6, 0, 2, 4], [Pair.of_keys(0, 1)])
  expect is_determined(notebook, Pair.of_keys(0, 1))
  expect is_determined(notebook, Pair.of_keys(2, 3))
  expect not is_determined(notebook, Pair.of_keys(0, 2))
  expect suggest(notebook) == Pair.of_keys(0, 2)
}

test "there's no hint once only a pair of twins is left" {
  notebook = after_hearing(four, [6, 0, 2, 4], [Pair.of_keys(0, 1), Pair.of_keys(0, 2)])
  expect notebook.alive.size == 2 and suggest(notebook) is none
}

test "whatever was heard before, each hint narrows the search" (deal: u8, earlier: List<u8>) {
  wiring = five.arrangements()[deal % 120]
  var pairs = earlier.first_items(3).map(number => evidence.all_pairs(5)[number % 10])
  var notebook = after_hearing(five, wiring, pairs)
  while suggest(notebook) is some(pair) {
    pairs.push(pair)
    narrowed = after_hearing(five, wiring, pairs)
    expect narrowed.alive.size < notebook.alive.size
    notebook = narrowed
  }

  expect notebook.alive == [wiring, five.mirror(wiring)].sorted()
}
