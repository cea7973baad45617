import ./evidence { Evidence, Interval }

const four = Scale { strings: [0, 2, 4, 6] }
const five = Scale { strings: [0, 3, 5, 7, 10] }

fn after_hearing(scale: Scale, wiring: Arrangement, pairs: [Pair]) -> Notebook {
  intervals = pairs.map(pair => Interval { pair, steps: pair.gap_in(wiring) })
  Notebook(scale, Evidence { intervals })
}

test "an interval can be known without being heard" {
  // Keys 0 and 1 are at the ends, so 2 and 3 must be the neighbors between them.
  notebook = after_hearing(four, [6, 0, 2, 4], [Pair.of_keys(0, 1)])
  expect is_determined(notebook, Pair.of_keys(0, 1))
  expect is_determined(notebook, Pair.of_keys(2, 3))
  expect not is_determined(notebook, Pair.of_keys(0, 2))
  expect suggest(notebook) == Pair.of_keys(0, 2)
}

test "there's no hint once only a pair of twins is left" {
  notebook = after_hearing(four, [6, 0, 2, 4], [Pair.of_keys(0, 1), Pair.of_keys(0, 2)])
  expect notebook.alive.size == 2 and suggest(notebook) is none
}

test "whatever was heard before, each hint narrows the search" (deal: u8, earlier: List<u8>) {
  wiring = five.arrangements()[deal % 120]
  var pairs = earlier.first_items(3).map(number => evidence.all_pairs(5)[number % 10])
  var notebook = after_hearing(five, wiring, pairs)
  while suggest(notebook) is some(pair) {
    pairs.push(pair)
    narrowed = after_hearing(five, wiring, pairs)
    expect narrowed.alive.size < notebook.alive.size
    notebook = narrowed
  }

  expect notebook.alive == [wiring, five.mirror(wiring)].sorted()
}

test "a held key gets its best partner, and the leftmost if several are as good" {
  six = Scale { strings: [0, 2, 4, 5, 7, 9] }
  notebook = after_hearing(six, [7, 0, 9, 2, 5, 4], [Pair.of_keys(0, 1), Pair.of_keys(2, 3)])
  expected_left = [0, 1, 4, 5].map(partner => {
    doubt_after(notebook, Pair.of_keys(3, Size(partner))) / notebook.alive.size
  })

  expect expected_left == [6, 6, 4, 4]
  expect suggest(notebook, held: 3) == Pair.of_keys(3, 4)
  expect suggest(notebook, held: 5) == Pair.of_keys(0, 5)
  expect suggest(notebook) == Pair.of_keys(0, 4)
}

test "a held key whose intervals are all known gets the hint for no key" {
  // Keys 1 and 3 are at the ends, and 0 and 4 beside them, so key 2 is on the middle string.
  notebook = after_hearing(five, [3, 10, 5, 0, 7], [Pair.of_keys(1, 3), Pair.of_keys(0, 4)])
  expect notebook.alive.size == 4
  expect suggest(notebook, held: 2) == Pair.of_keys(0, 1)
  expect suggest(notebook) == Pair.of_keys(0, 1)
}

test "whichever keys are held, each hint narrows the search" (deal: u8, keys: [u8; 10]) {
  wiring = five.arrangements()[deal % 120]
  var pairs = List<Pair>()
  var notebook = after_hearing(five, wiring, pairs)
  while suggest(notebook, held: Size(keys[pairs.size] % 5)) is some(pair) {
    pairs.push(pair)
    narrowed = after_hearing(five, wiring, pairs)
    expect narrowed.alive.size < notebook.alive.size
    notebook = narrowed
  }

  expect notebook.alive == [wiring, five.mirror(wiring)].sorted()
}
