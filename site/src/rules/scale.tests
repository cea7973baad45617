const three = Scale { strings: [0, 2, 4] }

expect three.arrangements() == [[0, 2, 4], [0, 4, 2], [2, 0, 4], [2, 4, 0], [4, 0, 2], [4, 2, 0]]
expect Scale { strings: [0, 3, 5, 7, 10] }.mirror([3, 10, 5, 0, 7]) == [7, 0, 5, 10, 3]
expect Scale { strings: [0, 3, 5, 7, 10] }.gaps() == [2, 3, 4, 5, 7, 10]

test "an arrangement gives every key a string of its own" {
  expect three.is_arrangement([4, 0, 2])
  expect not three.is_arrangement([4, 0, 0])
  expect not three.is_arrangement([4, 0, 1])
  expect not three.is_arrangement([4, 0])
}

test "eight strings have 8! arrangements, and none is listed twice" {
  found = Scale { strings: [0, 2, 3, 5, 7, 9, 10, 12] }.arrangements()
  expect found.size == 40_320 and Set.of(found).size == 40_320
}
