expect Pair.of_keys(3, 1) == Pair.of_keys(1, 3)
expect all_pairs(3).map(pair => (pair.first, pair.second)) == [(0, 1), (0, 2), (1, 2)]

test "a gap is a distance, whichever key is the higher" {
  expect Pair.of_keys(0, 2).gap_in([7, 0, 3]) == 4
  expect Pair.of_keys(1, 2).gap_in([7, 0, 3]) == 3
}

test "evidence fits only if every part of it does" {
  intervals: List<Interval> = [
    Interval { pair: Pair.of_keys(0, 1), steps: 4 },
    Interval { pair: Pair.of_keys(1, 2), steps: 2 },
  ]
  expect Evidence { intervals }.fits([0, 4, 2]) and Evidence { intervals }.fits([4, 0, 2])
  expect not Evidence { intervals }.fits([2, 4, 0])

  settled = Evidence { intervals, final_note: SingleNote { key: 1, pitch: 0 } }
  expect settled.fits([4, 0, 2]) and not settled.fits([0, 4, 2])
}
