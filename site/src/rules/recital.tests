import ./scale { Arrangement }

const wiring: Arrangement = [4, 0, 6, 2]

fn opening(line: [Pitch]) -> List<Pitch> {
  perform(:toy, line, wiring)[..3].map(note => note.sounded)
}

test "the right line plays the tune as it's written" {
  expect judge(:toy, wiring, wiring) == :in_tune
  expect perform(:toy, wiring, wiring)[..3] == [
    PlayedNote { key: 0, written: 4, sounded: 4, start: 0, beats: 2 },
    PlayedNote { key: 3, written: 2, sounded: 2, start: 2, beats: 2 },
    PlayedNote { key: 1, written: 0, sounded: 0, start: 4, beats: 4 },
  ]
}

test "the wiring's mirror image plays the tune upside down" {
  expect judge(:toy, [2, 6, 0, 4], wiring) == :upside_down
  expect opening([2, 6, 0, 4]) == [2, 4, 6]
}

test "three keys that have changed places play each other's notes" {
  expect judge(:toy, [2, 4, 6, 0], wiring) == :misplaced(3)
  expect opening([2, 4, 6, 0]) == [0, 4, 2]
}

test "no wrong line sounds right" {
  line = each(Piano.toy.scale.arrangements())
  sounds_right = perform(:toy, line, wiring).all(note => note.sounded == note.written)
  expect sounds_right == (line == wiring)
}
