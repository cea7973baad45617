// Everything that the page can sound, as lists of hammer strikes.
import ./pianos { Piano }
import ./recital { PlayedNote }
import ./scale { Pitch }

// The G below middle C. It's under every piano's strings, and a phone's speaker can still play it.
pub const bass_note = 55

// `note` is a MIDI number, and `at` counts from the start of the phrase.
pub data Strike { note: Int, at: Duration, held: Duration }

// The bass, the note above it, and then both together. This is given only the distance, so it has
// nothing else to give away.
pub fn interval(steps: Int) -> List<Strike> {
  claim result.map(strike => strike.note)
    == [bass_note, bass_note + steps, bass_note, bass_note + steps]

  [
    Strike { note: bass_note, at: 0ms, held: 450ms },
    Strike { note: bass_note + steps, at: 450ms, held: 550ms },
    Strike { note: bass_note, at: 1100ms, held: 1200ms },
    Strike { note: bass_note + steps, at: 1100ms, held: 1200ms },
  ]
}

pub fn single_note(piano: Piano, pitch: Pitch) -> List<Strike> {
  [Strike { note: piano.lowest_note + pitch, at: 0ms, held: 1600ms }]
}

pub fn tune(piano: Piano, notes: [PlayedNote]) -> List<Strike> {
  claim result.size == notes.size
  claim every at, strike in result { strike.note == piano.lowest_note + notes[at].sounded }
  claim every at, strike in result {
    strike.at == piano.tune.beat * notes[at].start
      and strike.held == piano.tune.beat * notes[at].beats
  }

  beat = piano.tune.beat
  notes.map(note => Strike {
    note: piano.lowest_note + note.sounded,
    at: beat * note.start,
    held: beat * note.beats,
  })
}

test "the bass is below every string" {
  expect Piano.all.all(piano => bass_note < piano.lowest_note)
}

test "a tune keeps its rhythm" {
  strikes = tune(:toy, recital.perform(:toy, [0, 2, 4, 6], [0, 2, 4, 6]))
  expect strikes[2] == Strike { note: 60, at: 920ms, held: 920ms }
}
