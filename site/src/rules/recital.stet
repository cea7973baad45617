// The tune as it comes out on the player's line, and what that says about the line.
import ./pianos { Piano }
import ./scale { Pitch }

// `start` and `beats` are both in the tune's beats.
pub data PlayedNote { key: Size, written: Pitch, sounded: Pitch, start: Int, beats: Int }

pub type Verdict = in_tune | upside_down | misplaced(keys: Int)

// For each written note, the piano presses the key that the line has on that string. What sounds is
// the string that the key is really wired to.
pub fn perform(piano: Piano, line: [Pitch], wiring: [Pitch]) -> List<PlayedNote> {
  require piano.scale.is_arrangement(line) and piano.scale.is_arrangement(wiring)
  claim result.size == piano.tune.notes().size
  claim every at, note in result {
    piano.lowest_note + note.written == piano.tune.notes()[at].number
  }

  claim every note in result { uses_the_line(note, line, wiring) }

  // Each note has its written length, and begins as the one before it ends.
  claim every at, note in result {
    note.beats == piano.tune.notes()[at].beats
      and note.start == if at == 0 { 0 } else { result[at - 1].start + result[at - 1].beats }
  }

  var played = List<PlayedNote>(), start = 0
  for note in piano.tune.notes() {
    invariant start == if played.last() is some(last) { last.start + last.beats } else { 0 }

    written = Pitch(note.number - piano.lowest_note)
    key = piano.scale.key_on(line, written)
    played.push(PlayedNote { key, written, sounded: wiring[key], start, beats: note.beats })
    start += note.beats
  }

  played
}

spec fn uses_the_line(note: PlayedNote, line: [Pitch], wiring: [Pitch]) -> Bool {
  line.get(note.key) == note.written and wiring.get(note.key) == note.sounded
}

pub fn judge(piano: Piano, line: [Pitch], wiring: [Pitch]) -> Verdict {
  require piano.scale.is_arrangement(line) and piano.scale.is_arrangement(wiring)
  claim (result == :in_tune) == (line == wiring)
  claim (result == :upside_down)
    == every key in 0..line.size { line[key] + wiring[key] == piano.scale.top() }
  claim if result is :misplaced(keys) {
    keys == range_list(0, line.size).count(key => line[key] != wiring[key])
  }

  if line == wiring { return :in_tune }
  if line == piano.scale.mirror(wiring) { return :upside_down }
  var misplaced = 0
  for key, pitch in line {
    if pitch != wiring[key] { misplaced += 1 }
  }

  :misplaced(misplaced)
}
