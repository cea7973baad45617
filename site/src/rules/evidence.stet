// What the piano lets a player hear, and which arrangements that leaves possible.
import json { Json }
import ./scale { Pitch, Scale }

// Two different keys. The earlier comes first, so a pair is the same whichever was pressed first.
pub data Pair { first: Size, second: Size } where first < second
pub Pair is Json

pub data Interval { pair: Pair, steps: Int }
pub data SingleNote { key: Size, pitch: Pitch }
pub data Evidence { intervals: List<Interval> = [], final_note: SingleNote? = none }

pub fn Pair.of_keys(one: Size, other: Size) -> Pair {
  require one != other
  claim result.has(one) and result.has(other)

  Pair { first: min(one, other), second: max(one, other) }
}

// By their right keys, and then by their left.
pub spec fn is_in_order(pairs: [Pair]) -> Bool {
  every later in 0..pairs.size {
    every earlier in 0..later {
      (pairs[earlier].second, pairs[earlier].first) < (pairs[later].second, pairs[later].first)
    }
  }
}

pub fn all_pairs(key_count: Size) -> List<Pair> {
  claim every pair: Pair { result.has(pair) == (pair.second < key_count) }
  claim is_in_order(result)

  var pairs = List<Pair>()
  for second in 0..key_count {
    for first in 0..second {
      invariant every pair: Pair {
        pairs.has(pair) == (pair.second < second or (pair.second == second and pair.first < first))
      }

      pairs.push(Pair { first, second })
    }
  }

  pairs
}

pub fn Pair.has(self, key: Int) -> Bool { key == @first or key == @second }

// The pair's other key, if this is one of the two.
pub fn Pair.partner_of(self, key: Size) -> Size? {
  claim (result is not none) == @has(key)
  claim if result is some(partner) { partner != key and @has(partner) }

  if key == @first { @second } else if key == @second { @first } else { none }
}

// How many steps apart an arrangement puts these two keys.
pub fn Pair.gap_in(self, pitches: [Pitch]) -> Int { (pitches[@first] - pitches[@second]).abs() }

pub fn Interval.fits(self, pitches: [Pitch]) -> Bool {
  @pair.second < pitches.size and @pair.gap_in(pitches) == @steps
}

pub fn SingleNote.fits(self, pitches: [Pitch]) -> Bool { pitches.get(@key) == @pitch }

// Whether a piano that was wired this way would have sounded just the same.
pub fn Evidence.fits(self, pitches: [Pitch]) -> Bool {
  // The notebook's claims rest on this, so it's spelled out without the helpers above.
  spec has_every_gap = every heard in @intervals {
    (one, other) = (heard.pair.first, heard.pair.second)
    other < pitches.size
      and max(pitches[one], pitches[other]) - min(pitches[one], pitches[other]) == heard.steps
  }

  spec has_the_note = if @final_note is some(note) {
    note.key < pitches.size and pitches[note.key] == note.pitch
  }

  claim result == (has_every_gap and has_the_note)

  @intervals.all(interval => interval.fits(pitches)) and (@final_note?.fits(pitches) else true)
}

// No number of intervals can tell an arrangement from its mirror image.
pub proof fn intervals_leave_the_mirror(scale: Scale, evidence: Evidence, pitches: [Pitch]) {
  require evidence.final_note is none
  require scale.is_arrangement(pitches) and evidence.fits(pitches)
  claim evidence.fits(scale.mirror(pitches))
}

// One note can, unless it's the very middle of the scale.
pub proof fn one_note_breaks_the_mirror(scale: Scale, evidence: Evidence, pitches: [Pitch]) {
  require evidence.final_note is some(note) and note.pitch * 2 != scale.top()
  require scale.is_arrangement(pitches) and evidence.fits(pitches)
  claim not evidence.fits(scale.mirror(pitches))
}
