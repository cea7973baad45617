// What the piano will play, and when. A control only says what it wants to hear. It never supplies
// a key's pitch, so it can't give one away.
import ./evidence { Pair }
import ./game { Game }
import ./phrases { Strike, bass_note }
import ./recital
import ./scale { Arrangement }

// `example` and the two end strings are for comparison, and come from no key. An example has to be
// a gap that the piano has, and waits until there's a pair to compare it with.
pub type Request =
  | silence
  | pair(Pair)
  | example(steps: Int)
  | final_note
  | lowest_string
  | highest_string
  | key(Size)
  | tune
  | tune_as_written

// `keys` are down throughout. A tune has `tune_keys` instead, with one for each strike.
pub data Phrase { strikes: List<Strike> = [], keys: List<Size> = [], tune_keys: List<Size> = [] }

// The brief's first rule. Until the final note there are only intervals from the bass, and each is
// a pair's in the notebook, or one of the piano's gaps to compare with such a pair. Then one key
// sounds alone, and so do the two end strings, whose pitches are no secret.
pub spec fn may_sound(game: Game, strikes: [Strike]) -> Bool {
  notes = strikes.map(strike => strike.note)
  lowest = game.piano.lowest_note
  is_interval = notes.size == 4
    and notes == [bass_note, notes[1], bass_note, notes[1]]
    and any entry in game.entries {
      gap = (game.true_pitch(entry.pair.first) - game.true_pitch(entry.pair.second)).abs()
      notes[1] == bass_note + gap or game.piano.scale.has_gap(notes[1] - bass_note)
    }

  notes.size == 0 or is_interval or match game.stage {
    :listening => false
    :turning(key) => notes.size == 1
      and (notes[0] == lowest + game.true_pitch(key)
        or notes[0] == lowest
        or notes[0] == lowest + game.piano.scale.top())
    :finished(_) => true
  }
}

// Returns none if the piano refuses.
pub fn answer(game: Game, request: Request) -> Phrase? {
  claim if result is some(phrase) { may_sound(game, phrase.strikes) }
  claim (result is not none) == match request {
    :silence => true
    :example(steps) => game.entries.size > 0 and game.piano.scale.has_gap(steps)
    :pair(pair) => game.has_heard(pair)
    :final_note | :lowest_string | :highest_string => game.stage != :listening
    :key(key) => game.stage is :finished(_) and key < game.line.size
    :tune | :tune_as_written => game.stage is :finished(_)
  }

  // A pair sounds its exact interval. Both keys stay down for the whole phrase, since taking turns
  // would show which is the lower.
  claim if request is :pair(pair) and result is some(phrase) {
    above = bass_note + (game.true_pitch(pair.first) - game.true_pitch(pair.second)).abs()
    phrase.strikes.map(strike => strike.note) == [bass_note, above, bass_note, above]
      and phrase.keys == [pair.first, pair.second]
      and phrase.tune_keys.is_empty()
  }

  // A tried number sounds that far above the bass, on no key, however the piano is wired.
  claim if request is :example(steps) and result is some(phrase) {
    phrase == Phrase { strikes: phrases.interval(steps) }
  }

  claim if request is :final_note and game.final_key() is some(key) and result is some(phrase) {
    phrase.strikes.map(strike => strike.note) == [game.piano.lowest_note + game.true_pitch(key)]
      and phrase.keys == [key]
  }

  // Each note of the tune is the real string of the key that the line has for it.
  claim if request is :tune and result is some(phrase) {
    written = game.piano.tune.notes()
    phrase.strikes.size == written.size
      and phrase.tune_keys.size == written.size
      and every at, key in phrase.tune_keys {
        key < game.line.size
          and game.piano.lowest_note + game.line[key] == written[at].number
          and game.piano.lowest_note + game.true_pitch(key) == phrase.strikes[at].note
      }
  }

  piano = game.piano
  match request {
    :silence => Phrase {}
    :pair(pair) => {
      heard = try game.evidence().intervals.first_where(interval => interval.pair == pair)
      Phrase { strikes: phrases.interval(heard.steps), keys: [pair.first, pair.second] }
    }
    :example(steps) if game.entries.is_empty() or not piano.scale.gaps().has(steps) => none
    :example(steps) => Phrase { strikes: phrases.interval(steps) }
    :final_note => {
      note = try game.evidence().final_note
      Phrase { strikes: phrases.single_note(piano, note.pitch), keys: [note.key] }
    }
    :lowest_string | :highest_string if game.stage == :listening => none
    :lowest_string => Phrase { strikes: phrases.single_note(piano, 0) }
    :highest_string => Phrase { strikes: phrases.single_note(piano, piano.scale.top()) }
    :key(key) => {
      pitch = try game.revealed_wiring()?.get(key)
      Phrase { strikes: phrases.single_note(piano, pitch), keys: [key] }
    }
    :tune => try tune_on(game, game.line)
    :tune_as_written => try tune_on(game, try game.revealed_wiring())
  }
}

fn tune_on(game: Game, line: Arrangement) -> Phrase? {
  notes = recital.perform(game.piano, line, try game.revealed_wiring())
  Phrase { strikes: phrases.tune(game.piano, notes), tune_keys: notes.map(note => note.key) }
}

// Until the round is over, no sound or lit key tells a player more than the notebook has. So two
// wirings that it can't tell apart, such as mirror images, can't be told apart by ear either.
pub proof fn gives_away_only_the_evidence(one: Game, other: Game, request: Request) {
  require one.piano == other.piano and one.evidence() == other.evidence()
  require one.entries == other.entries
  require one.stage is not :finished(_) and other.stage is not :finished(_)
  claim answer(one, request) == answer(other, request)
}
