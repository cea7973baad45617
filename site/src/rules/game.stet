// One round: the piano's secret wiring, what the player has asked of it, and their line.
import json { Json }
import random
import ./evidence { Evidence, Interval, Pair, SingleNote }
import ./guess { Guess, PairGuess }
import ./notebook
import ./pianos { Piano }
import ./scale { Arrangement }

// A pair that has been pressed, and the player's own guess at its interval. The guess's first
// number is saved where its only one used to be. So earlier saves open, and a tab that still has
// the earlier page doesn't take a newer round for a damaged one, and put its own copy back.
pub data Entry { pair: Pair, first_number: Int? = none, other_numbers: List<Int> = [] }
pub Entry is Json { first_number as "guess" }

fn Entry.of(pair: Pair, guess: Guess) -> Entry {
  claim result.pair == pair and result.guess() == guess

  first_number = guess.first() else return Entry { pair }
  Entry { pair, first_number, other_numbers: guess[1..] }
}

pub fn Entry.guess(self) -> Guess {
  if @first_number is some(first) { [first] + @other_numbers } else { @other_numbers }
}

// After the final note, the line can only be turned round. The key is the one that sounded.
pub type Stage = listening | turning(key: Size) | finished(key: Size)
pub Stage is Json

pub type Game {
  pub readonly piano: Piano,
  // No other file can name this, so the page learns of it through the methods below. It's in the
  // game's JSON too, which is only for saving.
  wiring: Arrangement,
  pub readonly line: Arrangement,
  pub readonly entries: List<Entry> = [],
  pub readonly stage: Stage = :listening,
}
  // Each key owns a different string, both in the piano and on the player's line.
  claim @piano.scale.is_arrangement(@wiring) and @piano.scale.is_arrangement(@line)
  claim every entry in @entries { entry.pair.second < @wiring.size }
  // A pair is written down once, so it counts against par once.
  // allow(slow-guard): the largest piano has 28 pairs, and the test stops at the first repeat.
  claim every later, entry in @entries {
    every earlier in 0..later { @entries[earlier].pair != entry.pair }
  }
  // The middle string is the same from either end, so it's never the final note.
  claim if @stage is :turning(key) | :finished(key) {
    key < @wiring.size and @wiring[key] * 2 != @piano.scale.top()
  }
  // No move rewires the piano, or takes back a pair that was heard.
  claim every method {
    @piano == old @piano and @wiring == old @wiring and keeps_pairs(old @entries, @entries)
  }
  // Once a key has sounded alone, no other can take its place, and no pair or guess changes.
  claim every method {
    if old @final_key() is some(key) { @final_key() == key and @entries == old @entries }
  }
  // From then on, the line can only be turned round.
  claim every method {
    if old @stage != :listening {
      @line == old @line or @line == @piano.scale.mirror(old @line)
    }
  }
  // Once the wiring has been shown, the line can't be put right.
  claim every method {
    if old @stage is :finished(_) { @stage == old @stage and @line == old @line }
  }

spec fn keeps_pairs(before: [Entry], after: [Entry]) -> Bool {
  before.size <= after.size and every at, entry in before { after[at].pair == entry.pair }
}

// Whether `now` is the same round as `was`, with nothing taken back. The claims above say that of a
// method, and this lets the save say it of a whole Game that takes another's place.
pub spec fn goes_on(was: Game, now: Game) -> Bool {
  is_same_round = now.piano == was.piano and now.wiring == was.wiring
  is_same_round and keeps_pairs(was.entries, now.entries) and match was.stage {
    :listening => true
    :turning(key) => now.final_key() == key
      and now.entries == was.entries
      and (now.line == was.line or now.line == was.piano.scale.mirror(was.line))
    :finished(_) => now.stage == was.stage and now.entries == was.entries and now.line == was.line
  }
}

pub Game is Json

// The line starts in the keyboard's order, so the wiring is never that or its mirror image.
pub fn Game.new(piano: Piano, seed: Int) -> Game {
  claim result.piano == piano and result.entries.is_empty() and result.stage == :listening
  claim result.line == piano.scale.strings
  claim result.wiring != result.line and result.wiring != piano.scale.mirror(result.line)

  line = piano.scale.strings
  flipped = piano.scale.mirror(line)
  wirings = piano.scale.arrangements().filter(pitches => pitches != line and pitches != flipped)
  var rng = random.new(seed)
  wiring = wirings[rng.below(wirings.size)]
  Game { piano, wiring, line }
}

// This lets other files' claims speak of the wiring. No code can call it.
pub spec fn Game.true_pitch(self, key: Int) -> Int {
  if 0 <= key < @wiring.size { @wiring[key] } else { -1 }
}

pub fn Game.final_key(self) -> Size? {
  claim (result is none) == (@stage == :listening)
  claim if result is some(key) { @stage == :turning(key) or @stage == :finished(key) }

  match @stage {
    :listening => none
    :turning(key) | :finished(key) => key
  }
}

pub fn Game.revealed_wiring(self) -> Arrangement? {
  claim result == if @stage is :finished(_) { some(@wiring) } else { none }

  if @stage is :finished(_) { @wiring } else { none }
}

// All that the piano has given away so far.
pub fn Game.evidence(self) -> Evidence {
  claim result.intervals.size == @entries.size
  claim every at, interval in result.intervals {
    pair = @entries[at].pair
    interval.pair == pair and interval.steps == (@wiring[pair.first] - @wiring[pair.second]).abs()
  }

  claim result.final_note == @final_key().map(key => SingleNote { key, pitch: @wiring[key] })
  claim result.fits(@wiring)

  Evidence {
    intervals: @entries.map(entry => Interval {
      pair: entry.pair,
      steps: entry.pair.gap_in(@wiring),
    }),
    final_note: @final_key().map(key => SingleNote { key, pitch: @wiring[key] }),
  }
}

// All that the player has made of it. This has nothing of the wiring.
pub fn Game.guesses(self) -> List<PairGuess> {
  claim result.size == @entries.size
  claim every at, entry in @entries {
    result[at].pair == entry.pair and result[at].guess == entry.guess()
  }

  @entries.map(entry => PairGuess { pair: entry.pair, guess: entry.guess() })
}

pub fn Game.has_heard(self, pair: Pair) -> Bool {
  claim result == any entry in @entries { entry.pair == pair }

  @entries.any(entry => entry.pair == pair)
}

// A pair is written down once, however often it's pressed, and only before the final note.
pub fn Game.press(edit self, pair: Pair) {
  spec is_new =
    old @stage == :listening and pair.second < old @line.size and not old @has_heard(pair)
  claim @entries == if is_new { old @entries + [Entry { pair }] } else { old @entries }
  claim identical(self, Game { ..old self, entries: @entries })

  if @stage == :listening and pair.second < @line.size and not @has_heard(pair) {
    @entries.push(Entry { pair })
  }
}

// Until the final note, a guess replaces its own pair's, if that has been heard. Nothing else
// changes.
pub fn Game.pencil_in(edit self, pair: Pair, guess: Guess) {
  claim identical(self, Game { ..old self, entries: @entries })
  claim @entries.size == old @entries.size
  claim every at, was in old @entries {
    if was.pair == pair and @stage == :listening {
      @entries[at].guess() == guess
    } else {
      @entries[at] == was
    }
  }

  if @stage != :listening { return }
  at = @entries.find_where(entry => entry.pair == pair) else return
  @entries[at] = Entry.of(pair, guess)
}

// Two keys change places on the line.
pub fn Game.swap(edit self, pair: Pair) {
  claim identical(self, Game { ..old self, line: @line })
  claim if old @stage != :listening { @line == old @line }
  claim if old @stage == :listening and pair.second < @line.size {
    @line[pair.first] == old @line[pair.second] and @line[pair.second] == old @line[pair.first]
  }

  claim every key in 0..@line.size { pair.has(key) or @line[key] == old @line[key] }

  if @stage == :listening and pair.second < @line.size { @line.swap(pair.first, pair.second) }
}

pub fn Game.flip(edit self) {
  claim identical(self, Game { ..old self, line: @line })
  claim @line == if @stage is :finished(_) { old @line } else { @piano.scale.mirror(old @line) }

  if @stage is not :finished(_) { @line = @piano.scale.mirror(@line) }
}

// The piano gives up one note: that of the key at the line's low end, or else the one at its high
// end, if the first would settle nothing.
pub fn Game.take_final_note(edit self) {
  claim identical(self, Game { ..old self, stage: @stage })
  claim if old @stage == :listening { @stage is :turning(_) } else { @stage == old @stage }
  claim if old @stage == :listening and @stage is :turning(key) {
    is_middle_lowest = any low, pitch in @line {
      pitch == 0 and @wiring[low] * 2 == @piano.scale.top()
    }

    @line[key] == if is_middle_lowest { @piano.scale.top() } else { 0 }
  }

  if @stage != :listening { return }
  top = @piano.scale.top()
  low_key = @piano.scale.key_on(@line, 0)
  is_middle = @wiring[low_key] * 2 == top
  @stage = :turning(if is_middle { @piano.scale.key_on(@line, top) } else { low_key })
}

pub fn Game.finish(edit self) {
  claim identical(self, Game { ..old self, stage: @stage })
  claim @stage == if old @stage is :turning(key) { Stage.finished(key) } else { old @stage }

  if @stage is :turning(key) { @stage = :finished(key) }
}

// Whatever the player has done, the notebook still has the truth. Until the final note it has the
// truth's mirror image too, and afterward it hasn't.
pub proof fn final_note_settles_the_direction(game: Game) {
  spec alive = notebook.Notebook(game.piano.scale, game.evidence()).alive
  claim alive.has(game.wiring)
  claim alive.has(game.piano.scale.mirror(game.wiring)) == (game.stage == :listening)
}
