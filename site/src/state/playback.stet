// What's sounding now. Only one thing sounds at a time, and the page lights up the keys that it's
// played on.
import ../rules/evidence { Interval }
import ../rules/phrases { Strike }
import ../rules/pianos { Piano }
import ../rules/recital { PlayedNote }
import ../rules/scale { Pitch }
import ../sound/speaker { Speaker }

pub var keys_down: List<Size> = []

// Which of the tune's notes is sounding.
pub var tune_position: Int? = none
pub live is_playing_tune = @tune_position is not none

// Both keys stay down for the whole phrase, since taking turns would show which is the lower.
pub fn play_interval(interval: Interval) {
  play(phrases.interval(interval.steps), [interval.pair.first, interval.pair.second])
}

// An interval for comparison, which comes from no keys.
pub fn play_example(steps: Int) { play(phrases.interval(steps), []) }

pub fn play_note(piano: Piano, pitch: Pitch, keys: List<Size>) {
  play(phrases.single_note(piano, pitch), keys)
}

pub fn play_tune(piano: Piano, notes: List<PlayedNote>) {
  play(phrases.tune(piano, notes), [], tune_keys: notes.map(note => note.key))
}

pub fn stop() { play([], []) }

// `keys` are down throughout. A tune has `tune_keys` instead, with one for each strike.
action play(strikes: List<Strike>, keys: List<Size>, tune_keys: List<Size> = []) {
  restart if running

  Speaker.play(strikes)
  began = Clock.monotonic()
  @keys_down = keys
  @tune_position = none
  for at, key in tune_keys {
    strike = strikes[at]
    @tune_position = at
    @keys_down = [key]

    // The key comes up a little early, so that a repeated note is seen to be struck again.
    await sleep_until(began + strike.at + strike.held - 40ms)
    @keys_down = []
    await sleep_until(began + strike.at + strike.held)
  }

  length = strikes.map(strike => strike.at + strike.held).max() else 0s
  await sleep_until(began + length)
  @keys_down = []
  @tune_position = none
}

// Waiting for a time, and not for a length of time, stops the keys from drifting behind the sound.
fn sleep_until(time: MonotonicTime) { await sleep(max(time - Clock.monotonic(), 0s)) }
