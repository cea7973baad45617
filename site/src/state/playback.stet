// What's sounding now. Only one thing sounds at a time, and the page lights up the keys that it's
// played on.
import ../rules/evidence { Interval }
import ../rules/phrases { Strike }
import ../rules/pianos { Piano }
import ../rules/scale { Pitch }
import ../sound/speaker { Speaker }

pub var keys_down: List<Size> = []

// Both keys stay down for the whole phrase, since taking turns would show which is the lower.
pub fn play_interval(interval: Interval) {
  play(phrases.interval(interval.steps), [interval.pair.first, interval.pair.second])
}

// An interval for comparison, which comes from no keys.
pub fn play_example(steps: Int) { play(phrases.interval(steps), []) }

pub fn play_note(piano: Piano, pitch: Pitch, keys: List<Size>) {
  play(phrases.single_note(piano, pitch), keys)
}

action play(strikes: List<Strike>, keys: List<Size>) {
  restart if running

  Speaker.play(strikes)
  @keys_down = keys
  await sleep(strikes.map(strike => strike.at + strike.held).max() else 0s)
  @keys_down = []
}
