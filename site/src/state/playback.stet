// What's sounding now. Only one thing sounds at a time, and the page lights up the keys that it's
// played on.
import ../rules/requests { Phrase, Request }
import ../sound/speaker { Speaker }
import ./saved

pub var keys_down: List<Size> = []

// Which of the tune's notes is sounding.
pub var tune_position: Int? = none
pub live is_playing_tune = @tune_position is not none

// If the piano refuses, whatever is sounding goes on.
pub fn play(request: Request) {
  if requests.answer(saved.game_now(), request) is some(phrase) { perform(phrase) }
}

pub fn stop() { play(:silence) }

action perform(phrase: Phrase) {
  restart if running

  Phrase { strikes, keys, tune_keys } = phrase
  Speaker.play(strikes)
  began = Clock.monotonic()
  @keys_down = keys
  @tune_position = none
  for at, key in tune_keys {
    strike = strikes[at]
    @tune_position = at
    @keys_down = [key]

    // The key comes up a little early, so that a repeated note is seen to be struck again.
    await sleep_until(began + strike.at + strike.held - 40ms)
    @keys_down = []
    await sleep_until(began + strike.at + strike.held)
  }

  length = strikes.map(strike => strike.at + strike.held).max() else 0s
  await sleep_until(began + length)
  @keys_down = []
  @tune_position = none
}

// Waiting for a time, and not for a length of time, stops the keys from drifting behind the sound.
fn sleep_until(time: MonotonicTime) { await sleep(max(time - Clock.monotonic(), 0s)) }
