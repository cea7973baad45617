// What the player is in the middle of, and the things that they can do.
import ../rules/evidence { Interval, Pair }
import ../rules/guess { Guess }
import ./playback
import ./saved

// A key that has been pressed, and is waiting for a second.
pub var held_key: Size? = none
var last_pair: Pair? = none

// The interval that's on the music desk.
pub live current: Interval? = interval_of(@last_pair) else saved.evidence.intervals.last()

fn interval_of(pair: Pair?) -> Interval? {
  saved.evidence.intervals.first_where(interval => interval.pair == pair)
}

pub fn press_key(key: Size) {
  // Once the round is over there's nothing to hide, and the keys can be played for fun.
  if saved.wiring is not none { return playback.play(:key(key)) }
  if saved.game.stage != :listening { return }
  match @held_key {
    none => @held_key = key
    some(held) if held == key => @held_key = none
    some(held) => hear(Pair.of_keys(held, key))
  }
}

pub fn press_together(one: Size, other: Size) {
  let_go()
  press_key(one)
  press_key(other)
}

pub fn let_go() { @held_key = none }

pub fn forget() { (@held_key, @last_pair) = (none, none) }

pub fn hear(pair: Pair) {
  @held_key = none
  if not saved.change(:press(pair)) { return }
  @last_pair = pair
  playback.play(:pair(pair))
}

pub fn pencil_in(pair: Pair, guess: Guess) { saved.change(:pencil_in(pair, guess)) }

pub fn show_steps(is_on: Bool) { saved.change(:show_steps(is_on)) }
