// Which piano key is held, and what a press or a hint does to it. A key is *down* while it's under
// the mouse button or a finger. Once it has been clicked it's *held*, and waits for a second key.
import ../rules/evidence { Pair }
import ./hearing
import ./playback
import ./saved

pub var held_key: Size? = none

// A browser sends no click while two fingers are down, so fingers make their pair here. Only the
// mouse can slide off its key, since a finger that slides is scrolling.
data Press { key: Size, is_finger: Bool, can_pair: Bool, is_on_key: Bool = true }

// By the pointer's id.
var presses = Map<Int, Press>()

// A hint has already dealt with this key's press, so the click that ends it does nothing.
var spent: Size? = none

live keys_down = @presses.values().filter(press => press.is_on_key).map(press => press.key)
live only_key_down: Size? = if Set.of(@keys_down).size == 1 { @keys_down.first() } else { none }

// A whole press, by a click or a shortcut.
pub fn press_key(key: Size) {
  // Once the round is over there's nothing to hide, and the keys can be played for fun.
  if saved.is_over { return playback.play(:key(key)) }
  if saved.has_final_note { return }
  match @held_key {
    none => @held_key = key
    some(held) if held == key => let_go()
    some(held) => hearing.hear(Pair.of_keys(held, key))
  }
}

pub fn let_go() { @held_key = none }

pub fn begin(pointer: Int, key: Size, is_finger: Bool) {
  @presses[pointer] = Press { key, is_finger, can_pair: is_finger }
  if @spent == key { @spent = none }
}

pub fn slide(pointer: Int, onto: Size?) {
  if edit @presses.get(pointer) is some(press) { press.is_on_key = onto == press.key }
}

// A pair waits for a finger to lift, since until then the two may be the start of a pinch.
pub fn lift(pointer: Int) {
  lifted = @presses.swap_remove(pointer) else return
  if not lifted.can_pair { return }
  if @presses.values().filter(press => press.can_pair) is [resting] and resting.key != lifted.key {
    let_go()
    press_key(resting.key)
    press_key(lifted.key)
  } else {
    stop_pairing()
  }
}

pub fn click(key: Size, is_by_pointer: Bool) {
  if is_by_pointer and @spent == key { @spent = none } else { press_key(key) }
}

// This leaves `spent` set, since that key's click may still come, and would hold it on another
// piano. If the click never comes, the key's next press clears it.
pub fn cancel_presses() { @presses.clear() }

fn stop_pairing() {
  for _, edit press in @presses { press.can_pair = false }
}

// The key that a hint would go by, if it were asked for now.
pub live key_for_hint: Size? = @held_key else @only_key_down

// Whether this is a tap beside a finger that rests on one key, for which the browser sends no
// click. In a pinch, it cancels both fingers instead.
pub fn is_second_finger(is_finger: Bool) -> Bool {
  is_finger and @only_key_down is not none and @presses.any((_, press) => press.is_finger)
}

// A key that the hint leaves out isn't held afterward, or a hinted key would sound with it.
pub fn follow_hint(hinted: Pair) {
  @held_key = if_hinted(@held_key, hinted) else if_hinted(@only_key_down, hinted)
  down = @only_key_down else return

  // Its click would let go of a key that's now held, or hold one that was left out. But beside
  // another key that's held, it's still the second of a pair.
  if @held_key is none or @held_key == down { @spent = down }
  if not hinted.has(down) { stop_pairing() }
}

fn if_hinted(key: Size?, hinted: Pair) -> Size? {
  if hinted.has(try key) { key } else { none }
}
