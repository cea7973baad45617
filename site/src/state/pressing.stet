// The piano keys that are down under the mouse or a finger, and haven't yet been clicked.
import ../rules/evidence { Pair }
import ./session

// A browser sends no click while two fingers are down, so fingers make their pair here. Only the
// mouse can slide off its key, since a finger that slides is scrolling.
data Press { key: Size, is_finger: Bool, can_pair: Bool, is_on_key: Bool = true }

// By the pointer's id.
var presses = Map<Int, Press>()

// A hint has already dealt with this key's press, so the click that ends it does nothing.
var spent: Size? = none

live keys = @presses.values().filter(press => press.is_on_key).map(press => press.key)

// The key that's down, if just one is.
pub live only_key: Size? = if Set.of(@keys).size == 1 { @keys.first() } else { none }

pub live has_resting_finger = @only_key is not none and @presses.any((_, press) => press.is_finger)

pub fn begin(pointer: Int, key: Size, is_finger: Bool) {
  @presses[pointer] = Press { key, is_finger, can_pair: is_finger }
  if @spent == key { @spent = none }
}

pub fn slide(pointer: Int, onto: Size?) {
  if edit @presses.get(pointer) is some(press) { press.is_on_key = onto == press.key }
}

// A pair waits for a finger to lift, since until then the two may be the start of a pinch.
pub fn lift(pointer: Int) {
  lifted = @presses.swap_remove(pointer) else return
  if not lifted.can_pair { return }
  if @presses.values().filter(press => press.can_pair) is [resting] and resting.key != lifted.key {
    session.press_together(resting.key, lifted.key)
  } else {
    stop_pairing()
  }
}

pub fn click(key: Size, is_by_pointer: Bool) {
  if is_by_pointer and @spent == key { @spent = none } else { session.press_key(key) }
}

// Coming up would let go of a key that a hint has just held, or hold one that it has left out.
// Beside another key that's held, it's still the second of a pair.
pub fn follow_hint(hinted: Pair) {
  key = @only_key else return
  if session.held_key is none and hinted.has(key) { session.press_key(key) }
  if session.held_key is none or session.held_key == key { @spent = key }
  if not hinted.has(key) { stop_pairing() }
}

pub fn forget() { @presses.clear() }

fn stop_pairing() {
  for _, edit press in @presses { press.can_pair = false }
}
