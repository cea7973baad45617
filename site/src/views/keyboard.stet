import ../state/advice
import ../state/playback
import ../state/saved
import ../state/session
import ./badge { Badge }
import ./words

pub view Keyboard() {
  // A browser sends no click while two fingers are down, so this keeps the key under each finger.
  var fingers = Map<Int, Size>()

  // A key that has been removed may never hear its finger lift.
  task forget_fingers {
    restart on saved.piano

    @fingers.clear()
  }

  // A pair waits for a finger to lift, since until then the two may be the start of a pinch.
  fn lift(finger: Int) {
    lifted = @fingers.swap_remove(finger) else return
    if @fingers.values() is [resting] and resting != lifted {
      session.press_together(resting, lifted)
    } else {
      @fingers.clear()
    }
  }

  <div
    class="keyboard"
    role="group"
    aria-label="Piano keys"
    on.pointerup={lift(event.id)}
    on.pointercancel={@fingers.clear()}
  >
    for key in 0..saved.piano.scale.size() {
      <button
        class="plain piano-key key-{key}"
        class.down={session.held_key == key or playback.keys_down.has(Size(key))}
        class.hinted={advice.hint?.has(key) else false}
        aria-pressed={session.held_key == key}
        disabled={saved.game.stage is :turning(_)}
        on.pointerdown={if event.touch { @fingers[event.id] = key }}
        on.click={session.press_key(key)}
      >
        <Badge of={key}/>
        <span class="name">{words.key_name(key)}</span>
      </button>
      // The black keys are only for show, and come in the usual twos and threes.
      if key + 1 < saved.piano.scale.size() and key % 7 is not 2 | 6 {
        <span class="black-key"></span>
      }
    }
  </div>
}
