import browser
import ../state/advice
import ../state/playback
import ../state/pressing
import ../state/saved
import ./badge { Badge }
import ./words

pub view Keyboard() {
  // A key that has been removed is no longer down.
  task forget_presses {
    restart on saved.piano

    pressing.cancel_presses()
  }

  // The mouse button may come up anywhere.
  fn hear_lifts() {
    document.on_pointerup(event => pressing.lift(event.pointer_id))
  }

  <div
    class="keyboard"
    role="group"
    aria-label="Piano keys"
    on.mount={hear_lifts()}
    on.pointercancel={pressing.cancel_presses()}
  >
    for key in 0..saved.piano.scale.size() {
      <button
        class="plain piano-key key-{key}"
        class.down={pressing.held_key == key or playback.keys_down.has(Size(key))}
        class.hinted={advice.hint?.has(key) else false}
        aria-pressed={pressing.held_key == key}
        disabled={saved.has_final_note and not saved.is_over}
        on.pointerdown={if event.button == 0 { pressing.begin(event.id, key, event.touch) }}
        on.pointerenter={pressing.slide(event.id, Size(key))}
        on.pointerleave={pressing.slide(event.id, none)}
        on.click={pressing.click(key, event.click_count > 0)}
      >
        <Badge of={key}/>
        <span class="name">{words.key_name(key)}</span>
      </button>
      // The black keys are only for show, and come in the usual twos and threes.
      if key + 1 < saved.piano.scale.size() and key % 7 is not 2 | 6 {
        <span class="black-key"></span>
      }
    }
  </div>
}
