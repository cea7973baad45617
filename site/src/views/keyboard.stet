import ../state/advice
import ../state/playback
import ../state/saved
import ../state/session
import ./badge { Badge }
import ./words

pub view Keyboard() {
  <div class="keyboard" role="group" aria-label="Piano keys">
    for key in 0..saved.piano.scale.size() {
      <button
        class="plain piano-key key-{key}"
        class.down={session.held_key == key or playback.keys_down.has(Size(key))}
        class.hinted={advice.hint?.has(key) else false}
        aria-pressed={session.held_key == key}
        disabled={saved.game.stage is :turning(_)}
        on.click={session.press_key(key)}
      >
        <Badge of={key}/>
        <span class="name">{words.key_name(key)}</span>
      </button>
      // The black keys are only for show, and come in the usual twos and threes.
      if key + 1 < saved.piano.scale.size() and key % 7 is not 2 | 6 {
        <span class="black-key"></span>
      }
    }
  </div>
}
