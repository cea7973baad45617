// The piano's gaps, on the music desk. Each has a button that sounds it, over one that pencils it
// in.
import icons { Icon }
import ../rules/evidence { Pair }
import ../rules/guess { toggled }
import ../state/guessing
import ../state/playback
import ../state/saved
import ./clash { DeskClash }
import ./words

pub view Guesses(pair: Pair) {
  live gaps = saved.piano.scale.gaps()
  live guess = saved.game.entries.first_where(entry => entry.pair == pair)?.guess() else []

  <div class="gaps">
    <div class="tries" role="group" aria-label="Try a number">
      for steps in @gaps {
        <button aria-label="Try {words.steps(steps)}" on.click={playback.play(:example(steps))}>
          <Icon name={icons.volume_2}/>
        </button>
      }
    </div>
    <div class="guesses" role="group" aria-label="Your guess">
      for steps in @gaps {
        <button
          aria-label="Pencil in {words.steps(steps)}"
          aria-pressed={@guess.has(steps)}
          on.click={guessing.pencil_in(pair, toggled(@guess, steps))}
        >
          "{steps}"
        </button>
      }
    </div>
  </div>
  <div class="foot">
    if guessing.has_clash {
      <DeskClash shown={pair}/>
    } else {
      <p>"How many steps? A speaker tries a number. Press numbers to pencil them in."</p>
    }
    <button class="small" aria-disabled={@guess.is_empty()} on.click={guessing.pencil_in(pair, [])}>
      <Icon name={icons.eraser}/>"Rub out all"
    </button>
  </div>
}
