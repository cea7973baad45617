// The buttons above the line, which lead from each part of a round to the next.
import icons { Icon }
import ../state/arranging
import ../state/ending
import ../state/rounds
import ../state/saved

pub view Controls() {
  if not saved.is_over {
    <button id="flip" on.click={arranging.flip()}>
      <Icon name={icons.arrow_left_right}/>
      "Flip"
    </button>
  }
  match saved.game.stage {
    :listening => {
      <button class.primary={ending.is_ready} on.click={ending.take_final_note()}>
        <Icon name={icons.music_2}/>
        "Final note"
      </button>
    }
    :turning(_) => {
      <button class="primary" on.click={ending.finish()}>
        <Icon name={icons.play}/>
        "Play the tune"
      </button>
    }
    :finished(_) => <AfterTheTune/>
  }
}

view AfterTheTune() {
  live next = if ending.verdict == :in_tune { saved.piano.next() } else { none }

  <button class.primary={@next is none} on.click={rounds.scramble()}>
    <Icon name={icons.shuffle}/>
    "Scramble again"
  </button>
  if @next is some(piano) {
    <button class="primary" on.click={rounds.sit_at(piano)}>
      "Next piano"
      <Icon name={icons.arrow_right}/>
    </button>
  }
}
