// What the music desk says during the tune, and after it.
import icons { Icon }
import ../rules/recital { Verdict }
import ../state/playback
import ../state/saved

pub view Outcome(verdict: Verdict) {
  tune = saved.piano.tune.title

  if playback.is_playing_tune {
    <h2>"Listen…"</h2>
    <p>"Do you know this one?"</p>
  } else {
    match verdict {
      :in_tune => {
        <h2>"Bravo! Every key is home"</h2>
        <p>"That was " <cite>{tune}</cite> "."</p>
      }
      :upside_down => {
        <h2>"Upside down!"</h2>
        <p>"Every gap was right, but that was the mirror image of " <cite>{tune}</cite> "."</p>
      }
      :misplaced(keys) => {
        <h2>"{keys} keys are on the wrong strings"</h2>
        <p>"That was meant to be " <cite>{tune}</cite> "."</p>
      }
    }
  }
  <div class="choices">
    if playback.is_playing_tune {
      <button on.click={playback.stop()}><Icon name={icons.square}/>"Stop"</button>
    } else {
      <button on.click={playback.play(:tune)}><Icon name={icons.play}/>"Play it again"</button>
      if verdict != :in_tune {
        <button on.click={playback.play(:tune_as_written)}>"Hear it as written"</button>
      }
    }
  </div>
}
