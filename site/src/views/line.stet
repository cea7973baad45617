// The line on which the player arranges the keys.
import ../rules/ruler
import ../state/arranging
import ../state/ending
import ../state/saved
import ./arcs { Arcs }
import ./controls { Controls }
import ./roll { Roll }
import ./tiles { Tiles }
import ./words

pub view Line() {
  <section class="bench" aria-label="Your line">
    <div class="heading">
      <h2>"Your line"</h2>
      <p>{instruction()}</p>
      <Controls/>
    </div>
    if ending.notes is some(notes) { <Roll notes={notes}/> } else { <Arcs/> }
    <Tiles/>
    <Ruler/>
  </section>
}

fn instruction() -> Text {
  if arranging.picked is some(key) {
    return "Now pick the key that {words.key_name(key)} swaps with."
  }

  match saved.game.stage {
    :listening if ending.is_ready and saved.shows_steps =>
      "Everything fits, but so does its mirror. Take the final note."
    :listening if ending.is_ready =>
      "It fits your guesses, and so does its mirror. Take the final note."
    :listening => "Put the keys in order of pitch. Drag one, or pick two, to swap."
    :turning(_) => "Flip it if it's the wrong way round, and then play the tune."
    :finished(_) if ending.verdict == :in_tune =>
      "You've sorted it, and the keys will play alone now. Try them."
    :finished(_) => "Outlines show the written notes, and red tags the true steps."
  }
}

view Ruler() {
  live scale = saved.piano.scale

  <div class="ruler" aria-hidden="true">
    for pitch in 0..=@scale.top() {
      has_string = @scale.strings.any(string => string == pitch)
      <span class="tick" class.string={has_string} style.left="{ruler.position(@scale, pitch)}%">
        if has_string { "{pitch}" }
      </span>
    }
  </div>
  <div class="ends">
    <span>"← low"</span>
    <span>"steps above the lowest string"</span>
    <span>"high →"</span>
  </div>
}
