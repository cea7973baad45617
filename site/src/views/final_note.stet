// What the music desk says between the final note and the tune.
import ../rules/evidence { SingleNote }
import ../state/playback
import ../state/saved
import ./badge { Badge }
import ./replay { Replay }
import ./words

pub view FinalNote(note: SingleNote) {
  live on_line = saved.game.line[note.key]
  live line_says = if @on_line == 0 { "the low end" } else { "the high end" }

  <h2>
    <Badge of={note.key}/>
    "{words.key_name(note.key)}, all alone"
    <Replay on.press={playback.play(:final_note)}/>
  </h2>
  if saved.shows_steps {
    <p>
      "That's " <strong>"step {note.pitch}"</strong> ", and your line has it at step {@on_line}."
    </p>
  } else {
    <p>"Your line has it at {@line_says}. Does it belong there? Compare it with:"</p>
    <div class="choices">
      <button on.click={playback.play(:lowest_string)}>"The lowest string"</button>
      <button on.click={playback.play(:highest_string)}>"The highest string"</button>
    </div>
  }
}
