// The end of a round: the final note, and then the tune.
import widgets/dialog
import ../rules/recital
import ./advice
import ./arranging
import ./playback
import ./saved
import ./session

// There's nothing more to hear, and the line agrees with all that the player has written down.
pub live is_ready = advice.has_only_twins and @unmatched == 0
live unmatched = saved.readings.count(reading => reading.match_with_line() != :agrees)

// These two are none until the wiring has been revealed.
pub live verdict = saved.wiring.map(wiring => recital.judge(saved.piano, saved.game.line, wiring))
pub live notes = saved.wiring.map(wiring => recital.perform(saved.piano, saved.game.line, wiring))

pub action take_final_note() {
  skip if running

  asked_about = saved.game
  if not @is_ready {
    is_sure = await dialog.confirm(
      "Take the final note now?",
      detail: "{doubt()} After the final note, you can only flip your line.",
      accept: "Take it anyway",
      decline: "Keep listening",
    )

    // Another tab may have moved on while the question was open.
    if not is_sure or saved.game != asked_about { return }
  }

  session.let_go()
  arranging.put_down()
  if not saved.change(:take_final_note) { return }
  playback.play(:final_note)
  Window.focus("flip")
}

fn doubt() -> Text {
  if advice.has_only_twins {
    return "Your line isn't matched to {@unmatched.with_noun("pair", "pairs")} in the notebook."
  }

  count = advice.shown_notebook?.alive.size.with_commas()
    else return "Another pair could still tell you more, and one note only settles the direction."
  "{count} arrangements are still possible, and one note only settles the direction."
}

pub fn finish() {
  if saved.change(:finish) { playback.play(:tune) }
}
