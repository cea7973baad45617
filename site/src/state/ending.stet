// The end of a round: the final note, and then the tune.
import widgets/dialog
import ../rules/recital
import ./advice
import ./arranging
import ./guessing
import ./playback
import ./pressing
import ./saved

// The page invites the final note only when it would give no warning.
pub live is_ready = doubt() is none
live unmatched = saved.readings.count(reading => reading.match_with_line() != :agrees)

// These two are none until the wiring has been revealed.
pub live verdict =
  saved.revealed_wiring.map(wiring => recital.judge(saved.piano, saved.game.line, wiring))

pub live notes =
  saved.revealed_wiring.map(wiring => recital.perform(saved.piano, saved.game.line, wiring))

pub action take_final_note() {
  skip if running

  asked_about = saved.game
  if doubt() is some(warning) {
    is_sure = await dialog.confirm(
      "Take the final note now?",
      detail: "{warning} After the final note, you can only flip your line.",
      accept: "Take it anyway",
      decline: "Keep listening",
    )

    // Another tab may have moved on while the question was open.
    if not is_sure or saved.game != asked_about { return }
  }

  pressing.let_go()
  arranging.put_down()
  if not saved.change(:take_final_note) { return }
  playback.play(:final_note)
  Window.focus("flip")
}

// The first reason to keep listening, if there is one.
fn doubt() -> Text? {
  if guessing.has_clash { return "Your guesses clash, so no line can fit them all." }
  if not advice.has_only_twins {
    count = advice.shown_notebook?.alive.size.with_commas()
      else return "Another pair could still tell you more, and one note only settles the direction."
    return "{count} arrangements are still possible, and one note only settles the direction."
  }

  if guessing.count is some(count) and count > 2 {
    return "{count.with_commas()} arrangements fit your guesses, and one note only settles the direction."
  }

  if @unmatched == 0 { return none }
  "Your line isn't matched to {@unmatched.with_noun("pair", "pairs")} in the notebook."
}

pub fn finish() {
  if saved.change(:finish) { playback.play(:tune) }
}
