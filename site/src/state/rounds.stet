// Going from one round to another.
import widgets/dialog
import ../rules/pianos { Piano }
import ./advice
import ./arranging
import ./hearing
import ./playback
import ./pressing
import ./saved

pub fn sit_at(piano: Piano) {
  if piano == saved.piano { return }
  clear_the_bench()
  saved.change(:sit_at(piano))
}

pub action scramble() {
  skip if running

  asked_about = saved.game
  if not saved.is_over and not saved.game.entries.is_empty() {
    is_sure = await dialog.confirm(
      "Scramble this piano again?",
      detail: "The pairs in your notebook will be lost.",
      accept: "Scramble",
      decline: "Keep going",
    )

    // Another tab may have moved on while the question was open.
    if not is_sure or saved.game != asked_about { return }
  }

  clear_the_bench()
  saved.change(:scramble)
}

// Drops all that belongs to the round that's being left, and isn't saved with it.
pub fn clear_the_bench() {
  pressing.let_go()
  hearing.forget()
  advice.forget()
  arranging.put_down()
  playback.stop()
}
