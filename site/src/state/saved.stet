// The player's progress, which the browser keeps, and all that follows from it.
import storage
import widgets/toasts
import ../rules/game { Game }
import ../rules/progress { Move, Progress }
import ../rules/readings { of_game }
import ../rules/salvage { Loss }
import ./rounds

const storage_key = "scrambled-piano"

// This stands in for the save while there's none that can be read.
var fresh_start = deal_first_round()

live slot = storage.slot(
  storage_key,
  @fresh_start,
  from_text: salvage.read_whole,
  on.outside_change: catch_up(),
)

pub live progress = @slot.value
pub live game = @progress.round.game
pub live piano = @game.piano
pub live evidence = @game.evidence()
pub live guesses = @game.guesses()
pub live shows_steps = @progress.shows_steps()
pub live readings = of_game(@game, @shows_steps or @is_over)

// A round is over from when its tune begins, and has had its final note by then.
pub live has_final_note = @game.stage != :listening
pub live is_over = @game.stage is :finished(_)

// This is none until the round is over.
pub live revealed_wiring = @game.revealed_wiring()

// A claim can't name a live value, so the one in app.stet names this call.
pub fn game_now() -> Game { @game }

// No control chooses a seed, or it could have the same wiring dealt twice.
fn new_seed() -> Int { Random.below(1_000_000_000) }

fn deal_first_round() -> Progress { Progress(Game(:toy, new_seed())) }

fn catch_up() {
  // The save may have been cleared, and the player may know the wiring that last stood in for it.
  @fresh_start = deal_first_round()
  rounds.clear_the_bench()
}

// A tab that was frozen may have missed another's save. The player chose this move by what they
// were shown, so then the tab only catches up, and this returns false.
pub fn change(move: Move) -> ignorable Bool {
  shown = @progress
  newest = read_newest()
  if newest != shown { return false }
  store(newest.after(move, new_seed()))
  true
}

// A claim in app.stet compares what these two read and store.
fn read_newest() -> Progress {
  @slot.read_again()
  mend()
  @slot.value
}

fn store(next: Progress) { @slot.set(next) }

task mend_on_opening { mend() }

// If the mended save can't be stored, this text stays there, and mustn't undo the moves made since.
var last_mended: Text? = none

// Saves all that can be read of a damaged save, and the slot keeps the old text aside. Saving at
// once is what stops a reload from dealing again, and from repeating the message.
fn mend() {
  if not @slot.is_unreadable { return }
  text = Storage.get(:local, storage_key) else return
  if text == @last_mended { return }
  @last_mended = text
  (held, remains) = (copy @slot.found, salvage.remains_of(text))
  @slot.set(remains.mend(held, new_seed()))
  if @slot.found != held { catch_up() }
  for loss in remains.losses(held) { toasts.show(describe(loss), kind: :warning, duration: 0s) }
}

fn describe(loss: Loss) -> Text {
  match loss {
    :everything => "Your save couldn't be read, so the page has begun afresh."
    :rounds(1) => "A round was lost, because its save was damaged. Its piano starts over."
    :rounds(count) =>
      "{count} rounds were lost, because their save was damaged. Their pianos start over."
    :medals => "Some medals were lost, because their save was damaged."
  }
}
