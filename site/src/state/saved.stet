// The player's progress, which the browser keeps, and all that follows from it.
import storage
import ../rules/game { Game }
import ../rules/progress { Progress }
import ../rules/readings { of_game }
import ./rounds

var first_visit = Progress(Game(:toy, new_seed()))

live slot =
  storage.slot("scrambled-piano", @first_visit, on.outside_change: rounds.clear_the_bench())

pub live progress = @slot.value
pub live game = @progress.round.game
pub live piano = @game.piano
pub live evidence = @game.evidence()
pub live wiring = @game.revealed_wiring()
pub live readings = of_game(@game, @progress.shows_steps or @wiring is not none)

// A claim can't name a live value, so the one in app.stet names this call.
pub fn game_now() -> Game { @game }

pub fn new_seed() -> Int { Random.below(1_000_000_000) }

// A tab that was frozen may have missed another's save. The player chose this change by what they
// were shown, so then the tab only catches up, and this returns false.
pub fn change(make_change: pure fn(edit Progress)) -> ignorable Bool {
  shown = @progress
  @slot.read_again()
  if @progress != shown { return false }
  @slot.change(it => {
    make_change(edit it)
    it.take_stock()
  })

  true
}
