// The player's progress, which the browser keeps, and all that follows from it.
import storage
import ../rules/game { Game }
import ../rules/progress { Progress }
import ../rules/readings { of_game }
import ./rounds

var first_visit = Progress(Game(:toy, new_seed()))

live slot =
  storage.slot("scrambled-piano", @first_visit, on.outside_change: rounds.clear_the_bench())

pub live progress = @slot.value
pub live game = @progress.round.game
pub live piano = @game.piano
pub live evidence = @game.evidence()
pub live wiring = @game.revealed_wiring()
pub live readings = of_game(@game, @progress.shows_steps or @wiring is not none)

// A claim can't name a live value, so the one in app.stet names this call.
pub fn game_now() -> Game { @game }

// Ask this before a step that can't be undone. Another tab may have moved on while a question was
// open, or while this one was frozen and couldn't hear of it.
pub fn is_still(seen: Game) -> Bool {
  @slot.read_again()
  @game == seen
}

pub fn new_seed() -> Int { Random.below(1_000_000_000) }

pub fn change(make_change: pure fn(edit Progress)) {
  @slot.change(it => {
    make_change(edit it)
    it.take_stock()
  })
}
