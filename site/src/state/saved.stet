// The player's progress, which the browser keeps, and all that follows from it.
import json
import storage
import ../rules/game { Game }
import ../rules/progress { Move, Progress }
import ../rules/readings { of_game }
import ./rounds

// This stands in for the save while there's none that can be read.
var fresh_start = deal_first_round()

live slot =
  storage.slot("scrambled-piano", @fresh_start, from_text: read_save, on.outside_change: catch_up())

pub live progress = @slot.value
pub live game = @progress.round.game
pub live piano = @game.piano
pub live evidence = @game.evidence()
pub live wiring = @game.revealed_wiring()
pub live shows_steps = @progress.shows_steps()
pub live readings = of_game(@game, @shows_steps or @wiring is not none)

// A claim can't name a live value, so the one in app.stet names this call.
pub fn game_now() -> Game { @game }

// No control chooses a seed, or it could have the same wiring dealt twice.
fn new_seed() -> Int { Random.below(1_000_000_000) }

fn deal_first_round() -> Progress { Progress(Game(:toy, new_seed())) }

fn read_save(text: Str) -> Progress? { json.try_decode<Progress>(text)?.with_settings() }

fn catch_up() {
  // The save may have been cleared, and the player may know the wiring that last stood in for it.
  @fresh_start = deal_first_round()
  rounds.clear_the_bench()
}

// A tab that was frozen may have missed another's save. The player chose this move by what they
// were shown, so then the tab only catches up, and this returns false.
pub fn change(move: Move) -> ignorable Bool {
  shown = @progress
  newest = read_newest()
  if newest != shown { return false }
  store(newest.after(move, new_seed()))
  true
}

// A claim in app.stet compares what these two read and store.
fn read_newest() -> Progress {
  @slot.read_again()
  @slot.value
}

fn store(next: Progress) { @slot.set(next) }
