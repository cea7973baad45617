// The player's guesses, and what the notebook makes of them. None of it counts as help.
import ../rules/evidence { Evidence, Pair }
import ../rules/guess { Guess }
import ../rules/hindsight
import ../rules/notebook { Notebook }
import ../rules/reasoning { Reasoning }
import ./saved

live blank = Notebook(saved.piano.scale, Evidence {})

// This is none with step counts on, and once the round is over.
live reasoning: Reasoning? = if saved.shows_steps or saved.is_over {
  none
} else {
  Reasoning(@blank, saved.guesses)
}

pub live count: Size? = @reasoning?.fitting.size
pub live has_clash = @reasoning?.has_clash() else false
pub live marked: List<Pair> = @reasoning?.marked else []

pub live grades = hindsight.grades(saved.game)

pub fn pencil_in(pair: Pair, guess: Guess) { saved.change(:pencil_in(pair, guess)) }
