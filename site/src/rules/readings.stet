// The intervals as the player is shown them, each set beside what their line says.
import ./evidence { Pair }
import ./game { Game }

// `steps` has just the true count if that's shown, and otherwise the numbers in the player's guess.
pub data Reading { pair: Pair, steps: List<Int>, is_guess: Bool, on_line: Int }

pub type Match = unknown | agrees | clashes

pub fn Reading.match_with_line(self) -> Match {
  claim (result == :agrees) == any steps in @steps { steps == @on_line }
  claim (result == :unknown) == @steps.is_empty()

  if @steps.is_empty() { return :unknown }
  if @steps.has(@on_line) { :agrees } else { :clashes }
}

pub fn of_game(game: Game, shows_steps: Bool) -> List<Reading> {
  claim result.size == game.entries.size

  // Someone who plays by ear gets back only their own guesses, and never a true count.
  claim every at, reading in result {
    reading.steps
      == if shows_steps { [game.evidence().intervals[at].steps] } else { game.entries[at].guess() }
  }

  claim every at, reading in result {
    pair = game.entries[at].pair
    reading.pair == pair
      and reading.is_guess != shows_steps
      and reading.on_line == (game.line[pair.first] - game.line[pair.second]).abs()
  }

  heard = game.evidence().intervals
  List.filled_by(heard.size, at => Reading {
    pair: heard[at].pair,
    steps: if shows_steps { [heard[at].steps] } else { game.entries[at].guess() },
    is_guess: not shows_steps,
    on_line: heard[at].pair.gap_in(game.line),
  })
}
