// How the player's guesses turned out.
import ./game { Game }
import ./guess { Guess }

pub type Grade = right | unsure | misheard

// A pair with no guess has no grade.
fn grade(guess: Guess, truth: Int) -> Grade? {
  spec has_truth = any steps in guess { steps == truth }
  spec has_another = any steps in guess { steps != truth }
  claim (result == :right) == (has_truth and not has_another)
  claim (result == :unsure) == (has_truth and has_another)
  claim (result == :misheard) == (has_another and not has_truth)

  if guess.is_empty() { return none }
  if not guess.has(truth) { return :misheard }
  if guess.all(steps => steps == truth) { :right } else { :unsure }
}

// One for each pair in the notebook. A grade would give its interval away, so until the round is
// over they're all none.
pub fn grades(game: Game) -> List<Grade?> {
  claim result.size == game.entries.size
  claim every at, entry in game.entries {
    truth = (game.true_pitch(entry.pair.first) - game.true_pitch(entry.pair.second)).abs()
    result[at] == if game.stage is :finished(_) { grade(entry.guess(), truth) } else { none }
  }

  wiring = game.revealed_wiring() else return List.filled(game.entries.size, none)
  game.entries.map(entry => grade(entry.guess(), entry.pair.gap_in(wiring)))
}

test "a guess is graded by whether it has the true number, and any other" {
  guesses: List<Guess> = [[5], [4, 5], [4], [3, 4], []]
  expect guesses.map(guess => grade(guess, 5)) == [:right, :unsure, :misheard, :misheard, none]
}
