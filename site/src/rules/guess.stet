// What the player thinks a pair's interval is.
import ./evidence { Pair }

// The numbers of steps that it might be. With none, there's no guess.
pub type Guess = List<Int>

pub data PairGuess { pair: Pair, guess: Guess }

// Pencils a number in, or rubs it out if it's there already.
pub fn toggled(guess: Guess, steps: Int) -> Guess {
  claim every other: Int { result.has(other) == (guess.has(other) != (other == steps)) }

  if guess.has(steps) { guess.filter(other => other != steps) } else { (guess + [steps]).sorted() }
}
