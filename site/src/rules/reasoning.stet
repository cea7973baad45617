// What follows from the player's guesses. This is never given the wiring, the true intervals or the
// final note, so it's no help in finding them.
import ./evidence { Evidence, Pair }
import ./guess { PairGuess }
import ./notebook { Notebook }
import ./scale { Arrangement, Pitch, Scale, has_no_repeats }

pub type Reasoning {
  pub readonly scale: Scale,
  pub readonly guesses: List<PairGuess>,
  pub readonly fitting: List<Arrangement>,
  pub readonly marked: List<Pair>,
}
  claim every guessed in @guesses { guessed.pair.second < @scale.size() }
  // `fitting.size` is exactly the number of arrangements that fit the guesses.
  claim every pitches in @fitting { @scale.is_arrangement(pitches) and fits(pitches, @guesses) }
  claim every pitches: Arrangement {
    if @scale.is_arrangement(pitches) and fits(pitches, @guesses) { @fitting.has(pitches) }
  }
  claim has_no_repeats(@fitting)
  // A pair is marked exactly when none fits, and one would if that pair's guess were rubbed out.
  claim @fitting.is_empty() or @marked.is_empty()
  claim every pair in @marked {
    any pitches: Arrangement {
      @scale.is_arrangement(pitches) and fits_without(pitches, @guesses, pair)
    }
  }
  claim every pair: Pair {
    every pitches: Arrangement {
      is_cure = @scale.is_arrangement(pitches) and fits_without(pitches, @guesses, pair)
      if @fitting.is_empty() and is_cure { @marked.has(pair) }
    }
  }

// A pair with no guess rules nothing out.
spec fn agrees(pitches: [Pitch], guessed: PairGuess) -> Bool {
  (one, other) = (guessed.pair.first, guessed.pair.second)
  guessed.guess.is_empty()
    or (other < pitches.size and guessed.guess.has((pitches[one] - pitches[other]).abs()))
}

spec fn fits(pitches: [Pitch], guesses: [PairGuess]) -> Bool {
  every guessed in guesses { agrees(pitches, guessed) }
}

spec fn fits_without(pitches: [Pitch], guesses: [PairGuess], pair: Pair) -> Bool {
  every guessed in guesses { guessed.pair == pair or agrees(pitches, guessed) }
}

// `blank` has every arrangement. Listing them is the slow part, so the caller keeps it.
pub fn Reasoning.new(blank: Notebook, guesses: List<PairGuess>) -> Reasoning {
  require blank.evidence == Evidence {}
  require every guessed in guesses { guessed.pair.second < blank.scale.size() }
  claim result.scale == blank.scale and result.guesses == guesses

  fitting = blank.alive.filter(pitches => not guesses.any(guessed => rules_out(guessed, pitches)))
  marked = if fitting.is_empty() { lone_objectors(blank.alive, guesses) } else { [] }
  Reasoning { scale: blank.scale, guesses, fitting, marked }
}

pub fn Reasoning.has_clash(self) -> Bool { @fitting.is_empty() }

fn rules_out(guessed: PairGuess, pitches: [Pitch]) -> Bool {
  not guessed.guess.is_empty() and not guessed.guess.has(guessed.pair.gap_in(pitches))
}

// The pairs whose guess is the only one to rule out some arrangement.
fn lone_objectors(arrangements: [Arrangement], guesses: [PairGuess]) -> List<Pair> {
  claim every pair in result {
    any pitches in arrangements { fits_without(pitches, guesses, pair) }
  }

  claim every pitches in arrangements {
    every pair: Pair {
      if fits_without(pitches, guesses, pair) and not fits(pitches, guesses) { result.has(pair) }
    }
  }

  var pairs = List<Pair>()
  for pitches in arrangements {
    if lone_objector(pitches, guesses) is some(pair) and not pairs.has(pair) { pairs.push(pair) }
  }

  pairs
}

fn lone_objector(pitches: [Pitch], guesses: [PairGuess]) -> Pair? {
  pair = try guesses.first_where(guessed => rules_out(guessed, pitches))?.pair
  if guesses.any(other => other.pair != pair and rules_out(other, pitches)) { none } else { pair }
}

pub proof fn counts_each_mirror_image(reasoning: Reasoning, pitches: Arrangement) {
  require reasoning.fitting.has(pitches)
  claim reasoning.fitting.has(reasoning.scale.mirror(pitches))
}

// A player who has misheard nothing is never told that they have, however unsure they are.
pub proof fn true_guesses_never_clash(reasoning: Reasoning, wiring: Arrangement) {
  require reasoning.scale.is_arrangement(wiring)
  require every guessed in reasoning.guesses {
    guessed.guess.is_empty() or guessed.guess.has(guessed.pair.gap_in(wiring))
  }

  claim not reasoning.has_clash() and reasoning.marked.is_empty()
}

// Nor is one who has misheard a single pair sent to look only at the others.
pub proof fn one_misheard_pair_is_marked(
  reasoning: Reasoning,
  wiring: Arrangement,
  misheard: Pair,
) {
  require reasoning.scale.is_arrangement(wiring) and reasoning.has_clash()
  require every guessed in reasoning.guesses {
    guessed.pair == misheard
      or guessed.guess.is_empty()
      or guessed.guess.has(guessed.pair.gap_in(wiring))
  }

  claim reasoning.marked.has(misheard)
}
