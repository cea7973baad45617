// The player's guesses, once the round is over.
import icons { Icon }
import ../rules/guess { Guess }
import ../rules/hindsight { Grade }
import ../state/guessing
import ../state/playback
import ./words

pub view Totals() {
  if guessing.grades.all(given => given is none) { return }

  totals = Grade.all.map(grade => "{guessing.grades.count(given => given == grade)} {grade.name}")

  <p class="totals">"Your guesses: " <b>{totals.join(", ")}</b></p>
}

pub view GradedGuess(guess: Guess, grade: Grade) {
  <div class="graded">
    <b class="grade {grade.name}">{grade.name}</b>
    <span>"you guessed"</span>
    for at, steps in guess key at {
      <button
        aria-label="Hear your guess of {words.steps(steps)}"
        on.click={playback.play(:example(steps))}
      >
        "{steps}"<Icon name={icons.volume_2}/>
      </button>
    }
  </div>
}
