// What the page says when no arrangement fits the player's guesses.
import icons { Icon }
import ../rules/evidence { Pair }
import ../state/guessing

pub view Mark() {
  <span class="mark" role="img" aria-label="Marked: rubbing this guess out would end the clash">
    <Icon name={icons.eraser}/>
  </span>
}

pub view NotebookClash() {
  <p class="clash boxed">
    <b>"Your guesses clash. "</b>
    if guessing.marked.is_empty() {
      "At least two guesses are wrong, so rubbing out just one won't be enough."
    } else {
      if guessing.marked.size == 1 {
        "Without the one marked "
      } else {
        "Without any one of the {guessing.marked.size} marked "
      }
      <span aria-hidden="true"><Mark/></span>
      " the rest would fit."
    }
  </p>
}

// `shown` is the pair that's on the desk, if there is one.
pub view DeskClash(shown: Pair? = none) {
  <p class="clash">
    <b>"Your guesses clash. "</b>
    if guessing.marked.is_empty() {
      "At least two guesses are wrong."
    } else if shown is some(pair) and guessing.marked.has(pair) {
      "This is a marked pair."
    } else {
      "See the marks in the notebook."
    }
  </p>
}
