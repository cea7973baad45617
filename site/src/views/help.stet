// How to play.
import widgets/dialog
import widgets/shortcuts
import ./clash { Mark }
import ./commands
import ./medals { MedalList }

pub var is_open = false

pub fn open() { @is_open = true }

pub view Help() {
  <dialog.Dialog class="help paper light" aria-label="How to play" on.close={@is_open = false}>
    <h2 tabindex="-1" autofocus>"How to play"</h2>
    <ol>
      <li>
        <strong>"Press two keys. "</strong>
        "You hear the gap between their notes, moved onto one fixed bass note. A step is a semitone. "
        "Judge it by ear, or turn on the step counts. "
        "Press one key and then Hint to get that key's best partner, or another pair if it has nothing "
        "left to tell."
      </li>
      <li>
        <strong>"Arrange your line. "</strong>
        "The ruler shows where the strings are. Swap keys until every pair is the right distance apart."
      </li>
      <li>
        <strong>"Take the final note. "</strong>
        "No gap can tell a line from its mirror image, so the piano plays just one key alone. "
        "Flip your line if it's the wrong way round."
      </li>
      <li>
        <strong>"Play the tune. "</strong>
        "The piano uses your line, right or wrong."
      </li>
    </ol>
    <h3>"By ear"</h3>
    <ul>
      <li>
        <strong>"Try a number "</strong>
        "with the speaker above it. It sounds from the same bass, and changes nothing."
      </li>
      <li>
        <strong>"Pencil it in "</strong>
        "by pressing the number, or several if you're unsure. Press one again to rub it out, or press "
        "Rub out all. Guesses can't change after the final note."
      </li>
      <li>
        <strong>"The notebook counts "</strong>
        "the arrangements that fit your guesses, which costs nothing. If none fits, they clash, and "
        <span aria-hidden="true"><Mark/></span>
        <span class="sr-only">"an eraser"</span>
        " marks each pair whose guess you could rub out to end the clash."
      </li>
      <li>
        <strong>"After the tune, "</strong>
        "it shows which guesses were right, unsure or misheard. Press a pair to hear its true gap, "
        "or a number to hear your guess."
      </li>
    </ul>
    <h3>"Medals"</h3>
    <p>
      "Par is the most pairs that you could need by following the hints from the start, asking for each "
      "with no key held."
    </p>
    <MedalList won={none}/>
    <details>
      <summary>"Keyboard"</summary>
      <p>"The left and right arrows move a key on the line that has the focus."</p>
      <p>"Tab reaches each speaker and number, and Space presses it."</p>
      <shortcuts.Sheet commands={commands.all}/>
    </details>
    <button class="primary" on.click={@is_open = false}>"Back to the piano"</button>
  </dialog.Dialog>
}
