// How many arrangements are alive, with the first few beside their mirror images. They're face down
// until the player peeks, or the round is over. By ear, so is the count.
import icons { Icon }
import ../rules/scale { Arrangement }
import ../state/advice
import ../state/saved
import ./badge { Badge }
import ./words

const most_shown = 3

live is_face_up = advice.is_peeking or saved.wiring is not none
live is_settled = saved.evidence.final_note is not none

const ruled_out = "The final note ruled out the mirror."

pub view Twins() {
  live twins = advice.shown_notebook?.one_of_each_twin()

  if advice.shown_notebook is some(notebook) and @twins is some(twins) {
    <Counted count={notebook.alive.size} twins={twins}/>
  } else {
    <Uncounted/>
  }
  <div class="more">
    <small>
      match @twins?.size {
        none => "A count would give it away."
        some(size) => if size > most_shown { "and {(size - most_shown).with_commas()} more" }
      }
    </small>
    if saved.wiring is none { <PeekButton/> }
  </div>
}

view Counted(count: Int, twins: List<Arrangement>) {
  <p class="alive">
    <strong>{count.with_commas()}</strong>
    <span>
      if count == 1 { "arrangement is possible" } else { "arrangements are possible" }
      <small>
        if @is_settled {
          {ruled_out}
        } else if count == 2 {
          "Each is the other's mirror image."
        } else {
          "They come in {twins.size.with_commas()} mirror pairs."
        }
      </small>
    </span>
  </p>
  <ul aria-hidden={not @is_face_up}>
    for at, pitches in twins.first_items(most_shown) key at {
      <Row pitches={if @is_face_up { some(copy pitches) } else { none }}/>
    }
  </ul>
}

// This always has the same rows, so that they can't be counted either.
view Uncounted() {
  <p class="alive">
    <span class="ear"><Icon name={icons.ear}/></span>
    <span>
      "Which arrangement is it?"
      <small>
        if @is_settled { {ruled_out} } else { "Mirror images stay alive until the final note." }
      </small>
    </span>
  </p>
  <ul aria-hidden="true">
    for at in 0..most_shown key at { <Row pitches={none}/> }
  </ul>
}

// An arrangement beside its mirror image. With none, they're face down.
view Row(pitches: Arrangement?) {
  <li>
    <Strip pitches={pitches} is_ruled_out={false}/>
    <span class="glass"></span>
    <Strip pitches={pitches.map(it => saved.piano.scale.mirror(it))} is_ruled_out={@is_settled}/>
  </li>
}

view PeekButton() {
  <button class="small ghost" on.click={advice.toggle_peek()}>
    <Icon name={if advice.is_peeking { icons.eye_off } else { icons.eye }}/>
    if advice.is_peeking { "Hide" } else { "Peek" }
  </button>
}

// An arrangement's keys, from low to high.
view Strip(pitches: Arrangement?, is_ruled_out: Bool) {
  scale = saved.piano.scale

  if pitches is some(face_up) {
    keys = scale.strings.map(string => scale.key_on(face_up, string))
    names = keys.map(key => "{words.key_name(key)}").join(", ")
    <span
      class="strip"
      class.ruled-out={is_ruled_out}
      role="img"
      aria-label={if is_ruled_out { "Ruled out: {names}" } else { names }}
    >
      for key in keys { <Badge of={key}/> }
    </span>
  } else {
    <span class="strip" class.ruled-out={is_ruled_out}>
      for place in 0..scale.size() key place { <span class="face-down"></span> }
    </span>
  }
}
