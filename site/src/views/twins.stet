// How many arrangements are alive, with the first few beside their mirror images. They're face down
// until the player peeks, or the round is over. By ear, the count goes by the player's guesses.
import icons { Icon }
import ../rules/scale { Arrangement }
import ../state/advice
import ../state/guessing
import ../state/saved
import ./badge { Badge }
import ./clash { NotebookClash }
import ./words

const most_shown = 3

live is_face_up = advice.is_peeking or saved.is_over

pub view Twins() {
  live twins = advice.shown_notebook?.one_of_each_twin()

  if advice.shown_notebook is some(notebook) and @twins is some(twins) {
    <Counted count={notebook.alive.size} twins={twins}/>
    if guessing.has_clash { <NotebookClash/> }
  } else if guessing.count is some(count) {
    <Guessed count={count}/>
  }
  <div class="more">
    <small>
      match @twins?.size {
        none => "The final note is yours to judge, so it leaves this count alone."
        some(size) => if size > most_shown { "and {(size - most_shown).with_commas()} more" }
      }
    </small>
    if not saved.is_over { <PeekButton/> }
  </div>
}

view Counted(count: Int, twins: List<Arrangement>) {
  <p class="alive">
    <strong>{count.with_commas()}</strong>
    <span>
      if count == 1 { "arrangement is possible" } else { "arrangements are possible" }
      <small>
        if saved.has_final_note {
          "The final note ruled out the mirror."
        } else if count == 2 {
          "Each is the other's mirror image."
        } else {
          "They come in {twins.size.with_commas()} mirror pairs."
        }
      </small>
    </span>
  </p>
  <ul aria-hidden={not @is_face_up}>
    for at, pitches in twins.first_items(most_shown) key at {
      <Row
        pitches={if @is_face_up { some(copy pitches) } else { none }}
        has_lost_mirror={saved.has_final_note}
      />
    }
  </ul>
}

view Guessed(count: Int) {
  <p class="fitting">
    <strong>{count.with_commas()}</strong>
    <span>
      "arrangements fit your guesses"
      <small>"This goes by your ear alone."</small>
    </span>
  </p>
  if guessing.has_clash {
    <div class="no-rows"><NotebookClash/></div>
  } else {
    <ul aria-hidden="true">
      for at in 0..min(count / 2, most_shown) key at {
        <Row pitches={none} has_lost_mirror={false}/>
      }
    </ul>
  }
}

// An arrangement beside its mirror image. With none, they're face down.
view Row(pitches: Arrangement?, has_lost_mirror: Bool) {
  <li>
    <Strip pitches={pitches} is_ruled_out={false}/>
    <span class="glass"></span>
    <Strip
      pitches={pitches.map(it => saved.piano.scale.mirror(it))}
      is_ruled_out={has_lost_mirror}
    />
  </li>
}

view PeekButton() {
  <button class="small ghost" on.click={advice.toggle_peek()}>
    <Icon name={if advice.is_peeking { icons.eye_off } else { icons.eye }}/>
    if advice.is_peeking { "Hide" } else { "Peek" }
  </button>
}

// An arrangement's keys, from low to high.
view Strip(pitches: Arrangement?, is_ruled_out: Bool) {
  scale = saved.piano.scale

  if pitches is some(face_up) {
    keys = scale.strings.map(string => scale.key_on(face_up, string))
    names = keys.map(key => "{words.key_name(key)}").join(", ")
    <span
      class="strip"
      class.ruled-out={is_ruled_out}
      role="img"
      aria-label={if is_ruled_out { "Ruled out: {names}" } else { names }}
    >
      for key in keys { <Badge of={key}/> }
    </span>
  } else {
    <span class="strip" class.ruled-out={is_ruled_out}>
      for place in 0..scale.size() key place { <span class="face-down"></span> }
    </span>
  }
}
