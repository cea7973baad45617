// How many arrangements are alive, with the first few beside their mirror images. They're face down
// until the player peeks, or the round is over.
import icons { Icon }
import ../rules/scale { Arrangement }
import ../state/advice
import ../state/saved
import ./badge { Badge }
import ./words

const most_shown = 3

live is_face_up = advice.is_peeking or saved.wiring is not none

pub view Twins() {
  live count = advice.notebook.alive.size
  live twins = advice.notebook.one_of_each_twin()
  live is_settled = saved.evidence.final_note is not none

  <p class="alive">
    <strong>{@count.with_commas()}</strong>
    <span>
      if @count == 1 { "arrangement is possible" } else { "arrangements are possible" }
      <small>
        if @is_settled {
          "The final note ruled out the mirror."
        } else if @count == 2 {
          "Each is the other's mirror image."
        } else {
          "They come in {@twins.size.with_commas()} mirror pairs."
        }
      </small>
    </span>
  </p>
  <ul aria-hidden={not @is_face_up}>
    for at, pitches in @twins.first_items(most_shown) key at {
      <li>
        <Strip pitches={pitches} is_ruled_out={false}/>
        <span class="glass"></span>
        <Strip pitches={saved.piano.scale.mirror(pitches)} is_ruled_out={@is_settled}/>
      </li>
    }
  </ul>
  <div class="more">
    <small>
      if @twins.size > most_shown { "and {(@twins.size - most_shown).with_commas()} more" }
    </small>
    if saved.wiring is none { <PeekButton/> }
  </div>
}

view PeekButton() {
  <button class="small ghost" on.click={advice.toggle_peek()}>
    <Icon name={if advice.is_peeking { icons.eye_off } else { icons.eye }}/>
    if advice.is_peeking { "Hide" } else { "Peek" }
  </button>
}

// An arrangement's keys, from low to high.
view Strip(pitches: Arrangement, is_ruled_out: Bool) {
  scale = saved.piano.scale

  if @is_face_up {
    keys = scale.strings.map(string => scale.key_on(pitches, string))
    names = keys.map(key => "{words.key_name(key)}").join(", ")
    <span
      class="strip"
      class.ruled-out={is_ruled_out}
      role="img"
      aria-label={if is_ruled_out { "Ruled out: {names}" } else { names }}
    >
      for key in keys { <Badge of={key}/> }
    </span>
  } else {
    <span class="strip" class.ruled-out={is_ruled_out}>
      for place in 0..scale.size() key place { <span class="face-down"></span> }
    </span>
  }
}
