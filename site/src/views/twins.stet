// How many arrangements are alive, with the first few beside their mirror images. They're face down
// until the player peeks.
import icons { Icon }
import ../rules/scale { Arrangement }
import ../state/advice
import ../state/saved
import ./badge { Badge }
import ./words

const most_shown = 3

pub view Twins() {
  live count = advice.notebook.alive.size
  live twins = advice.notebook.one_of_each_twin()
  live is_settled = saved.evidence.final_note is not none

  <p class="alive">
    <strong>{@count.with_commas()}</strong>
    <span>
      if @count == 1 { "arrangement is possible" } else { "arrangements are possible" }
      <small>
        if @is_settled {
          "The final note ruled out the mirror."
        } else if @count == 2 {
          "Each is the other's mirror image."
        } else {
          "They come in {@twins.size.with_commas()} mirror pairs."
        }
      </small>
    </span>
  </p>
  <ul aria-hidden={not advice.is_peeking}>
    for at, pitches in @twins.first_items(most_shown) key at {
      <li>
        <Strip pitches={pitches} is_ruled_out={false}/>
        <span class="glass"></span>
        <Strip pitches={saved.piano.scale.mirror(pitches)} is_ruled_out={@is_settled}/>
      </li>
    }
  </ul>
  <div class="more">
    <small>
      if @twins.size > most_shown { "and {(@twins.size - most_shown).with_commas()} more" }
    </small>
    <button class="small ghost" on.click={advice.toggle_peek()}>
      if advice.is_peeking {
        <Icon name={icons.eye_off}/>
        "Hide"
      } else {
        <Icon name={icons.eye}/>
        "Peek"
      }
    </button>
  </div>
}

// An arrangement's keys, from low to high.
view Strip(pitches: Arrangement, is_ruled_out: Bool) {
  scale = saved.piano.scale

  if advice.is_peeking {
    keys = scale.strings.map(string => scale.key_on(pitches, string))
    names = keys.map(key => "{words.key_name(key)}").join(", ")
    <span
      class="strip"
      class.ruled-out={is_ruled_out}
      role="img"
      aria-label={if is_ruled_out { "Ruled out: {names}" } else { names }}
    >
      for key in keys { <Badge of={key}/> }
    </span>
  } else {
    <span class="strip" class.ruled-out={is_ruled_out}>
      for place in 0..scale.size() key place { <span class="face-down"></span> }
    </span>
  }
}
