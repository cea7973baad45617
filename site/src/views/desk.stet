// The sheet on the music desk, which says what has just happened and what to do next.
import ../rules/evidence { Interval }
import ../state/advice
import ../state/ending
import ../state/guessing
import ../state/hearing
import ../state/pressing
import ../state/saved
import ./badge { Badge, PairBadges }
import ./clash { DeskClash }
import ./final_note { FinalNote }
import ./guesses { Guesses }
import ./replay { Replay }
import ./verdict { Outcome }
import ./words

pub view Desk() {
  <div class="desk paper light" aria-live="polite">
    if ending.verdict is some(verdict) {
      <Outcome verdict={verdict}/>
    } else if saved.evidence.final_note is some(note) {
      <FinalNote note={note}/>
      if guessing.has_clash { <DeskClash/> }
    } else if pressing.held_key is some(key) {
      <Waiting held={key}/>
    } else if hearing.current is some(interval) {
      <Heard interval={interval}/>
    } else {
      <Welcome/>
    }
  </div>
}

view Welcome() {
  <h2>"Press any two keys"</h2>
  <p>
    "They're wired to the wrong strings, and won't play alone. A pair sounds only the gap between "
    "its notes, always from the same bass note."
  </p>
}

view Waiting(held: Size) {
  <h2><Badge of={held}/>"{words.key_name(held)} won't play alone"</h2>
  if advice.hint?.partner_of(held) is some(partner) {
    <p class="partner">
      "Try it with "
      <Badge of={partner}/>
      <strong>{words.key_name(partner)}</strong>
    </p>
  } else {
    <p>"Press a second key to hear how far apart they are."</p>
  }
  if guessing.has_clash { <DeskClash/> }
}

view Heard(interval: Interval) {
  <h2>
    <PairBadges pair={interval.pair}/>
    {words.pair_name(interval.pair)}
    <Replay on.press={hearing.hear(interval.pair)}/>
  </h2>
  if saved.shows_steps {
    <p>
      <strong>"{words.steps(interval.steps)} apart"</strong>
      ", {words.interval_name(interval.steps)}"
    </p>
  } else {
    <Guesses pair={interval.pair}/>
  }
}
