// The notebook's page: what's still possible, what has been heard, and a hint.
import icons { Icon }
import ../rules/readings { Reading }
import ../state/advice
import ../state/guessing
import ../state/hearing
import ../state/pressing
import ../state/rounds
import ../state/saved
import ./badge { PairBadges }
import ./clash { Mark }
import ./hindsight { GradedGuess, Totals }
import ./medals { MedalList }
import ./twins { Twins }
import ./words

pub view NotebookPage() {
  <aside class="notebook paper light" aria-label="Notebook">
    <div class="title">
      <h2>"Notebook"</h2>
      if not saved.is_over {
        <button class="small ghost" on.click={rounds.scramble()}>
          <Icon name={icons.shuffle}/>"Start over"
        </button>
      }
    </div>
    <Twins/>
    <div class="heading">
      <h3>"{saved.readings.size.with_noun("pair", "pairs")} heard"</h3>
      <span class="par">"Par is {saved.piano.par}"</span>
    </div>
    <Totals/>
    <div class="pairs" class.growing={not saved.is_over}>
      <ol>
        if saved.readings.is_empty() {
          <li class="none-yet">"Hearing a pair again is always free."</li>
        }
        for at, reading in saved.readings key reading.pair {
          <li>
            <Entry reading={reading}/>
            if guessing.grades[at] is some(grade) {
              <GradedGuess guess={saved.guesses[at].guess} grade={grade}/>
            }
          </li>
        }
      </ol>
    </div>
    if not saved.has_final_note { <Hint/> }
    if saved.is_over { <MedalList won={saved.progress.round.medals()}/> }
  </aside>
}

view Entry(reading: Reading) {
  <button
    class="plain entry"
    class.current={hearing.current?.pair == reading.pair}
    on.click={hearing.hear(reading.pair)}
  >
    <PairBadges pair={reading.pair}/>
    <span class="pair">{words.pair_name(reading.pair)}</span>
    if guessing.marked.has(reading.pair) { <Mark/> }
    <span class="count" class.guess={reading.is_guess}>
      {words.any_of_steps(reading.steps)}
      if reading.is_guess and not reading.steps.is_empty() { "?" }
    </span>
    if saved.is_over { <Icon name={icons.volume_2}/> }
    <span class="verdict {reading.match_with_line().name}">
      match reading.match_with_line() {
        :unknown => <Icon name={icons.volume_2}/>
        :agrees => <Icon name={icons.check} role="img" aria-label="Your line agrees"/>
        :clashes => <Icon name={icons.x} role="img" aria-label="Your line has {reading.on_line}"/>
      }
    </span>
  </button>
}

view Hint() {
  <div class="hint">
    <button
      disabled={advice.has_only_twins}
      on.click={advice.ask_for_hint()}
      on.pointerup={if pressing.is_second_finger(event.touch) { advice.ask_for_hint() }}
    >
      <Icon name={icons.lightbulb}/>
      "Hint"
    </button>
    <p role="status">
      if advice.hint is some(pair) {
        if advice.left_out is some(key) { "{words.key_name(key)} has nothing more to tell. " }
        "Try "
        <strong>{words.pair_name(pair)}</strong>
        "."
      } else if advice.has_only_twins {
        "No other pair can tell you more."
      }
    </p>
  </div>
}
