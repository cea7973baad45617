// An arc over the line for each pair that has been heard, which shows whether the line agrees.
// Many arcs are hard to tell apart, so those of the key in hand stand out from the rest.
import ../rules/readings { Reading }
import ../rules/ruler
import ../state/arranging
import ../state/saved
import ../state/session

pub view Arcs() {
  <div class="arcs" aria-hidden="true">
    if saved.readings.is_empty() { <p>"Each pair that you hear will be joined by an arc."</p> }
    for reading in saved.readings key reading.pair { <Arc reading={reading}/> }
  </div>
}

view Arc(reading: Reading) {
  scale = saved.piano.scale
  low = min(saved.game.line[reading.pair.first], saved.game.line[reading.pair.second])
  fit = reading.match_with_line()

  <div
    class="arc {fit.name}"
    class.current={session.current?.pair == reading.pair}
    class.faint={arranging.of_interest is some(key) and not reading.pair.has(key)}
    style.left="{ruler.position(scale, low)}%"
    style.width="{F64(reading.on_line) * ruler.step_width(scale)}%"
    style.height="{16 + 72 * reading.on_line / scale.top()}%"
  >
    <span>{label(reading)}</span>
  </div>
}

// There's room for only two of a guess's numbers.
fn label(reading: Reading) -> Text {
  agrees = reading.match_with_line() == :agrees
  sign = if agrees { "✓" } else { "✗" }
  match reading.steps {
    [] => "?"
    [only] => if agrees { "{only} ✓" } else { "needs {only}" }
    [one, other] => "{one}/{other} {sign}"
    [first, ..] => "{if agrees { reading.on_line } else { first }}/… {sign}"
  }
}
