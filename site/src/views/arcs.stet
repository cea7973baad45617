// An arc over the line for each pair that has been heard, which shows whether the line agrees.
// Many arcs are hard to tell apart, so those of the key in hand stand out from the rest.
import ../rules/labels { Label, Span }
import ../rules/readings { Reading }
import ../rules/ruler
import ../state/arranging
import ../state/hearing
import ../state/saved

pub view Arcs() {
  live layout = labels.lay_out(saved.piano.scale, saved.readings.map(reading => span_of(reading)))

  <div class="arcs" aria-hidden="true">
    if saved.readings.is_empty() { <p>"Each pair that you hear will be joined by an arc."</p> }
    for reading in saved.readings key reading.pair {
      label = @layout.get(span_of(reading)) else panic("every span is laid out")
      <Arc reading={reading} label={label}/>
    }
  </div>
}

fn span_of(reading: Reading) -> Span {
  low = min(saved.game.line[reading.pair.first], saved.game.line[reading.pair.second])
  Span { low, steps: reading.on_line }
}

view Arc(reading: Reading, label: Label) {
  scale = saved.piano.scale
  stands_out = arranging.of_interest is some(key) and reading.pair.has(key)

  <div
    class="arc {reading.match_with_line().name}"
    class.current={hearing.current?.pair == reading.pair}
    class.faint={arranging.of_interest is not none and not stands_out}
    class.crowded={not label.has_room and not stands_out}
    style.left="{ruler.position(scale, span_of(reading).low)}%"
    style.width="{F64(reading.on_line) * ruler.step_width(scale)}%"
    style.height="{label.spot.arc_height}%"
  >
    <span
      style.left="{12.5 * F64(label.spot.eighth)}%"
      style.bottom="{100.0 * F64(label.spot.row) / F64(label.spot.arc_height)}%"
    >
      {wording(reading)}
    </span>
  </div>
}

// There's room for only two of a guess's numbers.
fn wording(reading: Reading) -> Text {
  agrees = reading.match_with_line() == :agrees
  sign = if agrees { "✓" } else { "✗" }
  match reading.steps {
    [] => "?"
    [only] => if agrees { "{only} ✓" } else { "needs {only}" }
    [one, other] => "{one}/{other} {sign}"
    [first, ..] => "{if agrees { reading.on_line } else { first }}/… {sign}"
  }
}
