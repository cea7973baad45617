// The inside of the piano. Until the round is over, every wire runs through one knot, so the
// picture gives nothing away.
import ../state/playback
import ../state/pressing
import ../state/saved

const width = 800.0
const height = 100.0

pub view Wires() {
  <div class="inside" class.untangled={saved.is_over} aria-hidden="true">
    <svg class="wires" viewBox="0 0 {width} {height}" preserveAspectRatio="none">
      for key in 0..saved.piano.scale.size() { <Wire of={key}/> }
    </svg>
    <Knot/>
  </div>
}

view Wire(of: Size) {
  scale = saved.piano.scale
  string = (saved.revealed_wiring else scale.strings)[of]
  key_x = width * (F64(of) + 0.5) / F64(scale.size())
  string_x = width * (0.08 + 0.84 * F64(string) / F64(scale.top()))
  middle_x = if saved.is_over { (key_x + string_x) / 2.0 } else { width / 2.0 }

  <g class="key-{of}" class.live={pressing.held_key == of or playback.keys_down.has(of)}>
    <path class="pin" d="M {string_x} 0 v 5"/>
    <path class="upper" d={curve(string_x, 0.0, middle_x)}/>
    <path class="lower" d={curve(key_x, height, middle_x)}/>
  </g>
}

// Half a wire, from the top or bottom edge to the middle.
fn curve(x: F64, y: F64, middle_x: F64) -> Text {
  (middle_y, bend_y) = (height / 2.0, y * 0.4 + height * 0.3)
  "M {x} {y} Q {x} {bend_y} {middle_x} {middle_y}"
}

view Knot() {
  <svg class="knot" class.shaking={not playback.keys_down.is_empty()} viewBox="-70 -45 140 90">
    <ellipse class="shadow" rx="40" ry="24"/>
    for turn in 0..22 {
      // These numbers mean nothing. They only have to look careless.
      <ellipse
        class="key-{turn % saved.piano.scale.size()}"
        cx={turn * 17 % 31 - 15}
        rx={22 + turn * 7 % 17}
        ry={8 + turn * 5 % 13}
        transform="scale(1.25 0.75) rotate({turn * 47})"
      />
    }
  </svg>
}
