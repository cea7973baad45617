// The inside of the piano. Every wire runs through one knot, so the picture gives nothing away.
import ../state/playback
import ../state/saved
import ../state/session

const width = 800.0
const height = 100.0

pub view Wires() {
  live scale = saved.piano.scale

  <div class="inside" aria-hidden="true">
    <svg class="wires" viewBox="0 0 {width} {height}" preserveAspectRatio="none">
      for key, string in @scale.strings key key {
        key_x = width * (F64(key) + 0.5) / F64(@scale.size())
        string_x = width * (0.08 + 0.84 * F64(string) / F64(@scale.top()))
        <g
          class="wire key-{key}"
          class.live={session.held_key == key or playback.keys_down.has(key)}
        >
          <path class="pin" d="M {string_x} 0 v 5"/>
          <path class="upper" d={curve(string_x, 0.0, width / 2.0)}/>
          <path class="lower" d={curve(key_x, height, width / 2.0)}/>
        </g>
      }
    </svg>
    <Knot/>
  </div>
}

// Half a wire, from the top or bottom edge to the middle.
fn curve(x: F64, y: F64, middle_x: F64) -> Text {
  middle_y = height / 2.0
  "M {x} {y} C {x} {y * 0.25 + middle_y * 0.75} {(x + middle_x) / 2.0} {middle_y} {middle_x} {middle_y}"
}

view Knot() {
  <svg class="knot" class.shaking={not playback.keys_down.is_empty()} viewBox="-70 -45 140 90">
    <ellipse class="shadow" rx="40" ry="24"/>
    for turn in 0..22 {
      // These numbers mean nothing. They only have to look careless.
      <ellipse
        class="key-{turn % saved.piano.scale.size()}"
        cx={turn * 17 % 31 - 15}
        rx={22 + turn * 7 % 17}
        ry={8 + turn * 5 % 13}
        transform="scale(1.25 0.75) rotate({turn * 47})"
      />
    }
  </svg>
}
