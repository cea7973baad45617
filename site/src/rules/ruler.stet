// Where things go along the line. Positions are percentages of its width, and are in proportion to
// pitch, so that equal intervals look equal.
import ./scale { Pitch, Scale }

// The width that each key may take without touching a neighbor.
pub fn slot_width(scale: Scale) -> F64 { step_width(scale) * F64(narrowest_gap(scale)) }

pub fn step_width(scale: Scale) -> F64 { 100.0 / F64(width_in_steps(scale)) }

pub fn width_in_steps(scale: Scale) -> Int { scale.top() + narrowest_gap(scale) }

pub fn position(scale: Scale, pitch: Int) -> F64 {
  slot_width(scale) / 2.0 + F64(pitch) * step_width(scale)
}

pub fn nearest_string(scale: Scale, percent: F64) -> Pitch {
  scale.strings.min_by(string => (position(scale, string) - percent).abs())
    else panic("a scale has strings")
}

fn narrowest_gap(scale: Scale) -> Int {
  var narrowest: Int = scale.top()
  for at in 1..scale.size() {
    narrowest = min(narrowest, scale.strings[at] - scale.strings[at - 1])
  }

  narrowest
}

test "the slots fill the line, and a drop goes to the nearest" {
  scale = Scale { strings: [0, 2, 6, 8] }
  expect slot_width(scale) == 20.0
  expect scale.strings.map(string => position(scale, string)) == [10.0, 30.0, 70.0, 90.0]
  expect [-40.0, 49.0, 51.0, 300.0].map(percent => nearest_string(scale, percent)) == [0, 2, 6, 8]
}
