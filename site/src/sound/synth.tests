expect frequency(69) == 440.0 and frequency(57) == 220.0
expect frequency(60).is_near(261.626, 0.001)

// How much of one frequency there is in the first half second.
fn strength_at(samples: [F32], hertz: F64) -> F64 {
  var along = 0.0, across = 0.0
  for at in 0..sample_rate / 2 {
    angle = tau * hertz * F64(at) / F64(sample_rate)
    along += F64(samples[at]) * angle.cos()
    across += F64(samples[at]) * angle.sin()
  }

  along.hypot(across)
}

// The bass is note 55, and the highest string of any piano is note 81.
test "each note is strongest at its own pitch, to within a tenth of a step" {
  note = each(55..=81)
  samples = struck_string(note)
  own = strength_at(samples, frequency(note))
  for steps in [-12.0, -1.0, -0.2, 0.2, 1.0, 12.0, 19.0] {
    expect strength_at(samples, frequency(note) * (steps / 12.0).exp2()) < own
  }
}

test "a note can be heard, doesn't clip, and begins and ends in silence" {
  samples = struck_string(each(55..=81))
  peak = samples.map(sample => F64(sample).abs()).max_by(size => size.ordered_bits()) else 0.0
  expect 0.2 < peak < 0.8
  expect samples.first() == 0.0 and samples.last() == 0.0
}
