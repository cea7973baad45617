// The sound of a struck string, worked out sample by sample. The page has no recordings.
import math { pi, tau }
import random

pub const sample_rate = 44_100
const note_seconds = 3
const most_partials = 14

// Real strings are stiff, which makes their higher partials a little sharp.
const stiffness = 0.0002

// Equal temperament, from the A at 440 Hz, whose MIDI number is 69.
pub fn frequency(note: Int) -> F64 { 440.0 * (F64(note - 69) / 12.0).exp2() }

pub fn struck_string(note: Int) -> List<F32> {
  var samples = List.filled(note_seconds * sample_rate, 0.0)
  fundamental = frequency(note)
  for partial in 1..=most_partials {
    number = F64(partial)
    hertz = fundamental * number * (1.0 + stiffness * (number * number - 1.0)).sqrt()
    if hertz > 7_000.0 { break }

    // The hammer hits an eighth of the way along, which silences every eighth partial.
    strength = (number * pi / 8.0).sin().abs() / number.pow(1.7)
    fade = 0.7 + hertz / 900.0

    // A note has two strings that aren't quite alike. Together they give a quick first fall, and
    // then a long tail that shimmers.
    add_partial(edit samples, hertz * 1.0004, 0.5 * strength, 3.0 * fade)
    add_partial(edit samples, hertz * 0.9999, 0.3 * strength, 0.7 * fade)
  }

  add_hammer(edit samples)
  with_soft_edges(samples)
}

// Adds a sine wave that shrinks by a factor of e `fade` times a second. Each sample follows from
// the two before it, which is much quicker than calling `sin`.
fn add_partial(edit samples: [F64], hertz: F64, strength: F64, fade: F64) {
  turn = tau * hertz / F64(sample_rate)
  shrink = (-fade / F64(sample_rate)).exp()
  (near, far) = (2.0 * shrink * turn.cos(), shrink * shrink)
  var before = 0.0, now = strength * turn.sin()
  for edit sample in samples {
    sample += now
    (before, now) = (now, near * now - far * before)
  }
}

// The knock of the felt is a moment of muffled noise.
fn add_hammer(edit samples: [F64]) {
  var rng = random.new(1), muffled = 0.0
  for at in 0..sample_rate / 20 {
    muffled += (rng.float() - 0.5 - muffled) * 0.08
    samples[at] += 0.5 * muffled * (-F64(at) / 400.0).exp()
  }
}

// A sound that starts or stops at once would click.
fn with_soft_edges(samples: [F64]) -> List<F32> {
  List.filled_by(samples.size, at => {
    rise = min(F64(at) / 120.0, 1.0)
    fall = min(F64(samples.size - 1 - at) / 20_000.0, 1.0)
    F32(samples[at] * rise * fall)
  })
}

// The echo of one clap in a small room. Each ear gets its own, from a different seed.
pub fn room_echo(seed: Int, rate: Int) -> List<F32> {
  var rng = random.new(seed), muffled = 0.0, echo = List<F32>()
  for at in 0..rate * 3 / 2 {
    muffled += (rng.float() - 0.5 - muffled) * 0.3
    echo.push(F32(muffled * (-4.5 * F64(at) / F64(rate)).exp()))
  }

  echo
}
