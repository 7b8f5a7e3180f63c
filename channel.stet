// The radio link, as a signal of fixed strength in Gaussian noise, and a simulation of it.
//
// What's heard of a bit is a soft bit, which is an i8. It's positive if the bit sounded like a 1,
// negative if it sounded like a 0, and 0 if nothing could be told.

import random

// This leaves room for noise three times as strong as the signal before a soft bit saturates.
const simulated_amplitude = 32.0

// A receiver saturates here, so a soft bit of this size stands for any louder level too.
internal const full_scale = 127

// `amplitude` is the size that a soft bit would have without noise, and `noise` is the standard
// deviation of the noise, in the same units.
pub type Channel { pub readonly amplitude: F64, pub readonly noise: F64 }
  where is_finite_and_positive(amplitude) and is_finite_and_positive(noise)

pub data BadChannel {}

BadChannel is Shown {
  fn text(self) -> Text {
    "a channel's amplitude and noise have to be finite and above zero"
  }
}

fn is_finite_and_positive(value: F64) -> Bool { value.is_finite() and value > 0.0 }

pub fn Channel.new(amplitude: F64, noise: F64) -> Channel fails BadChannel {
  if not (is_finite_and_positive(amplitude) and is_finite_and_positive(noise)) {
    fail BadChannel {}
  }

  Channel { amplitude, noise }
}

// Returns a channel with this ratio of energy per message bit to noise density (Eb/N0), in
// decibels. At rate 1/2, that's also the ratio of a soft bit's signal power to its noise power.
pub fn Channel.at_db(eb_n0: F64) -> Channel fails BadChannel {
  Channel.new(simulated_amplitude, simulated_amplitude * (10.0).pow(-eb_n0 / 20.0))
}

// Simulates sending bits, and returns the soft bits that are heard.
pub fn Channel.transmit(self, bits: [Bool], edit rng: random.Rng) -> List<i8> {
  bits.map(bit => {
    level = (if bit { @amplitude } else { -@amplitude }) + @noise * rng.normal()
    i8(level.round().to_int_clamped(-full_scale, full_scale))
  })
}

// What a soft bit says for a 1, as the natural log of the odds. Extreme levels can give an
// infinity, but never a NaN.
internal fn Channel.log_odds(self, soft: Int) -> F64 {
  // In this order, the result only overflows if the odds really are overwhelming.
  at_level = 2.0 * F64(soft) / @noise * @amplitude / @noise
  if -full_scale < soft < full_scale { return at_level }

  // A saturated bit says at least as much as its own level would. That's all there is to go on if
  // saturating is so unlikely that its chances underflow.
  if_right = @chance_of_saturating(@amplitude)
  if_wrong = max(@chance_of_saturating(-@amplitude), F64.smallest_normal())
  max((if_right / if_wrong).ln(), at_level.abs()).copysign(at_level)
}

// The chance that noise on top of this signal makes a level that rounds to `full_scale` or more.
fn Channel.chance_of_saturating(self, signal: F64) -> F64 {
  ((F64(full_scale) - 0.5 - signal) / @noise / (2.0).sqrt()).erfc() / 2.0
}
