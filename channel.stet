// The radio link, as a signal of fixed strength in Gaussian noise, and a simulation of it.
//
// What's heard of a bit is a soft bit, which is an i8. It's positive if the bit sounded like a 1,
// negative if it sounded like a 0, and 0 if nothing could be told.

import random

// This leaves room for noise three times as strong as the signal before a soft bit saturates.
const simulated_amplitude = 32.0

// `amplitude` is the size that a soft bit would have without noise, and `noise` is the standard
// deviation of the noise, in the same units.
pub type Channel { pub readonly amplitude: F64, pub readonly noise: F64 }
  where is_level(amplitude) and is_level(noise)

pub data BadChannel {}

BadChannel is Shown {
  fn text(self) -> Text {
    "a channel's amplitude and noise have to be finite and above zero"
  }
}

fn is_level(level: F64) -> Bool { level.is_finite() and level > 0.0 }

pub fn Channel.new(amplitude: F64, noise: F64) -> Channel fails BadChannel {
  if not (is_level(amplitude) and is_level(noise)) { fail BadChannel {} }
  Channel { amplitude, noise }
}

// Returns a channel with this ratio of energy per message bit to noise density (Eb/N0), in
// decibels. At rate 1/2, that's also the ratio of a soft bit's signal power to its noise power.
pub fn Channel.at_db(eb_n0: F64) -> Channel fails BadChannel {
  Channel.new(simulated_amplitude, simulated_amplitude * (10.0).pow(-eb_n0 / 20.0))
}

// Simulates sending bits, and returns the soft bits that are heard.
pub fn Channel.transmit(self, bits: [Bool], edit rng: random.Rng) -> List<i8> {
  bits.map(bit => {
    level = (if bit { @amplitude } else { -@amplitude }) + @noise * rng.normal()

    // A real receiver saturates too.
    i8(level.round().to_int_clamped(-127, 127))
  })
}
