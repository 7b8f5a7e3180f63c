// Frames for the tests to decode.

import random
import ./channel { Channel }
import ./code { layland_lushbaugh }
import ./decoder { Decoder }
import ./frame
import ./metric { Metric }

// The telemetry, as it's heard through a channel with this Eb/N0.
pub fn heard(telemetry: [u8], db: F64, seed: Int = 0) -> Decoder {
  var rng = random.new(seed)
  channel = Channel.at_db(db)
  soft = channel.transmit(frame.encode(layland_lushbaugh, telemetry), edit rng)
  Decoder.new(layland_lushbaugh, Metric.new(channel), soft)
}

// A frame that takes one step for each bit.
pub fn clean(telemetry: [u8]) -> Decoder { heard(telemetry, 30.0) }

// A frame that's far too faint to finish.
pub fn hopeless(telemetry_size: Size, seed: Int = 0) -> Decoder {
  heard(List.filled(telemetry_size, u8(0x55)), -8.0, seed)
}

// A clean frame whose checksum was wrong when it was sent.
pub fn corrupt() -> Decoder {
  var rng = random.new(0)
  channel = Channel.at_db(30.0)
  soft = channel.transmit(layland_lushbaugh.convolve("telemetry????"), edit rng)
  Decoder.new(layland_lushbaugh, Metric.new(channel), soft)
}
