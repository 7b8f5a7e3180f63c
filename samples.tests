// Frames for the tests to decode. They all use Layland and Lushbaugh's code.

import random
import ./channel { Channel }
import ./code { layland_lushbaugh }
import ./decoder { Decoder }
import ./frame
import ./kind { usual_sync_word }
import ./metric { Metric }

pub data Sample { metric: Metric, soft: List<i8> }

pub fn Sample.decoder(self) -> Decoder { Decoder.new(layland_lushbaugh, @metric, @soft) }

// The telemetry, as it's heard through a channel with this Eb/N0.
pub fn heard(telemetry: [u8], db: F64, seed: Int = 0) -> Sample {
  transmit(frame.encode(layland_lushbaugh, telemetry), db, seed)
}

// A frame that takes one step for each bit.
pub fn clean(telemetry: [u8]) -> Sample { heard(telemetry, 30.0) }

// A frame that's far too faint to finish.
pub fn hopeless(telemetry_size: Size, seed: Int = 0) -> Sample {
  heard(List.filled(telemetry_size, u8(0x55)), -8.0, seed)
}

// A clean frame whose checksum was wrong when it was sent.
pub fn corrupt() -> Sample {
  transmit(layland_lushbaugh.convolve("telemetry????"), 30.0, 0)
}

// A frame with no noise at all, on a channel that expects some.
pub fn noiseless(telemetry: [u8]) -> Sample {
  bits = frame.encode(layland_lushbaugh, telemetry)
  Sample { metric: usual_metric(), soft: bits.map(bit => if bit { i8(32) } else { i8(-32) }) }
}

// A frame of which nothing was heard.
pub fn silent(telemetry_size: Size) -> Sample {
  size = frame.frame_size(layland_lushbaugh, telemetry_size)
  Sample { metric: usual_metric(), soft: List.filled(size, i8(0)) }
}

pub fn usual_metric() -> Metric { Metric.new(Channel.at_db(2.5)) }

// Some telemetry of this size.
pub fn dump(size: Size) -> List<u8> { List.filled_by(size, i => u8.wrap(i)) }

// The bits of some bytes, with each byte's highest first.
pub fn bits_of(bytes: [u8]) -> List<Bool> {
  bytes.flat_map(byte => byte.to_radix(2, 8).bytes.map(digit => digit == '1'))
}

// Bits as they're heard with no noise. A negative level turns them upside down.
pub fn at_level(bits: [Bool], level: i8 = 32) -> List<i8> {
  bits.map(bit => if bit { level } else { -level })
}

// A sync word and a frame, with no noise.
pub fn beacon(telemetry: [u8], level: i8 = 32, word: [u8] = usual_sync_word) -> List<i8> {
  at_level(bits_of(word) + frame.encode(layland_lushbaugh, telemetry), level)
}

pub fn silence(size: Size) -> List<i8> { List.filled(size, i8(0)) }

// These soft bits, with the first few negated.
pub fn damaged(soft: [i8], count: Size) -> List<i8> {
  soft[..count].map(bit => -bit) + soft[count..]
}

fn transmit(bits: [Bool], db: F64, seed: Int) -> Sample {
  var rng = random.new(seed)
  channel = Channel.at_db(db)
  Sample { metric: Metric.new(channel), soft: channel.transmit(bits, edit rng) }
}
