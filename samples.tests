// Frames for the tests to decode, and Schedulers that hold them. They all use Layland and
// Lushbaugh's code. For streams with sync words, see test/support/beacons.stet.

import random
import ./channel { Channel }
import ./code { layland_lushbaugh }
import ./decoder { Decoder }
import ./frame
import ./metric { Metric }
import ./scheduler { Scheduler, StepsPerBit }
import ./test/support/beacons { at_level, silent_frame }

pub data Sample { metric: Metric, soft: List<i8> }

pub fn Sample.decoder(self) -> Decoder { Decoder.new(layland_lushbaugh, @metric, @soft) }

// The telemetry, as it's heard through a channel with this Eb/N0.
pub fn heard(telemetry: [u8], db: F64, seed: Int = 0) -> Sample {
  transmit(frame.encode(layland_lushbaugh, telemetry), db, seed)
}

// A frame that takes one step for each bit.
pub fn clean(telemetry: [u8]) -> Sample { heard(telemetry, 30.0) }

// A frame that's far too faint to finish.
pub fn hopeless(telemetry_size: Size, seed: Int = 0) -> Sample {
  heard(List.filled(telemetry_size, u8(0x55)), -8.0, seed)
}

// A clean frame whose checksum was wrong when it was sent.
pub fn corrupt() -> Sample {
  transmit(layland_lushbaugh.convolve("telemetry????"), 30.0, 0)
}

// A frame with no noise at all, on a channel that expects some.
pub fn noiseless(telemetry: [u8]) -> Sample {
  Sample { metric: usual_metric(), soft: at_level(frame.encode(layland_lushbaugh, telemetry)) }
}

// A frame of which nothing was heard.
pub fn silent(telemetry_size: Size) -> Sample {
  Sample { metric: usual_metric(), soft: silent_frame(telemetry_size) }
}

pub fn usual_metric() -> Metric { Metric.new(Channel.at_db(2.5)) }

// Some telemetry of this size.
pub fn dump(size: Size) -> List<u8> { List.filled_by(size, i => u8.wrap(i)) }

// Queues a frame, and returns its id.
pub fn add_sample(edit scheduler: Scheduler, sample: Sample, is_urgent: Bool = false) -> Size {
  if is_urgent {
    return scheduler.add_with_urgency(layland_lushbaugh, sample.metric, sample.soft, is_urgent)
  }

  scheduler.add(layland_lushbaugh, sample.metric, sample.soft)
}

pub fn scheduler_of(frames: [Sample], steps_per_bit: StepsPerBit = 4) -> Scheduler {
  var scheduler = Scheduler.new(steps_per_bit)
  for sample in frames { _ = add_sample(edit scheduler, sample) }
  scheduler
}

fn transmit(bits: [Bool], db: F64, seed: Int) -> Sample {
  var rng = random.new(seed)
  channel = Channel.at_db(db)
  Sample { metric: Metric.new(channel), soft: channel.transmit(bits, edit rng) }
}
