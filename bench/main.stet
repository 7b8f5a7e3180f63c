// Measures how many frames are recovered at each signal strength, and how fast the search runs.

import fano
import random

const frame_count = 1000
const telemetry_size = 64
const step_limit = 1_000_000

fn measure(db: F64) {
  var rng = random.new(1)
  channel = fano.Channel.at_db(db)
  metric = fano.Metric.new(channel)
  var right = 0, wrong = 0, refused = 0, steps = 0, time = 0s
  for _ in 0..frame_count {
    telemetry = rng.bytes(telemetry_size)
    soft = channel.transmit(fano.encode(fano.layland_lushbaugh, telemetry), edit rng)

    start = Clock.monotonic()
    var decoder = fano.Decoder.new(fano.layland_lushbaugh, metric, soft)
    decoder.run(step_limit)
    outcome = decoder.outcome()
    time += Clock.monotonic() - start

    steps += decoder.effort().steps
    match outcome {
      :released(decoded) => if decoded == telemetry { right += 1 } else { wrong += 1 }
      :bad_checksum => refused += 1
      :unfinished => {}
    }
  }

  pace = (time.float_seconds() * 1e9 / F64(steps)).to_fixed(1)
  Console.print(
    "{db.to_fixed(1)} dB: {right} right, {wrong} wrong, {refused} with a bad checksum, "
      + "{steps / frame_count} steps a frame, {pace} ns a step"
  )
}

fn main() {
  Console.print("{frame_count} frames of {telemetry_size} bytes, up to {step_limit} steps each")
  for db in [0.5, 1.0, 1.5, 2.0, 2.5, 3.0, 4.0, 6.0] { measure(db) }
}
