// Runs sizes that are too large for the ordinary tests: one very long frame, a crowd of frames that
// want more than their budget, and the two together.

import fano
import random
import ./support/beacons { at_level, code, silent_frame }

fn decode_a_megabyte() {
  var rng = random.new(1)
  channel = fano.Channel.at_db(4.0)
  telemetry = rng.bytes(1_000_000)
  soft = channel.transmit(fano.encode(code, telemetry), edit rng)
  var decoder = fano.Decoder.new(code, fano.Metric.new(channel), soft)
  decoder.run(100_000_000)
  if decoder.outcome() != :released(telemetry) { panic("the long frame wasn't recovered") }
  Console.print("a megabyte took {decoder.effort().steps.with_commas()} steps")
}

// Every other frame is hopeless, and any one of those could use up the whole budget.
fn decode_a_crowd() {
  var rng = random.new(2)
  (faint, hopeless) = (fano.Channel.at_db(3.0), fano.Channel.at_db(-6.0))
  sent = List.filled_by(10_000, _ => rng.bytes(32))
  frames = List.filled_by(sent.size, id => {
    channel = if id % 2 == 0 { hopeless } else { faint }
    channel.transmit(fano.encode(code, sent[id]), edit rng)
  })

  budget = 50_000_000
  reports = fano.decode_all(code, fano.Metric.new(faint), frames, budget)
  if reports.size != sent.size { panic("a frame has no report") }
  if reports.sum(report => report.effort.steps) != budget { panic("the steps don't add up") }

  var released = 0
  for report in reports {
    :released(telemetry) = report.outcome else continue
    if telemetry != sent[report.id] { panic("wrong telemetry was released") }
    released += 1
  }

  if released < 4950 { panic("the hopeless frames starved the others") }
  Console.print("{released} of the 5000 faint frames were recovered")
}

// The budget has just enough for a first turn for each silent frame, and for the long one to
// finish.
fn decode_a_megabyte_in_a_crowd() {
  var rng = random.new(3)
  telemetry = rng.bytes(1_000_000)
  long = at_level(fano.encode(code, telemetry))
  silent = silent_frame(8)
  budget = 10_000 * 2 * silent.size + long.size / 2
  frames = [long] + List.filled(10_000, silent)
  reports = fano.decode_all(code, fano.Metric.new(fano.Channel.at_db(2.5)), frames, budget)
  if reports[0].outcome != :released(telemetry) { panic("the short frames starved the long one") }
  Console.print("a megabyte was recovered among 10,000 silent frames")
}

fn main() {
  decode_a_megabyte()
  decode_a_crowd()
  decode_a_megabyte_in_a_crowd()
}
