// Receives the largest kind of frame twice. The first beacon arrives one soft bit at a time, which
// would take days if a piece took time in proportion to its kind. The second arrives whole, but is
// upside down and lacks its end.

import fano
import random
import ./support/beacons { beacon_bits, code, silence }

fn main() {
  var rng = random.new(4)
  (word, telemetry) = (rng.bytes(32), rng.bytes(1_048_576))
  soft = fano.Channel.at_db(4.0).transmit(beacon_bits(telemetry, word), edit rng)

  var receiver = fano.Receiver.new(code, [fano.Kind.new(word, telemetry.size)])
  receiver.feed(silence(1000))
  for piece in soft.chunks(1) { receiver.feed(piece) }
  receiver.feed(soft[..soft.size - 4].map(bit => -bit))
  receiver.end_pass()

  reports = receiver.run(100_000_000)
  found = reports.map(report => (report.position, report.is_upside_down, report.is_cut_short))
  if found != [(1000, false, false), (1000 + soft.size, true, true)] or not receiver.is_idle() {
    panic("the long beacons weren't found")
  }

  expected = fano.Outcome.released(telemetry)
  if reports.any(report => report.outcome != expected) { panic("a long beacon wasn't recovered") }
  Console.print("two megabytes took {receiver.spent().with_commas()} steps")
}
