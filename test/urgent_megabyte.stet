// Receives the largest kind of frame as urgent, behind a crowd of short ones that never finish.
// Then a false match of another urgent kind has to share a large budget with that crowd.

import fano
import random
import ./support/beacons { beacon, code, silent_beacon }

const crowd_size = 10_000

// The steps in a turn, for 8 bytes of telemetry.
const short_turn = 508

fn main() {
  var rng = random.new(5)
  (crowd_word, dump_word, health_word) = (rng.bytes(8), rng.bytes(8), rng.bytes(8))
  telemetry = rng.bytes(1_048_576)
  kinds = [
    fano.Kind.new(crowd_word, 8, 100),
    fano.Kind.new(dump_word, telemetry.size, 100, is_urgent: true),
    fano.Kind.new(health_word, 200, 100, is_urgent: true),
  ]

  var receiver = fano.Receiver.new(code, kinds)
  for _ in 0..crowd_size { receiver.feed(silent_beacon(8, crowd_word)) }
  receiver.feed(beacon(telemetry, word: dump_word))
  reports = receiver.run(fano.frame_size(code, telemetry.size) / 2)
  if reports.map(report => report.outcome) != [:released(telemetry)] {
    panic("the urgent megabyte didn't go first")
  }

  receiver.feed(silent_beacon(200, health_word))
  _ = receiver.run(100_000_000)
  steps = receiver.give_up().map(report => report.effort.steps)
  least = steps.min() else panic("the crowd is gone")
  if steps.size != crowd_size + 1 or steps[crowd_size] != least + short_turn {
    panic("the false match isn't just one turn ahead of the crowd")
  }

  Console.print(
    "a false match had {steps[crowd_size]} steps, and each of the crowd at least {least}"
  )
}
