// Receives the largest kind of frame as urgent, behind a crowd of short ones that never finish.
// Then a false match of another urgent kind has to share a large budget with that crowd.

import fano
import random

const code: fano.Code = fano.layland_lushbaugh
const crowd_size = 10_000

// The steps in a turn, for 8 bytes of telemetry.
const short_turn = 508

fn soft_bits(bits: [Bool]) -> List<i8> {
  bits.map(bit => if bit { i8(32) } else { i8(-32) })
}

fn sync_bits(word: [u8]) -> List<i8> {
  soft_bits(word.flat_map(byte => List.filled_by(8, at => byte & (0x80 >> at) != 0)))
}

fn silent_beacon(word: [u8], telemetry_size: Size) -> List<i8> {
  sync_bits(word) + List.filled(fano.frame_size(code, telemetry_size), i8(0))
}

fn main() {
  var rng = random.new(5)
  (short_word, dump_word, health_word) = (rng.bytes(8), rng.bytes(8), rng.bytes(8))
  telemetry = rng.bytes(1_048_576)
  kinds = [
    fano.Kind.new(short_word, 8, 100),
    fano.Kind.new(dump_word, telemetry.size, 100, is_urgent: true),
    fano.Kind.new(health_word, 200, 100, is_urgent: true),
  ]

  var receiver = fano.Receiver.new(code, kinds)
  for _ in 0..crowd_size { receiver.feed(silent_beacon(short_word, 8)) }
  receiver.feed(sync_bits(dump_word) + soft_bits(fano.encode(code, telemetry)))
  reports = receiver.run(fano.frame_size(code, telemetry.size) / 2)
  if reports.map(report => report.outcome) != [:released(telemetry)] {
    panic("the urgent megabyte didn't go first")
  }

  receiver.feed(silent_beacon(health_word, 200))
  _ = receiver.run(100_000_000)
  steps = receiver.give_up().map(report => report.effort.steps)
  least = steps.min() else panic("the crowd is gone")
  if steps.size != crowd_size + 1 or steps[crowd_size] != least + short_turn {
    panic("the false match isn't just one turn ahead of the crowd")
  }

  Console.print(
    "a false match had {steps[crowd_size]} steps, and each of the crowd at least {least}"
  )
}
