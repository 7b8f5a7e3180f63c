// Runs small budgets while frames of an urgent kind, and of others, pile up.

import fano

const code: fano.Code = fano.layland_lushbaugh

fn silent_beacon(word: [u8], telemetry_size: Size) -> List<i8> {
  bits = word.flat_map(byte => List.filled_by(8, at => byte & (0x80 >> at) != 0))
  bits.map(bit => if bit { i8(32) } else { i8(-32) })
    + List.filled(fano.frame_size(code, telemetry_size), i8(0))
}

// Each round leaves a frame partway through a turn. It takes under a second, and would take minutes
// if an urgent step had to look at every waiting frame.
fn interrupt_a_turn_in_every_round() {
  words: List<List<u8>> = [[0x1a, 0xcf, 0xfc, 0x1d], [0x93, 0x0b, 0x51, 0xde], fano.usual_sync_word]
  sizes: List<Size> = [8, 9, 8]
  kinds = List.filled_by(3, at => fano.Kind.new(words[at], sizes[at], 80, is_urgent: at == 2))
  beacons = List.filled_by(3, at => silent_beacon(words[at], sizes[at]))

  var receiver = fano.Receiver.new(code, kinds)
  start = Clock.monotonic()
  for _ in 0..10_000 {
    receiver.feed(beacons[1])
    _ = receiver.run(1000)
    receiver.feed(beacons[0] + beacons[2])
    _ = receiver.run(3000)
    if Clock.monotonic() - start > 10s { panic("the rounds took over 10 seconds") }
  }

  steps = receiver.unfinished().map(report => report.effort.steps)
  if steps.size != 30_000 { panic("a silent frame is missing") }
  if steps.first_items(3) != [1080, 1524, 1620] or steps.last_items(3) != [1080, 1016, 1524] {
    panic("the steps went to the wrong frames")
  }

  Console.print("40 million steps among 30,000 frames took {Clock.monotonic() - start}")
}

fn main() { interrupt_a_turn_in_every_round() }
