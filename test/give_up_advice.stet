// Follows README.md's advice on giving up, and checks the two limits that it warns of.

import fano
import random
import ./support/beacons { beacon, code, short_word }

fn noise(size: Size, edit rng: random.Rng) -> List<i8> {
  List.filled_by(size, _ => i8((32.0 * rng.normal()).round().to_int_clamped(-127, 127)))
}

// What becomes of a clean beacon of 16,384 bytes, if a station gives up at this many steps.
fn long_beacon_outcomes(telemetry: [u8], min_steps: Size) -> List<fano.Outcome> {
  var receiver = fano.Receiver.new(code, [fano.Kind.new(fano.usual_sync_word, telemetry.size, 90)])
  receiver.feed(beacon(telemetry))
  var reports = List<fano.ReceiverReport>()
  while not receiver.is_idle() { reports += receiver.run(1) + receiver.give_up(min_steps) }
  reports.map(report => report.outcome)
}

fn a_low_number_drops_a_clean_beacon() {
  var rng = random.new(1)
  telemetry = rng.bytes(16_384)
  if fano.frame_size(code, telemetry.size) / 2 != 131_135
      or long_beacon_outcomes(telemetry, 131_134) != [:unfinished]
      or long_beacon_outcomes(telemetry, 131_135) != [:released(telemetry)] {
    panic("a clean beacon doesn't need just a step for each bit")
  }
}

fn a_high_number_drops_no_false_frame() {
  var rng = random.new(2)
  var receiver = fano.Receiver.new(code, [fano.Kind.new(short_word, 200)])
  for _ in 0..50_000 {
    receiver.feed(noise(100, edit rng))
    _ = receiver.run(1000)
    if not receiver.give_up(100_000).is_empty() { panic("a false frame reached 100,000 steps") }
  }

  waiting = receiver.unfinished().size
  if waiting < 1000 { panic("the false frames didn't pile up") }
  Console.print("{waiting} false frames piled up")
}

// The same noise, with a beacon after every 50,000 soft bits.
fn dropping_half_keeps_the_pile_down() {
  var rng = random.new(3), reported = 0, released = 0
  var receiver = fano.Receiver.new(code, [fano.Kind.new(short_word, 200)])
  for _ in 0..100 {
    stream = beacon(rng.bytes(200), word: short_word) + noise(50_000, edit rng)
    for piece in stream.chunks(100) {
      receiver.feed(piece)
      finished = receiver.run(1000)
      released += finished.count(report => report.outcome is :released(_))
      reported += finished.size
      if receiver.next_id() - reported > 200 {
        steps = receiver.unfinished().map(report => report.effort.steps).sorted()
        reported += receiver.give_up(steps[steps.size / 2]).size
      }

      if receiver.next_id() - reported > 200 { panic("the false frames piled up") }
    }
  }

  if released != 100 { panic("a real beacon was dropped") }
}

fn main() {
  a_low_number_drops_a_clean_beacon()
  a_high_number_drops_no_false_frame()
  dropping_half_keeps_the_pile_down()
}
