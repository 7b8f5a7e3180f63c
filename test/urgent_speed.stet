// Times small budgets while frames of an urgent kind, and of others, pile up.

import fano
import random
import ./support/beacons { code, other_short_word, short_word, silent_beacon }

// Each round leaves a frame partway through a turn. It takes under a second, and would take minutes
// if an urgent step had to look at every waiting frame.
fn interrupt_a_turn_in_every_round() {
  words: List<List<u8>> = [short_word, other_short_word, fano.usual_sync_word]
  sizes: List<Size> = [8, 9, 8]
  kinds = List.filled_by(3, at => fano.Kind.new(words[at], sizes[at], 80, is_urgent: at == 2))
  beacons = List.filled_by(3, at => silent_beacon(sizes[at], words[at]))

  var receiver = fano.Receiver.new(code, kinds)
  start = Clock.monotonic()
  for _ in 0..10_000 {
    receiver.feed(beacons[1])
    _ = receiver.run(1000)
    receiver.feed(beacons[0] + beacons[2])
    _ = receiver.run(3000)
    if Clock.monotonic() - start > 10s { panic("the rounds took over 10 seconds") }
  }

  steps = receiver.unfinished().map(report => report.effort.steps)
  if steps.size != 30_000 { panic("a silent frame is missing") }
  if steps.first_items(3) != [1080, 1524, 1620] or steps.last_items(3) != [1080, 1016, 1524] {
    panic("the steps went to the wrong frames")
  }

  Console.print("40 million steps among 30,000 frames took {Clock.monotonic() - start}")
}

fn time_to_run(edit receiver: fano.Receiver, budget: Size) -> Duration {
  start = Clock.monotonic()
  _ = receiver.run(budget)
  Clock.monotonic() - start
}

// Two receivers hear the same beacons, of random kinds, and one has no urgent kind. The other takes
// up to 5 times as long. It counts calls that take far longer, so a busy machine makes no
// difference.
fn compare_with_no_urgency(seed: Int) {
  var rng = random.new(seed), slow_calls = 0
  (count, steps_per_bit) = (rng.between(3, 5), u16(rng.between(1, 4)))
  words = List.filled_by(count, _ => rng.bytes(8))
  sizes = List.filled_by(count, _ => Size(rng.between(4, 12)))
  urgency = List.filled_by(count, at => at == 0 or (at > 2 and rng.below(2) == 0))
  ordinary_kinds = List.filled_by(count, at => fano.Kind.new(words[at], sizes[at], 100))
  mixed_kinds = List.filled_by(count, at => fano.Kind.new(words[at], sizes[at], 100, urgency[at]))

  var ordinary = fano.Receiver.new(code, ordinary_kinds, 4, steps_per_bit)
  var mixed = fano.Receiver.new(code, mixed_kinds, 4, steps_per_bit)
  for _ in 0..10_000 {
    (kind_number, budget) = (rng.below(count), Int(steps_per_bit) * rng.between(200, 600))
    soft = silent_beacon(sizes[kind_number], words[kind_number])
    ordinary.feed(soft)
    mixed.feed(soft)
    if time_to_run(edit mixed, budget) > time_to_run(edit ordinary, budget) * 20 { slow_calls += 1 }
    if slow_calls > 300 { panic("urgency made many calls 20 times as slow") }
  }
}

fn main() {
  for seed in 0..8 { compare_with_no_urgency(seed) }
  interrupt_a_turn_in_every_round()
}
