// Times giving up on nothing, again and again, while a crowd of frames waits.

import fano
import random
import ./support/beacons { beacon, code, silent_beacon, silent_frame }

const crowd_size = 30_000

// `give_up` returns the ids that it dropped. The calls that drop nothing take a few milliseconds in
// all, and would take minutes if each looked at every frame.
fn give_up_in_turn(give_up: fn(Size) -> List<Size>) {
  var idle_time = 0s
  for (most_steps, first, count) in [(508, 0, 1968), (256, 1968, 1)] {
    start = Clock.monotonic()
    for _ in 0..100_000 {
      if not give_up(most_steps + 1).is_empty() { panic("a frame was dropped too soon") }
      if idle_time + (Clock.monotonic() - start) > 1s { panic("dropping nothing took a second") }
    }

    idle_time += Clock.monotonic() - start
    if give_up(most_steps) != List.filled_by(count, at => Size(first + at)) {
      panic("the wrong frames were dropped")
    }
  }

  Console.print("200,000 calls dropped nothing in {idle_time}")
}

// Short frames of any urgency interrupt each other, and then finish or are dropped, while a crowd
// waits for its first step. So the frame with the most steps keeps leaving, and a queue that had to
// search for the next would be slow. It counts slow calls, since a busy machine can delay a few.
fn give_up_as_frames_come_and_go(seed: Int) {
  var rng = random.new(seed), slow_calls = 0
  (words, sizes) = (List.filled_by(4, _ => rng.bytes(8)), [1, 2, 4, 8])
  is_crowd_urgent = rng.below(2) == 0
  kinds = List.filled_by(4, at => {
    fano.Kind.new(words[at], sizes[at], 100, is_crowd_urgent or (at < 3 and rng.below(2) == 0))
  })

  var receiver = fano.Receiver.new(code, kinds)
  for _ in 0..crowd_size { receiver.feed(silent_beacon(8, words[3])) }

  var needed = 0  // The steps that would finish all the short frames.
  for _ in 0..1000 {
    for _ in 0..rng.between(1, 4) {
      (kind_number, budget) = (rng.below(3), rng.between(1, 60))
      receiver.feed(beacon(rng.bytes(sizes[kind_number]), word: words[kind_number]))
      _ = receiver.run(budget)
      needed += fano.frame_size(code, sizes[kind_number]) / 2 - budget
    }

    if rng.below(10) == 0 {
      needed -= receiver.give_up(1).sum(report => {
        fano.frame_size(code, sizes[report.kind]) / 2 - report.effort.steps
      })
    } else {
      _ = receiver.run(replace(edit needed, 0))
    }

    start = Clock.monotonic()
    dropped = receiver.give_up(1)
    if Clock.monotonic() - start > 20us { slow_calls += 1 }
    if not dropped.is_empty() { panic("a frame was left partway") }
  }

  if slow_calls > 50 { panic("dropping nothing was often slow") }
}

fn main() {
  for seed in 0..4 { give_up_as_frames_come_and_go(seed) }

  var receiver = fano.Receiver.new(code, [fano.Kind.new(fano.usual_sync_word, 8)])
  for _ in 0..crowd_size { receiver.feed(silent_beacon(8)) }
  _ = receiver.run(1_000_000)
  give_up_in_turn(min_steps => receiver.give_up(min_steps).map(report => report.id))

  metric = fano.Metric.new(fano.Channel.at_db(2.5))
  var scheduler = fano.Scheduler.new()
  for _ in 0..crowd_size { _ = scheduler.add(code, metric, silent_frame(8)) }
  _ = scheduler.run(1_000_000)
  give_up_in_turn(min_steps => scheduler.give_up(min_steps).map(report => report.id))
}
