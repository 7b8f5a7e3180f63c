// Gives up on nothing, again and again, while a crowd of frames waits.

import fano

const code: fano.Code = fano.layland_lushbaugh
const crowd_size = 30_000

// `give_up` returns the ids that it dropped. The calls that drop nothing take a few milliseconds in
// all, and would take minutes if each looked at every frame.
fn give_up_in_turn(give_up: fn(Size) -> List<Size>) {
  var idle_time = 0s
  for (most_steps, first, count) in [(508, 0, 1968), (256, 1968, 1)] {
    start = Clock.monotonic()
    for _ in 0..100_000 {
      if not give_up(most_steps + 1).is_empty() { panic("a frame was dropped too soon") }
      if idle_time + (Clock.monotonic() - start) > 1s { panic("dropping nothing took a second") }
    }

    idle_time += Clock.monotonic() - start
    if give_up(most_steps) != List.filled_by(count, at => Size(first + at)) {
      panic("the wrong frames were dropped")
    }
  }

  Console.print("200,000 calls dropped nothing in {idle_time}")
}

fn main() {
  word = fano.usual_sync_word.flat_map(byte => List.filled_by(8, at => byte & (0x80 >> at) != 0))
  silence = List.filled(fano.frame_size(code, 8), i8(0))
  beacon = word.map(bit => if bit { i8(32) } else { i8(-32) }) + silence

  var receiver = fano.Receiver.new(code, [fano.Kind.new(fano.usual_sync_word, 8)])
  for _ in 0..crowd_size { receiver.feed(beacon) }
  _ = receiver.run(1_000_000)
  give_up_in_turn(min_steps => receiver.give_up(min_steps).map(report => report.id))

  metric = fano.Metric.new(fano.Channel.at_db(2.5))
  var scheduler = fano.Scheduler.new()
  for _ in 0..crowd_size { _ = scheduler.add(code, metric, silence) }
  _ = scheduler.run(1_000_000)
  give_up_in_turn(min_steps => scheduler.give_up(min_steps).map(report => report.id))
}
