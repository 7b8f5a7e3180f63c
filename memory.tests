// A frame's memory depends on its length, and not on how long it's searched or how long it waits.

import sim
import ./code { layland_lushbaugh }
import ./samples { Sample, clean, corrupt, hopeless }
import ./scheduler { Scheduler }

// README.md promises these.
const bytes_per_soft_bit = 12
const bytes_per_waiting_frame = 160

fn add_to(edit queue: Scheduler, sample: Sample) {
  _ = queue.add(layland_lushbaugh, sample.metric, sample.soft)
}

fn scheduler_of(frames: [Sample]) -> Scheduler {
  var queue = Scheduler.new(1)
  for sample in frames { add_to(edit queue, sample) }
  queue
}

// A copy allocates all that the original holds, apart from its lists' spare room.
fn bytes_held(queue: Scheduler) -> Int {
  var copies = List<Scheduler>()
  copies.reserve(1)
  sim.bytes_allocated(() => copies.push(copy queue))
}

test "a decoder takes 12 bytes for each soft bit" {
  sample = hopeless(each(1, 2, 64, 1000))
  expect sim.bytes_allocated(() => { _ = sample.decoder() })
    == bytes_per_soft_bit * sample.soft.size
}

test "a waiting frame takes little more than its decoder" {
  sample = hopeless(each(1, 2, 64, 1000))
  var queue = Scheduler.new()
  allocated = sim.bytes_allocated(() => add_to(edit queue, sample))
  expect 0 <= allocated - bytes_per_soft_bit * sample.soft.size <= bytes_per_waiting_frame
}

// The small budgets cut nearly every turn short, and the large one covers hundreds of whole turns.
test "frames allocate nothing while they wait and take turns" {
  var queue = scheduler_of([hopeless(1, 1), hopeless(2, 2), hopeless(30, 3)])
  (calls, budget) = each((2000, 1), (500, 100), (1, 100_000))
  allocated = sim.bytes_allocated(() => {
    for _ in 0..calls { _ = queue.run(budget) }
  })

  expect allocated == 0 and queue.spent == calls * budget
}

test "a stubborn frame doesn't grow, and the frames that pass it leave nothing behind" {
  var queue = scheduler_of([hopeless(2)])
  held = bytes_held(queue)
  for _ in 0..50 {
    add_to(edit queue, clean("hi"))
    add_to(edit queue, corrupt())
    expect queue.run(2000).size == 2
    expect queue.unfinished().size == 1 and queue.give_up(1_000_000) == []
    expect bytes_held(queue) == held
  }

  expect queue.give_up().size == 1
  expect bytes_held(queue) == 0
}
