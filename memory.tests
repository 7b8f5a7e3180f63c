// A frame's memory depends on its length, and not on how long it's searched or how long it waits.
// Apart from its waiting frames, a receiver's memory depends on its kinds.

import sim
import ./code { layland_lushbaugh }
import ./job { Report }
import ./kind { Kind, usual_sync_word }
import ./receiver { Receiver }
import ./samples { add_sample, clean, corrupt, hopeless, scheduler_of, silent }
import ./test/support/beacons { beacon, silence, silent_beacon, sync_word_alone }

// README.md promises these.
const bytes_per_soft_bit = 12
const bytes_per_waiting_frame = 160

// A copy allocates all that the original holds, apart from its lists' spare room.
fn bytes_held<T: Copy + Owned>(value: T) -> Int {
  var copies = List<T>()
  copies.reserve(1)
  sim.bytes_allocated(() => copies.push(copy value))
}

test "a decoder takes 12 bytes for each soft bit" {
  sample = hopeless(each(1, 2, 64, 1000))
  expect sim.bytes_allocated(() => { _ = sample.decoder() })
    == bytes_per_soft_bit * sample.soft.size
}

// The first frame's place is in the Scheduler itself, so it's the second that allocates one.
test "a waiting frame takes little more than its decoder" {
  sample = hopeless(each(1, 2, 64, 1000))
  var queue = scheduler_of(List.filled(each(0, 1), sample), steps_per_bit: 1)
  allocated = sim.bytes_allocated(() => { _ = add_sample(edit queue, sample) })
  expect 0 <= allocated - bytes_per_soft_bit * sample.soft.size <= bytes_per_waiting_frame
}

// The small budgets cut nearly every turn short, and the large one covers hundreds of whole turns.
test "frames allocate nothing while they wait and take turns" {
  var queue = scheduler_of([hopeless(1, 1), hopeless(2, 2), hopeless(30, 3)], steps_per_bit: 1)
  (calls, budget) = each((2000, 1), (500, 100), (1, 100_000))
  allocated = sim.bytes_allocated(() => {
    for _ in 0..calls { _ = queue.run(budget) }
  })

  expect allocated == 0 and queue.spent == calls * budget
}

test "a stubborn frame doesn't grow, and the frames that pass it leave nothing behind" {
  var queue = scheduler_of([hopeless(2)], steps_per_bit: 1)
  held = bytes_held(queue)
  for _ in 0..50 {
    _ = add_sample(edit queue, clean("hi"))
    _ = add_sample(edit queue, corrupt())
    expect queue.run(2000).size == 2
    expect queue.unfinished().size == 1 and queue.give_up(1_000_000) == []
    expect bytes_held(queue) == held
  }

  expect queue.give_up().size == 1
  expect bytes_held(queue) == 0
}

// The stubborn frame has its first turn, of 79 steps. After that, each new frame's first turn takes
// the whole budget, so only that frame has had enough steps to be dropped.
test "a stubborn frame doesn't grow, and the frames that are given up leave nothing behind" {
  var queue = scheduler_of([hopeless(2)], steps_per_bit: 1)
  held = bytes_held(queue)
  expect queue.run(79) == []
  for _ in 0..50 {
    id = add_sample(edit queue, silent(8))
    expect queue.run(127) == [] and queue.give_up(127).map(report => report.id) == [id]
    expect bytes_held(queue) == held
  }
}

// It has listened for long enough to have all the room that it needs for soft bits.
fn seasoned_receiver(is_urgent: Bool = false) -> Receiver {
  var receiver =
    Receiver.new(layland_lushbaugh, [Kind.new(usual_sync_word, 8, is_urgent: is_urgent)])
  receiver.feed(silence(2 * beacon("battery!").size))
  receiver.end_pass()
  receiver
}

test "listening allocates nothing, however long the pass or its pieces" {
  var receiver = seasoned_receiver()
  piece = List.filled(each(1, 100, 100_000), i8(-100))
  allocated = sim.bytes_allocated(() => {
    for _ in 0..100_000 / piece.size { receiver.feed(piece) }
    receiver.end_pass()
  })

  expect allocated == 0
}

test "a receiver keeps no more than two of its longest beacons" {
  var receiver = seasoned_receiver()
  held = bytes_held(receiver)
  for _ in 0..2000 {
    receiver.feed([1])
    expect bytes_held(receiver) - held <= 2 * 318
  }
}

test "a receiver's frames allocate nothing while they wait and take turns" {
  var receiver = seasoned_receiver()
  for _ in 0..3 {
    receiver.feed(sync_word_alone())
    receiver.end_pass()
  }

  allocated = sim.bytes_allocated(() => {
    for _ in 0..500 { _ = receiver.run(100) }
  })

  expect allocated == 0 and receiver.spent() == 50_000
}

test "urgent frames and others allocate nothing while they share their later turns" {
  var queue = scheduler_of([hopeless(1, 1), hopeless(30, 2)], steps_per_bit: 1)
  for sample in [hopeless(2, 3), hopeless(20, 4)] {
    _ = add_sample(edit queue, sample, is_urgent: true)
  }

  expect sim.bytes_allocated(() => { _ = queue.run(50_000) }) == 0 and queue.spent == 50_000
}

// A call that drops nothing leaves the queue alone, so this one has to drop a frame. The short
// frame goes first, and takes all ten steps.
test "giving up doesn't copy the frames that stay, whether or not they're urgent" {
  (long, is_urgent) = (silent(1000), each(false, true))
  var queue = scheduler_of([long, long])
  for sample in [long, long, silent(8)] { _ = add_sample(edit queue, sample, is_urgent) }
  expect queue.run(10) == []

  var dropped = List<Report>()
  allocated = sim.bytes_allocated(() => { dropped = queue.give_up(10) })
  expect dropped.map(report => report.id) == [4]
  expect long.soft.size == 16_126 and allocated < bytes_per_soft_bit * long.soft.size
}

test "a crowd of frames leaves nothing behind in a receiver, not even spare places" {
  is_urgent = each(false, true)
  var crowded = seasoned_receiver(is_urgent), quiet = seasoned_receiver(is_urgent)
  one = beacon("battery!")
  for _ in 0..500 { crowded.feed(one) }
  crowded.end_pass()
  reports = if each(true, false) { crowded.run(500 * 127) } else { crowded.give_up() }
  expect reports.size == 500 and bytes_held(crowded) == bytes_held(quiet)

  // A copy doesn't show spare places, but a receiver that had any would need less for new frames.
  // It takes two to show that, since the first frame's place is in the Scheduler itself.
  two = one + one
  expect sim.bytes_allocated(() => crowded.feed(two)) == sim.bytes_allocated(() => quiet.feed(two))
}

test "a stubborn frame doesn't keep a crowd's places in a receiver" {
  is_urgent = each(false, true)
  var crowded = seasoned_receiver(is_urgent), quiet = seasoned_receiver(is_urgent)
  one = beacon("battery!")
  crowded.feed(silent_beacon(8))
  quiet.feed(silent_beacon(8))
  for _ in 0..500 { crowded.feed(one) }
  crowded.end_pass()
  quiet.end_pass()
  for _ in 0..600 { _ = crowded.run(127) }
  expect crowded.unfinished().size == 1
  expect bytes_held(crowded) <= bytes_held(quiet) + 4 * bytes_per_waiting_frame
}
