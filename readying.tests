// How beacons are readied, at levels that change or that reach full scale. A Finder shows what's
// measured, and a Receiver shows what that does to the search.

import random
import ./code { layland_lushbaugh }
import ./finder { Finder }
import ./kind { Kind, usual_sync_word }
import ./receiver { Receiver, ReceiverReport }
import ./samples { dump }
import ./search { Effort }
import ./test/support/beacons { beacon, beacon_bits, silence, sync_word_alone }

fn usual_finder() -> Finder {
  Finder.new(layland_lushbaugh, [Kind.new(usual_sync_word, 8)])
}

// Returns the report of the one beacon in this stream, which has to be released.
fn receive_beacon(soft: [i8], telemetry: [u8]) -> ReceiverReport {
  var receiver = Receiver.new(layland_lushbaugh, [Kind.new(usual_sync_word, telemetry.size)])
  receiver.feed(soft)
  [report] = (receiver.run(10_000) + receiver.give_up()) else panic("there's one frame")
  expect report.outcome == :released(copy telemetry)
  report
}

// The long beacon, whose level changes halfway.
fn fading(first: i8, second: i8) -> List<i8> {
  beacon(dump(64), first)[..607] + beacon(dump(64), second)[607..]
}

fn with_errors(soft: [i8], interval: Size = 25) -> List<i8> {
  List.filled_by(soft.size, at => if (at + 1) % interval == 0 { -soft[at] } else { soft[at] })
}

// The short beacon with errors, at a level of 4 for this stretch and 32 elsewhere.
fn dipping(from: Size, to: Size) -> List<i8> {
  loud = beacon("battery!")
  with_errors(loud[..from] + beacon("battery!", 4)[from..to] + loud[to..])
}

test "an upside-down frame is turned over, and full scale becomes 126" {
  var finder = usual_finder()
  [found] = finder.feed(beacon("battery!").map(bit => if bit > 0 { i8(-128) } else { i8(127) }))
    else panic("there's one frame")
  expect found.origin.is_upside_down and found.origin.level == 40_527.0 / 318.0
  expect found.soft == beacon("battery!", 126)[64..]
}

test "the level counts the sync word, and leaves out the soft bits that were lost" {
  var finder = usual_finder()
  found = finder.feed(sync_word_alone(10) + silence(190) + beacon("battery!", 41)[254..])
  expect found.map(each => each.origin.level) == [25.5]
}

test "the sync word counts toward the amplitude, and a frame with no full group has its level" {
  var finder = usual_finder()
  quiet_word = sync_word_alone(10) + beacon("battery!", 100)[64..]
  expect finder.feed(quiet_word).map(each => each.amplitude) == [20.0]

  _ = finder.feed(silence(1) + sync_word_alone(10)[1..])
  expect finder.end_pass().map(each => each.amplitude) == [10.0]
}

test "a beacon that fades or grows is released without a retreat" {
  report = receive_beacon(each(fading(64, 8), fading(8, 64)), dump(64))
  expect report.level == 36.0 and report.effort == Effort { steps: 575 }
}

test "a beacon that fades and has errors is released, either way up" {
  soft = with_errors(each(fading(64, 8), fading(-64, -8)))
  expect receive_beacon(soft, dump(64)).effort
    == Effort { steps: 1147, retreats: 256, lowerings: 60 }
}

test "a beacon that only fades by half is decoded at its level" {
  report = receive_beacon(with_errors(fading(64, 32)), dump(64))
  expect report.level == 48.0
  expect report.effort == Effort { steps: 831, retreats: 108, lowerings: 40 }
}

test "one quiet group lowers the amplitude" {
  expect receive_beacon(dipping(192, 256), "battery!").effort
    == Effort { steps: 308, retreats: 82, lowerings: 17 }
}

test "a lost soft bit isn't in any group, so it shifts the rest" {
  expect receive_beacon([i8(0)] + dipping(192, 256)[1..], "battery!").effort
    == Effort { steps: 287, retreats: 72, lowerings: 16 }
}

test "a last group that isn't full is left out" {
  expect receive_beacon(dipping(256, 318), "battery!").effort
    == Effort { steps: 424, retreats: 142, lowerings: 13 }
}

// This knows nothing of amplitudes. Each level lasts for at least 127 soft bits, since README.md
// warns that a shorter dip can lose a frame.
test "a beacon with no errors takes a step for each bit, however its level changes" (seed: u32) {
  var rng = random.new(seed)
  telemetry = rng.bytes(rng.between(1, 100))
  signs = beacon(telemetry, if rng.below(2) == 0 { 1 } else { -1 })
  var soft = List<i8>()
  while soft.size < signs.size {
    (rest, size) = (signs[soft.size..], rng.between(127, 500))
    level = i8(rng.between(1, [4, 16, 127][rng.below(3)]))
    soft.extend(
      (if rest.size < size + 127 { rest } else { rest[..size] }).map(sign => sign * level)
    )
  }

  expect receive_beacon(soft, telemetry).effort == Effort { steps: (signs.size - 64) / 2 }
}

test "hard bits at full scale are released, with their level as it was heard" {
  report = receive_beacon(with_errors(beacon(dump(64), 127), 14), dump(64))
  expect report.level == 127.0 and not report.is_upside_down
  expect report.effort == Effort { steps: 964, retreats: 158, lowerings: 73 }
}

test "hard bits at full scale take the same effort upside down" {
  soft = with_errors(beacon(dump(64), 127), 14).map(bit => if bit > 0 { i8(-128) } else { i8(127) })
  report = receive_beacon(soft, dump(64))
  expect report.level == 154_751.0 / 1214.0 and report.is_upside_down
  expect report.effort == Effort { steps: 964, retreats: 158, lowerings: 73 }
}

// How many of 100 beacons at 3 dB are released, if a radio gives each bit as one of these two.
fn hard_beacons_released(one: i8, zero: i8, seed: u32) -> Int {
  var rng = random.new(seed)
  var receiver = Receiver.new(layland_lushbaugh, [Kind.new(usual_sync_word, 8)])
  for _ in 0..100 {
    bits = beacon_bits(rng.bytes(8))
    soft = Channel.at_db(3.0).transmit(bits, edit rng)
    receiver.feed(soft.map(bit => if bit > 0 { one } else { zero }))
  }

  receiver.run(200_000).count(report => report.outcome is :released(_))
}

// Hard bits say just as much at any level. At full scale they're decoded just below their
// amplitude, which changes an error's score by one unit, and may win or lose a few frames.
test "hard bits recover as many frames at one level as at another" (seed: u32) {
  (level, expected) = (1 + i8(seed % 126), hard_beacons_released(1, -1, seed))
  expect hard_beacons_released(level, -level, seed) == expected
  for (one, zero) in [(i8(127), i8(-127)), (i8(127), i8(-128)), (i8(-128), i8(127))] {
    expect hard_beacons_released(one, zero, seed) >= expected - 5
  }
}
