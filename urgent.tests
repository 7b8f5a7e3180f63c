// A Receiver with urgent kinds.

import random
import ./code { layland_lushbaugh }
import ./kind { Kind, usual_sync_word }
import ./receiver { Receiver, ReceiverReport }
import ./samples { dump, heard }
import ./test/support/beacons {
  beacon, other_short_word, short_word, silent_beacon, sync_word_alone,
}

// Kind 0 has turns of 508 steps, and kind 1 of 2,300.
fn short_and_health_kinds() -> List<Kind> {
  [Kind.new(short_word, 8, 80), Kind.new(usual_sync_word, 64, is_urgent: true)]
}

fn health_receiver() -> Receiver { Receiver.new(layland_lushbaugh, short_and_health_kinds()) }

fn short_word_beacon(telemetry: [u8]) -> List<i8> { beacon(telemetry, word: short_word) }
fn health_beacon() -> List<i8> { beacon(dump(64)) }

fn ids_and_steps(reports: [ReceiverReport]) -> List<(Size, Int)> {
  reports.map(report => (report.id, report.effort.steps))
}

// The same, for reports that all have to be released.
fn released_ids_and_steps(reports: [ReceiverReport]) -> List<(Size, Int)> {
  expect reports.all(report => report.outcome is :released(_))
  ids_and_steps(reports)
}

test "an urgent frame goes ahead of shorter and earlier ones" {
  var receiver = health_receiver()
  receiver.feed(short_word_beacon("battery!") + short_word_beacon("panel -3") + health_beacon())
  reports = receiver.run(600)
  expect released_ids_and_steps(reports) == [(2, 575)]
  expect reports[0].position == 572 and reports[0].outcome == :released(dump(64))
  expect ids_and_steps(receiver.unfinished()) == [(0, 25), (1, 0)]
  expect released_ids_and_steps(receiver.run(1000)) == [(0, 127), (1, 127)]
}

test "short frames go first if neither kind is urgent, or if both are" {
  is_urgent = each(false, true)
  kinds = [Kind.new(short_word, 8, 80, is_urgent), Kind.new(usual_sync_word, 64, 60, is_urgent)]
  var receiver = Receiver.new(layland_lushbaugh, kinds)
  receiver.feed(short_word_beacon("battery!") + short_word_beacon("panel -3") + health_beacon())
  expect released_ids_and_steps(receiver.run(600)) == [(0, 127), (1, 127)]
  expect ids_and_steps(receiver.unfinished()) == [(2, 346)]
}

test "an urgent frame doesn't wait for another's turn to end" {
  var receiver = health_receiver()
  receiver.feed(short_word_beacon("battery!"))
  expect receiver.run(100) == []
  receiver.feed(health_beacon())
  expect released_ids_and_steps(receiver.run(575)) == [(1, 575)]
  expect ids_and_steps(receiver.unfinished()) == [(0, 100)]
  expect released_ids_and_steps(receiver.run(27)) == [(0, 127)]
}

test "urgent frames keep the usual order among themselves" {
  kinds = short_and_health_kinds() + [Kind.new(other_short_word, 16, 80, is_urgent: true)]
  var receiver = Receiver.new(layland_lushbaugh, kinds)
  receiver.feed(short_word_beacon("battery!") + health_beacon() + beacon(dump(128)[64..]))
  receiver.feed(beacon("battery!panel -3", word: other_short_word))
  expect released_ids_and_steps(receiver.run(2000)) == [(3, 191), (1, 575), (2, 575), (0, 127)]
}

test "an interrupted frame has just the rest of its turn afterwards" {
  var receiver = health_receiver()
  receiver.feed(silent_beacon(8, short_word) + silent_beacon(8, short_word))
  expect receiver.run(300) == []
  receiver.feed(health_beacon())
  expect released_ids_and_steps(receiver.run(575)) == [(2, 575)]
  expect ids_and_steps(receiver.unfinished()) == [(0, 300), (1, 0)]
  expect receiver.run(400) == []
  expect ids_and_steps(receiver.unfinished()) == [(0, 508), (1, 192)]
}

test "a frame that's upside down and cut short is still urgent" {
  var receiver = health_receiver()
  upside_down = beacon(dump(64), -32)
  receiver.feed(short_word_beacon("battery!") + upside_down[..upside_down.size - 10])
  receiver.end_pass()
  reports = receiver.run(1000)
  expect released_ids_and_steps(reports) == [(1, 586), (0, 127)]
  expect reports[0].is_upside_down and reports[0].is_cut_short
}

test "listing and giving up go by id, and treat urgent frames like any others" {
  var receiver = health_receiver()
  receiver.feed(short_word_beacon("battery!") + health_beacon())
  expect receiver.run(10) == []
  expect ids_and_steps(receiver.unfinished()) == [(0, 0), (1, 10)]
  expect ids_and_steps(receiver.give_up(10)) == [(1, 10)]
  expect released_ids_and_steps(receiver.run(127)) == [(0, 127)]
}

test "a false match of an urgent kind doesn't starve the other kinds" {
  var receiver = health_receiver()
  receiver.feed(silent_beacon(64) + short_word_beacon("battery!"))
  expect released_ids_and_steps(receiver.run(2300 + 127)) == [(1, 127)]
  expect ids_and_steps(receiver.unfinished()) == [(0, 2300)]
}

// Kinds with these sizes of telemetry, each with its own sync word.
const sizes: List<Size> = [1, 3, 8, 20]

fn word_of(kind_number: Size) -> List<u8> {
  var rng = random.new(kind_number)
  rng.bytes(8)
}

// A turn is a step for each bit, so that frames soon reach their later turns.
fn hasty_receiver(urgency: [Bool]) -> Receiver {
  kinds = List.filled_by(sizes.size, at => Kind.new(word_of(at), sizes[at], 90, urgency[at]))
  Receiver.new(layland_lushbaugh, kinds, steps_per_bit: 1)
}

fn turn_of(report: ReceiverReport) -> Int { 8 * sizes[report.kind] + 63 }

// A beacon whose sync word is clean, so that it's never missed.
fn faint_beacon(telemetry: [u8], word: [u8], db: F64, edit rng: random.Rng) -> List<i8> {
  sync_word_alone(word: word) + heard(telemetry, db, rng.below(1 << 32)).soft
}

fn random_beacon(edit rng: random.Rng) -> List<i8> {
  (kind_number, db) = (rng.below(sizes.size), [9.0, 2.5, 1.0, -8.0][rng.below(4)])
  faint_beacon(rng.bytes(sizes[kind_number]), word_of(kind_number), db, edit rng)
}

// This watches who gets each step. It knows rule 5 in NOTES.md, but not the order within a lane.
test "every step is fair, and an urgent frame only waits for that" (seed: u32, urgency: [Bool; 4]) {
  var rng = random.new(seed), receiver = hasty_receiver(urgency)
  for _ in 0..6 {
    receiver.feed(random_beacon(edit rng))
    for _ in 0..rng.below(600) {
      before = receiver.unfinished()
      after = receiver.run(1) + receiver.unfinished()
      if before.is_empty() { break }
      [moved] = before.filter(report => not after.has(report)) else panic("one frame has moved")
      expect may_step(moved, before)
      if not urgency[moved.kind] and before.any(report => urgency[report.kind]) {
        expect before.any(report => urgency[report.kind] and not may_step(report, before))
      }
    }
  }
}

fn may_step(frame: ReceiverReport, waiting: [ReceiverReport]) -> Bool {
  frame.effort.steps < turn_of(frame) or waiting.all(other => {
    other.effort.steps >= turn_of(other)
      and frame.effort.steps + 1 - other.effort.steps <= turn_of(other)
  })
}

test "urgency changes only the order of the work" (seed: u32, urgency: [Bool; 4]) {
  var rng = random.new(seed)
  stream = List.filled_by(8, _ => random_beacon(edit rng)).join([])
  var mixed = hasty_receiver(urgency), ordinary = hasty_receiver([false; 4])
  mixed.feed(stream)
  ordinary.feed(stream)

  // Each has enough to take every frame beyond 2,000 steps.
  (reports, expected) = (mixed.run(20_000), ordinary.run(20_000))
  expect quickest(reports) == quickest(expected)
}

fn quickest(reports: [ReceiverReport]) -> List<ReceiverReport> {
  reports.filter(report => report.effort.steps <= 2000).sorted_by(report => report.id)
}

test "a receiver with only urgent kinds answers as one with none" (seed: u32) {
  var rng = random.new(seed)
  var urgent = hasty_receiver([true; 4]), ordinary = hasty_receiver([false; 4])
  for _ in 0..8 {
    (soft, budget, patience) = (random_beacon(edit rng), rng.below(1000), rng.below(3000))
    urgent.feed(soft)
    ordinary.feed(soft)
    expect urgent.run(budget) == ordinary.run(budget)
    expect urgent.give_up(patience) == ordinary.give_up(patience)
    expect urgent.unfinished() == ordinary.unfinished()
  }
}

// A budget of one step for each soft bit is too little for the short frames' first turns.
test "health frames are released during a busy pass, but only if they're urgent" {
  is_urgent = each(false, true)
  kinds = [Kind.new(short_word, 8, 80), Kind.new(usual_sync_word, 200, 60, is_urgent)]
  var rng = random.new(1), receiver = Receiver.new(layland_lushbaugh, kinds), health = 0
  for at in 1..=650 {
    soft = if at % 31 == 0 {
      faint_beacon(dump(200), usual_sync_word, 4.0, edit rng)
    } else {
      faint_beacon("battery!", short_word, 1.0, edit rng)
    }

    receiver.feed(soft)
    health += receiver.run(soft.size).count(report => report.outcome == :released(dump(200)))
  }

  expect health == if is_urgent { 20 } else { 0 }
}
