// A Receiver with urgent kinds.

import ./code { layland_lushbaugh }
import ./kind { Kind, usual_sync_word }
import ./receiver { Receiver, ReceiverReport }
import ./samples { beacon, dump, silence }

const short_word: List<u8> = [0x1a, 0xcf, 0xfc, 0x1d]

// Kind 0 has turns of 508 steps, and kind 1 of 2,300.
fn usual_kinds() -> List<Kind> {
  [Kind.new(short_word, 8, 80), Kind.new(usual_sync_word, 64, is_urgent: true)]
}

fn usual_receiver() -> Receiver { Receiver.new(layland_lushbaugh, usual_kinds()) }

fn short_beacon(telemetry: [u8]) -> List<i8> { beacon(telemetry, word: short_word) }
fn health_beacon() -> List<i8> { beacon(dump(64)) }

// A sync word, and a frame of which nothing was heard.
fn silent_short_beacon() -> List<i8> { short_beacon("battery!")[..32] + silence(254) }

// The id and the steps of each report.
fn progress(reports: [ReceiverReport]) -> List<(Size, Int)> {
  reports.map(report => (report.id, report.effort.steps))
}

fn released(reports: [ReceiverReport]) -> List<(Size, Int)> {
  expect reports.all(report => report.outcome is :released(_))
  progress(reports)
}

test "an urgent frame goes ahead of shorter and earlier ones" {
  var receiver = usual_receiver()
  receiver.feed(short_beacon("battery!") + short_beacon("panel -3") + health_beacon())
  reports = receiver.run(600)
  expect released(reports) == [(2, 575)]
  expect reports[0].position == 572 and reports[0].outcome == :released(dump(64))
  expect progress(receiver.unfinished()) == [(0, 25), (1, 0)]
  expect released(receiver.run(1000)) == [(0, 127), (1, 127)]
}

test "short frames go first if neither kind is urgent, or if both are" {
  is_urgent = each(false, true)
  kinds = [Kind.new(short_word, 8, 80, is_urgent), Kind.new(usual_sync_word, 64, 60, is_urgent)]
  var receiver = Receiver.new(layland_lushbaugh, kinds)
  receiver.feed(short_beacon("battery!") + short_beacon("panel -3") + health_beacon())
  expect released(receiver.run(600)) == [(0, 127), (1, 127)]
  expect progress(receiver.unfinished()) == [(2, 346)]
}

test "an urgent frame doesn't wait for another's turn to end" {
  var receiver = usual_receiver()
  receiver.feed(short_beacon("battery!"))
  expect receiver.run(100) == []
  receiver.feed(health_beacon())
  expect released(receiver.run(575)) == [(1, 575)]
  expect progress(receiver.unfinished()) == [(0, 100)]
  expect released(receiver.run(27)) == [(0, 127)]
}

test "urgent frames keep the usual order among themselves" {
  third_word: List<u8> = [0x93, 0x0b, 0x51, 0xde]
  kinds = usual_kinds() + [Kind.new(third_word, 16, 80, is_urgent: true)]
  var receiver = Receiver.new(layland_lushbaugh, kinds)
  receiver.feed(short_beacon("battery!") + health_beacon() + beacon(dump(128)[64..]))
  receiver.feed(beacon("battery!panel -3", word: third_word))
  expect released(receiver.run(2000)) == [(3, 191), (1, 575), (2, 575), (0, 127)]
}

test "an interrupted frame has just the rest of its turn afterwards" {
  var receiver = usual_receiver()
  receiver.feed(silent_short_beacon() + silent_short_beacon())
  expect receiver.run(300) == []
  receiver.feed(health_beacon())
  expect released(receiver.run(575)) == [(2, 575)]
  expect progress(receiver.unfinished()) == [(0, 300), (1, 0)]
  expect receiver.run(400) == []
  expect progress(receiver.unfinished()) == [(0, 508), (1, 192)]
}

test "a frame that's upside down and cut short is still urgent" {
  var receiver = usual_receiver()
  upside_down = beacon(dump(64), -32)
  receiver.feed(short_beacon("battery!") + upside_down[..upside_down.size - 10])
  receiver.end_pass()
  reports = receiver.run(1000)
  expect released(reports) == [(1, 586), (0, 127)]
  expect reports[0].is_upside_down and reports[0].is_cut_short
}

test "listing and giving up go by id, and treat urgent frames like any others" {
  var receiver = usual_receiver()
  receiver.feed(short_beacon("battery!") + health_beacon())
  expect receiver.run(10) == []
  expect progress(receiver.unfinished()) == [(0, 0), (1, 10)]
  expect progress(receiver.give_up(10)) == [(1, 10)]
  expect released(receiver.run(127)) == [(0, 127)]
}

test "a false match of an urgent kind doesn't starve the other kinds" {
  var receiver = usual_receiver()
  receiver.feed(health_beacon()[..64] + silence(1150) + short_beacon("battery!"))
  expect released(receiver.run(2300 + 127)) == [(1, 127)]
  expect progress(receiver.unfinished()) == [(0, 2300)]
}
