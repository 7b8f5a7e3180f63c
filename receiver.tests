import ./code { layland_lushbaugh }
import ./frame
import ./kind { usual_sync_word }
import ./samples { dump }
import ./test/support/beacons { at_level, beacon, damaged, short_word, silence, sync_word_alone }

fn usual_receiver() -> Receiver {
  Receiver.new(layland_lushbaugh, [Kind.new(usual_sync_word, 8)])
}

fn receiver_at(percent: Int) -> Receiver {
  Receiver.new(layland_lushbaugh, [Kind.new(usual_sync_word, 8, percent)])
}

// The report of a frame of kind 0 and level 32, which was neither upside down nor cut short.
fn usual_report(id: Size, position: Size, take outcome: Outcome, effort: Effort) -> ReceiverReport {
  ReceiverReport {
    id,
    outcome,
    effort,
    kind: 0,
    position,
    level: 32.0,
    is_upside_down: false,
    is_cut_short: false,
  }
}

fn released_report(id: Size, position: Size, telemetry: [u8], steps: Int = 127) -> ReceiverReport {
  usual_report(id, position, :released(copy telemetry), Effort { steps })
}

// These soft bits, with a stretch of them lost.
fn with_dropout(soft: [i8], start: Size, size: Size) -> List<i8> {
  soft[..start] + silence(size) + soft[start + size..]
}

test "two beacons are released, however the stream is fed" {
  stream = silence(5) + beacon("battery!") + silence(7) + beacon("panel -3", -3)
  var receiver = usual_receiver()
  if each(true, false) {
    receiver.feed(stream)
  } else {
    for at, bit in stream {
      expect receiver.next_id() == Int(at >= 323)
      receiver.feed([bit])
      receiver.feed([])
    }
  }

  expect stream.size == 648 and receiver.next_id() == 2 and receiver.spent() == 0
  expect receiver.run(1000) == [
    released_report(0, 5, "battery!"),
    ReceiverReport { ..released_report(1, 330, "panel -3"), level: 3.0, is_upside_down: true },
  ]

  expect receiver.spent() == 254 and receiver.is_idle()
}

test "a damaged sync word starts a frame, up to the kind's percent" {
  (percent, most) = each((60, 12), (75, 8))
  var matched = receiver_at(percent), missed = receiver_at(percent)
  matched.feed(damaged(beacon("battery!"), most))
  missed.feed(damaged(beacon("battery!"), most + 1))
  expect matched.run(1000) == [released_report(0, 0, "battery!")]
  expect missed.next_id() == 0
}

// With two soft bits lost, the match is 60.3 percent, so the default can't be 61.
test "a damaged sync word with lost soft bits starts a frame, down to the default percent" {
  soft = damaged(beacon("battery!"), 12)
  var matched = usual_receiver(), missed = usual_receiver(), stricter = receiver_at(61)
  matched.feed(with_dropout(soft, 12, 2))
  stricter.feed(with_dropout(soft, 12, 2))
  missed.feed(with_dropout(soft, 12, 3))
  expect matched.run(1000) == [released_report(0, 0, "battery!")]
  expect missed.next_id() == 0 and stricter.next_id() == 0
}

test "one crash of static in a sync word can hide a quiet beacon" {
  var matched = usual_receiver(), missed = usual_receiver()
  matched.feed([i8(127)] + beacon("battery!", 16)[1..])
  missed.feed([i8(127)] + beacon("battery!", 15)[1..])
  expect matched.run(1000)
    == [ReceiverReport { ..released_report(0, 0, "battery!"), level: 5199.0 / 318.0 }]
  expect missed.next_id() == 0
}

test "a short dropout costs a great many steps" {
  (size, effort) = each(
    (24, Effort { steps: 28_732, retreats: 13_705, lowerings: 747 }),
    (32, Effort { steps: 451_600, retreats: 219_604, lowerings: 11_817 }),
  )

  var receiver = Receiver.new(layland_lushbaugh, [Kind.new(usual_sync_word, 64)])
  receiver.feed(with_dropout(beacon(dump(64)), 500, size))
  expect receiver.run(1_000_000) == [usual_report(0, 0, :released(dump(64)), effort)]
}

test "an idle pattern passes for all ones with a short code, but not with the usual one" {
  short_code = Code.of(7, 5) else panic("the generators are odd")
  kinds = [Kind.new(usual_sync_word, 4)]
  var fooled = Receiver.new(short_code, kinds), usual = Receiver.new(layland_lushbaugh, kinds)
  idle = sync_word_alone() + at_level(List.filled_by(200, at => at % 2 == 0))
  fooled.feed(idle)
  usual.feed(idle)

  effort = Effort { steps: 190, retreats: 59, lowerings: 6 }
  expect fooled.run(100_000) == [usual_report(0, 0, :released([0xff, 0xff, 0xff, 0xff]), effort)]
  expect usual.run(100_000) == []
  expect usual.unfinished().map(report => report.effort.steps) == [100_000]
}

test "a receiver takes the shortest and the longest codes" {
  (generator, size, steps) = each((u64(1), 256, 96), (u64.max_value(), 382, 159))
  extreme = Code.of(generator, 1) else panic("the generators are odd")
  soft = sync_word_alone() + at_level(frame.encode(extreme, "battery!"))
  var receiver = Receiver.new(extreme, [Kind.new(usual_sync_word, 8)])
  receiver.feed(soft)
  expect soft.size == size and receiver.run(1000) == [released_report(0, 0, "battery!", steps)]
}

test "a false match doesn't hide a real one" {
  var receiver = usual_receiver()
  receiver.feed(sync_word_alone() + beacon("battery!"))
  expect receiver.run(2000) == [released_report(1, 64, "battery!")]
  [left] = receiver.unfinished() else panic("one frame is left")
  expect left == usual_report(0, 0, :unfinished, Effort { ..left.effort, steps: 1873 })
  expect receiver.give_up(1874) == [] and receiver.give_up(1873) == [left]
  expect receiver.is_idle()
}

test "kinds share a budget, and their ids go in the order that frames end" {
  kinds = [Kind.new(usual_sync_word, 64), Kind.new(short_word, 8, 80)]
  var receiver = Receiver.new(layland_lushbaugh, kinds)
  receiver.feed(sync_word_alone() + beacon("battery!", word: short_word) + beacon(dump(64)))
  expect receiver.run(5000) == [
    ReceiverReport { ..released_report(0, 64, "battery!"), kind: 1 },
    released_report(2, 350, dump(64), 575),
  ]
  [left] = receiver.unfinished() else panic("one frame is left")
  expect left == usual_report(1, 0, :unfinished, Effort { ..left.effort, steps: 4298 })
}

test "a frame that lacks its end waits for the end of the pass" {
  var receiver = usual_receiver()
  receiver.feed(beacon("battery!")[..308])
  expect receiver.run(1000) == [] and receiver.spent() == 0

  receiver.end_pass()
  effort = Effort { steps: 138, retreats: 5, lowerings: 1 }
  expect receiver.run(1000)
    == [ReceiverReport { ..released_report(0, 0, "battery!"), effort, is_cut_short: true }]

  receiver.feed(beacon("panel -3"))
  expect receiver.run(1000) == [released_report(1, 308, "panel -3")]
}

test "no sync word spans two passes" {
  var receiver = usual_receiver()
  receiver.feed(beacon("battery!")[..63])
  receiver.end_pass()
  receiver.feed(beacon("battery!")[63..])
  receiver.end_pass()
  expect receiver.next_id() == 0
}

test "ending a pass twice queues a frame once" {
  var receiver = usual_receiver()
  receiver.feed(sync_word_alone())
  receiver.end_pass()
  receiver.end_pass()
  expect receiver.next_id() == 1
  expect receiver.give_up()
    == [ReceiverReport { ..usual_report(0, 0, :unfinished, Effort {}), is_cut_short: true }]
}

test "a beacon that saturates upside down is released" {
  var receiver = usual_receiver()
  receiver.feed(beacon("battery!").map(bit => if bit > 0 { i8(-128) } else { i8(127) }))
  expect receiver.run(1000) == [
    ReceiverReport {
      ..released_report(0, 0, "battery!"),
      level: 40_527.0 / 318.0,
      is_upside_down: true,
    },
  ]
}

test "a pass that's silent or stuck queues nothing" {
  var receiver = usual_receiver()
  receiver.feed(List.filled(2000, each(i8(0), i8(-100))))
  receiver.end_pass()
  expect receiver.next_id() == 0
}

test "a receiver needs a kind" {
  expect Receiver.new(layland_lushbaugh, []) fails :no_kinds
  expect "{BadSetup.no_kinds}" == "a receiver needs at least one kind of frame"
}

test "each soft bit counts against the room, once for every kind" {
  kinds = List.filled(each(1, 4), Kind.new(usual_sync_word, 8))
  var receiver = Receiver.new(layland_lushbaugh, kinds)
  receiver.feed(silence(100))
  receiver.end_pass()
  expect receiver.room() == (1 << 55) / kinds.size - 100
}
