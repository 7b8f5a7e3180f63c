import ./code { layland_lushbaugh }
import ./kind { usual_sync_word }
import ./samples { dump }
import ./test/support/beacons { beacon, damaged, short_word, silence, sync_word_alone }

fn usual_receiver(percent: Int = 60) -> Receiver {
  Receiver.new(layland_lushbaugh, [Kind.new(usual_sync_word, 8, percent)])
}

// The report of a frame of kind 0 and level 32, which was neither upside down nor cut short.
fn usual_report(id: Size, position: Size, take outcome: Outcome, effort: Effort) -> ReceiverReport {
  ReceiverReport {
    id,
    outcome,
    effort,
    kind: 0,
    position,
    level: 32.0,
    is_upside_down: false,
    is_cut_short: false,
  }
}

fn released_report(id: Size, position: Size, telemetry: [u8], steps: Int = 127) -> ReceiverReport {
  usual_report(id, position, :released(copy telemetry), Effort { steps })
}

test "two beacons are released, however the stream is fed" {
  stream = silence(5) + beacon("battery!") + silence(7) + beacon("panel -3", -3)
  var receiver = usual_receiver()
  if each(true, false) {
    receiver.feed(stream)
  } else {
    for at, bit in stream {
      expect receiver.next_id() == Int(at >= 323)
      receiver.feed([bit])
      receiver.feed([])
    }
  }

  expect stream.size == 648 and receiver.next_id() == 2 and receiver.spent() == 0
  expect receiver.run(1000) == [
    released_report(0, 5, "battery!"),
    ReceiverReport { ..released_report(1, 330, "panel -3"), level: 3.0, is_upside_down: true },
  ]

  expect receiver.spent() == 254 and receiver.is_idle()
}

test "a damaged sync word starts a frame, up to the kind's percent" {
  (percent, most) = each((60, 12), (75, 8))
  var matched = usual_receiver(percent), missed = usual_receiver(percent)
  matched.feed(damaged(beacon("battery!"), most))
  missed.feed(damaged(beacon("battery!"), most + 1))
  expect matched.run(1000) == [released_report(0, 0, "battery!")]
  expect missed.next_id() == 0
}

test "a false match doesn't hide a real one" {
  var receiver = usual_receiver()
  receiver.feed(sync_word_alone() + beacon("battery!"))
  expect receiver.run(2000) == [released_report(1, 64, "battery!")]
  [left] = receiver.unfinished() else panic("one frame is left")
  expect left == usual_report(0, 0, :unfinished, Effort { ..left.effort, steps: 1873 })
  expect receiver.give_up(1874) == [] and receiver.give_up(1873) == [left]
  expect receiver.is_idle()
}

test "kinds share a budget, and their ids go in the order that frames end" {
  kinds = [Kind.new(usual_sync_word, 64), Kind.new(short_word, 8, 80)]
  var receiver = Receiver.new(layland_lushbaugh, kinds)
  receiver.feed(sync_word_alone() + beacon("battery!", word: short_word) + beacon(dump(64)))
  expect receiver.run(5000) == [
    ReceiverReport { ..released_report(0, 64, "battery!"), kind: 1 },
    released_report(2, 350, dump(64), 575),
  ]
  [left] = receiver.unfinished() else panic("one frame is left")
  expect left == usual_report(1, 0, :unfinished, Effort { ..left.effort, steps: 4298 })
}

test "a frame that lacks its end waits for the end of the pass" {
  var receiver = usual_receiver()
  receiver.feed(beacon("battery!")[..308])
  expect receiver.run(1000) == [] and receiver.spent() == 0

  receiver.end_pass()
  effort = Effort { steps: 138, retreats: 5, lowerings: 1 }
  expect receiver.run(1000)
    == [ReceiverReport { ..released_report(0, 0, "battery!"), effort, is_cut_short: true }]

  receiver.feed(beacon("panel -3"))
  expect receiver.run(1000) == [released_report(1, 308, "panel -3")]
}

test "no sync word spans two passes" {
  var receiver = usual_receiver()
  receiver.feed(beacon("battery!")[..63])
  receiver.end_pass()
  receiver.feed(beacon("battery!")[63..])
  receiver.end_pass()
  expect receiver.next_id() == 0
}

test "ending a pass twice queues a frame once" {
  var receiver = usual_receiver()
  receiver.feed(sync_word_alone())
  receiver.end_pass()
  receiver.end_pass()
  expect receiver.next_id() == 1
  expect receiver.give_up()
    == [ReceiverReport { ..usual_report(0, 0, :unfinished, Effort {}), is_cut_short: true }]
}

test "a beacon that saturates upside down is released" {
  var receiver = usual_receiver()
  receiver.feed(beacon("battery!").map(bit => if bit > 0 { i8(-128) } else { i8(127) }))
  expect receiver.run(1000) == [
    ReceiverReport {
      ..released_report(0, 0, "battery!"),
      level: 40_527.0 / 318.0,
      is_upside_down: true,
    },
  ]
}

test "a pass that's silent or stuck queues nothing" {
  var receiver = usual_receiver()
  receiver.feed(List.filled(2000, each(i8(0), i8(-100))))
  receiver.end_pass()
  expect receiver.next_id() == 0
}

test "a receiver needs a kind" { expect Receiver.new(layland_lushbaugh, []) fails :no_kinds }

test "each soft bit counts against the room, once for every kind" {
  kinds = List.filled(each(1, 4), Kind.new(usual_sync_word, 8))
  var receiver = Receiver.new(layland_lushbaugh, kinds)
  receiver.feed(silence(100))
  receiver.end_pass()
  expect receiver.room() == (1 << 55) / kinds.size - 100
}
