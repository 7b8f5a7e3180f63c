import random
import ./samples { Sample, dump, heard, noiseless, silent, usual_metric }
import ./test/support/beacons { beacon_bits, silent_frame }

// Gives each report's id, outcome and steps.
fn decode_samples(frames: [Sample], budget: Size) -> List<(Size, Outcome, Int)> {
  reports = decode_all(layland_lushbaugh, usual_metric(), frames.map(sample => sample.soft), budget)
  reports.map(report => (report.id, report.outcome, report.effort.steps))
}

test "a pass of easy, faint and hopeless frames" {
  var rng = random.new(1)
  frames = [(-6.0, "lost"), (-1.0, "faint"), (9.0, "clear")].map(((db, text)) => {
    Channel.at_db(db).transmit(encode(layland_lushbaugh, text), edit rng)
  })

  reports = decode_all(layland_lushbaugh, Metric.new(Channel.at_db(2.0)), frames, 20_000)
  expect reports.map(report => (report.id, report.outcome))
    == [(2, :released(copy "clear".bytes)), (1, :released(copy "faint".bytes)), (0, :unfinished)]

  // The faint frame was overtaken because it needed more than its first turn.
  expect reports[1].effort.steps > 4 * 103
  expect reports.sum(report => report.effort.steps) == 20_000
}

// A turn is 508 steps for 8 bytes, and 32,252 for 1,000.
test "short stubborn frames have just one turn each before a long easy one" {
  frames = [noiseless(dump(1000))] + List.filled(10, silent(8))
  stubborn = List.filled_by(10, i => (Size(i + 1), Outcome.unfinished, 508))
  expect decode_samples(frames, 13_143) == [(0, :released(dump(1000)), 8063)] + stubborn
  expect decode_samples(frames, 13_142) == [(0, :unfinished, 8062)] + stubborn
  expect decode_samples(frames, 320_000)[0] == (0, :released(dump(1000)), 8063)
}

test "a long stubborn frame has its whole first turn before a short one has a second" {
  expect decode_samples([silent(1000), silent(8), noiseless(dump(8))], 40_000)
    == [(2, :released(dump(8)), 127), (0, :unfinished, 32_252), (1, :unfinished, 7621)]
}

test "finished frames come in the order that they finished, and then the rest by id" {
  frames = [silent(64), noiseless(dump(64)), silent(8), noiseless(dump(8)), silent(8)]
  expect decode_samples(frames, 10_000) == [
    (3, :released(dump(8)), 127),
    (1, :released(dump(64)), 575),
    (0, :unfinished, 2300),
    (2, :unfinished, 3556),
    (4, :unfinished, 3442),
  ]
}

// The frames that a smaller budget finishes are the ones that finish first.
test "a larger budget only adds to the end of the finished frames" (seed: u32) {
  var rng = random.new(seed)
  frames =
    List.filled_by(6, _ => heard(dump(rng.between(1, 24)), 4.0 * rng.float(), rng.below(1000)))
  var earlier = List<(Size, Outcome, Int)>()
  for budget in 0..=8000 by 500 {
    finished =
      decode_samples(frames, budget).filter(((_, outcome, _)) => outcome is not :unfinished)
    expect finished.first_items(earlier.size) == earlier
    earlier = finished
  }
}

test "no frames, or no budget" {
  metric = Metric.new(Channel.at_db(2.0))
  expect decode_all(layland_lushbaugh, metric, [], 1000) == []
  expect decode_all(layland_lushbaugh, metric, [silent_frame(8)], 0)
    == [Report { id: 0, outcome: :unfinished, effort: Effort {} }]
}

test "a frame of an impossible size is refused" {
  metric = Metric.new(Channel.at_db(2.0))
  expect decode_all(layland_lushbaugh, metric, [[1, 2, 3]], 1000) fails BadFrameSize {
    soft_bits: 3,
  }

  expect "{BadFrameSize { soft_bits: 3 }}" == "no frame of this code has 3 soft bits"
}

test "a frame with no telemetry is refused, whether it was sent or the receiver is stuck" {
  soft = each(List.filled(126, i8(-100)), noiseless([]).soft)
  expect Decoder.new(layland_lushbaugh, usual_metric(), soft) fails BadFrameSize { soft_bits: 126 }
  expect decode_all(layland_lushbaugh, usual_metric(), [soft], 1000) fails BadFrameSize {
    soft_bits: 126,
  }

  var queue = Scheduler.new()
  expect queue.add(layland_lushbaugh, usual_metric(), soft) fails BadFrameSize { soft_bits: 126 }
  expect queue.next_id == 0 and queue.is_idle()
}

test "whatever the code, a stuck receiver never gives an empty frame" (code: Code, level: i8) {
  metric = usual_metric()
  for size in 0..=frame_size(code, 4) {
    soft = List.filled(size, level)
    reports = decode_all(code, metric, [soft], 1000) catch BadFrameSize(_) { continue }
    expect reports.all(report => report.outcome != :released([]))
    expect size > frame_size(code, 0)
  }
}

test "the shortest frame has one byte, and a stuck receiver doesn't give it" {
  shortest = noiseless([0])
  stuck = Sample { metric: usual_metric(), soft: List.filled(142, i8(-100)) }
  expect shortest.soft.size == 142
  expect decode_samples([shortest], 1000) == [(0, :released([0]), 71)]
  expect decode_samples([stuck], 1000) == [(0, :bad_checksum, 71)]
}

test "all ones is valid telemetry" {
  ones = List.filled(4, u8(0xff))
  expect decode_samples([noiseless(ones)], 1000) == [(0, :released(ones), 95)]
}

// With a code this weak, noise often leads the search to the end by a wrong path.
test "a wrong path is never released" {
  var rng = random.new(5)
  weak = Code.of(0b111, 0b101) else panic("the generators are odd")
  link = Channel.at_db(2.0)
  sent = List.filled_by(100, _ => rng.bytes(8))
  frames = sent.map(telemetry => link.transmit(encode(weak, telemetry), edit rng))
  reports = decode_all(weak, Metric.new(link), frames, 1_000_000)
  expect reports.count(report => report.outcome is :bad_checksum) >= 20
  expect reports.count(report => report.outcome is :released(_)) >= 20
  for report in reports {
    if report.outcome is :released(telemetry) { expect telemetry == sent[report.id] }
  }
}

test "each frame ends up as it would alone, and the budget is kept" (seed: u32, budget: u16) {
  var rng = random.new(seed)
  taps = Code.of(rng.next() | 1, rng.next()) else panic("a generator is odd")
  link = Channel.at_db(3.0 * rng.float())
  scoring = Metric.new(link)
  frames = List.filled_by(6, size => link.transmit(encode(taps, rng.bytes(size + 1)), edit rng))
  reports = decode_all(taps, scoring, frames, budget)
  expect reports.map(report => report.id).sorted() == [0, 1, 2, 3, 4, 5]

  spent = reports.sum(report => report.effort.steps)
  expect spent <= budget
  if reports.any(report => report.outcome is :unfinished) { expect spent == budget }
  for report in reports {
    var alone = Decoder.new(taps, scoring, frames[report.id])
    alone.run(report.effort.steps)
    expect report.outcome == alone.outcome() and report.effort == alone.effort()
  }
}

// The beacons have gaps of noise between them, and every other one is upside down.
test "a receiver recovers faint frames, wherever they start and whatever their level" {
  var rng = random.new(6)
  amplitude = each(2.0, 8.0, 32.0, 100.0)
  link = Channel.new(amplitude, amplitude * 0.7)  // That's 3.1 dB.
  var station = Receiver.new(layland_lushbaugh, [Kind.new(usual_sync_word, 16)])
  var sent = List<(Size, Outcome)>(), fed = 0
  for number in 0..200 {
    telemetry = rng.bytes(16)
    gap = link.transmit(List.filled_by(rng.below(50), _ => rng.below(2) == 0), edit rng)
    bits = beacon_bits(telemetry)
    station.feed(gap + link.transmit(bits.map(bit => bit == (number % 2 == 0)), edit rng))
    sent.push((fed + gap.size, :released(telemetry)))
    fed += gap.size + bits.size
  }

  reports = station.run(1_000_000)
  expect reports.all(report => sent.has((report.position, report.outcome)))
  expect reports.size >= 198
}
