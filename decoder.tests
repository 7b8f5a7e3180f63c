import random
import ./channel { Channel }
import ./code { layland_lushbaugh }
import ./samples { clean, corrupt, heard, hopeless }

type Telemetry = List<u8> where it.size > 0

test "a clean frame is released, whatever its code" (code: Code, telemetry: Telemetry) {
  soft = frame.encode(code, telemetry).map(bit => if bit { i8(127) } else { i8(-128) })
  var decoder = Decoder.new(code, Metric.new(Channel.at_db(3.0)), soft)
  decoder.run(1_000_000)
  expect decoder.outcome() == :released(telemetry)
}

test "a frame is unfinished until its last step, and then takes no more" {
  var decoder = clean("hi").decoder()
  decoder.run(0)
  expect decoder.outcome() == :unfinished and decoder.effort().steps == 0
  decoder.run(78)
  expect decoder.outcome() == :unfinished and not decoder.is_finished()
  decoder.run(1)
  expect decoder.outcome() == :released(copy "hi".bytes)
  decoder.run(100)
  expect decoder.effort() == Effort { steps: 79 }
}

test "a frame with a bad checksum isn't released" {
  var decoder = corrupt().decoder()
  decoder.run(10_000)
  expect decoder.outcome() == :bad_checksum
}

test "a hopeless frame uses its limit, and is unfinished" {
  var decoder = hopeless(32).decoder()
  decoder.run(50_000)
  expect decoder.outcome() == :unfinished and decoder.effort().steps == 50_000
}

test "silence and a stuck receiver give no telemetry" {
  soft = List.filled(frame.frame_size(layland_lushbaugh, each(1, 4, 32)), i8(each(0, 127, -128)))
  var decoder = Decoder.new(layland_lushbaugh, Metric.new(Channel.at_db(2.0)), soft)
  decoder.run(50_000)
  expect decoder.outcome() is not :released(_)
}

test "soft bits that aren't one whole frame are refused" {
  size = each(0, 62, 125, 126, 127, 128, 141)
  metric = Metric.new(Channel.at_db(2.0))
  soft = List.filled(size, i8(0))
  expect Decoder.new(layland_lushbaugh, metric, soft) fails BadFrameSize { soft_bits: size }
}

// At 2.5 dB, about one soft bit in eleven has the wrong sign.
test "nearly all frames are recovered at 2.5 dB, and none wrongly" {
  var rng = random.new(7), released = 0
  for seed in 0..100 {
    telemetry = rng.bytes(32)
    var decoder = heard(telemetry, 2.5, seed).decoder()
    decoder.run(100_000)
    if decoder.outcome() is :released(decoded) {
      expect decoded == telemetry
      released += 1
    }
  }

  expect released >= 95
}

// The first channel is at 12 dB, and the second at 4 dB. Nearly all their soft bits are 127
// or -127.
test "a frame is recovered when it's so loud that it saturates" {
  channel = each(Channel.new(10_000.0, 2500.0), Channel.new(1000.0, 630.0))
  var rng = random.new(1)
  soft = channel.transmit(frame.encode(layland_lushbaugh, "battery 7.4 V, panel -12 C"), edit rng)
  var decoder = Decoder.new(layland_lushbaugh, Metric.new(channel), soft)
  decoder.run(100_000)
  expect decoder.outcome() == :released(copy "battery 7.4 V, panel -12 C".bytes)
}

test "a crash of static and a fade are corrected" {
  var rng = random.new(3)
  channel = Channel.at_db(8.0)
  var soft = channel.transmit(frame.encode(layland_lushbaugh, "battery 7.4 V"), edit rng)
  soft[50] = if soft[50] > 0 { -128 } else { 127 }
  soft[120..136].fill(0)
  var decoder = Decoder.new(layland_lushbaugh, Metric.new(channel), soft)
  decoder.run(100_000)
  expect decoder.outcome() == :released(copy "battery 7.4 V".bytes)
}

test "pausing a frame changes neither its outcome nor its effort" {
  var straight = heard("a faint beacon", 1.5, each(0..8)).decoder()
  var paused = copy straight
  straight.run(20_000)
  turn = each(1, 8, 625)
  for _ in 0..20_000 / turn { paused.run(turn) }
  expect paused.outcome() == straight.outcome() and paused.effort() == straight.effort()
}
