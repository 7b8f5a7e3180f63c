import random

test "scores, worked by hand" {
  // At 0 dB, a soft bit of 32 has odds of e^2 to 1, which is a chance of 0.880 after glitches.
  // So it scores log2(2 * 0.880) - 0.5 = 0.316 bits for a 1, and -2.560 bits for a 0.
  metric = Metric.new(Channel.at_db(0.0))
  expect metric.gains(32, 32) == [-164, -72, -72, 20]
  expect metric.gains(32, -32) == [-72, -164, 20, -72]
  expect metric.threshold_step() == 128
}

test "silence costs every symbol the same" {
  expect Metric.new(Channel.at_db(2.0)).gains(0, 0) == [-32, -32, -32, -32]
}

test "a sure bit that's wrong costs no more than a glitch" {
  expect Metric.new(Channel.at_db(40.0)).gains(127, -128) == [-288, -608, 32, -288]
}

test "on any channel, a surer bit never scores less" {
  amplitude = each(5e-324, 0.01, 32.0, F64.max_value())
  noise = each(5e-324, 0.01, 32.0, F64.max_value())
  scores = Metric.new(Channel.new(amplitude, noise)).scores
  expect scores.is_sorted() and scores[128] == -16
}

fn expect_no_clamping(channel: Channel) {
  for at, score in Metric.new(channel).scores {
    expect F64(score) == unclamped_score(channel, at - 128)
  }
}

test "no score is clamped on an extreme channel" {
  levels = [5e-324, 1e-160, 0.01, 32.0, 1e160, F64.max_value()]
  expect_no_clamping(Channel.new(each(levels), each(levels)))
}

test "no score is clamped on any channel" (channel: Channel) { expect_no_clamping(channel) }

// The best that any metric can do is to trust each soft bit just as often as it turns out right. So
// this counts what the channel really delivers, and uses no formula for it. A metric that's too
// timid scores the sent bits lower than that, and so does one that's too sure.
fn expect_the_best_score(channel: Channel, edit rng: random.Rng) {
  heard = channel.transmit(List.filled(20_000, true), edit rng)
  var times_heard = List.filled(257, 0)
  for soft in heard { times_heard[128 + Int(soft)] += 1 }

  scores = Metric.new(channel).scores
  var scored = 0.0, best = 0.0
  for at, times in times_heard {
    if times == 0 { continue }

    // The channel treats both bits alike, so a 0 would sound like this as often as a 1 sounded like
    // its negation.
    chance = F64(times) / F64(times + times_heard[256 - at])
    best += F64(times) * ((2.0 * chance).log2() - 0.5)
    scored += F64(times * scores[at]) / F64(units_per_bit)
  }

  // Rounding and the luck of the sample come to less than a twentieth of a bit for each soft bit.
  expect (best - scored).abs() / F64(heard.size) < 0.05
}

test "the sent bits score as well as they can, from a whisper to a roar" (seed: u32) {
  var rng = random.new(seed)
  amplitude = (10.0).pow(6.0 * rng.float() - 1.0)
  db = 24.0 * rng.float() - 6.0
  expect_the_best_score(Channel.new(amplitude, amplitude * (10.0).pow(-db / 20.0)), edit rng)
}

test "the sent bits score as well as they can on an extreme channel" {
  levels = [5e-324, 1e-160, 0.01, 32.0, 1e160, F64.max_value()]
  var rng = random.new(1)
  expect_the_best_score(Channel.new(each(levels), each(levels)), edit rng)
}
