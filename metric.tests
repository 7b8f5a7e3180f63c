test "scores, worked by hand" {
  // At 0 dB, a soft bit of 32 has odds of e^2 to 1, which is a chance of 0.880 after glitches.
  // So it scores log2(2 * 0.880) - 0.5 = 0.316 bits for a 1, and -2.560 bits for a 0.
  metric = Metric.new(Channel.at_db(0.0))
  expect metric.gains(32, 32) == [-164, -72, -72, 20]
  expect metric.gains(32, -32) == [-72, -164, 20, -72]
  expect metric.threshold_step() == 128
}

test "silence costs every symbol the same" {
  expect Metric.new(Channel.at_db(2.0)).gains(0, 0) == [-32, -32, -32, -32]
}

test "a sure bit that's wrong costs no more than a glitch" {
  expect Metric.new(Channel.at_db(40.0)).gains(127, -128) == [-288, -608, 32, -288]
}

test "on any channel, a surer bit never scores less" {
  amplitude = each(5e-324, 0.01, 32.0, F64.max_value())
  noise = each(5e-324, 0.01, 32.0, F64.max_value())
  scores = Metric.new(Channel.new(amplitude, noise)).scores
  expect scores.is_sorted() and scores[128] == -16
}

fn expect_no_clamping(channel: Channel) {
  for at, score in Metric.new(channel).scores {
    expect F64(score) == unclamped_score(channel, at - 128)
  }
}

test "no score is clamped on an extreme channel" {
  levels = [5e-324, 1e-160, 0.01, 32.0, 1e160, F64.max_value()]
  expect_no_clamping(Channel.new(each(levels), each(levels)))
}

test "no score is clamped on any channel" (channel: Channel) { expect_no_clamping(channel) }
