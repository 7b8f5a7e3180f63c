test "a channel needs finite levels above zero" {
  bad = each(0.0, -1.0, F64.infinity(), 0.0 / 0.0)
  expect Channel.new(bad, 1.0) fails BadChannel {}
  expect Channel.new(1.0, bad) fails BadChannel {}
}

test "decibels that leave no signal or no noise are refused" {
  expect Channel.at_db(each(1e6, -1e6, 0.0 / 0.0)) fails BadChannel {}
}

test "a quiet channel gives its amplitude, and a loud signal saturates" {
  var rng = random.new(1)
  expect Channel.new(40.0, 0.001).transmit([true, false], edit rng) == [40, -40]
  expect Channel.new(1e300, 1.0).transmit([true, false], edit rng) == [127, -127]
}

// The textbook error rate of an uncoded bit is Q(sqrt(2 Es/N0)), and Es is half of Eb. A soft bit
// of 0 counts as half an error.
test "bits are misheard as often as theory says" {
  (eb_n0, theory) = each((0.0, 0.1587), (3.0, 0.0789), (6.0, 0.0230))
  var rng = random.new(2)
  heard = Channel.at_db(eb_n0).transmit(List.filled(100_000, true), edit rng)
  errors = F64(heard.count(soft => soft < 0)) + F64(heard.count(soft => soft == 0)) / 2.0
  expect (errors / 100_000.0 / theory - 1.0).abs() < 0.05
}
