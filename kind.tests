import ./samples { dump }
import ./test/support/beacons { damaged, silence, sync_word_alone }

const upright = SyncMatch { is_upside_down: false }
const upside_down = SyncMatch { is_upside_down: true }

test "a kind has to be within its limits" {
  expect Kind.new(dump(1), 8) fails :sync_word_size(1)
  expect Kind.new(dump(33), 8) fails :sync_word_size(33)
  expect Kind.new(usual_sync_word, 0) fails :telemetry_size(0)
  expect Kind.new(usual_sync_word, -1) fails :telemetry_size(-1)
  expect Kind.new(usual_sync_word, 1_048_577) fails :telemetry_size(1_048_577)
  expect Kind.new(usual_sync_word, 8, 0) fails :percent(0)
  expect Kind.new(usual_sync_word, 8, 101) fails :percent(101)
  expect "{BadSetup.percent(101)}" == "a match is 1 to 100 percent, not 101"
}

test "a kind with several faults is refused for the first" {
  expect Kind.new(dump(1), 0, 0) fails :sync_word_size(1)
  expect "{BadSetup.sync_word_size(1)}" == "a sync word has 2 to 32 bytes, not 1"
  expect Kind.new(dump(2), 0, 0) fails :telemetry_size(0)
  expect "{BadSetup.telemetry_size(0)}" == "a frame has 1 to 1,048,576 bytes of telemetry, not 0"
}

test "a kind can be at any of its limits" {
  word = dump(each(2, 32))
  kind = Kind.new(word, each(1, 1_048_576), each(1, 100))
  expect kind.sync_match(sync_word_alone(word: word)) == upright
}

test "a sync word matches either way up, at any level" {
  kind = Kind.new(usual_sync_word, 8, 100)
  level: i8 = each(1, 32, 127)
  expect kind.sync_match(sync_word_alone(level)) == upright
  expect kind.sync_match(sync_word_alone(-level)) == upside_down
}

test "by default, 12 of the usual word's bits can be wrong, and 13 can't" {
  kind = Kind.new(usual_sync_word, 8)
  expect kind.sync_match(damaged(sync_word_alone(), 12)) == upright
  expect kind.sync_match(damaged(sync_word_alone(), 13)) is none
}

test "exactly the percent is a match" {
  kind = Kind.new(usual_sync_word, 8, 75)
  expect kind.sync_match(damaged(sync_word_alone(), 8)) == upright
  expect kind.sync_match(damaged(sync_word_alone(), 9)) is none
}

test "silence never matches" {
  expect Kind.new(usual_sync_word, 8, 1).sync_match(silence(64)) is none
}

test "the loudest soft bits match the longest word" {
  loudest = List.filled(256, i8(-128))
  expect Kind.new(List.filled(32, u8(0)), 8, 100).sync_match(loudest) == upright
  expect Kind.new(List.filled(32, u8(0xff)), 8, 100).sync_match(loudest) == upside_down
}
