import random
import ./channel { Channel }
import ./code { layland_lushbaugh }
import ./metric { Spacing }
import ./test/support/beacons { at_level }
import ./textbook

fn Search.path(self) -> List<Bool> { @nodes[..@depth].map(node => node.history & 1 == 1) }

fn expect_textbook_moves(generators: [u64; 2], metric: Metric, soft: [i8], limit: Size) {
  code = Code.of(generators[0], generators[1]) else panic("a generator is odd")
  gains = List.filled_by(soft.size / 2, i => {
    gain = metric.gains(soft[2 * i], soft[2 * i + 1])
    [i16(gain[0]), i16(gain[1]), i16(gain[2]), i16(gain[3])]
  })

  tree = textbook.Tree { generators, gains, tail: code.constraint_length() - 1 }
  expected = textbook.search(tree, metric.threshold_step(), limit)

  var search = Search.new(code, metric, soft)
  search.run(limit)
  Effort { steps, retreats, lowerings } = search.effort
  expect textbook.Run { path: search.path(), steps, retreats, lowerings } == expected
}

type ShortMessage = List<u8> where it.size <= 32

test "a clean signal takes one step for each bit" (code: Code, message: ShortMessage) {
  soft = at_level(code.convolve(message))
  var search = Search.new(code, Metric.new(Channel.at_db(3.0)), soft)
  search.run(1_000_000)
  expect search.effort == Effort { steps: soft.size / 2 }
  expect search.message() == message
}

test "it backs out of a wrong turn" {
  message: [u8] = "beacon"
  var soft = at_level(layland_lushbaugh.convolve(message))

  // Both bits of one symbol are wrong, so the wrong branch looks perfect.
  (soft[20], soft[21]) = (-soft[20], -soft[21])
  var search = Search.new(layland_lushbaugh, Metric.new(Channel.at_db(3.0)), soft)
  search.run(11)
  expect search.path()[10] != (message[1] & 0b0010_0000 != 0)
  search.run(10_000)
  expect search.message() == message
  expect search.effort.retreats > 0 and search.effort.lowerings > 0
}

test "on a faint signal, it moves as the textbook does" (first: u64, second: u64, seed: u32) {
  var rng = random.new(seed)
  generators = [first | 1, second]
  code = Code.of(generators[0], generators[1]) else panic("a generator is odd")
  channel = Channel.at_db(4.0 * rng.float() - 1.0)
  soft = channel.transmit(code.convolve(rng.bytes(rng.below(10))), edit rng)
  expect_textbook_moves(generators, Metric.new(channel, u8(rng.between(1, 6))), soft, 2000)
}

// Generated soft bits have many ties and extremes, and the short code lets the search finish.
test "on any soft bits, it moves as the textbook does" (pairs: List<[i8; 2]>, spacing: Spacing) {
  soft = (pairs + [[0, 0], [0, 0]]).flat_map(pair => copy pair[..])
  expect_textbook_moves([0b110, 0b101], Metric.new(Channel.at_db(2.0), spacing), soft, 2000)
}

// Every bit is sure and no path fits them, so the threshold has to sink a long way.
test "the worst soft bits only delay the end" {
  code = Code.of(0b111, 0b111) else panic("the generators are odd")
  soft = List.filled_by(20, i => if i % 2 == 0 { i8(127) } else { i8(-128) })
  var search = Search.new(code, Metric.new(Channel.at_db(40.0), each(u8(1), u8(255))), soft)
  search.run(Size.largest())
  expect search.is_finished() and search.effort.lowerings > 0
}

test "pauses leave no trace" (seed: u32, limits: List<u8>) {
  var rng = random.new(seed)
  channel = Channel.at_db(1.0)
  soft = channel.transmit(layland_lushbaugh.convolve(rng.bytes(8)), edit rng)
  var paused = Search.new(layland_lushbaugh, Metric.new(channel), soft)
  var straight = copy paused
  for limit in limits { paused.run(limit) }
  straight.run(limits.sum(limit => Int(limit)))
  expect paused == straight
}
