import ./code { layland_lushbaugh }
import ./kind { usual_sync_word }
import ./samples { beacon, dump, noiseless, silence }

// Its kinds have the usual sync word, and these sizes of telemetry.
fn finder_of(sizes: [Int]) -> Finder {
  Finder.new(layland_lushbaugh, sizes.map(size => Kind.new(usual_sync_word, size)))
}

fn places(found: [Found]) -> List<(Size, Size)> {
  found.map(each => (each.origin.kind, each.origin.position))
}

test "a frame is cut out when its last soft bit arrives" {
  var finder = finder_of([8])
  stream = silence(5) + beacon("battery!")
  expect finder.feed(stream[..322]) == []
  origin = Origin { kind: 0, position: 5, level: 32.0, is_upside_down: false, is_cut_short: false }
  expect finder.feed(stream[322..]) == [Found { origin, soft: noiseless("battery!").soft }]
}

test "an upside-down frame is turned over, and -128 becomes 127" {
  var finder = finder_of([8])
  [found] = finder.feed(beacon("battery!").map(bit => if bit > 0 { i8(-128) } else { i8(127) }))
    else panic("there's one frame")
  expect found.origin.is_upside_down and found.origin.level == 40_527.0 / 318.0
  expect found.soft == beacon("battery!", 127)[64..]
}

test "the level counts the sync word, and leaves out the soft bits that were lost" {
  var finder = finder_of([8])
  found = finder.feed(beacon("battery!", 10)[..64] + silence(190) + beacon("battery!", 41)[254..])
  expect found.map(each => each.origin.level) == [25.5]
}

// A byte of telemetry takes 16 soft bits, so kind 0's first frame ends with the others' second.
test "frames come in the order that they end, and a tie goes to the lower kind" {
  var finder = finder_of([12, 8, 8])
  found = finder.feed(beacon("battery!")[..64] + beacon("battery!") + silence(64))
  expect places(found) == [(1, 0), (2, 0), (0, 0), (1, 64), (2, 64), (0, 64)]
}

test "a frame is whole wherever it falls among the soft bits that are forgotten" {
  var finder = finder_of([1])
  gap = each(0..=3 * 206)
  found = finder.feed(silence(gap) + beacon(dump(1)))
  expect places(found) == [(0, gap)] and found[0].soft == noiseless(dump(1)).soft
}
