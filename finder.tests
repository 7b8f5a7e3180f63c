import ./code { layland_lushbaugh }
import ./kind { usual_sync_word }
import ./samples { dump, noiseless }
import ./test/support/beacons { beacon, silence, sync_word_alone }

// Its kinds have the usual sync word, and these sizes of telemetry.
fn finder_of(sizes: [Int]) -> Finder {
  Finder.new(layland_lushbaugh, sizes.map(size => Kind.new(usual_sync_word, size)))
}

fn places(found: [Found]) -> List<(Size, Size)> {
  found.map(each => (each.origin.kind_number, each.origin.position))
}

test "a frame is cut out when its last soft bit arrives" {
  var finder = finder_of([8])
  stream = silence(5) + beacon("battery!")
  expect finder.feed(stream[..322]) == []
  origin = Origin {
    kind_number: 0,
    position: 5,
    level: 32.0,
    is_upside_down: false,
    is_cut_short: false,
  }

  expect finder.feed(stream[322..]) == [
    Found {
      origin,
      code: layland_lushbaugh,
      soft: noiseless("battery!").soft,
      amplitude: 32.0,
      is_urgent: false,
    },
  ]
}

// A byte of telemetry takes 16 soft bits, so kind 0's first frame ends with the others' second.
test "frames come in the order that they end, and a tie goes to the lower kind" {
  var finder = finder_of([12, 8, 8])
  found = finder.feed(sync_word_alone() + beacon("battery!") + silence(64))
  expect places(found) == [(1, 0), (2, 0), (0, 0), (1, 64), (2, 64), (0, 64)]
}

test "a frame is whole wherever it falls among the soft bits that are forgotten" {
  var finder = finder_of([1])
  gap = each(0..=3 * 206)
  found = finder.feed(silence(gap) + beacon(dump(1)))
  expect places(found) == [(0, gap)] and found[0].soft == noiseless(dump(1)).soft
}

test "a frame that's cut short is filled with zeros, which don't count toward its level" {
  var finder = finder_of([8])
  (size, level) = (each(64, 65, 317), each(i8(9), i8(-9)))
  expect finder.feed(beacon("battery!", level)[..size]) == []
  origin = Origin {
    kind_number: 0,
    position: 0,
    level: 9.0,
    is_upside_down: level < 0,
    is_cut_short: true,
  }

  expect finder.end_pass() == [
    Found {
      origin,
      code: layland_lushbaugh,
      soft: beacon("battery!", 9)[64..size] + silence(318 - size),
      amplitude: 9.0,
      is_urgent: false,
    },
  ]
  expect finder.end_pass() == []
}

test "a frame that ends with the pass is only found once" {
  var finder = finder_of([8])
  expect places(finder.feed(beacon("battery!"))) == [(0, 0)]
  expect finder.end_pass() == []
}

test "frames that are cut short come in the order that they would have ended" {
  var finder = finder_of([12, 8, 8])
  word = sync_word_alone()
  expect finder.feed(word + word) == []
  expect places(finder.end_pass()) == [(1, 0), (2, 0), (0, 0), (1, 64), (2, 64), (0, 64)]
}

test "no sync word spans the end of a pass, and positions carry on" {
  var finder = finder_of([8])
  (whole, cut) = (beacon("battery!"), each(1, 32, 63))
  expect finder.feed(whole[..cut]) + finder.end_pass() == []
  expect places(finder.feed(whole[cut..] + whole)) == [(0, 318)]
}
