// Finds the frames in a stream of soft bits, and cuts them out for decoding.
//
// A beacon is a sync word and its frame. Its sync word is only tried once the beacon's last soft
// bit has been heard, or the pass has ended. So frames are found in the order that they end, and
// nothing has to be remembered but the latest soft bits.

import ./code { Code }
import ./frame
import ./kind { BadSetup, Kind }

// The most soft bits that can be counted, if each counts once for every kind. It leaves room for
// the ids of all the frames that they could give.
internal const max_soft_bits = 1 << 55

// A level is from 1 to 128. This range is wider because the prover allows for rounding.
internal type Level = F64 where 0.5 <= it <= 256.0

// Where a frame was in the stream, and how it was heard.
internal data Origin {
  kind: Size,
  position: Size,
  level: Level,
  is_upside_down: Bool,
  is_cut_short: Bool,
}

// `soft` is ready to decode. It's the right way up, and doesn't include the sync word.
internal data Found { origin: Origin, code: Code, soft: List<i8> }
  where frame.message_size(code, soft.size) is not none

internal type Finder {
  code: Code,
  kinds: List<Kind>,

  // The size of the longest beacon of any kind.
  longest: Size,

  // The end of this pass. It has at least the last `longest` soft bits, if there have been as many.
  recent: List<i8> = [],

  // How many soft bits have been fed, in all passes.
  position: Size = 0,

  // How many frames have been found. It takes no memory.
  internal readonly count: ProofOnly<Int> = proof_only(0),
} where kinds.size > 0
  claim @recent.size <= @position <= max_soft_bits / @kinds.size
  claim 0 <= @count <= (2 * @position - @recent.size) * @kinds.size

internal fn Finder.new(code: Code, kinds: [Kind]) -> Finder fails BadSetup {
  claim fails == kinds.is_empty()
  claim if succeeds { result.count == 0 }

  longest = kinds.map(kind => beacon_size(code, kind)).max() else fail :no_kinds
  Finder { code, kinds, longest }
}

// How many more soft bits can be counted.
internal fn Finder.room(self) -> Int { max_soft_bits / @kinds.size - @position }

// Returns the frames that end among these soft bits, in that order. A tie goes to the lower kind.
internal fn Finder.feed(edit self, soft: [i8]) -> List<Found> {
  require soft.size <= @room()

  claim @count == old @count + result.size

  var found = List<Found>()
  for at, bit in soft {
    invariant @position == old @position + at and @recent.size <= old @recent.size + at
    invariant found.size <= at * @kinds.size

    // Forgetting a beacon's worth at a time moves each soft bit just once.
    if @recent.size >= 2 * @longest { @recent.remove_range(0, @longest) }
    @recent.push(bit)
    @position += 1
    for number, kind in @kinds {
      invariant found.size <= at * @kinds.size + number

      start = @recent.size - beacon_size(@code, kind)
      if start >= 0 and @frame_at(number, start) is some(ended) { found.push(ended) }
    }
  }

  @count = proof_only(@count + found.size)
  found
}

// Returns the frames whose sync words were heard but whose ends weren't, in the order that they
// would have ended. What's fed next is a new pass.
internal fn Finder.end_pass(edit self) -> List<Found> {
  claim @count == old @count + result.size

  var found = List<Found>()
  for number, kind in @kinds {
    invariant found.size <= number * @recent.size
    invariant every each in found { each.origin.kind < @kinds.size }

    first = max(@recent.size - beacon_size(@code, kind) + 1, 0)
    for start in first..@recent.size - kind.sync_size() + 1 {
      invariant found.size <= number * @recent.size + min(start, @recent.size)
      invariant every each in found { each.origin.kind < @kinds.size }

      if @frame_at(number, start) is some(cut_short) { found.push(cut_short) }
    }
  }

  found.sort_by(each => {
    (each.origin.position + beacon_size(@code, @kinds[each.origin.kind]), each.origin.kind)
  })

  @recent.clear()
  @count = proof_only(@count + found.size)
  found
}

// Returns the frame of this kind whose sync word starts here in `recent`, if the word matches. Any
// of its soft bits that haven't been heard are 0.
fn Finder.frame_at(self, number: Size, start: Size) -> Found? {
  require number < @kinds.size, start + @kinds[number].sync_size() <= @recent.size

  claim if result is some(found) { found.origin.kind == number }

  kind = @kinds[number]
  polarity = try kind.polarity_of(@recent[start..start + kind.sync_size()])
  is_upside_down = polarity is :upside_down
  heard = @recent[start..].first_items(beacon_size(@code, kind))
  missing = beacon_size(@code, kind) - heard.size
  origin = Origin {
    kind: number,
    position: @position - @recent.size + start,
    level: level_of(heard),
    is_upside_down,
    is_cut_short: missing > 0,
  }

  var soft = heard[kind.sync_size()..].map(bit => if is_upside_down { negated(bit) } else { bit })
  soft.grow_by(missing, 0)
  Found { origin, code: @code, soft }
}

fn beacon_size(code: Code, kind: Kind) -> Size {
  kind.sync_size() + frame.frame_size(code, kind.telemetry_size)
}

// The mean size of the soft bits that weren't lost.
fn level_of(soft: [i8]) -> Level {
  proved require soft.any(bit => bit != 0)

  (total, count) = (soft.sum(bit => Int(bit).abs()), soft.count(bit => bit != 0))
  prove 1 <= count <= total <= 128 * count
  F64(total) / F64(count)
}

fn negated(bit: i8) -> i8 {
  if bit == -128 { 127 } else { -bit }
}
