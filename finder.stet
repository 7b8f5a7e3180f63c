// Finds the frames in a stream of soft bits, and cuts them out. readying.stet has what's done to
// them for decoding.
//
// A beacon is a sync word and its frame. Its sync word is only tried once the beacon's last soft
// bit has been heard, or the pass has ended. So frames are found in the order that they end, and
// nothing has to be remembered but the latest soft bits.

part proofs/finder

import ./code { Code }
import ./frame
import ./kind { BadSetup, Kind }
import ./pass { Frame, Pass }
import ./readying { Amplitude, Level, amplitude_of, for_decoding, level_of }

// The most soft bits that can be counted, if each counts once for every kind. It leaves room for
// the ids of all the frames that they could give.
internal const max_soft_bits = 1 << 55

// Where a frame was in the stream, and how it was heard.
internal data Origin {
  kind_number: Size,
  position: Size,
  level: Level,
  is_upside_down: Bool,
  is_cut_short: Bool,
}

// `soft` is ready to decode. It's the right way up, and doesn't include the sync word.
// `amplitude` is what its metric should expect.
internal data Found {
  origin: Origin,
  code: Code,
  soft: List<i8>,
  amplitude: Amplitude,
  is_urgent: Bool,
} where frame.message_size(code, soft.size) is not none

internal type Finder {
  code: Code,
  kinds: List<Kind>,

  // The size of the longest beacon of any kind.
  longest: Size,

  // The end of this pass. It has at least the last `longest` soft bits, if there have been as many.
  recent: List<i8> = [],

  // How many soft bits have been fed, in all passes.
  position: Size = 0,

  // How many frames have been found. It takes no memory.
  internal readonly count: ProofOnly<Int> = proof_only(0),

  // All of this pass. It takes no memory either.
  internal readonly pass: ProofOnly<Pass>,
} where kinds.size > 0
  claim @recent.size <= @position <= max_soft_bits / @kinds.size
  claim 0 <= @count <= (2 * @position - @recent.size) * @kinds.size
  claim @pass.code == @code and identical(@pass.kinds, @kinds)
  claim @pass.offset >= 0 and @pass.offset + @pass.soft.size == @position
  claim every kind_number in 0..@kinds.size { @pass.beacon_size(kind_number) <= @longest }
  claim min(@pass.soft.size, @longest) <= @recent.size <= min(@pass.soft.size, 2 * @longest)
  claim @recent == @pass.soft[@pass.soft.size - @recent.size..]

internal fn Finder.new(code: Code, kinds: [Kind]) -> Finder fails BadSetup {
  claim fails == kinds.is_empty()
  claim if succeeds { result.count == 0 }
  claim if succeeds {
    identical(result.pass, Pass { code, kinds, offset: 0, soft: [] })
  }

  longest = kinds.map(kind => beacon_size(code, kind)).max() else fail :no_kinds
  Finder { code, kinds, longest, pass: proof_only(Pass { code, kinds, offset: 0, soft: [] }) }
}

// How many more soft bits can be counted.
internal fn Finder.room(self) -> Int { max_soft_bits / @kinds.size - @position }

// Returns the frames that end among these soft bits, in that order. A tie goes to the lower kind.
internal fn Finder.feed(edit self, soft: [i8]) -> List<Found> {
  require soft.size <= @room()

  claim @count == old @count + result.size
  claim identical(@pass, (old @pass).followed_by(soft))
  claim identical(as_frames(result), @pass.ending_between(old @pass.soft.size, @pass.soft.size))

  spec before = @pass.soft.size
  var found = List<Found>()
  for at, bit in soft {
    invariant @position == old @position + at and @recent.size <= old @recent.size + at
    invariant found.size <= at * @kinds.size
    invariant identical(@pass, (old @pass).followed_by(soft[..at]))
    invariant min(@pass.soft.size, @longest) <= @recent.size <= min(@pass.soft.size, 2 * @longest)
    invariant @recent == @pass.soft[@pass.soft.size - @recent.size..]
    invariant identical(as_frames(found), @pass.ending_between(before, before + at))

    // Forgetting a beacon's worth at a time moves each soft bit just once.
    if @recent.size >= 2 * @longest { @recent.remove_range(0, @longest) }
    @recent.push(bit)
    @position += 1
    proof pass.the_past_is_settled(@pass, [bit], before, before + at)
    @pass = proof_only(@pass.followed_by([bit]))
    for kind_number, kind in @kinds {
      invariant found.size <= at * @kinds.size + kind_number
      invariant identical(
        as_frames(found),
        @pass.ending_between(before, before + at) + @pass.ending_at(before + at + 1, kind_number),
      )

      start = @recent.size - beacon_size(@code, kind)
      if start >= 0 and @frame_at(kind_number, start) is some(ended) { found.push(ended) }
    }
  }

  @count = proof_only(@count + found.size)
  found
}

// Returns the frames whose sync words were heard but whose ends weren't, in the order that they
// would have ended. What's fed next is a new pass.
internal fn Finder.end_pass(edit self) -> List<Found> {
  claim @count == old @count + result.size
  claim identical(@pass, (old @pass).next())
  claim identical(as_frames(result), (old @pass).cut_short())

  spec forgotten = @pass.soft.size - @recent.size
  var found = List<Found>()
  for kind_number, kind in @kinds {
    invariant found.size <= kind_number * @recent.size
    invariant are_cut_short_before(found, @pass, kind_number, 0)

    first = max(@recent.size - beacon_size(@code, kind) + 1, 0)
    for start in first..@recent.size - kind.sync_size() + 1 {
      invariant are_cut_short_before(found, @pass, kind_number, forgotten + start)

      if @frame_at(kind_number, start) is some(cut_short) { found.push(cut_short) }
    }
  }

  spec unsorted = found
  found.sort_by(each => {
    (
      each.origin.position + beacon_size(@code, @kinds[each.origin.kind_number]),
      each.origin.kind_number,
    )
  })

  proof sorting_gives_the_cut_short(unsorted, found, @pass)
  @recent.clear()
  @count = proof_only(@count + found.size)
  @pass = proof_only(@pass.next())
  found
}

// Returns the frame of this kind whose sync word starts here in `recent`, if the word matches. Any
// of its soft bits that haven't been heard are 0.
fn Finder.frame_at(self, kind_number: Size, start: Size) -> Found? {
  require kind_number < @kinds.size, start + @kinds[kind_number].sync_size() <= @recent.size

  spec expected = @pass.frame_at(kind_number, @pass.soft.size - @recent.size + start)

  claim if result is some(found) {
    identical(some(found.as_frame()), expected)
  } else {
    expected is none
  }

  claim if result is some(found) { found.origin.kind_number == kind_number }

  kind = @kinds[kind_number]
  sync = try kind.sync_match(@recent[start..start + kind.sync_size()])
  heard = @recent[start..].first_items(beacon_size(@code, kind))
  missing = beacon_size(@code, kind) - heard.size
  origin = Origin {
    kind_number,
    position: @position - @recent.size + start,
    level: level_of(heard),
    is_upside_down: sync.is_upside_down,
    is_cut_short: missing > 0,
  }

  var soft = heard[kind.sync_size()..].map(bit => for_decoding(bit, sync.is_upside_down))
  soft.grow_by(missing, 0)
  amplitude = amplitude_of(heard, origin.level)
  Found { origin, code: @code, soft, amplitude, is_urgent: kind.is_urgent }
}

fn beacon_size(code: Code, kind: Kind) -> Size {
  kind.sync_size() + frame.frame_size(code, kind.telemetry_size)
}

// The claims above use these definitions, which are never compiled.

// The same frame, as pass.stet describes one.
internal spec fn Found.as_frame(self) -> Frame {
  Frame {
    kind_number: @origin.kind_number,
    position: @origin.position,
    level: @origin.level,
    is_upside_down: @origin.is_upside_down,
    is_cut_short: @origin.is_cut_short,
    code: @code,
    soft: @soft,
    amplitude: @amplitude,
    is_urgent: @is_urgent,
  }
}

internal spec fn as_frames(found: [Found]) -> [Frame] { found.map(each => each.as_frame()) }

// Whether this is where the frame with this id came from.
internal spec fn Origin.is_true(self, id: Int, frames: [Frame]) -> Bool {
  0 <= id < frames.size
    and @kind_number == frames[id].kind_number
    and @position == frames[id].position
    and identical(F64(@level), frames[id].level)
    and @is_upside_down == frames[id].is_upside_down
    and @is_cut_short == frames[id].is_cut_short
}
