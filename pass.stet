// The frames that a pass holds, said as plainly as possible. It keeps every soft bit, and looks at
// every place that a frame could end. It's only for proofs, and finder.stet is proved to follow it,
// so keep the two independent.

part proofs/pass

import ./code { Code }
import ./frame
import ./kind { Kind }

// `offset` counts the soft bits of earlier passes.
internal spec data Pass { code: Code, kinds: List<Kind>, offset: Int, soft: List<i8> }

// A frame as it should be queued. `soft` is what's decoded, with the metric for `amplitude`.
internal spec data Frame {
  kind_number: Int,
  position: Int,
  level: F64,
  is_upside_down: Bool,
  is_cut_short: Bool,
  code: Code,
  soft: List<i8>,
  amplitude: F64,
  is_urgent: Bool,
}

internal spec fn Pass.followed_by(self, soft: [i8]) -> Pass { Pass { ..self, soft: @soft + soft } }

internal spec fn Pass.next(self) -> Pass { Pass { ..self, offset: @offset + @soft.size, soft: [] } }

// The frames that end after the pass's first `from` soft bits, and within its first `to`. They're
// in the order that they end, and a tie goes to the lower kind.
internal spec fn Pass.ending_between(self, from: Int, to: Int) -> [Frame] {
  decreases max(to - from, 0)

  if to <= from { [] } else { @ending_between(from, to - 1) + @ending_at(to, @kinds.size) }
}

// The frames that end here, among the first `count` kinds.
internal spec fn Pass.ending_at(self, end: Int, count: Int) -> [Frame] {
  if not (0 < count <= @kinds.size) { return [] }
  kind_number = count - 1
  match @frame_at(kind_number, end - @beacon_size(kind_number)) {
    some(ended) => @ending_at(end, kind_number) + [ended]
    none => @ending_at(end, kind_number)
  }
}

// The frames that would have ended later, if the stream had gone on.
internal spec fn Pass.cut_short(self) -> [Frame] { @ending_between(@soft.size, @horizon()) }

// No frame whose sync word has been heard ends after this.
internal spec fn Pass.horizon(self) -> Int {
  @soft.size + range_list(0, @kinds.size).sum(kind_number => @beacon_size(kind_number))
}

// How many soft bits there are in this kind's sync word and frame.
internal spec fn Pass.beacon_size(self, kind_number: Int) -> Int {
  if not (0 <= kind_number < @kinds.size) { return 0 }
  @kinds[kind_number].signs.size + frame.frame_size(@code, @kinds[kind_number].telemetry_size)
}

// The frame of this kind whose sync word starts here, if that's all within the pass and matches.
internal spec fn Pass.frame_at(self, kind_number: Int, start: Int) -> Frame? {
  if not (0 <= kind_number < @kinds.size
      and 0 <= start <= @soft.size - @kinds[kind_number].signs.size) {
    return none
  }

  size = @beacon_size(kind_number)
  heard = @soft[start..min(start + size, @soft.size)]
  frame_of(@code, @kinds[kind_number], kind_number, @offset + start, heard, size - heard.size)
}

// The frame that a beacon gives, if this much of it was heard and its last soft bits are missing.
internal spec fn frame_of(
  code: Code,
  kind: Kind,
  kind_number: Int,
  position: Int,
  heard: [i8],
  missing: Int,
) -> Frame? {
  opaque
  word_size = kind.signs.size
  if heard.size < word_size or not kind.is_matched_by(heard[..word_size]) { return none }

  is_upside_down = kind.correlation(heard[..word_size]) < 0
  upright = heard[word_size..].map(bit => {
    decoded = if bit == 127 { i8(126) } else if bit <= -127 { i8(-126) } else { bit }
    if is_upside_down { -decoded } else { decoded }
  })

  Frame {
    kind_number,
    position,
    level: mean_level(heard),
    is_upside_down,
    is_cut_short: missing > 0,
    code,
    soft: upright + range_list(0, missing).map(_ => i8(0)),
    amplitude: amplitude(heard, mean_level(heard)),
    is_urgent: kind.is_urgent,
  }
}

// The mean absolute value of the nonzero soft bits.
internal spec fn mean_level(heard: [i8]) -> F64 {
  if heard.size > 1 << 48 { return 0.0 }  // No beacon is this long, but its sum has to fit an Int.
  nonzero = heard.filter(bit => bit != 0)
  F64(nonzero.sum(bit => max(Int(bit), -Int(bit)))) / F64(nonzero.size)
}

// The level, or twice the lowest mean absolute value of any full group of 64 nonzero soft bits if
// that's less.
internal spec fn amplitude(heard: [i8], level: F64) -> F64 {
  lowest = group_totals(heard).min() else return level
  min(level, F64(2 * lowest) / 64.0)
}

internal spec fn group_totals(heard: [i8]) -> [Int] {
  nonzero = heard.filter(bit => bit != 0)
  range_list(0, nonzero.size / 64)
    .map(group => nonzero[64 * group..64 * group + 64].sum(bit => max(Int(bit), -Int(bit))))
}
