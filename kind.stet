// The kinds of frame that a receiver listens for, and how their sync words are recognized.

// The usual choice of sync word.
pub const usual_sync_word: List<u8> = [0x03, 0x47, 0x76, 0xc7, 0x27, 0x28, 0x95, 0xb0]

type TelemetrySize = Int where 1 <= it <= 1_048_576
type Percent = Int where 1 <= it <= 100

// `signs` has 1 for each 1 in the sync word, and -1 for each 0, in the order that they're sent.
pub type Kind {
  internal readonly signs: List<i8>,
  internal readonly telemetry_size: TelemetrySize,
  percent: Percent,
  internal readonly is_urgent: Bool,
} where 16 <= signs.size <= 256
  claim every sign in @signs { sign == 1 or sign == -1 }

// Why a kind or a receiver was refused. Each number is the one that was given.
pub type BadSetup = no_kinds | sync_word_size(Size) | telemetry_size(Int) | percent(Int)

BadSetup is Shown {
  fn text(self) -> Text {
    match self {
      :no_kinds => "a receiver needs at least one kind of frame"
      :sync_word_size(size) => "a sync word has 2 to 32 bytes, not {size}"
      :telemetry_size(size) => "a frame has 1 to 1,048,576 bytes of telemetry, not {size}"
      :percent(percent) => "a match is 1 to 100 percent, not {percent}"
    }
  }
}

// `percent` is how closely soft bits have to follow the sync word to start a frame. The frames
// of an urgent kind go ahead of the others, though a stubborn one still can't starve them.
pub fn Kind.new(
  sync_word: [u8],
  telemetry_size: Int,
  percent: Int = 60,
  is_urgent: Bool = false,
) -> Kind fails BadSetup {
  claim succeeds
    == (2 <= sync_word.size <= 32 and 1 <= telemetry_size <= 1_048_576 and 1 <= percent <= 100)
  claim if succeeds {
    result.telemetry_size == telemetry_size
      and result.percent == percent
      and result.is_urgent == is_urgent
  }

  claim if succeeds {
    result.signs.size == 8 * sync_word.size and every at in 0..result.signs.size {
      result.signs[at] == if sync_word[at / 8] & (0x80 >> (at % 8)) == 0 { -1 } else { 1 }
    }
  }

  if not (2 <= sync_word.size <= 32) { fail :sync_word_size(sync_word.size) }
  Kind {
    signs: List.filled_by(8 * sync_word.size, at => {
      if (sync_word[at / 8] >> (7 - at % 8)) & 1 == 1 { i8(1) } else { i8(-1) }
    }),
    telemetry_size: TelemetrySize.of(telemetry_size) else fail :telemetry_size(telemetry_size),
    percent: Percent.of(percent) else fail :percent(percent),
    is_urgent,
  }
}

// How many bits the sync word has.
internal fn Kind.sync_size(self) -> Size { @signs.size }

// How a sync word was heard.
internal data SyncMatch { is_upside_down: Bool }

// Returns none if these soft bits don't match the sync word either way up. It goes by their
// correlation, so their level makes no difference.
internal fn Kind.sync_match(self, soft: [i8]) -> SyncMatch? {
  require soft.size == @signs.size

  claim (result is not none) == @is_matched_by(soft)
  claim if result is some(sync) { sync.is_upside_down == (@correlation(soft) < 0) }
  claim if result is not none { soft.any(bit => bit != 0) }

  var sum = 0, squares = 0
  for at, bit in soft {
    invariant sum == @correlation(soft[..at]) and squares == energy(soft[..at])

    sum += Int(@signs[at]) * bit
    squares += Int(bit) * bit
  }

  if squares == 0 or 10_000 * sum * sum < @percent * @percent * soft.size * squares { return none }
  SyncMatch { is_upside_down: sum < 0 }
}

// The claims above use these definitions, which are never compiled.

internal spec fn Kind.is_matched_by(self, soft: [i8]) -> Bool {
  (s, q) = (@correlation(soft), energy(soft))
  q != 0 and 10_000 * s * s >= @percent * @percent * @signs.size * q
}

// The sum of the soft bits, with those negated where the sync word has a 0.
internal spec fn Kind.correlation(self, soft: [i8]) -> Int {
  range_list(0, soft.size)
    .sum(at => if @signs.get(at) == -1 { -Int(soft[at]) } else { Int(soft[at]) })
}

spec fn energy(soft: [i8]) -> Int { soft.sum(bit => Int(bit) * Int(bit)) }
