// The Fano metric, which scores how well a guessed bit explains a soft bit. On average, the right
// path gains score and a wrong one loses it.

import ./channel { Channel }

// Scores are whole numbers, and this many of them make one bit of evidence.
const units_per_bit = 32

// The code's rate, in bits. Each sent bit is charged this, so that paths of different lengths can
// be compared.
const bias = 0.5

// The metric allows that any soft bit has this chance of being wrong, however sure it sounds.
// Otherwise a single crash of static would cost more than the search could ever make up.
const glitch_chance = 1.0 / 1024.0

// A soft bit can't earn more than half a bit, or cost more than a glitch does.
const lowest_score = -10 * units_per_bit
const highest_score = units_per_bit / 2
type Score = Int where lowest_score <= it <= highest_score

// The score of both bits of a symbol.
internal const lowest_gain = 2 * lowest_score
internal const highest_gain = 2 * highest_score
internal type Gain = i16 where lowest_gain <= it <= highest_gain

// How far the threshold moves at a time, in bits of evidence. A branch gains at most one bit, so
// no move forward has to raise the threshold twice.
pub type Spacing = u8 where it >= 1

// `scores` has what each soft bit from -128 to 128 says for a 1. Its negation says that for a 0.
pub type Metric { scores: List<Score>, spacing: Spacing } where scores.size == 257

// Builds the metric for frames that are heard on this channel. It can be used for any number of
// them.
pub fn Metric.new(channel: Channel, spacing: Spacing = 4) -> Metric {
  Metric { scores: List.filled_by(257, i => score_for_one(channel, i - 128)), spacing }
}

// The clamp never changes a score, as metric.tests checks. It's here because the prover can't
// follow `exp` and `log2` to see that.
fn score_for_one(channel: Channel, soft: Int) -> Score {
  unclamped_score(channel, soft).to_int_clamped(lowest_score, highest_score)
}

fn unclamped_score(channel: Channel, soft: Int) -> F64 {
  log_odds = channel.log_odds(soft)
  chance = glitch_chance + (1.0 - 2.0 * glitch_chance) / (1.0 + (-log_odds).exp())
  bits = (2.0 * chance).log2() - bias
  (bits * F64(units_per_bit)).round()
}

// Returns the gain of each of the four symbols, given the two soft bits that were heard.
internal inline fn Metric.gains(self, first: i8, second: i8) -> [Gain; 4] {
  (first_0, first_1) = (@scores[128 - Int(first)], @scores[128 + Int(first)])
  (second_0, second_1) = (@scores[128 - Int(second)], @scores[128 + Int(second)])
  [
    i16(first_0 + second_0),
    i16(first_0 + second_1),
    i16(first_1 + second_0),
    i16(first_1 + second_1),
  ]
}

// The threshold's spacing, in the units of a Gain.
internal fn Metric.threshold_step(self) -> Int { Int(@spacing) * units_per_bit }
