// How a Receiver readies a frame for decoding, when nobody has told it about the channel. It
// measures the frame's level, fits a metric to its amplitude, and turns its soft bits the right way
// up and within full scale. pass.stet has the same rules for the proofs, so keep the two
// independent.

import ./channel { Channel, full_scale }
import ./metric { Metric, Spacing }
import ./pass

// A fade is measured over this many nonzero soft bits at a time.
const group_size = 64

// A frame's metric expects noise of this many times its amplitude.
const noise_per_amplitude = 0.8

// The loudest that a soft bit can be without counting as saturated.
const loudest_unsaturated = full_scale - 1

// How loud a frame was heard, on average. It's from 1 to 128, and this range is wider because the
// prover allows for rounding.
internal type Level = F64 where 0.5 <= it <= 256.0

// How loud a frame's metric expects it to be. That's its level, or less if it fades.
internal type Amplitude = F64 where 0.5 <= it <= 256.0

// The mean size of the soft bits that weren't lost.
internal fn level_of(soft: [i8]) -> Level {
  proved require soft.any(bit => bit != 0)

  claim identical(result, pass.mean_level(soft))

  (total, count) = (soft.sum(bit => Int(bit).abs()), soft.count(bit => bit != 0))
  prove 1 <= count <= total <= 128 * count
  F64(total) / F64(count)
}

// A metric that expects far more than it hears scores even the right bits as losses, and the search
// can't get through. So the amplitude is at most twice the level of the quietest group.
internal fn amplitude_of(soft: [i8], level: Level) -> Amplitude {
  claim identical(result, pass.amplitude(soft, level))

  nonzero = soft.filter(bit => bit != 0)
  totals = List.filled_by(nonzero.size / group_size, group => {
    nonzero[group * group_size..(group + 1) * group_size].sum(bit => Int(bit).abs())
  })

  lowest = totals.min() else return level
  min(level, F64(2 * lowest) / F64(group_size))
}

internal fn metric_at(amplitude: Amplitude, spacing: Spacing) -> Metric {
  Metric.new(Channel.new(amplitude, noise_per_amplitude * amplitude) catch _ { never }, spacing)
}

// A metric takes a soft bit at full scale as nearly certain. But a radio that only gives hard bits
// may give them all that way, errors included, so they're brought just within it.
internal fn for_decoding(bit: i8, is_upside_down: Bool) -> i8 {
  unsaturated = bit.clamp(-loudest_unsaturated, loudest_unsaturated)
  if is_upside_down { -unsaturated } else { unsaturated }
}
