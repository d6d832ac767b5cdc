// Chooses the scale that brings a channel to the level that's wanted.

import ./kernel { Tally }

fn is_scale(x: F64) -> Bool { x.is_finite() and x > 0.0 }

pub simd fn find_bad_scale(scales: [F64]) -> Int? {
  scales.find_where(scale => not is_scale(scale))
}

// Gives each channel the scale that would bring each part of its tallied samples to a root mean
// square of `level`, once they're multiplied by its amplitude. They were measured before they were
// rounded, so one block is enough to recover from a scale that clipped or erased them all.
//
// A channel keeps its scale if there is no such scale. That includes one that was silent or wholly
// flagged, since each of those divides by zero.
pub simd fn recommend(
  level: F64,
  tallies: [Tally],
  amplitudes: [F64],
  scales: [F64],
  edit next_scales: [F64],
) {
  require tallies.size == scales.size,
    amplitudes.size == scales.size,
    next_scales.size == scales.size

  claim every i in 0..scales.size {
    identical(next_scales[i], plain_recommendation(level, tallies[i], amplitudes[i], scales[i]))
  }

  claim every i in 0..scales.size {
    if tallies[i] == Tally {} { identical(next_scales[i], scales[i]) }
  }

  // `next_scales` holds the mean squares at first, so that the second loop can be vectorized.
  for i, tally in tallies {
    // Both give the same number, but an Int is much quicker to convert.
    power = if Int.of(tally.power) is some(small) { F64(small) } else { F64(tally.power) }
    next_scales[i] = power / (2.0 * F64(tally.count))
  }

  for i in 0..scales.size {
    scale = level / (next_scales[i].sqrt() * amplitudes[i])
    next_scales[i] = if is_scale(scale) { scale } else { scales[i] }
  }
}

pub spec fn plain_recommendation(level: F64, tally: Tally, amplitude: F64, scale: F64) -> F64 {
  opaque

  claim if tally == Tally {} { identical(result, scale) }
  claim identical(result, scale) or 0.0 < result < F64.infinity()

  wanted = level / ((F64(tally.power) / (2.0 * F64(tally.count))).sqrt() * amplitude)
  if 0.0 < wanted < F64.infinity() { wanted } else { scale }
}
