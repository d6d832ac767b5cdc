// Chooses the scale that brings a channel to the level that's wanted.

import ./kernel { Tally }

fn is_scale(x: F64) -> Bool { x.is_finite() and x > 0.0 }

fn is_close(a: F64, b: F64, tolerance: F64) -> Bool {
  a <= (1.0 + tolerance) * b and b <= (1.0 + tolerance) * a
}

pub simd fn find_bad_scale(scales: [F64]) -> Int? {
  scales.find_where(scale => not is_scale(scale))
}

// Some channels' last gains, at a block's first sample and at the sample just after it.
pub data Gains { at_start: [F64], at_end: [F64] }

// Gives each channel the scale that would bring each part of its usable samples to a root mean
// square of `level`, once they're multiplied by its gain at the end. They were measured before they
// were rounded, so one block is enough to recover from a scale that clipped or erased them all. A
// scale that's already close to that one stays as it is.
//
// A channel with nothing to measure has no power in its tally, and keeps scale * gain instead. That
// has no tolerance, since small changes of gain would add up, with no measurement to notice them.
// Either kind keeps its scale if the new one wouldn't be a finite number above zero.
pub simd fn recommend(
  level: F64,
  tolerance: F64,
  tallies: [Tally],
  gains: Gains,
  scales: [F64],
  edit next_scales: [F64],
) {
  require tallies.size == scales.size,
    gains.at_start.size == scales.size,
    gains.at_end.size == scales.size,
    next_scales.size == scales.size

  claim every i in 0..scales.size {
    identical(
      next_scales[i],
      plain_recommendation(
        level,
        tolerance,
        tallies[i],
        gains.at_start[i],
        gains.at_end[i],
        scales[i],
      ),
    )
  }

  // `next_scales` holds the mean squares at first, so that the second loop can be vectorized.
  for i, tally in tallies {
    // Both give the same number, but an Int is much quicker to convert.
    power = if Int.of(tally.power) is some(small) { F64(small) } else { F64(tally.power) }
    next_scales[i] = power / (2.0 * F64(tally.usable))
  }

  // A channel with nothing to measure divides by zero here, and so keeps its scale.
  var has_new_gain = false
  for i in 0..scales.size {
    invariant has_new_gain or every j in 0..i { gains.at_start[j] == gains.at_end[j] }
    invariant every j in 0..i {
      identical(
        next_scales[j],
        plain_recommendation(
          level,
          tolerance,
          tallies[j],
          gains.at_start[j],
          gains.at_end[j],
          scales[j],
        ),
      )
        or (tallies[j].power == 0
          and gains.at_start[j] != gains.at_end[j]
          and identical(next_scales[j], scales[j]))
    }

    invariant every j in i..scales.size {
      identical(next_scales[j], F64(tallies[j].power) / (2.0 * F64(tallies[j].usable)))
    }

    scale = level / (next_scales[i].sqrt() * gains.at_end[i])
    is_worth_changing = is_scale(scale) and not is_close(scale, scales[i], tolerance)
    next_scales[i] = if is_worth_changing { scale } else { scales[i] }
    has_new_gain |= gains.at_start[i] != gains.at_end[i]
  }

  if not has_new_gain { return }
  for i, tally in tallies {
    if tally.power == 0 and gains.at_start[i] != gains.at_end[i] {
      scale = times_ratio(scales[i], gains.at_start[i], gains.at_end[i])
      if is_scale(scale) { next_scales[i] = scale }
    }
  }
}

// Returns x * numerator / denominator. The exponents are added up apart, since a product or a ratio
// of two of them can overflow or vanish when the answer doesn't.
fn times_ratio(x: F64, numerator: F64, denominator: F64) -> F64 {
  (x_digits, x_exponent) = x.frexp()
  (top_digits, top_exponent) = numerator.frexp()
  (bottom_digits, bottom_exponent) = denominator.frexp()
  (x_digits * top_digits / bottom_digits).ldexp(x_exponent + top_exponent - bottom_exponent)
}

pub spec fn plain_recommendation(
  level: F64,
  tolerance: F64,
  tally: Tally,
  start_gain: F64,
  end_gain: F64,
  scale: F64,
) -> F64 {
  opaque

  claim if tally.power == 0 { identical(result, kept_scale(scale, start_gain, end_gain)) }
  claim identical(result, scale) or 0.0 < result < F64.infinity()

  if tally.power == 0 { return kept_scale(scale, start_gain, end_gain) }
  wanted = level / ((F64(tally.power) / (2.0 * F64(tally.usable))).sqrt() * end_gain)
  if 0.0 < wanted < F64.infinity() and are_apart(wanted, scale, tolerance) { wanted } else { scale }
}

// Whether one of two scales is more than (1 + tolerance) times the other.
pub spec fn are_apart(a: F64, b: F64, tolerance: F64) -> Bool {
  not (a <= (1.0 + tolerance) * b and b <= (1.0 + tolerance) * a)
}

pub proof fn tolerance_decides(
  level: F64,
  tolerance: F64,
  tally: Tally,
  start_gain: F64,
  end_gain: F64,
  scale: F64,
) {
  require 0.0 <= tolerance <= 1.0, 0.0 < scale < F64.infinity()

  spec exact = plain_recommendation(level, 0.0, tally, start_gain, end_gain, scale)
  claim identical(
    plain_recommendation(level, tolerance, tally, start_gain, end_gain, scale),
    if tally.power == 0 or are_apart(exact, scale, tolerance) { exact } else { scale },
  )

  wanted = level / ((F64(tally.power) / (2.0 * F64(tally.usable))).sqrt() * end_gain)
  if tally.power != 0 and 0.0 < wanted < F64.infinity() {
    only_equals_are_close_at_zero(wanted, scale)
  }
}

// So a tolerance of 0 changes no recommendation.
proof fn only_equals_are_close_at_zero(a: F64, b: F64) {
  require 0.0 < a < F64.infinity(), 0.0 < b < F64.infinity()

  claim are_apart(a, b, 0.0) or identical(a, b)
}

// The scale that keeps scale * gain as it was.
pub spec fn kept_scale(scale: F64, start_gain: F64, end_gain: F64) -> F64 {
  wanted = if start_gain == end_gain { scale } else { times_ratio(scale, start_gain, end_gain) }
  if 0.0 < wanted < F64.infinity() { wanted } else { scale }
}
