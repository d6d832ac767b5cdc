// Chooses the scale that brings a channel to the level that's wanted.

import ./batch { max_channels }
import ./findings { Findings, Measurement }

fn is_scale(x: F64) -> Bool { x.is_finite() and x > 0.0 }

fn is_close(a: F64, b: F64, tolerance: F64) -> Bool {
  a <= (1.0 + tolerance) * b and b <= (1.0 + tolerance) * a
}

pub simd fn find_bad_scale(scales: [F64]) -> Int? {
  scales.find_where(scale => not is_scale(scale))
}

// Some channels' last gains, at a block's first sample and at the sample just after it.
pub data Gains { at_start: [F64], at_end: [F64] }

// Recommends a scale for each of a batch's channels.
pub simd fn recommend_scales(
  level: F64,
  tolerance: F64,
  findings: Findings,
  gains: Gains,
  scales: [F64],
  edit next_scales: [F64],
) {
  require scales.size <= max_channels,
    findings.has_channels(scales.size),
    next_scales.size == scales.size
  require gains.at_start.size == scales.size, gains.at_end.size == scales.size

  claim every i in 0..scales.size {
    identical(
      next_scales[i],
      plain_recommendation(
        level,
        tolerance,
        findings.measurement(i),
        gains.at_start[i],
        gains.at_end[i],
        scales[i],
      ),
    )
  }

  // For a measured channel, `next_scales` has the mean square at first, so that the second loop can
  // be vectorized.
  var are_measured = [true; max_channels]
  for i in 0..scales.size {
    if findings.measurement(i) is some(measured) {
      next_scales[i] = measured.mean_square()
    } else {
      are_measured[i] = false
      next_scales[i] = follow_gain(scales[i], gains.at_start[i], gains.at_end[i])
    }
  }

  for i in 0..scales.size {
    scale = reach_level(level, tolerance, next_scales[i], gains.at_end[i], scales[i])
    next_scales[i] = if are_measured[i] { scale } else { next_scales[i] }
  }
}

// Returns the scale that would bring each part of a measured channel's usable samples to a root
// mean square of `level`, at this gain. They were measured before they were rounded, so one block
// is enough to recover from a scale that clipped or erased them all. The given scale stays if it's
// already close, or if the new one wouldn't be a finite number above zero.
inline fn reach_level(level: F64, tolerance: F64, mean_square: F64, gain: F64, given: F64) -> F64 {
  scale = level / (mean_square.sqrt() * gain)
  if is_scale(scale) and not is_close(scale, given, tolerance) { scale } else { given }
}

// A channel with nothing to measure keeps scale * gain, if any scale can. That has no tolerance,
// since small changes of gain would add up, with no measurement to notice them.
inline fn follow_gain(given: F64, start_gain: F64, end_gain: F64) -> F64 {
  if start_gain == end_gain { return given }
  scale = times_ratio(given, start_gain, end_gain)
  if is_scale(scale) { scale } else { given }
}

// Returns x * numerator / denominator. The exponents are added up apart, since a product or a ratio
// of two of them can overflow or vanish when the answer doesn't.
fn times_ratio(x: F64, numerator: F64, denominator: F64) -> F64 {
  (x_digits, x_exponent) = x.frexp()
  (top_digits, top_exponent) = numerator.frexp()
  (bottom_digits, bottom_exponent) = denominator.frexp()
  (x_digits * top_digits / bottom_digits).ldexp(x_exponent + top_exponent - bottom_exponent)
}

pub spec fn plain_recommendation(
  level: F64,
  tolerance: F64,
  measurement: Measurement?,
  start_gain: F64,
  end_gain: F64,
  scale: F64,
) -> F64 {
  opaque

  claim if measurement is none { identical(result, kept_scale(scale, start_gain, end_gain)) }
  claim identical(result, scale) or 0.0 < result < F64.infinity()

  measured = measurement else return kept_scale(scale, start_gain, end_gain)
  wanted = level / ((F64(measured.power) / (2.0 * F64(measured.usable))).sqrt() * end_gain)
  if 0.0 < wanted < F64.infinity() and are_apart(wanted, scale, tolerance) { wanted } else { scale }
}

// Whether one of two scales is more than (1 + tolerance) times the other.
pub spec fn are_apart(a: F64, b: F64, tolerance: F64) -> Bool {
  not (a <= (1.0 + tolerance) * b and b <= (1.0 + tolerance) * a)
}

pub proof fn tolerance_decides(
  level: F64,
  tolerance: F64,
  measurement: Measurement?,
  start_gain: F64,
  end_gain: F64,
  scale: F64,
) {
  require 0.0 <= tolerance <= 1.0, 0.0 < scale < F64.infinity()

  spec exact = plain_recommendation(level, 0.0, measurement, start_gain, end_gain, scale)
  claim identical(
    plain_recommendation(level, tolerance, measurement, start_gain, end_gain, scale),
    if measurement is none or are_apart(exact, scale, tolerance) { exact } else { scale },
  )

  if measurement is some(measured) {
    wanted = level / ((F64(measured.power) / (2.0 * F64(measured.usable))).sqrt() * end_gain)
    if 0.0 < wanted < F64.infinity() { only_equals_are_close_at_zero(wanted, scale) }
  }
}

// So a tolerance of 0 changes no recommendation.
proof fn only_equals_are_close_at_zero(a: F64, b: F64) {
  require 0.0 < a < F64.infinity(), 0.0 < b < F64.infinity()

  claim are_apart(a, b, 0.0) or identical(a, b)
}

// The scale that keeps scale * gain as it was.
pub spec fn kept_scale(scale: F64, start_gain: F64, end_gain: F64) -> F64 {
  wanted = if start_gain == end_gain { scale } else { times_ratio(scale, start_gain, end_gain) }
  if 0.0 < wanted < F64.infinity() { wanted } else { scale }
}
