// The plain fixed-point version of a sample's arithmetic, which the vector code is proved to match.
//
// It's only for proofs, so its numbers are exact and none of them wraps, apart from a phase. It
// shares the table of the unit circle with the vector code, and must call none of its functions.

import ./group { Rounded, Sample }
import ./weight { Magnitude, Shift, Weight, circle }

pub spec data Complex { re: Int, im: Int }

// What becomes of a sample, and the power that it adds to its channel's measurement.
pub spec data Outcome { rounded: Rounded, is_flagged: Bool, is_clipped: Bool, power: u32 }

pub spec fn Outcome.is_written_as(self, rounded: Rounded, flag: Bool) -> Bool {
  rounded == @rounded and flag == @is_flagged
}

pub spec fn blanked() -> Outcome {
  Outcome { rounded: Rounded { re: 0, im: 0 }, is_flagged: true, is_clipped: false, power: 0 }
}

pub spec fn corrected(sample: Sample, magnitude: Magnitude, phase: u64) -> Outcome {
  spec unrounded = times(sample, factor(magnitude.mantissa, phase))

  // It never wraps: neither part changes its sign, or is -128.
  claim result.rounded.re * unrounded.re.sign() >= 0, result.rounded.im * unrounded.im.sign() >= 0
  claim result.rounded.re > -128, result.rounded.im > -128

  // It's within half a step unless it counts as a clip, and then it's as strong as it can be.
  claim if result.is_clipped {
    Int(result.rounded.re).abs() == 127 or Int(result.rounded.im).abs() == 127
  } else {
    is_nearest(result.rounded.re, unrounded.re, magnitude.shift)
      and is_nearest(result.rounded.im, unrounded.im, magnitude.shift)
  }

  // Clipping one part doesn't disturb the other.
  claim is_nearest_or_cut(result.rounded.re, unrounded.re, magnitude.shift)
  claim is_nearest_or_cut(result.rounded.im, unrounded.im, magnitude.shift)

  exact = product(sample, magnitude, phase)
  Outcome {
    rounded: exact.clipped(),
    is_flagged: false,
    is_clipped: exact.is_too_strong(),
    power: u32(power(sample)),
  }
}

spec fn is_nearest(steps: Int, n: Int, shift: Shift) -> Bool {
  2 * ((steps << shift) - n).abs() <= 1 << shift
}

spec fn is_nearest_or_cut(steps: Int, n: Int, shift: Shift) -> Bool {
  is_nearest(steps, n, shift) or (steps == 127 * n.sign() and n.abs() > 127 << shift)
}

// What becomes of a run's sample `n`. A run with no weight is blanked.
pub spec fn outcome(sample: Sample, weighting: Weight?, n: Int) -> Outcome {
  weight = weighting else return blanked()
  corrected(sample, weight.magnitude, phase_at(weight, n))
}

// Each of a run's samples times its weight, in output steps, before it's clipped.
pub spec fn products(samples: [Sample], weight: Weight) -> List<Complex> {
  opaque

  claim result.size == samples.size
  claim every n in 0..samples.size {
    result[n] == product(samples[n], weight.magnitude, phase_at(weight, n))
  }

  range_list(0, samples.size).map(n => product(samples[n], weight.magnitude, phase_at(weight, n)))
}

pub spec fn product(sample: Sample, magnitude: Magnitude, phase: u64) -> Complex {
  opaque
  times(sample, factor(magnitude.mantissa, phase)).shifted(magnitude.shift)
}

// The phase of a run's sample `n`, in units of 2^-64 of a turn.
pub spec fn phase_at(weight: Weight, n: Int) -> u64 { u64.wrap(weight.phase + weight.drift * n) }

// Which of the circle's 4,096 angles is nearest.
pub spec fn angle(phase: u64) -> Int { (phase + (1 << 51)) / (1 << 52) % 4096 }

// A mantissa, turned by a phase.
pub spec fn factor(mantissa: Int, phase: u64) -> Complex {
  phasor = circle[angle(phase)]
  Complex { re: fraction_of(mantissa, phasor.cos), im: fraction_of(mantissa, phasor.sin) }
}

// n * fraction / 2^15, to the nearest whole number. A tie rounds upward.
pub spec fn fraction_of(n: Int, fraction: Int) -> Int { (fraction * n + 16384).floor_div(32768) }

pub spec fn times(sample: Sample, factor: Complex) -> Complex {
  Complex {
    re: sample.re * factor.re - sample.im * factor.im,
    im: sample.re * factor.im + sample.im * factor.re,
  }
}

pub spec fn Complex.shifted(self, shift: Shift) -> Complex {
  Complex { re: shift_rounding(@re, shift), im: shift_rounding(@im, shift) }
}

// n / 2^shift, to the nearest whole number. A tie rounds away from zero.
pub spec fn shift_rounding(n: Int, shift: Shift) -> Int {
  claim is_nearest(result, n, shift), result * n.sign() >= 0 by { cases shift }

  steps = (n.abs() + (1 << (shift - 1))) / (1 << shift)
  if n < 0 { -steps } else { steps }
}

pub spec fn Complex.clipped(self) -> Rounded {
  Rounded { re: i8(@re.clamp(-127, 127)), im: i8(@im.clamp(-127, 127)) }
}

pub spec fn Complex.is_too_strong(self) -> Bool { not @is_within(127) }

pub spec fn Complex.is_within(self, most: Int) -> Bool {
  -most <= @re <= most and -most <= @im <= most
}

pub spec fn clips(products: [Complex]) -> Int { products.count(z => z.is_too_strong()) }

pub spec fn power(sample: Sample) -> Int {
  claim 0 <= result <= 1 << 31

  Int(sample.re) * sample.re + Int(sample.im) * sample.im
}

// How many samples aren't (0, 0).
pub spec fn usable(samples: [Sample]) -> Int { samples.count(sample => power(sample) > 0) }

pub spec fn total_power(samples: [Sample]) -> Int {
  claim 0 <= result <= samples.size << 31

  samples.sum(sample => power(sample))
}
