// The plain fixed-point version of a sample's arithmetic, which the vector code is proved to match.
//
// It's only for proofs, so its numbers are exact and none of them wraps, apart from a phase. It
// shares the table of the unit circle with the vector code, and has to share nothing else.

import ./group { Sample }
import ./weight { Weight, circle }

pub spec data Complex { re: Int, im: Int }

// The phase of a run's sample `n`, in units of 2^-64 of a turn.
pub spec fn phase_at(weight: Weight, n: Int) -> u64 { u64.wrap(weight.phase + weight.drift * n) }

// Which of the circle's 4,096 angles is nearest.
pub spec fn angle(phase: u64) -> Int { (phase + (1 << 51)) / (1 << 52) % 4096 }

// A mantissa, turned by a phase.
pub spec fn factor(mantissa: Int, phase: u64) -> Complex {
  phasor = circle[angle(phase)]
  Complex { re: fraction_of(mantissa, phasor.cos), im: fraction_of(mantissa, phasor.sin) }
}

// n * fraction / 2^15, to the nearest whole number. A tie rounds upward.
pub spec fn fraction_of(n: Int, fraction: Int) -> Int { (fraction * n + 16384).floor_div(32768) }

pub spec fn power(sample: Sample) -> Int { Int(sample.re) * sample.re + Int(sample.im) * sample.im }

pub spec fn total_power(samples: [Sample]) -> Int { samples.sum(sample => power(sample)) }
