// The fixed-point form of what a sample is multiplied by: a magnitude, and a phase that drifts.

import math { tau }

// An angle, in units of 2^-64 of a turn. Sums and products of phases are meant to wrap.
pub type Phase = u64

// A phase is rounded to one of 4,096 angles before it's used, which moves it by at most 0.044
// degrees. Their table is 16 KB.
const angle_bits = 12
const angle_count = 1 << angle_bits
pub const one_angle: Phase = 1 << (64 - angle_bits)

pub type Angle = Int where 0 <= it < angle_count

// A point on the unit circle, in units of 2^-15.
pub data Phasor { cos: i16, sin: i16 }

// The circle goes on a little past a whole turn, so that this many angles can be read from any
// start.
pub const window_size = 16
const circle_size = angle_count + window_size - 1

pub const circle: [Phasor; circle_size] = unit_circle()

// A proof can't work out sines, so the build checks the finished table.
const is_circle_repeated = circle[angle_count..] == circle[..window_size - 1]

pub proof fn circle_repeats(at: Int) {
  require 0 <= at < circle_size

  claim circle[at] == circle[at % angle_count]

  prove is_circle_repeated
}

const is_circle_round =
  circle.all(phasor => Int(phasor.cos) * phasor.cos + Int(phasor.sin) * phasor.sin <= 32769 * 32769)

pub proof fn circle_is_round(at: Int) {
  require 0 <= at < circle_size

  claim Int(circle[at].cos) * circle[at].cos + Int(circle[at].sin) * circle[at].sin <= 32769 * 32769

  prove is_circle_round
}

// With a larger shift, rounding would take `bounds.largest_product` past an i32.
const max_shift = 30

pub type Shift = Int where 1 <= it <= max_shift
pub type Mantissa = i16 where it >= 0

// The number mantissa / 2^shift.
pub data Magnitude { mantissa: Mantissa, shift: Shift }

// What a run of samples is multiplied by. Sample n of the run is turned by phase + n * drift.
pub data Weight { magnitude: Magnitude, phase: Phase, drift: Phase }

// Keeps the top 15 bits of a factor, or fewer if it's under 2^-16.
//
// A factor of 2^14 or more gets the largest magnitude that there is. Either would clip every sample
// that isn't zero, so the clipping counts show it.
pub inline fn Magnitude.of(factor: F64) -> Magnitude {
  require factor >= 0.0

  // Cut to 15 bits, the factor is digits * 2^(exponent - 15). Unlike frexp, this can be vectorized.
  bits = factor.bits()
  exponent = Int((bits >> 52) & 0x7ff) - 1022
  digits = (1 << 14) | Int((bits >> 38) & 0x3fff)
  shift = (15 - exponent).clamp(1, max_shift)
  mantissa = if exponent >= 15 { 32767 } else { digits >> (15 - exponent - max_shift).clamp(0, 15) }
  Magnitude { mantissa: i16(mantissa), shift }
}

// Converts a number of turns, and drops the whole ones. It's none if the number isn't finite.
pub fn phase_of(turns: F64) -> Phase? {
  tested claim (result is not none) == turns.is_finite()

  // Taking off the nearest whole number, and not the floor, keeps every bit of a tiny negative
  // drift.
  fraction = turns - turns.round()
  halved = try fraction.ldexp(63).round().to_int()
  u64.wrap(halved) *% 2
}

pub inline fn nearest_angle(phase: Phase) -> Angle {
  Int((phase +% one_angle / 2) >> (64 - angle_bits))
}

// Returns the weight for what's left of a run after its first `count` samples.
pub fn Weight.after(self, count: Size) -> Weight {
  Weight { ..self, phase: @phase +% @drift *% u64(count) }
}

fn unit_circle() -> [Phasor; circle_size] {
  var phasors = [Phasor { cos: 0, sin: 0 }; circle_size]
  for angle in 0..circle_size {
    radians = tau * F64(angle % angle_count) / F64(angle_count)
    phasors[angle] = Phasor { cos: to_q15(radians.cos()), sin: to_q15(radians.sin()) }
  }

  phasors
}

// An i16 has no room for +1, which becomes the number just under it.
fn to_q15(x: F64) -> i16 { i16((x * 32768.0).round().to_int_clamped(-32768, 32767)) }
