const quarter_turn = u64(1) << 62

test "magnitudes, worked by hand" {
  expect Magnitude.of(1.0) == Magnitude { mantissa: 16384, shift: 14 }
  expect Magnitude.of(0.75) == Magnitude { mantissa: 24576, shift: 15 }
  expect Magnitude.of(1.0.ldexp(-20)) == Magnitude { mantissa: 1024, shift: 30 }
  expect Magnitude.of(each(0.0, 5e-324)).mantissa == 0
  expect Magnitude.of(each(16383.9, 16384.0, F64.infinity()))
    == Magnitude { mantissa: 32767, shift: 1 }
}

test "a magnitude keeps 15 bits of its factor" (digits: u32) {
  for exponent in -16..14 {
    factor = (1.0 + F64(digits).ldexp(-32)).ldexp(exponent)
    magnitude = Magnitude.of(factor)
    lost = factor - F64(magnitude.mantissa).ldexp(-magnitude.shift)
    expect 0.0 <= lost < factor / 16384.0
  }
}

test "whole turns are dropped" {
  expect phase_of(each(0.0, -3.0, 1e300)) == 0
  expect phase_of(each(0.25, 7.25, -0.75)) == quarter_turn
  expect phase_of(each(0.5, -0.5)) == 2 * quarter_turn
}

test "a tiny drift is as exact backward as forward" {
  expect phase_of(1e-18) == 18
  expect phase_of(-1e-18) == 0 -% u64(18)
}

test "a phase rounds to the nearest angle" {
  expect nearest_angle(one_angle / 2 - 1) == 0
  expect nearest_angle(one_angle / 2) == 1
  expect nearest_angle(u64.max_value()) == 0
  expect circle[nearest_angle(quarter_turn)] == Phasor { cos: 0, sin: 32767 }
  expect circle[nearest_angle(2 * quarter_turn)] == Phasor { cos: -32768, sin: 0 }
}

fn plain_magnitude(factor: F64) -> Magnitude {
  if factor >= 16384.0 { return Magnitude { mantissa: 32767, shift: 1 } }
  shift = min(15 - factor.frexp().1, 30)
  mantissa = factor.ldexp(shift).floor().to_int() else panic("the factor is finite")
  Magnitude { mantissa: i16(mantissa), shift }
}

test "a magnitude of any size is the one that frexp gives" (digits: u64) {
  for exponent in -1074..1024 {
    factor = (1.0 + F64(digits >> 12).ldexp(-52)).ldexp(exponent)
    expect Magnitude.of(factor) == plain_magnitude(factor)
  }
}

test "a finite number of turns has a phase, however large or small" (digits: u64) {
  for exponent in -1074..1024 {
    for part in [1.0, -1.5, 1.0 + F64(digits >> 12).ldexp(-52)] {
      expect phase_of(part.ldexp(exponent)) is not none
    }
  }
}

test "a number of turns that isn't finite has no phase" {
  expect phase_of(each(F64.nan(), F64.infinity(), -F64.infinity())) is none
}
