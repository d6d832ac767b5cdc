// The plain fixed-point version of one sample's arithmetic. It calls nothing of the package's, and
// its integers are wide enough that nothing but a phase wraps.

import math { tau }

pub data Product { re: Int, im: Int, is_clipped: Bool }

// Returns (re + i * im) * mantissa / 2^shift, turned by phase / 2^64 turns, in eight bits.
pub fn multiply(re: Int, im: Int, mantissa: Int, shift: Int, phase: u64) -> Product {
  angle = Int((i128(phase) + (1 << 51)) / (1 << 52) % 4096)
  radians = tau * F64(angle) / 4096.0
  cos = (in_15_bits(radians.cos()) * mantissa + 16384).floor_div(32768)
  sin = (in_15_bits(radians.sin()) * mantissa + 16384).floor_div(32768)

  new_re = divide_rounding(re * cos - im * sin, 1 << shift)
  new_im = divide_rounding(re * sin + im * cos, 1 << shift)
  Product {
    re: new_re.clamp(-127, 127),
    im: new_im.clamp(-127, 127),
    is_clipped: new_re.abs() > 127 or new_im.abs() > 127,
  }
}

fn in_15_bits(x: F64) -> Int {
  min((x * 32768.0).round().to_int() else panic("x is small"), 32767)
}

// Rounds to the nearest whole number, and a tie away from zero.
fn divide_rounding(n: Int, divisor: Int) -> Int { n.sign() * ((n.abs() + divisor / 2) / divisor) }
