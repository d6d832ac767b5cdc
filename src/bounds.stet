// How large a sample's product can be, which is why the kernel's shortcuts are safe.

import ./group { Sample }
import ./plain { Complex, factor, power, times }
import ./weight { Mantissa, circle, circle_is_round }

// Half of 2^30 can be added to this for rounding, and it still fits in an i32.
pub const largest_product = 46_341 * 32_769

pub proof fn product_fits(sample: Sample, mantissa: Mantissa, phase: u64) {
  claim times(sample, factor(mantissa, phase)).is_within(largest_product)

  product_is_bounded(sample, 46_341, mantissa, phase)
}

pub proof fn product_is_bounded(sample: Sample, amplitude: Int, mantissa: Mantissa, phase: u64) {
  require amplitude >= 0, power(sample) <= amplitude * amplitude

  claim times(sample, factor(mantissa, phase)).is_within(amplitude * (Int(mantissa) + 2))

  turned = factor(mantissa, phase)
  longest = Int(mantissa) + 2
  factor_is_short(mantissa, phase)
  prove squared(times(sample, turned)) == power(sample) * squared(turned)
  mul_monotonic(squared(turned), longest * longest, amplitude * amplitude)
}

// Rounding makes a factor at most 2 longer than its mantissa.
proof fn factor_is_short(mantissa: Mantissa, phase: u64) {
  claim squared(factor(mantissa, phase)) <= (Int(mantissa) + 2) * (Int(mantissa) + 2)

  angle = plain.angle(phase)
  circle_is_round(angle)
  (cos, sin, m) = (Int(circle[angle].cos), Int(circle[angle].sin), Int(mantissa))
  rounding_adds_little(m, cos, plain.fraction_of(m, cos))
  rounding_adds_little(m, sin, plain.fraction_of(m, sin))
  mul_monotonic(cos * cos + sin * sin, 32769 * 32769, m * m)
}

proof fn rounding_adds_little(m: Int, fraction: Int, part: Int) {
  require m >= 0, -32768 <= fraction <= 32768, -16384 <= 32768 * part - fraction * m <= 16384

  claim (1 << 30) * part * part <= fraction * fraction * m * m + (1 << 30) * m + (1 << 28)
}

spec fn squared(z: Complex) -> Int {
  claim result >= 0

  z.re * z.re + z.im * z.im
}
