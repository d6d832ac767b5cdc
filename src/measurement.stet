// Decides whether a block has left a channel anything to measure, for its next scale and limit.

import ./kernel { Tally, TotalPower }

// This many usable samples are worth measuring, however many burst samples there were. Fewer are
// too, if there are at most `most_burst_per_usable` burst samples for each.
const enough_usable = 16
const most_burst_per_usable = 3

// How many usable samples a channel had, and their total power.
pub data Measurement { usable: Size, power: TotalPower } where usable > 0

// Returns none if there's nothing to measure. That's when no sample is usable, or when bursts have
// left so few that a weak one could set the scale and the limit, and ruin the clean blocks after.
pub inline fn measure(tally: Tally, burst: Int) -> Measurement? {
  Tally { usable, power, .. } = tally
  if usable >= enough_usable or (usable > 0 and burst <= most_burst_per_usable * usable) {
    Measurement { usable, power }
  } else {
    none
  }
}

// The mean square of one part of a sample.
pub inline fn Measurement.mean_square(self) -> F64 {
  // Both give the same number, but an Int is much quicker to convert.
  power = if Int.of(@power) is some(small) { F64(small) } else { F64(@power) }
  power / (2.0 * F64(@usable))
}
