// Chooses the scale that brings a channel to the level that's wanted.

import ./calibration { Gain }

// What was measured of a channel's unflagged samples, as they came in. Measuring them before
// they're rounded means that one block is enough to recover from a scale that clipped or erased
// them all.
pub data Measurement {
  count: Size = 0,

  // The sum of re^2 + im^2.
  power: i128 = 0,
}

pub fn is_scale(x: F64) -> Bool { x.is_finite() and x > 0.0 }

// Returns the scale that would give each part of these samples a root mean square of `level`, once
// they're multiplied by a gain. It's none if there is no such scale: the channel was silent or
// wholly flagged, or it's about to be blanked and so has no gain.
pub fn Measurement.scale_for(self, level: F64, gain: Gain?) -> F64? {
  if @count == 0 or @power == 0 { return none }

  rms = (F64(@power) / (2.0 * F64(@count))).sqrt()
  scale = level / (rms * (try gain).amplitude)
  if is_scale(scale) { scale } else { none }
}
