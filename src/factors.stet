// Finds the complex number that each sample of a group is multiplied by.

import ./group { Pairs, joined, lanes, scaled, split }
import ./weight {
  Angle, Mantissa, Phase, Phasor, Weight, circle, nearest_angle, one_angle, window_size,
}

// In each lane, a sample's dot product with `for_re` is the real part of its product, and likewise
// with `for_im`.
pub data Factors { for_re: Pairs, for_im: Pairs }

pub inline fn Factors.of(phasors: [Phasor], mantissa: Mantissa) -> Factors {
  require phasors.size == lanes

  var pairs: Pairs = [0; 2 * lanes], for_re: Pairs = [0; 2 * lanes], for_im: Pairs = [0; 2 * lanes]
  for k in 0..lanes {
    (pairs[2 * k], pairs[2 * k + 1]) = (phasors[k].cos, phasors[k].sin)
  }

  pairs = scaled(pairs, mantissa)
  for k in 0..2 * lanes {
    for_re[k] = pairs[k] *% (if k % 2 == 0 { i16(1) } else { -1 })
  }

  for k in 0..lanes {
    (for_im[2 * k], for_im[2 * k + 1]) = (pairs[2 * k + 1], pairs[2 * k])
  }

  Factors { for_re, for_im }
}

// The factors for 16 neighboring angles. A real cable drifts so slowly that many samples in a row
// use no others, and then one shuffle does the work of 16 lookups in the circle.
pub type Window {
  choices: Factors,

  // Each lane's phase, measured from the window's edge and magnified, so that its top four bits
  // pick a choice. No bit of the phase is dropped, so it's always the angle that the circle would
  // give.
  places: [u64; lanes],

  // How far the places move from one group to the next.
  step: u64,
}

const magnification = (u64(1) << 60) / one_angle

// Whether a weight's window has the angles of its first `count` samples, whatever its phase.
pub inline fn Window.covers(weight: Weight, count: Size) -> Bool {
  require count > 1

  limit = Int(one_angle) * (window_size - 1) / (count - 1)
  -limit <= Int.wrap(weight.drift) <= limit
}

pub inline fn Window.of(weight: Weight) -> Window {
  lowest = lowest_angle(weight)
  first = (room_below(weight) | ((weight.phase +% one_angle / 2) % one_angle)) *% magnification
  drift = weight.drift *% magnification

  var places = [u64(0); lanes]
  for k in 0..lanes { places[k] = first +% u64(k) *% drift }
  choices = Factors.of(circle[lowest..lowest + window_size], weight.magnitude.mantissa)
  Window { choices, places, step: drift *% lanes }
}

// The samples that stream past keep pushing the circle out of the fastest cache.
pub inline fn Window.prefetch(weight: Weight) {
  circle.prefetch(lowest_angle(weight))
  circle.prefetch(lowest_angle(weight) + window_size - 1)
}

inline fn lowest_angle(weight: Weight) -> Angle {
  nearest_angle(weight.phase -% room_below(weight))
}

// The first sample's angle is its window's lowest, or its highest if the drift is backward.
inline fn room_below(weight: Weight) -> Phase {
  u64.wrap(Int.wrap(weight.drift) >> 63) & (one_angle * (window_size - 1))
}

// Returns a group's factors, and moves on to the next group.
pub inline fn Window.next(edit self) -> Factors {
  var tops = [u32(0); lanes]
  for k in 0..lanes { tops[k] = u32(@places[k] >> 32) }
  for k in 0..lanes { @places[k] = @places[k] +% @step }
  Factors { for_re: chosen(@choices.for_re, tops), for_im: chosen(@choices.for_im, tops) }
}

inline fn chosen(choices: Pairs, tops: [u32; lanes]) -> Pairs {
  words = joined(choices)
  var picked = [u32(0); lanes]
  for k in 0..lanes { picked[k] = words[Int(tops[k] >> 28)] }
  split(picked)
}
