// Finds the complex number that each sample of a group is multiplied by.

part proofs/factors

import ./group { Pairs, exact_dot, joined, lanes, scaled, split }
import ./plain { Complex, fraction_of }
import ./weight {
  Angle, Mantissa, Phase, Phasor, Weight, circle, circle_repeats, nearest_angle, one_angle,
  window_size,
}

// In each lane, a sample's dot product with `for_re` is the real part of its product, and likewise
// with `for_im`.
pub data Factors { for_re: Pairs, for_im: Pairs }

pub spec fn Factors.has(self, lane: Int, factor: Complex) -> Bool {
  @for_re[2 * lane] == factor.re
    and @for_re[2 * lane + 1] == -factor.im
    and @for_im[2 * lane] == factor.im
    and @for_im[2 * lane + 1] == factor.re
}

// A lane's two dot products, in exact numbers.
pub spec fn Factors.times(self, parts: Pairs, lane: Int) -> Complex {
  Complex { re: exact_dot(parts, @for_re, lane), im: exact_dot(parts, @for_im, lane) }
}

// Whether these are the factors for the group at `at`, in a run of `count` samples.
pub spec fn Factors.are_for(self, weight: Weight, at: Int, count: Int) -> Bool {
  every k in 0..lanes {
    at + k >= count
      or @has(k, plain.factor(weight.magnitude.mantissa, plain.phase_at(weight, at + k)))
  }
}

spec fn Factors.are_of(self, phasors: [Phasor], mantissa: Int) -> Bool {
  every k in 0..lanes {
    @has(k, Complex {
      re: fraction_of(mantissa, phasors[k].cos),
      im: fraction_of(mantissa, phasors[k].sin),
    })
  }
}

pub inline fn Factors.of(phasors: [Phasor], mantissa: Mantissa) -> Factors {
  require phasors.size == lanes

  claim result.are_of(phasors, mantissa)

  var pairs: Pairs = [0; 2 * lanes], for_re: Pairs = [0; 2 * lanes], for_im: Pairs = [0; 2 * lanes]
  for k in 0..lanes {
    (pairs[2 * k], pairs[2 * k + 1]) = (phasors[k].cos, phasors[k].sin)
  }

  pairs = scaled(pairs, mantissa)
  for k in 0..2 * lanes {
    for_re[k] = pairs[k] *% (if k % 2 == 0 { i16(1) } else { -1 })
  }

  for k in 0..lanes {
    (for_im[2 * k], for_im[2 * k + 1]) = (pairs[2 * k + 1], pairs[2 * k])
  }

  Factors { for_re, for_im }
}

// The factors for 16 neighboring angles. A real cable drifts so slowly that many samples in a row
// use no others, and then one shuffle does the work of 16 lookups in the circle.
pub type Window {
  choices: Factors,

  // Each lane's phase, measured from the window's edge and magnified, so that its top four bits
  // pick a choice. No bit of the phase is dropped, so it's always the angle that the circle would
  // give.
  places: [u64; lanes],

  // How far the places move from one group to the next.
  step: u64,
}

const magnification = (u64(1) << 60) / one_angle

// Whether this is a weight's window, and its next group starts with the weight's sample `at`.
pub spec fn Window.is_at(self, weight: Weight, at: Int) -> Bool {
  lowest = lowest_angle(weight)
  @choices.are_of(circle[lowest..lowest + window_size], weight.magnitude.mantissa)
    and @step == u64.wrap(weight.drift * magnification * lanes)
    and every k in 0..lanes { @places[k] == place(weight, at + k) }
}

spec fn place(weight: Weight, n: Int) -> u64 {
  u64.wrap(first_place(weight) + weight.drift * n * magnification)
}

// Whether a weight's window has the angles of its first `count` samples, whatever its phase.
pub inline fn Window.covers(weight: Weight, count: Size) -> Bool {
  require count > 1

  claim if result {
    every n in 0..count { is_in_window(weight, n) }
  }

  limit = Int(one_angle) * (window_size - 1) / (count - 1)
  prove every n in 0..count {
    if -limit <= Int.wrap(weight.drift) <= limit { is_in_window(weight, n) }
  } by {
    short_turn_is_in_window(weight, n)
  }

  -limit <= Int.wrap(weight.drift) <= limit
}

// Whether a weight's first `count` samples all have the same angle, given that a window covers
// them.
pub inline fn has_one_angle(weight: Weight, count: Size) -> Bool {
  require count > 1
  proved require Window.covers(weight, count)

  claim every n in 0..count {
    if result {
      plain.angle(plain.phase_at(weight, n)) == plain.angle(weight.phase)
    }
  } by {
    (turn, last_turn) = (Int.wrap(weight.drift) * n, Int.wrap(weight.drift) * (count - 1))

    // A sample's phase is part of the way from the first one's to the last one's.
    prove plain.phase_at(weight, n) == weight.phase +% u64.wrap(turn)
    angle_lies_between(weight.phase, turn, last_turn)
  }

  nearest_angle(weight.phase) == nearest_angle(weight.after(count - 1).phase)
}

pub inline fn Window.of(weight: Weight) -> Window {
  claim result.is_at(weight, 0)

  lowest = lowest_angle(weight)
  first = first_place(weight)
  drift = weight.drift *% magnification

  var places = [u64(0); lanes]
  for k in 0..lanes { places[k] = first +% u64(k) *% drift }
  choices = Factors.of(circle[lowest..lowest + window_size], weight.magnitude.mantissa)
  Window { choices, places, step: drift *% lanes }
}

// The samples that stream past keep pushing the circle out of the fastest cache.
pub inline fn Window.prefetch(weight: Weight) {
  circle.prefetch(lowest_angle(weight))
  circle.prefetch(lowest_angle(weight) + window_size - 1)
}

inline fn first_place(weight: Weight) -> u64 {
  (room_below(weight) | ((weight.phase +% one_angle / 2) % one_angle)) *% magnification
}

inline fn lowest_angle(weight: Weight) -> Angle {
  nearest_angle(weight.phase -% room_below(weight))
}

// The first sample's angle is its window's lowest, or its highest if the drift is backward.
inline fn room_below(weight: Weight) -> Phase {
  u64.wrap(Int.wrap(weight.drift) >> 63) & (one_angle * (window_size - 1))
}

// Returns a group's factors, and moves on to the next group.
pub inline fn Window.next(edit self) -> Factors {
  claim result == (old self).factors()
  claim every weight: Weight {
    every at: Size {
      if (old self).is_at(weight, at) { @is_at(weight, at + lanes) }
    }
  }

  factors = @factors()
  for k in 0..lanes { @places[k] = @places[k] +% @step }
  factors
}

pub inline fn Window.factors(self) -> Factors {
  claim every weight: Weight {
    every at: Size {
      every k in 0..lanes {
        if @is_at(weight, at) and is_in_window(weight, at + k) {
          result.has(k, plain.factor(weight.magnitude.mantissa, plain.phase_at(weight, at + k)))
        }
      }
    }
  }

  var tops = [u32(0); lanes]
  for k in 0..lanes { tops[k] = u32(@places[k] >> 32) }
  Factors { for_re: chosen(@choices.for_re, tops), for_im: chosen(@choices.for_im, tops) }
}

inline fn chosen(choices: Pairs, tops: [u32; lanes]) -> Pairs {
  claim every k in 0..lanes {
    choice = Int(tops[k] >> 28)
    result[2 * k] == choices[2 * choice] and result[2 * k + 1] == choices[2 * choice + 1]
  }

  words = joined(choices)
  var picked = [u32(0); lanes]
  for k in 0..lanes { picked[k] = words[Int(tops[k] >> 28)] }
  split(picked)
}

// Whether a sample's place picks the very angle that the plain version looks up.
pub spec fn is_in_window(weight: Weight, n: Int) -> Bool {
  circle[lowest_angle(weight) + Int(place(weight, n) >> 60)]
    == circle[plain.angle(plain.phase_at(weight, n))]
}
