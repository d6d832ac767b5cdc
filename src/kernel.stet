// The vector code, which rotates, scales, rounds and measures a run of one channel's samples.
//
// A loop over `lanes` items is one or two instructions. Sums wrap only so that they need no guard:
// `max_shift` and `piece_size` keep each one in range, unless a comment says otherwise.

import ./weight { Mantissa, Phasor, Shift, Weight, circle, nearest_angle }

// A complex sample, as it comes in.
pub data Sample { re: i16, im: i16 }

// A corrected sample. Each part is from -127 to 127, so that a correlator can negate it.
pub data Rounded { re: i8, im: i8 }

pub const largest_part = 127

pub data Tally {
  // How many samples had either part cut down to fit.
  clipped: Int = 0,

  // The sum of re^2 + im^2, over the samples as they came in.
  power: i128 = 0,
}

const lanes = 16

// How many samples ahead to ask memory for. That reaches into the channels that come next.
const prefetch_distance = 1024

// A run is handled in pieces of this many samples, so that the lanes' counters can be narrow.
const piece_size = 256

// A complex number for each lane, with the two parts side by side. A sum of products over such a
// pair is a single instruction.
type Pairs = [i16; 2 * lanes]

type Counters {
  clipped: [u16; lanes] = [0; lanes],

  // One sample's power can fill 32 bits, so this sum does wrap. `power_high` adds up the top halves
  // of the same numbers, which is enough to recover what was lost.
  power_wrapped: [u32; lanes] = [0; lanes],
  power_high: [u32; lanes] = [0; lanes],
}

// Writes each sample times its weight to `out`, and adds the run to `tally`.
pub simd fn apply(samples: [Sample], weight: Weight, edit out: [Rounded], edit tally: Tally) {
  require out.size == samples.size

  for start in 0..samples.size by piece_size {
    end = min(start + piece_size, samples.size)
    apply_piece(samples[start..end], weight.after(start), edit out[start..end], edit tally)
  }
}

inline fn apply_piece(samples: [Sample], weight: Weight, edit out: [Rounded], edit tally: Tally) {
  require 0 < samples.size <= piece_size, out.size == samples.size

  mantissa = weight.magnitude.mantissa
  shift = weight.magnitude.shift

  // If a cable drifts slowly, most pieces have a single angle.
  if weight.steady_angle(samples.size) is some(angle) {
    factors = scaled([circle[angle]; lanes], mantissa)
    multiply_piece(samples, shift, edit out, edit tally, _ => factors)
    return
  }

  var phasors = [Phasor { cos: 0, sin: 0 }; piece_size + lanes], phase = weight.phase
  for i in 0..samples.size {
    phasors[i] = circle[nearest_angle(phase)]
    phase = phase +% weight.drift
  }

  multiply_piece(
    samples,
    shift,
    edit out,
    edit tally,
    at => scaled(phasors[at..at + lanes], mantissa),
  )
}

// `factors_at` gives the factors for the group of samples that starts at an index.
inline fn multiply_piece(
  samples: [Sample],
  shift: Shift,
  edit out: [Rounded],
  edit tally: Tally,
  factors_at: fn(Int) -> Pairs,
) {
  require samples.size <= piece_size, out.size == samples.size

  var counters = Counters {}, at: Size = 0
  while at + lanes <= samples.size {
    samples.prefetch(at + prefetch_distance)
    multiply(
      samples[at..at + lanes],
      factors_at(at),
      shift,
      edit out[at..at + lanes],
      edit counters,
    )
    at += lanes
  }

  // A short last group is padded with zeros, which have no power and never clip.
  if at < samples.size {
    var padded = [Sample { re: 0, im: 0 }; lanes], rounded = [Rounded { re: 0, im: 0 }; lanes]
    padded[..samples.size - at].copy_from(samples[at..])
    multiply(padded, factors_at(at), shift, edit rounded, edit counters)
    out[at..].copy_from(rounded[..samples.size - at])
  }

  tally.add(counters)
}

inline fn scaled(phasors: [Phasor], mantissa: Mantissa) -> Pairs {
  require phasors.size == lanes

  var pairs: Pairs = [0; 2 * lanes]
  for k in 0..lanes {
    (pairs[2 * k], pairs[2 * k + 1]) = (phasors[k].cos, phasors[k].sin)
  }

  for k in 0..2 * lanes {
    pairs[k] = i16.wrap((i32(pairs[k]) * i32(mantissa) + (1 << 14)) >> 15)
  }

  pairs
}

inline fn multiply(
  samples: [Sample],
  factors: Pairs,
  shift: Shift,
  edit out: [Rounded],
  edit counters: Counters,
) {
  require samples.size == lanes, out.size == lanes

  var parts: Pairs = [0; 2 * lanes], for_re: Pairs = [0; 2 * lanes], for_im: Pairs = [0; 2 * lanes]
  for k in 0..lanes {
    (parts[2 * k], parts[2 * k + 1]) = (samples[k].re, samples[k].im)
  }

  for k in 0..lanes {
    (for_re[2 * k], for_re[2 * k + 1]) = (factors[2 * k], 0 -% factors[2 * k + 1])
  }

  for k in 0..lanes {
    (for_im[2 * k], for_im[2 * k + 1]) = (factors[2 * k + 1], factors[2 * k])
  }

  re = shift_rounding(dot(parts, for_re), shift)
  im = shift_rounding(dot(parts, for_im), shift)
  for k in 0..lanes { out[k] = Rounded { re: clip(re[k]), im: clip(im[k]) } }
  for k in 0..lanes {
    is_clipped = max(re[k].abs(), im[k].abs()) > largest_part
    counters.clipped[k] = counters.clipped[k] +% (if is_clipped { u16(1) } else { 0 })
  }

  // The largest power is 2^31, which wraps as an i32 and is right again as a u32.
  power = dot(parts, parts)
  for k in 0..lanes {
    counters.power_wrapped[k] = counters.power_wrapped[k] +% u32.wrap(power[k])
    counters.power_high[k] = counters.power_high[k] +% (u32.wrap(power[k]) >> 16)
  }
}

inline fn dot(a: Pairs, b: Pairs) -> [i32; lanes] {
  var sums = [i32(0); lanes]
  for k in 0..lanes {
    sums[k] = i32(a[2 * k]) * i32(b[2 * k]) +% i32(a[2 * k + 1]) * i32(b[2 * k + 1])
  }

  sums
}

// Divides by 2^shift, and saturates at 16 bits. A tie goes away from zero. If ties went upward,
// every antenna would get the same small offset, which a correlator would take for a signal.
inline fn shift_rounding(products: [i32; lanes], shift: Shift) -> [i16; lanes] {
  half = i32(1) << (shift - 1)
  var rounded = [i16(0); lanes]
  for k in 0..lanes {
    rounded[k] = i16(((products[k] +% half +% (products[k] >> 31)) >> shift).clamp(-32768, 32767))
  }

  rounded
}

inline fn clip(part: i16) -> i8 { i8(part.clamp(-largest_part, largest_part)) }

inline fn Tally.add(edit self, counters: Counters) {
  var clipped = u16(0), wrapped = u32(0), high = u32(0)
  for k in 0..lanes { clipped = clipped +% counters.clipped[k] }
  for k in 0..lanes {
    wrapped = wrapped +% counters.power_wrapped[k]
    high = high +% counters.power_high[k]
  }

  // The bottom halves of a piece's powers add up to less than 2^32, so this is their exact sum.
  low = wrapped -% (high <<% 16)
  @power += (Int(high) << 16) + Int(low)
  @clipped += clipped
}
