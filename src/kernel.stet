// The vector code, which rotates, scales, rounds and measures a run of one channel's samples.
//
// Sums wrap only so that they need no guard: `max_shift` and `piece_size` keep each one in range.

import hint
import ./factors { Factors, Window }
import ./group { Pairs, Rounded, Sample, dot, joined, lanes, piece_size }
import ./power { Power }
import ./weight { Magnitude, Phasor, Shift, Weight, circle, nearest_angle }

pub const largest_part = 127

pub data Tally {
  // How many samples had either part cut down to fit.
  clipped: Int = 0,

  // The sum of re^2 + im^2, over the samples as they came in.
  power: i128 = 0,
}

// How many samples ahead to ask memory for. That reaches into the channels that come next.
const prefetch_distance = 512

// Item n is 1 / 2^(n + 1), in units of 2^-15. A shift would give the same numbers, but the compiler
// would then multiply by them in 32 bits.
const halvings: [i16; 14] = [16384, 8192, 4096, 2048, 1024, 512, 256, 128, 64, 32, 16, 8, 4, 2]

// Writes each sample times its weight to `out`, and adds the run to `tally`.
pub simd fn apply(samples: [Sample], weight: Weight, edit out: [Rounded], edit tally: Tally) {
  require out.size == samples.size

  for start in 0..samples.size by piece_size {
    end = min(start + piece_size, samples.size)
    apply_piece(samples[start..end], weight.after(start), edit out[start..end], edit tally)
  }
}

inline fn apply_piece(samples: [Sample], weight: Weight, edit out: [Rounded], edit tally: Tally) {
  require samples.size <= piece_size, out.size == samples.size

  measured = Power.of(samples)
  tally.power += measured.total

  // In an ordinary observation, nearly every piece is scaled down, drifts slowly and can't clip.
  shift = weight.magnitude.shift
  if shift > 16
      and Window.covers(weight, piece_size)
      and not measured.has_sample_above(safe_power(weight.magnitude)) {
    var window = Window.of(weight)
    fraction = halvings[shift - 17]
    map_groups(samples, edit out, (_, parts) => multiply_unclipped(parts, window.next(), fraction))
  } else {
    tally.clipped += apply_any_piece(samples, weight, edit out)
  }
}

// A sample with no more power than this can't clip, at any angle. Rounding makes a factor at most 2
// longer than its mantissa.
inline fn safe_power(magnitude: Magnitude) -> u32 {
  amplitude = (largest_part << magnitude.shift) / (Int(magnitude.mantissa) + 2)
  if amplitude < 1 << 16 { u32(amplitude * amplitude) } else { u32.max_value() }
}

// Returns how many samples were clipped.
simd fn apply_any_piece(samples: [Sample], weight: Weight, edit out: [Rounded]) -> u32 {
  require samples.size <= piece_size, out.size == samples.size

  // Inlined, this would slow the usual case down by taking its registers.
  hint.no_inline()
  Magnitude { mantissa, shift } = weight.magnitude
  if Window.covers(weight, piece_size) {
    var window = Window.of(weight)
    return multiply_clipping(samples, shift, edit out, _ => window.next())
  }

  if Window.covers(weight, lanes) {
    return multiply_clipping(samples, shift, edit out, at => {
      var window = Window.of(weight.after(at))
      window.next()
    })
  }

  var phasors = [Phasor { cos: 0, sin: 0 }; piece_size + lanes], phase = weight.phase
  for i in 0..samples.size {
    phasors[i] = circle[nearest_angle(phase)]
    phase = phase +% weight.drift
  }

  multiply_clipping(samples, shift, edit out, at => Factors.of(phasors[at..at + lanes], mantissa))
}

// Gives the same answers as `shift_rounding`, in fewer instructions. With a shift of over 16, only
// the top half of a product matters, so both parts fit in one vector. `fraction` does the rest of
// the shift.
inline fn multiply_unclipped(parts: Pairs, factors: Factors, fraction: i16) -> Pairs {
  (re, im) = (dot(parts, factors.for_re), dot(parts, factors.for_im))
  var tops: Pairs = [0; 2 * lanes]
  for k in 0..lanes {
    (tops[2 * k], tops[2 * k + 1]) = (i16(untied(re[k]) >> 16), i16(untied(im[k]) >> 16))
  }

  group.scaled(tops, fraction)
}

// Returns how many samples were clipped. `factors_at` gives the factors for the group of samples
// that starts at an index, and is called for each group in turn.
inline fn multiply_clipping(
  samples: [Sample],
  shift: Shift,
  edit out: [Rounded],
  factors_at: fn(Size) -> Factors,
) -> u32 {
  require samples.size <= piece_size, out.size == samples.size

  var counts = [u32(0); lanes]
  map_groups(samples, edit out, (at, parts) => {
    Factors { for_re, for_im } = factors_at(at)
    (re, im) = (dot(parts, for_re), dot(parts, for_im))
    var rounded: Pairs = [0; 2 * lanes], clipped: Pairs = [0; 2 * lanes]
    for k in 0..lanes {
      (rounded[2 * k], rounded[2 * k + 1]) =
        (shift_rounding(re[k], shift), shift_rounding(im[k], shift))
    }

    for k in 0..2 * lanes { clipped[k] = rounded[k].clamp(-largest_part, largest_part) }
    (before, after) = (joined(rounded), joined(clipped))
    for k in 0..lanes {
      counts[k] = if before[k] != after[k] { counts[k] +% 1 } else { counts[k] }
    }

    clipped
  })

  var count = u32(0)
  for k in 0..lanes { count = count +% counts[k] }
  count
}

// Stores what `multiply` makes of each group, given the index that it starts at.
inline fn map_groups(samples: [Sample], edit out: [Rounded], multiply: fn(Size, Pairs) -> Pairs) {
  require out.size == samples.size

  var at: Size = 0
  while at + lanes <= samples.size {
    samples.prefetch(at + prefetch_distance)
    out.prefetch(at + prefetch_distance)
    group.store(multiply(at, group.load(samples[at..at + lanes])), edit out[at..at + lanes])
    at += lanes
  }

  if at < samples.size {
    group.store_short(multiply(at, group.load_short(samples[at..])), edit out[at..])
  }
}

// Divides by 2^shift, and saturates at 16 bits.
inline fn shift_rounding(product: i32, shift: Shift) -> i16 {
  half = i32(1) << (shift - 1)
  i16(((untied(product) +% half) >> shift).clamp(-32768, 32767))
}

// Takes 1 from a negative product, so that rounding a tie upward takes it away from zero. Otherwise
// every antenna would get the same small offset, which a correlator would take for a signal.
inline fn untied(product: i32) -> i32 { product +% (product >> 31) }
