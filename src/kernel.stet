// The vector code, which rotates, scales, rounds and measures a run of one channel's samples.
//
// Sums wrap only so that they need no guard: `max_shift` and `piece_size` keep each one in range.

import ./bounds { largest_product }
import ./factors { Factors, Window }
import ./group { Pairs, Rounded, Sample, dot, in_lane, joined, lanes, piece_size }
import ./plain { Complex }
import ./power { Power }
import ./weight { Magnitude, Phasor, Shift, Weight, circle, nearest_angle }

pub const largest_part = 127

pub data Tally {
  // How many samples were measured.
  count: Size = 0,

  // How many samples had either part cut down to fit.
  clipped: Int = 0,

  // The sum of re^2 + im^2, over the samples as they came in.
  power: i128 = 0,
}

// How many samples ahead to ask memory for. That reaches into the channels that come next.
pub const prefetch_distance = 256

// The usual loop takes two groups at a step, which fill one cache line of the output.
const step_size = 2 * lanes

// Item n is 1 / 2^(n + 1), in units of 2^-15. A shift would give the same numbers, but the compiler
// would then multiply by them in 32 bits.
const halvings: [i16; 14] = [16384, 8192, 4096, 2048, 1024, 512, 256, 128, 64, 32, 16, 8, 4, 2]

// Writes each sample times its weight to `out`, and adds the run to `tally`.
pub inline fn apply(samples: [Sample], weight: Weight, edit out: [Rounded], edit tally: Tally) {
  require out.size == samples.size

  tally.count += samples.size

  // The loop is in a function of its own, since its registers would slow a run of one piece down.
  if piece_end(samples.size, 0) == samples.size {
    apply_piece(samples, weight, edit out, edit tally)
  } else {
    apply_in_pieces(samples, weight, edit out, edit tally)
  }
}

simd fn apply_in_pieces(samples: [Sample], weight: Weight, edit out: [Rounded], edit tally: Tally) {
  require out.size == samples.size

  var start: Size = 0
  while start < samples.size {
    end = piece_end(samples.size, start)
    apply_piece(samples[start..end], weight.after(start), edit out[start..end], edit tally)
    start = end
  }
}

// Every piece is a whole number of steps, apart from a last one that's less than a step.
inline fn piece_end(size: Size, start: Size) -> Size {
  require start <= size

  left = size - start
  if left < step_size { size } else { start + min(left - left % step_size, piece_size) }
}

inline fn apply_piece(samples: [Sample], weight: Weight, edit out: [Rounded], edit tally: Tally) {
  require samples.size <= piece_size, out.size == samples.size

  if apply_usual_piece(samples, weight, edit out) is some(total) {
    tally.power += total
  } else {
    apply_any_piece(samples, weight, edit out, edit tally)
  }
}

// In an ordinary observation, nearly every piece is scaled down, drifts slowly and can't clip. This
// returns such a piece's power. For any other it returns none, and may have left junk in `out`.
inline fn apply_usual_piece(samples: [Sample], weight: Weight, edit out: [Rounded]) -> Int? {
  require samples.size <= piece_size, out.size == samples.size

  shift = weight.magnitude.shift
  if shift <= 16 or samples.size % step_size != 0 or not Window.covers(weight, piece_size) {
    return none
  }

  var window = Window.of(weight)

  // Without AVX-512 the shuffles are costly, so a piece with a single angle does without them.
  last = weight.after(piece_size - 1)
  measured = if nearest_angle(weight.phase) == nearest_angle(last.phase) {
    steady = window.next()
    apply_unclipped(samples, shift, edit out, () => steady)
  } else {
    apply_unclipped(samples, shift, edit out, () => window.next())
  }

  if measured.has_sample_above(safe_power(weight.magnitude)) {
    none
  } else {
    measured.total(samples)
  }
}

// Takes whole steps only. What it writes is right unless a sample should have been clipped.
inline fn apply_unclipped(
  samples: [Sample],
  shift: Shift,
  edit out: [Rounded],
  next_factors: fn() -> Factors,
) -> Power {
  require out.size == samples.size

  var measured = Power {}
  for step in 0..samples.size / step_size {
    out.prefetch(step * step_size + prefetch_distance)

    // The loop is only unrolled because it picks from an array of vectors.
    var groups: [Pairs; 2] = [[0; 2 * lanes]; 2]
    for half in 0..2 {
      at = step * step_size + half * lanes
      samples.prefetch(at + prefetch_distance)
      groups[half] = group.load(samples[at..at + lanes])
      measured.add(groups[half])
      products = multiply_unclipped(groups[half], next_factors(), shift)
      group.store(products, edit out[at..at + lanes])
    }
  }

  measured
}

// A sample with no more power than this can't clip, at any angle.
inline fn safe_power(magnitude: Magnitude) -> u32 {
  claim is_safe(result, magnitude)

  amplitude = (largest_part << magnitude.shift) / (Int(magnitude.mantissa) + 2)
  proof amplitude_is_safe(amplitude, magnitude)
  if amplitude < 1 << 16 { u32(amplitude * amplitude) } else { u32.max_value() }
}

simd fn apply_any_piece(samples: [Sample], weight: Weight, edit out: [Rounded], edit tally: Tally) {
  require samples.size <= piece_size, out.size == samples.size

  Magnitude { mantissa, shift } = weight.magnitude
  if Window.covers(weight, piece_size) {
    var window = Window.of(weight)
    apply_clipping(samples, shift, edit out, edit tally, _ => window.next())
  } else if Window.covers(weight, lanes) {
    apply_clipping(samples, shift, edit out, edit tally, at => {
      var window = Window.of(weight.after(at))
      window.next()
    })
  } else {
    var phasors = [Phasor { cos: 0, sin: 0 }; piece_size + lanes], phase = weight.phase
    for i in 0..samples.size {
      phasors[i] = circle[nearest_angle(phase)]
      phase = phase +% weight.drift
    }

    apply_clipping(samples, shift, edit out, edit tally, at => {
      Factors.of(phasors[at..at + lanes], mantissa)
    })
  }
}

// Gives the same answers as `shift_rounding`, in fewer instructions. With a shift of over 16, only
// the top half of a product matters, so both parts fit in one vector. A halving does the rest of
// the shift.
inline fn multiply_unclipped(parts: Pairs, factors: Factors, shift: Shift) -> Pairs {
  require shift > 16

  claim every k in 0..lanes {
    product = factors.times(parts, k)
    if product.is_within(largest_product) {
      result[2 * k] == product.shifted(shift).re and result[2 * k + 1] == product.shifted(shift).im
    }
  }

  (re, im) = (dot(parts, factors.for_re), dot(parts, factors.for_im))
  var tops: Pairs = [0; 2 * lanes]
  for k in 0..lanes {
    (tops[2 * k], tops[2 * k + 1]) = (i16(untied(re[k]) >> 16), i16(untied(im[k]) >> 16))
  }

  rounded = group.scaled(tops, halvings[shift - 17])
  prove every k in 0..lanes {
    if -largest_product <= re[k] <= largest_product {
      rounded[2 * k] == plain.shift_rounding(re[k], shift)
    }
  } by {
    top_half_is_enough(re[k], shift)
    prove tops[2 * k] == untied(re[k]) >> 16
  }

  prove every k in 0..lanes {
    if -largest_product <= im[k] <= largest_product {
      rounded[2 * k + 1] == plain.shift_rounding(im[k], shift)
    }
  } by {
    top_half_is_enough(im[k], shift)
    prove tops[2 * k + 1] == untied(im[k]) >> 16
  }

  rounded
}

// `factors_at` gives the factors for the group of samples that starts at an index, and is called
// for each group in turn.
inline fn apply_clipping(
  samples: [Sample],
  shift: Shift,
  edit out: [Rounded],
  edit tally: Tally,
  factors_at: fn(Size) -> Factors,
) {
  require samples.size <= piece_size, out.size == samples.size

  var counts = [u32(0); lanes], measured = Power {}
  map_groups(samples, edit out, (at, parts) => {
    measured.add(parts)
    clip(multiply(parts, factors_at(at), shift), edit counts)
  })

  var count = u32(0)
  for k in 0..lanes { count = count +% counts[k] }
  tally.clipped += count
  tally.power += measured.total(samples)
}

// Each part saturates at 16 bits.
inline fn multiply(parts: Pairs, factors: Factors, shift: Shift) -> Pairs {
  claim every k in 0..lanes {
    product = factors.times(parts, k)
    if product.is_within(largest_product) {
      result[2 * k] == product.shifted(shift).re.clamp(-32768, 32767)
        and result[2 * k + 1] == product.shifted(shift).im.clamp(-32768, 32767)
    }
  }

  (re, im) = (dot(parts, factors.for_re), dot(parts, factors.for_im))
  var rounded: Pairs = [0; 2 * lanes]
  for k in 0..lanes {
    (rounded[2 * k], rounded[2 * k + 1]) =
      (shift_rounding(re[k], shift), shift_rounding(im[k], shift))
  }

  rounded
}

// Cuts each part down to fit, and adds 1 to the count of each lane that needed it.
inline fn clip(rounded: Pairs, edit counts: [u32; lanes]) -> Pairs {
  claim every k in 0..2 * lanes { result[k] == rounded[k].clamp(-127, 127) }
  claim every k in 0..lanes {
    is_clipped = Complex { re: rounded[2 * k], im: rounded[2 * k + 1] }.is_too_strong()
    counts[k] == if is_clipped { (old counts)[k] +% 1 } else { (old counts)[k] }
  }

  var clipped: Pairs = [0; 2 * lanes]
  for k in 0..2 * lanes { clipped[k] = rounded[k].clamp(-largest_part, largest_part) }
  (before, after) = (joined(rounded), joined(clipped))
  for k in 0..lanes {
    counts[k] = if before[k] != after[k] { counts[k] +% 1 } else { counts[k] }
  }

  clipped
}

// Stores what `correct` makes of each group, given the index that it starts at.
inline fn map_groups(samples: [Sample], edit out: [Rounded], correct: fn(Size, Pairs) -> Pairs) {
  require out.size == samples.size

  var at: Size = 0
  while at + lanes <= samples.size {
    samples.prefetch(at + prefetch_distance)
    out.prefetch(at + prefetch_distance)
    group.store(correct(at, group.load(samples[at..at + lanes])), edit out[at..at + lanes])
    at += lanes
  }

  if at < samples.size {
    group.store_short(correct(at, group.load_short(samples[at..])), edit out[at..])
  }
}

// Divides by 2^shift, and saturates at 16 bits.
inline fn shift_rounding(product: i32, shift: Shift) -> i16 {
  claim if -largest_product <= product <= largest_product {
    result == plain.shift_rounding(product, shift).clamp(-32768, 32767)
  } by {
    cases shift
  }

  half = i32(1) << (shift - 1)
  i16(((untied(product) +% half) >> shift).clamp(-32768, 32767))
}

// Takes 1 from a negative product, so that rounding a tie upward takes it away from zero. Otherwise
// every antenna would get the same small offset, which a correlator would take for a signal.
inline fn untied(product: i32) -> i32 { product +% (product >> 31) }

spec fn is_safe(limit: Int, magnitude: Magnitude) -> Bool {
  every sample: Sample {
    every phase: u64 {
      plain.power(sample) > limit
        or not plain.times(sample, plain.factor(magnitude.mantissa, phase))
          .shifted(magnitude.shift)
          .is_too_strong()
    }
  }
}

proof fn amplitude_is_safe(amplitude: Int, magnitude: Magnitude) {
  require amplitude >= 0, amplitude * (Int(magnitude.mantissa) + 2) <= 127 << magnitude.shift

  claim is_safe(amplitude * amplitude, magnitude)

  prove every sample: Sample {
    every phase: u64 {
      if plain.power(sample) <= amplitude * amplitude {
        not plain.times(sample, plain.factor(magnitude.mantissa, phase))
          .shifted(magnitude.shift)
          .is_too_strong()
      }
    }
  } by {
    bounds.product_is_bounded(sample, amplitude, magnitude.mantissa, phase)
    cases magnitude.shift
  }
}

proof fn top_half_is_enough(product: Int, shift: Int) {
  require 17 <= shift <= 30

  claim if -largest_product <= product <= largest_product {
    plain.fraction_of(untied(i32(product)) >> 16, halvings[shift - 17])
      == plain.shift_rounding(product, shift)
  } by {
    cases shift
  }
}
