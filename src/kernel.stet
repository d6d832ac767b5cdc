// The vector code, which rotates, scales, rounds and measures a run of one channel's samples.
//
// Sums wrap only so that they need no guard. `apply`'s claims show that it changes no answer.

part clipping, proofs/kernel

import ./bounds { largest_product }
import ./factors { Factors, Window, has_one_angle, is_in_window }
import ./group { Pairs, Rounded, Sample, dot, in_lane, is_group, joined, lanes, piece_size, stored }
import ./plain { Complex, Outcome }
import ./power { Power, across }
import ./weight { Magnitude, Phasor, Shift, Weight, circle, nearest_angle }

pub const largest_part = 127

pub data Tally {
  // How many samples are unflagged.
  kept: Size = 0,

  // How many of those aren't (0, 0), as a lost packet's are.
  usable: Size = 0,

  // How many samples had either part cut down to fit.
  clipped: Int = 0,

  // The sum of re^2 + im^2, over the samples as they came in.
  power: TotalPower = 0,
}

// One sample's power fits in 32 bits.
const most_power = i128(Size.largest()) << 32

pub type TotalPower = i128 where 0 <= it <= most_power

// The plain version's tally of a channel. A blanked sample adds nothing to it.
pub spec fn tally_of(outcomes: [Outcome]) -> Tally {
  opaque

  require outcomes.size <= 1 << 56

  claim result.kept == outcomes.count(outcome => not outcome.is_flagged)
  claim result.usable == outcomes.count(outcome => outcome.power > 0)
  claim result.clipped == outcomes.count(outcome => outcome.is_clipped)
  claim result.power == outcomes.sum(outcome => Int(outcome.power))
  claim (result.usable == 0) == (result.power == 0)
  claim result.kept <= outcomes.size,
    result.usable <= outcomes.size,
    0 <= result.clipped <= outcomes.size,
    0 <= result.power <= outcomes.size << 32

  Tally {
    kept: outcomes.count(outcome => not outcome.is_flagged),
    usable: outcomes.count(outcome => outcome.power > 0),
    clipped: outcomes.count(outcome => outcome.is_clipped),
    power: i128(outcomes.sum(outcome => Int(outcome.power))),
  }
}

// How many samples ahead to ask memory for. That reaches into the channels that come next.
pub const prefetch_distance = 256

// The usual loop takes two groups at a step, which fill one cache line of the output.
const step_size = 2 * lanes

// Item n is 1 / 2^(n + 1), in units of 2^-15. A shift would give the same numbers, but the compiler
// would then multiply by them in 32 bits.
const halvings: [i16; 14] = [16384, 8192, 4096, 2048, 1024, 512, 256, 128, 64, 32, 16, 8, 4, 2]

// Writes each sample times its weight to `out`, and adds the run to `tally`.
pub inline fn apply(samples: [Sample], weight: Weight, edit out: [Rounded], edit tally: Tally) {
  require out.size == samples.size
  proved require tally.has_room_for(samples.size), tally.kept + samples.size <= Size.largest()

  claim is_plain_output(out, samples, weight)
  claim tally.adds(old tally, samples, weight), tally.kept == old tally.kept + samples.size

  tally.kept += samples.size

  // The loop is in a function of its own, since its registers would slow a run of one piece down.
  if piece_end(samples.size, 0) == samples.size {
    apply_piece(samples, weight, edit out, edit tally)
  } else {
    apply_in_pieces(samples, weight, edit out, edit tally)
  }
}

pub spec fn is_plain_output(out: [Rounded], samples: [Sample], weight: Weight) -> Bool {
  every i in 0..samples.size { out[i] == plain.products(samples, weight)[i].clipped() }
}

// Whether a run's clips, usable samples and power are what has been added since `before`.
pub spec fn Tally.adds(self, before: Tally, samples: [Sample], weight: Weight) -> Bool {
  @clipped == before.clipped + plain.clips(plain.products(samples, weight))
    and @usable == before.usable + plain.usable(samples)
    and @power == before.power + plain.total_power(samples)
}

pub spec fn Tally.has_room_for(self, samples: Int) -> Bool {
  @clipped + samples <= Size.largest()
    and @usable + samples <= Size.largest()
    and @power + (samples << 32) <= most_power
}

simd fn apply_in_pieces(samples: [Sample], weight: Weight, edit out: [Rounded], edit tally: Tally) {
  require out.size == samples.size
  proved require tally.has_room_for(samples.size)

  claim is_plain_output(out, samples, weight)
  claim tally.adds(old tally, samples, weight), tally.kept == old tally.kept

  var start: Size = 0
  while start < samples.size {
    invariant every i in 0..start { out[i] == plain.products(samples, weight)[i].clipped() }
    invariant tally.clipped
      == old tally.clipped + plain.clips(plain.products(samples, weight)[..start])
    invariant tally.usable == old tally.usable + plain.usable(samples[..start])
    invariant tally.power == old tally.power + plain.total_power(samples[..start])

    end = piece_end(samples.size, start)
    proof piece_has_same_products(samples, weight, start, end)
    apply_piece(samples[start..end], weight.after(start), edit out[start..end], edit tally)
    start = end
  }
}

// Every piece is a whole number of steps, apart from a last one that's less than a step.
inline fn piece_end(size: Size, start: Size) -> Size {
  require start <= size

  left = size - start
  if left < step_size { size } else { start + min(left - left % step_size, piece_size) }
}

inline fn apply_piece(samples: [Sample], weight: Weight, edit out: [Rounded], edit tally: Tally) {
  require samples.size <= piece_size, out.size == samples.size
  proved require tally.has_room_for(samples.size)

  claim is_plain_output(out, samples, weight)
  claim tally.adds(old tally, samples, weight), tally.kept == old tally.kept

  if apply_usual_piece(samples, weight, edit out) is some((usable, total)) {
    tally.usable += usable
    tally.power += total
  } else {
    apply_any_piece(samples, weight, edit out, edit tally)
  }
}

// In an ordinary observation, nearly every piece is scaled down, drifts slowly and can't clip. This
// returns how many of such a piece's samples are usable, and their power. For any other it returns
// none, and may have left junk in `out`.
inline fn apply_usual_piece(
  samples: [Sample],
  weight: Weight,
  edit out: [Rounded],
) -> (Size, Int)? {
  require samples.size <= piece_size, out.size == samples.size

  claim if result is some((usable, total)) {
    is_plain_output(out, samples, weight)
      and plain.clips(plain.products(samples, weight)) == 0
      and usable == plain.usable(samples)
      and total == plain.total_power(samples)
  }

  shift = weight.magnitude.shift
  if shift <= 16 or samples.size % step_size != 0 or not Window.covers(weight, piece_size) {
    return none
  }

  // Without AVX-512 the shuffles are costly, so a piece with a single angle gets a loop without
  // them.
  measured = if has_one_angle(weight, piece_size) {
    apply_unclipped(samples, weight, edit out, is_steady: true)
  } else {
    apply_unclipped(samples, weight, edit out, is_steady: false)
  }

  limit = safe_power(weight.magnitude)
  if measured.has_sample_above(limit) { return none }

  prove every i in 0..samples.size { not plain.products(samples, weight)[i].is_too_strong() } by {
    prove plain.power(group.padded_sample(samples, i)) <= limit
  }

  (measured.usable(samples, samples.size), measured.total(samples))
}

// Takes whole steps only. What it writes is right unless a sample should have been clipped.
inline fn apply_unclipped(
  samples: [Sample],
  weight: Weight,
  edit out: [Rounded],
  is_steady: Bool,
) -> Power {
  require out.size == samples.size, weight.magnitude.shift > 16
  proved require samples.size <= piece_size, samples.size % step_size == 0
  proved require every n in 0..piece_size { is_in_window(weight, n) }
  proved require not is_steady or every n in 0..piece_size {
    plain.angle(plain.phase_at(weight, n)) == plain.angle(weight.phase)
  }

  claim result.is_of(samples, samples.size)
  claim is_right_unless_clipped(out, plain.products(samples, weight), samples.size)

  var window = Window.of(weight), measured = Power {}
  steady = window.factors()
  for step in 0..samples.size / step_size {
    out.prefetch(step * step_size + prefetch_distance)

    // The loop is only unrolled because it picks from an array of vectors.
    var groups: [Pairs; 2] = [[0; 2 * lanes]; 2]
    for half in 0..2 {
      spec done = step * step_size + half * lanes

      invariant measured.is_of(samples, done)
      invariant is_steady or window.is_at(weight, done)
      invariant is_right_unless_clipped(out, plain.products(samples, weight), done)

      at = step * step_size + half * lanes
      samples.prefetch(at + prefetch_distance)
      groups[half] = group.load(samples[at..at + lanes])
      measured.add(groups[half])
      factors = if is_steady { steady } else { window.next() }
      prove factors.are_for(weight, at, samples.size)
      products = multiply_unclipped(groups[half], factors, weight.magnitude.shift)
      proof lanes_have_products(groups[half], factors, samples, weight, at)

      group.store(products, edit out[at..at + lanes])
    }
  }

  measured
}

spec fn is_right_unless_clipped(out: [Rounded], products: [Complex], count: Int) -> Bool {
  every i in 0..count {
    products[i].is_too_strong() or out[i] == products[i].clipped()
  }
}

// A sample with no more power than this can't clip, at any angle.
inline fn safe_power(magnitude: Magnitude) -> u32 {
  claim is_safe(result, magnitude)

  amplitude = (largest_part << magnitude.shift) / (Int(magnitude.mantissa) + 2)
  proof amplitude_is_safe(amplitude, magnitude)
  if amplitude < 1 << 16 { u32(amplitude * amplitude) } else { u32.max_value() }
}

// Gives the same answers as `shift_rounding`, in fewer instructions. With a shift of over 16, only
// the top half of a product matters, so both parts fit in one vector. A halving does the rest of
// the shift.
inline fn multiply_unclipped(parts: Pairs, factors: Factors, shift: Shift) -> Pairs {
  require shift > 16

  claim every k in 0..lanes {
    product = factors.times(parts, k)
    if product.is_within(largest_product) {
      result[2 * k] == product.shifted(shift).re and result[2 * k + 1] == product.shifted(shift).im
    }
  }

  (re, im) = (dot(parts, factors.for_re), dot(parts, factors.for_im))
  var tops: Pairs = [0; 2 * lanes]
  for k in 0..lanes {
    (tops[2 * k], tops[2 * k + 1]) = (i16(untied(re[k]) >> 16), i16(untied(im[k]) >> 16))
  }

  rounded = group.scaled(tops, halvings[shift - 17])
  prove every k in 0..lanes {
    if -largest_product <= re[k] <= largest_product {
      rounded[2 * k] == plain.shift_rounding(re[k], shift)
    }
  } by {
    top_half_is_enough(re[k], shift)
    prove tops[2 * k] == untied(re[k]) >> 16
  }

  prove every k in 0..lanes {
    if -largest_product <= im[k] <= largest_product {
      rounded[2 * k + 1] == plain.shift_rounding(im[k], shift)
    }
  } by {
    top_half_is_enough(im[k], shift)  // The imaginary parts go the same way.
    prove tops[2 * k + 1] == untied(im[k]) >> 16
  }

  rounded
}

// Takes 1 from a negative product, so that rounding a tie upward takes it away from zero. Otherwise
// every antenna would get the same small offset, which a correlator would take for a signal.
inline fn untied(product: i32) -> i32 { product +% (product >> 31) }
