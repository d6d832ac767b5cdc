// The kernel's slower path, which takes any piece: it clips, and follows a drift of any speed.

part of kernel

// Where a piece's factors come from. The faster it drifts, the fewer samples a window covers.
type Lookup = one_window | window_per_group | listed

simd fn apply_any_piece(samples: [Sample], weight: Weight, edit out: [Rounded], edit tally: Tally) {
  require samples.size <= piece_size, out.size == samples.size
  proved require tally.has_room_for(samples.size)

  claim is_plain_output(out, samples, weight)
  claim tally.adds(old tally, samples, weight), tally.kept == old tally.kept

  if Window.covers(weight, piece_size) {
    apply_clipping(samples, weight, :one_window, [], edit out, edit tally)
  } else if Window.covers(weight, lanes) {
    apply_clipping(samples, weight, :window_per_group, [], edit out, edit tally)
  } else {
    var phasors = [Phasor { cos: 0, sin: 0 }; piece_size + lanes], phase = weight.phase
    for i in 0..samples.size {
      invariant phase == plain.phase_at(weight, i), are_listed(phasors, weight, i)

      phasors[i] = circle[nearest_angle(phase)]
      phase = phase +% weight.drift
    }

    apply_clipping(samples, weight, :listed, phasors, edit out, edit tally)
  }
}

spec fn are_listed(phasors: [Phasor], weight: Weight, count: Int) -> Bool {
  every n in 0..count { phasors[n] == circle[plain.angle(plain.phase_at(weight, n))] }
}

spec fn Lookup.suits(self, weight: Weight, phasors: [Phasor], count: Int) -> Bool {
  count <= piece_size and match self {
    :one_window => every n in 0..piece_size { is_in_window(weight, n) }
    :window_per_group => Window.covers(weight, lanes)
    :listed => phasors.size == piece_size + lanes and are_listed(phasors, weight, count)
  }
}

// Returns the factors for the group that starts at `at`. It has to be called for each in turn.
inline fn Lookup.next(
  self,
  weight: Weight,
  phasors: [Phasor],
  edit window: Window,
  at: Size,
) -> Factors {
  proved require self is not :one_window or window.is_at(weight, at)

  claim self is not :one_window or window.is_at(weight, at + lanes)
  claim every count: Size {
    if @suits(weight, phasors, count) { result.are_for(weight, at, count) }
  }

  match self {
    :one_window => window.next()
    :window_per_group => {
      prove every k in 0..lanes {
        plain.phase_at(weight.after(at), k) == plain.phase_at(weight, at + k)
      }

      prove Window.covers(weight.after(at), lanes) == Window.covers(weight, lanes)
      Window.of(weight.after(at)).factors()
    }
    :listed => Factors.of(phasors[at..at + lanes], weight.magnitude.mantissa)
  }
}

// `phasors` is only read if they're `:listed`.
inline fn apply_clipping(
  samples: [Sample],
  weight: Weight,
  lookup: Lookup,
  phasors: [Phasor],
  edit out: [Rounded],
  edit tally: Tally,
) {
  require samples.size <= piece_size, out.size == samples.size
  proved require lookup.suits(weight, phasors, samples.size)
  proved require tally.has_room_for(samples.size)

  claim is_plain_output(out, samples, weight)
  claim tally.adds(old tally, samples, weight), tally.kept == old tally.kept

  shift = weight.magnitude.shift
  var window = Window.of(weight), sums = LaneTally {}, at: Size = 0
  while at + lanes <= samples.size {
    invariant at % lanes == 0, at <= samples.size, sums.is_of(samples, weight, at)
    invariant every i in 0..at { out[i] == plain.products(samples, weight)[i].clipped() }

    samples.prefetch(at + prefetch_distance)
    out.prefetch(at + prefetch_distance)
    parts = group.load(samples[at..at + lanes])
    prove is_group(parts, samples, at)
    factors = lookup.next(weight, phasors, edit window, at)
    group.store(sums.correct(parts, factors, shift), edit out[at..at + lanes])
    at += lanes
  }

  // A short group is counted apart, since its padding would have the whole piece read again.
  tally.usable += sums.power.usable(samples, at)
  if at < samples.size {
    parts = group.load_short(samples[at..])
    prove is_group(parts, samples, at)
    factors = lookup.next(weight, phasors, edit window, at)
    tally.usable += power.usable_in(parts)
    group.store_short(sums.correct(parts, factors, shift), edit out[at..])
  }

  tally.clipped += sums.clips()
  tally.power += sums.power.total(samples)
}

// A piece's clips and power, lane by lane.
type LaneTally { counts: [u32; lanes] = [0; lanes], power: Power = Power {} }

// Whether this has tallied a run's first `count` samples, which are whole groups.
spec fn LaneTally.is_of(self, samples: [Sample], weight: Weight, count: Int) -> Bool {
  @power.is_of(samples, count)
    and across(@counts) == clips_before(plain.products(samples, weight), count)
}

// Returns a group's clipped products, and tallies it.
inline fn LaneTally.correct(edit self, parts: Pairs, factors: Factors, shift: Shift) -> Pairs {
  claim every samples: List<Sample> {
    every weight: Weight {
      every at in 0..piece_size {
        if at % lanes == 0
            and (old self).is_of(samples, weight, at)
            and is_group(parts, samples, at)
            and factors.are_for(weight, at, samples.size)
            and shift == weight.magnitude.shift {
          @is_of(samples, weight, at + lanes) and every k in 0..lanes {
            at + k >= samples.size
              or stored(result, k) == plain.products(samples, weight)[at + k].clipped()
          }
        }
      }
    }
  } by {
    lanes_have_products(parts, factors, samples, weight, at)
    group_adds_its_clips(old @counts, @counts, plain.products(samples, weight), at)
  }

  @power.add(parts)
  clip(multiply(parts, factors, shift), edit @counts)
}

inline fn LaneTally.clips(self) -> u32 {
  claim result == u32.wrap(across(@counts))

  var count = u32(0)
  for k in 0..lanes { count = count +% @counts[k] }
  count
}

// Each part saturates at 16 bits.
inline fn multiply(parts: Pairs, factors: Factors, shift: Shift) -> Pairs {
  claim every k in 0..lanes {
    product = factors.times(parts, k)
    if product.is_within(largest_product) {
      result[2 * k] == product.shifted(shift).re.clamp(-32768, 32767)
        and result[2 * k + 1] == product.shifted(shift).im.clamp(-32768, 32767)
    }
  }

  (re, im) = (dot(parts, factors.for_re), dot(parts, factors.for_im))
  var rounded: Pairs = [0; 2 * lanes]
  for k in 0..lanes {
    (rounded[2 * k], rounded[2 * k + 1]) =
      (shift_rounding(re[k], shift), shift_rounding(im[k], shift))
  }

  rounded
}

// Cuts each part down to fit, and adds 1 to the count of each lane that needed it.
inline fn clip(rounded: Pairs, edit counts: [u32; lanes]) -> Pairs {
  claim every k in 0..2 * lanes { result[k] == rounded[k].clamp(-127, 127) }
  claim every k in 0..lanes {
    is_clipped = Complex { re: rounded[2 * k], im: rounded[2 * k + 1] }.is_too_strong()
    counts[k] == if is_clipped { (old counts)[k] +% 1 } else { (old counts)[k] }
  }

  var clipped: Pairs = [0; 2 * lanes]
  for k in 0..2 * lanes { clipped[k] = rounded[k].clamp(-largest_part, largest_part) }
  (before, after) = (joined(rounded), joined(clipped))
  for k in 0..lanes {
    counts[k] = if before[k] != after[k] { counts[k] +% 1 } else { counts[k] }
  }

  clipped
}

// Divides by 2^shift, and saturates at 16 bits.
inline fn shift_rounding(product: i32, shift: Shift) -> i16 {
  claim if -largest_product <= product <= largest_product {
    result == plain.shift_rounding(product, shift).clamp(-32768, 32767)
  }

  half = i32(1) << (shift - 1)
  i16(((untied(product) +% half) >> shift).clamp(-32768, 32767))
}
