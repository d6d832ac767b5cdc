part of kernel

spec fn is_safe(limit: Int, magnitude: Magnitude) -> Bool {
  every sample: Sample {
    every phase: u64 {
      plain.power(sample) > limit or not plain.product(sample, magnitude, phase).is_too_strong()
    }
  }
}

proof fn amplitude_is_safe(amplitude: Int, magnitude: Magnitude) {
  require amplitude >= 0, amplitude * (Int(magnitude.mantissa) + 2) <= 127 << magnitude.shift

  claim is_safe(amplitude * amplitude, magnitude)

  prove every sample: Sample {
    every phase: u64 {
      if plain.power(sample) <= amplitude * amplitude {
        not plain.product(sample, magnitude, phase).is_too_strong()
      }
    }
  } by {
    bounds.product_is_bounded(sample, amplitude, magnitude.mantissa, phase)
    cases magnitude.shift
  }
}

proof fn top_half_is_enough(product: Int, shift: Int) {
  require 17 <= shift <= 30

  claim if -largest_product <= product <= largest_product {
    plain.fraction_of(untied(i32(product)) >> 16, halvings[shift - 17])
      == plain.shift_rounding(product, shift)
  }
}

spec fn clips_before(products: [Complex], count: Int) -> Int {
  claim 0 <= result <= max(count, 0)

  plain.clips(products[..max(0, min(count, products.size))])
}

proof fn group_adds_its_clips(
  before: [u32; lanes],
  after: [u32; lanes],
  products: [Complex],
  at: Int,
) {
  require 0 <= at < piece_size, across(before) == clips_before(products, at)
  require every k in 0..lanes {
    after[k]
      == if at + k < products.size and products[at + k].is_too_strong() {
        before[k] +% 1
      } else {
        before[k]
      }
  }

  claim across(after) == clips_before(products, at + lanes)

  prove every n in 0..=lanes {
    after[..n].sum() - before[..n].sum()
      == clips_before(products, at + n) - clips_before(products, at)
  }
}

proof fn lanes_have_products(
  parts: Pairs,
  factors: Factors,
  samples: [Sample],
  weight: Weight,
  at: Int,
) {
  require at >= 0, is_group(parts, samples, at), factors.are_for(weight, at, samples.size)

  claim every k in 0..lanes {
    factors.times(parts, k).is_within(largest_product)
      and factors.times(parts, k).shifted(weight.magnitude.shift)
        == if at + k < samples.size {
          plain.products(samples, weight)[at + k]
        } else {
          Complex { re: 0, im: 0 }
        }
  } by {
    if at + k < samples.size {
      phase = plain.phase_at(weight, at + k)
      prove factors.times(parts, k)
        == plain.times(samples[at + k], plain.factor(weight.magnitude.mantissa, phase))
      bounds.product_fits(samples[at + k], weight.magnitude.mantissa, phase)
    } else {
      // A lane past the end of the run is padding.
      prove factors.times(parts, k) == Complex { re: 0, im: 0 }
    }
  }
}

proof fn piece_has_same_products(samples: [Sample], weight: Weight, start: Size, end: Size) {
  require start <= end <= samples.size

  claim plain.products(samples[start..end], weight.after(start))
    == plain.products(samples, weight)[start..end]
}
