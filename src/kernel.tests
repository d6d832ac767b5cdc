import random
import /test/support/plain_sample
import ./weight { Magnitude }

fn applied(samples: [Sample], weight: Weight) -> (List<Rounded>, Tally) {
  var out = List.filled(samples.size, Rounded { re: -128, im: -128 }), tally = Tally {}
  apply(samples, weight, edit out, edit tally)
  (out, tally)
}

fn plainly_applied(samples: [Sample], weight: Weight) -> (List<Rounded>, Tally) {
  var out = List<Rounded>(), tally = Tally {}
  for i, sample in samples {
    Magnitude { mantissa, shift } = weight.magnitude
    phase = weight.phase +% weight.drift *% u64(i)
    product = plain_sample.multiply(sample.re, sample.im, mantissa, shift, phase)
    out.push(Rounded { re: i8(product.re), im: i8(product.im) })
    tally.clipped += Int(product.is_clipped)
    tally.power += Int(sample.re).pow(2) + Int(sample.im).pow(2)
  }

  (out, tally)
}

fn times(factor: F64) -> Weight {
  Weight { magnitude: Magnitude.of(factor), phase: 0, drift: 0 }
}

test "a drift of a quarter turn takes a sample around the axes" {
  weight = Weight { ..times(0.1), drift: 1 << 62 }
  (out, tally) = applied([Sample { re: 300, im: 400 }; 4], weight)
  expect out.map(x => (x.re, x.im)) == [(30, 40), (-40, 30), (-30, -40), (40, -30)]
  expect tally == Tally { clipped: 0, power: 1_000_000 }
}

test "ties round away from zero" {
  (out, _) = applied([Sample { re: 1, im: -1 }, Sample { re: 5, im: -5 }], times(0.5))
  expect out == [Rounded { re: 1, im: -1 }, Rounded { re: 3, im: -3 }]
}

test "a sample is clipped just past 127, and counts once if both parts are" {
  samples = [Sample { re: 127, im: -127 }, Sample { re: 0, im: -128 }, Sample { re: 128, im: 999 }]
  (out, tally) = applied(samples, times(1.0))
  expect out.map(x => (x.re, x.im)) == [(127, -127), (0, -127), (127, 127)]
  expect tally.clipped == 2
}

test "the strongest samples overflow nothing, at any angle" {
  magnitude = Magnitude { mantissa: 32767, shift: each(1, 24, max_shift_in_use()) }
  corner = Sample { re: each(-32768, 32767), im: each(-32768, 32767) }
  samples = List.filled(4096, corner)
  weight = Weight { magnitude, phase: 0, drift: 1 << 52 }
  expect applied(samples, weight) == plainly_applied(samples, weight)
}

fn max_shift_in_use() -> Shift { Magnitude.of(1e-300).shift }

test "any samples and weight give the plain version's answers" (
  samples: List<Sample>,
  weight: Weight,
) {
  expect applied(samples, weight) == plainly_applied(samples, weight)
}

// Generated lists are short, and generated weights mostly clip a sample or round it to zero.
test "long runs at a useful level give the plain version's answers" (seed: u32) {
  var rng = random.new(seed)
  peak = 1 << rng.between(0, 15)
  samples = List.filled_by(rng.below(600), _ => {
    Sample { re: i16(rng.between(-peak, peak - 1)), im: i16(rng.between(-peak, peak - 1)) }
  })

  magnitude = Magnitude.of(200.0 * rng.float() / F64(peak))
  drift = u64.wrap(Int.wrap(rng.next()) >> rng.below(32))
  weight = Weight { magnitude, phase: rng.next(), drift }
  expect applied(samples, weight) == plainly_applied(samples, weight)
}
