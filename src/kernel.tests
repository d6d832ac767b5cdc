import random
import /test/support/plain_sample
import ./weight { one_angle }

fn applied(samples: [Sample], weight: Weight) -> (List<Rounded>, Tally) {
  var out = List.filled(samples.size, Rounded { re: -128, im: -128 }), tally = Tally {}
  apply(samples, weight, edit out, edit tally)
  (out, tally)
}

fn plainly_applied(samples: [Sample], weight: Weight) -> (List<Rounded>, Tally) {
  var out = List<Rounded>(), tally = Tally { kept: samples.size }
  for i, sample in samples {
    Magnitude { mantissa, shift } = weight.magnitude
    phase = weight.phase +% weight.drift *% u64(i)
    product = plain_sample.multiply(sample.re, sample.im, mantissa, shift, phase)
    out.push(Rounded { re: i8(product.re), im: i8(product.im) })
    tally.usable += Int(sample.re != 0 or sample.im != 0)
    tally.clipped += Int(product.is_clipped)
    tally.power += Int(sample.re).pow(2) + Int(sample.im).pow(2)
  }

  (out, tally)
}

fn times(factor: F64) -> Weight {
  Weight { magnitude: Magnitude.of(factor), phase: 0, drift: 0 }
}

test "a drift of a quarter turn takes a sample around the axes" {
  weight = Weight { ..times(0.1), drift: 1 << 62 }
  (out, tally) = applied([Sample { re: 300, im: 400 }; 4], weight)
  expect out.map(x => (x.re, x.im)) == [(30, 40), (-40, 30), (-30, -40), (40, -30)]
  expect tally == Tally { kept: 4, usable: 4, clipped: 0, power: 1_000_000 }
}

test "ties round away from zero" {
  (out, _) = applied([Sample { re: 1, im: -1 }, Sample { re: 5, im: -5 }], times(0.5))
  expect out == [Rounded { re: 1, im: -1 }, Rounded { re: 3, im: -3 }]
}

test "a sample is clipped just past 127, and counts once if both parts are" {
  samples = [Sample { re: 127, im: -127 }, Sample { re: 0, im: -128 }, Sample { re: 128, im: 999 }]
  (out, tally) = applied(samples, times(1.0))
  expect out.map(x => (x.re, x.im)) == [(127, -127), (0, -127), (127, 127)]
  expect tally.clipped == 2
}

test "the strongest samples overflow nothing, at any angle" {
  magnitude = Magnitude { mantissa: 32767, shift: each(1, 24, max_shift_in_use()) }
  corner = Sample { re: each(-32768, 32767), im: each(-32768, 32767) }
  samples = List.filled(4096, corner)
  weight = Weight { magnitude, phase: 0, drift: 1 << 52 }
  expect applied(samples, weight) == plainly_applied(samples, weight)
}

fn max_shift_in_use() -> Shift { Magnitude.of(1e-300).shift }

test "any samples and weight give the plain version's answers" (
  samples: List<Sample>,
  weight: Weight,
) {
  expect applied(samples, weight) == plainly_applied(samples, weight)
}

// Generated lists are short, and generated weights mostly clip a sample or round it to zero.
test "long runs at a useful level give the plain version's answers" (seed: u32) {
  var rng = random.new(seed)
  peak = 1 << rng.between(0, 15)
  samples = List.filled_by(rng.below(600), _ => {
    Sample { re: i16(rng.between(-peak, peak - 1)), im: i16(rng.between(-peak, peak - 1)) }
  })

  magnitude = Magnitude.of(200.0 * rng.float() / F64(peak))
  drift = u64.wrap(Int.wrap(rng.next()) >> rng.below(32))
  weight = Weight { magnitude, phase: rng.next(), drift }
  expect applied(samples, weight) == plainly_applied(samples, weight)
}

// These are nearly as strong as they can be without clipping, so that a wrong angle shows.
fn ring(count: Size, radius: F64) -> List<Sample> {
  List.filled_by(count, i => {
    (re, im) = (radius * F64(i).cos(), radius * F64(i).sin())
    Sample { re: i16(re.to_int_clamped()), im: i16(im.to_int_clamped()) }
  })
}

test "a drift on either side of a window's limit gives the plain version's answers" {
  speed = each(15 * one_angle / 255, 16 * one_angle / 255, one_angle) + u64(each(0, 1))
  weight = Weight {
    ..times(0.01),
    phase: one_angle / 2 - u64(each(0, 1)),
    drift: each(speed, 0 -% speed),
  }

  samples = ring(256, 12_600.0)
  expect applied(samples, weight) == plainly_applied(samples, weight)
}

test "one sample on either side of clipping gives the plain version's answers" {
  var samples = ring(35, 100.0)
  samples[each(0, 31, 34)] = Sample { re: i16(each(1014..1022)), im: 0 }
  weight = Weight { ..times(0.125), phase: each(0, 1 << 63) }
  expect applied(samples, weight) == plainly_applied(samples, weight)
}

test "a sample that's taken to be safe doesn't clip" (magnitude: Magnitude, phase: u64) {
  re = min(Int(safe_power(magnitude)).isqrt(), 32767)
  for turn in [phase, phase >> 8, 1 << 63] {
    expect not plain_sample.multiply(re, 0, magnitude.mantissa, magnitude.shift, turn).is_clipped
  }
}

test "the power is exact on either side of what a lane's 32 bits can hold" {
  re = each(16383, 16384)
  (_, tally) = applied(List.filled(256, Sample { re: i16(re), im: 0 }), times(0.001))
  expect tally == Tally { kept: 256, usable: 256, clipped: 0, power: 256 * re * re }
}

test "a single zero is noticed wherever it is, in the quick path and the slow one" {
  var samples = ring(each(64, 35), 100.0)
  samples[each(0..samples.size)] = Sample { re: 0, im: 0 }
  (_, tally) = applied(samples, times(0.02))
  expect tally.kept == samples.size and tally.usable == samples.size - 1
}

test "a piece whose very last sample has a new angle isn't taken for steady" {
  samples = List.filled(256, Sample { re: 12_000, im: 40 })
  weight = Weight { ..times(0.01), phase: one_angle / 2 - 255, drift: 1 }
  (out, _) = applied(samples, weight)
  expect out[254] == Rounded { re: 120, im: 0 } and out[255] == Rounded { re: 120, im: 1 }
}

// The claims would all hold if every piece took the slow path.
test "an ordinary piece takes the quick path, whether or not its angle moves" {
  var out = List.filled(256, Rounded { re: 0, im: 0 })
  drift = each(u64(0), one_angle / 100)
  weight = Weight { ..times(0.02), drift }
  expect has_one_angle(weight, 256) == (drift == 0)
  expect apply_usual_piece(ring(256, 6000.0), weight, edit out) is not none
}
