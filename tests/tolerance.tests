// What a caller gets who sets a tolerance, so that a scale stays while it's close enough.

import gaincorrector { Corrected, Corrector, Sample, Setup }
import random
import ../test/support/digitizer { noise }
import ./helpers { both_parts, observe, one_channel, recommends, strong_at }

const tolerant = Setup { ..one_channel, tolerance: 0.25 }

// Returns eight samples. A part of 4 reaches the level at a scale of 4.
fn steady(part: i16) -> List<Sample> { List.filled(8, Sample { re: part, im: part }) }

fn first_block(setup: Setup, scale: F64) -> Corrected {
  var corrector = Corrector.new(setup)
  observe(edit corrector, 0, steady(4), scale: scale)
}

fn stays(setup: Setup, scale: F64) -> Bool { first_block(setup, scale).next_scales == [scale] }

test "a scale that's close stays" {
  (scale, steps) = each((3.5, 14), (4.0, 16), (4.5, 18))
  expect stays(tolerant, scale)
  expect first_block(tolerant, scale).samples == [both_parts(i8(steps)); 8]
}

test "a scale that isn't close is changed in full" {
  expect recommends(first_block(tolerant, each(3.0, 5.5)), 4.0)
}

test "with no tolerance set, no other scale is close" {
  expect recommends(first_block(one_channel, each(3.0, 3.5, 4.0, 4.5, 5.5)), 4.0)
  expect first_block(one_channel, 4.0 + 4.0 * F64.epsilon()).next_scales == [4.0]
}

test "a tie is close, on either side" {
  expect stays(tolerant, 5.0)
  expect recommends(first_block(tolerant, 5.01), 4.0)

  louder = Setup { ..tolerant, level: 20.0 }
  expect stays(louder, 4.0)
  expect recommends(first_block(louder, 3.99), 5.0)
}

test "a product that's rounded to a tie is close" {
  // These floats are neighbors. 1.3 times either is a little under 4, and only one rounds up to it.
  setup = Setup { ..one_channel, tolerance: 0.3 }
  expect stays(setup, 3.0769230769230766)
  expect first_block(setup, 3.076923076923076).next_scales == [4.0]
}

test "a product that overflows is more than any scale" {
  var corrector = Corrector.new(Setup { ..one_channel, tolerance: 1.0 })
  corrector.schedule_calibration(0, [:gain(4e-308, 0.0)])
  expect observe(edit corrector, 0, steady(4), scale: 1.5e308).next_scales == [1.5e308]
  expect recommends(observe(edit corrector, 8, steady(4), scale: 4e307), 1e308)
}

test "each channel is judged alone" {
  var corrector =
    Corrector.new(each(Setup { ..tolerant, channels: 2 }, Setup { ..tolerant, antennas: 2 }))
  out = observe(edit corrector, 0, steady(4) + steady(8), scale: 4.5)
  expect out.next_scales == [4.5, 2.0]
}

test "a slow rise moves the scale once it has added up" {
  var corrector = Corrector.new(tolerant), scale = 0.16
  for number, steps in [16, 18, 19, 21, 17] {
    out = observe(edit corrector, 8 * number, steady(i16(100 + 10 * number)), scale: scale)
    expect out.samples == [both_parts(i8(steps)); 8]
    if number == 3 {
      expect recommends(out, 16.0 / 130.0)
    } else {
      expect out.next_scales == [scale]
    }

    scale = out.next_scales[0]
  }
}

test "a measured channel's scale stays through a small change of gain, and follows a large one" {
  (gain, wanted) = each((1.1, 4.0), (2.0, 2.0))
  var corrector = Corrector.new(tolerant)
  corrector.schedule_calibration(8, [:gain(gain, 0.0)])
  expect observe(edit corrector, 0, steady(4), scale: 4.0).next_scales == [wanted]
}

// Each of these changes is within the tolerance, and together they come to 2.6 times.
test "with nothing to measure, a scale follows even small changes of gain" {
  (samples, is_marked) = each((steady(4), true), (steady(0), false))
  var corrector = Corrector.new(tolerant), scale = 4.0
  for number in 0..10 {
    gain = (1.1).powi(number + 1)
    corrector.schedule_calibration(8 * (number + 1), [:gain(gain, 0.0)])
    out = observe(edit corrector, 8 * number, samples, scale: scale, is_marked: is_marked)
    expect recommends(out, 4.0 / gain)
    scale = out.next_scales[0]
  }

  expect observe(edit corrector, 80, steady(4), scale: scale).samples == [both_parts(16); 8]
}

test "a scale stays through a burst, and the limit is recommended as ever" {
  var corrector = Corrector.new(tolerant)
  out = observe(edit corrector, 0, strong_at([2]), [100], 4.5)
  expect out.flags == List.filled_by(8, i => i == 2)
  expect out.samples == List.filled_by(8, i => both_parts(if i == 2 { 0 } else { 18 }))
  expect out.kept == [7] and out.burst == [1]
  expect out.next_scales == [4.5] and out.next_limits == [512]
}

test "a tolerance out of range is refused" {
  bad = each(-0.01, 1.01, F64.infinity(), F64.nan())
  expect Corrector.new(Setup { ..one_channel, tolerance: bad }) fails :bad_setup(:tolerance)
  _ = Corrector.new(Setup { ..one_channel, tolerance: each(0.0, 1.0) })
}

fn refusal(level: F64, tolerance: F64) -> Text? {
  _ = Corrector.new(Setup { ..one_channel, level, tolerance }) catch e { return "{e}" }
  none
}

test "a level that's too low for its tolerance is refused" {
  (level, tolerance) = each((0.5, 0.25), (0.62, 0.25), (0.99, 1.0))
  expect refusal(level, tolerance) is some(why)
    and why.contains("level is too low for the tolerance")
}

test "a level that just leaves room for its tolerance is accepted" {
  // In the last, 1 + tolerance is rounded to 1.
  (level, tolerance) = each((0.5, 0.0), (0.625, 0.25), (1.0, 1.0), (127.0, 1.0), (0.5, 1e-16))
  expect refusal(level, tolerance) is none
}

test "a setup with another fault as well is refused for that one" {
  low = Setup { ..one_channel, level: 0.5, tolerance: 1.0 }
  expect Corrector.new(Setup { ..low, tolerance: 1.01 }) fails :bad_setup(:tolerance)
  expect Corrector.new(Setup { ..low, level: 0.49 }) fails :bad_setup(:level)
  expect Corrector.new(Setup { ..low, factor: 3 }) fails :bad_setup(:factor)
}

// These are small, so that many of them come near the least level.
type Tenths = Int where 0 <= it <= 12

test "no accepted setup leaves a measured channel under the least level" (
  level: Tenths,
  tolerance: Tenths,
) {
  setup = Setup { ..one_channel, level: F64(level) / 10.0, tolerance: F64(tolerance) / 10.0 }
  if refusal(setup.level, setup.tolerance) is not none { return }

  // Each part of a sample is 4, so it comes out at 4 times the scale.
  for hundredths in 1..50 {
    expect 4.0 * first_block(setup, F64(hundredths) / 400.0).next_scales[0] >= 0.5
  }
}

test "at the largest tolerance, half and double are close" {
  widest = Setup { ..one_channel, tolerance: 1.0 }
  expect stays(widest, each(2.0, 8.0))
  expect recommends(first_block(widest, each(1.9, 8.5)), 4.0)
}

// How many of 100 blocks of steady noise change a scale that starts out right.
fn changes_in_noise(setup: Setup, length: Size) -> Int {
  var corrector = Corrector.new(setup), rng = random.new(1), scale = 16.0 / 900.0, changes = 0
  for number in 0..100 {
    samples = noise(edit rng, length, 900.0)
    next = observe(edit corrector, number * length, samples, scale: scale).next_scales[0]
    if next != scale { changes += 1 }
    scale = next
  }

  changes
}

test "on steady noise, README.md's tolerance stills long blocks, and short ones need more" {
  expect changes_in_noise(one_channel, 256) == 100
  expect changes_in_noise(tolerant, 256) == 0
  expect changes_in_noise(tolerant, 16) > 10
  expect changes_in_noise(Setup { ..one_channel, tolerance: 1.0 }, 16) == 0
}
