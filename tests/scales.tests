// What a caller gets who passes each recommended scale to the next block.

import gaincorrector { Block, Corrected, Corrector, Entry, Rounded, Sample }
import ./helpers { both_parts, observe, one_channel, recommends, silence, tone, weak }

const tone_block = [tone; 8]
const blank = Entry.interference

fn gain(re: F64) -> Entry { :gain(re, 0.0) }

fn scheduled(tables: [(Int, Entry)]) -> Corrector {
  var corrector = Corrector.new(one_channel)
  for (from_sample, entry) in tables { corrector.schedule_calibration(from_sample, [entry]) }
  corrector
}

test "a channel that's blanked at the start of every block stops clipping" {
  var corrector = scheduled([(0, blank), (8, blank), (16, blank), (4, gain(2.0)), (12, gain(2.0))])
  first = observe(edit corrector, 0, tone_block, scale: 1.0)
  expect first.flags == [true; 4][..] + [false; 4]
  expect first.samples == [both_parts(0); 4][..] + [both_parts(127); 4]
  expect first.clipped == [4]
  expect recommends(first, 0.02)

  second = observe(edit corrector, 8, tone_block, scale: first.next_scales[0])
  expect second.flags == [true; 4][..] + [false; 4]
  expect second.samples == [both_parts(0); 4][..] + [both_parts(16); 4]
  expect second.clipped == [0]
  expect recommends(second, 0.02)
}

test "a marked channel's scale follows a change of gain" (junk: Sample) {
  var corrector = scheduled([(8, gain(0.004))])
  marked = observe(edit corrector, 0, [junk; 8], scale: 0.04, is_marked: true)
  expect recommends(marked, 10.0)
  expect observe(edit corrector, 8, tone_block, scale: marked.next_scales[0]).samples
    == [both_parts(16); 8]
}

test "a scale follows the gain that ends a long blanking" {
  var corrector = scheduled([(0, gain(2.0)), (8, blank), (24, :gain(0.0, 0.5))]), scale = 0.02
  for (first_sample, wanted) in [(0, 0.02), (8, 0.02), (16, 0.08)] {
    corrected = observe(edit corrector, first_sample, tone_block, scale: scale)
    expect recommends(corrected, wanted)
    scale = corrected.next_scales[0]
  }

  expect observe(edit corrector, 24, tone_block, scale: scale).samples
    == [Rounded { re: -16, im: 16 }; 8]
}

test "a silent channel's scale follows a gain that came and went within its block" {
  var corrector = scheduled([(3, gain(4.0)), (6, blank)])
  expect recommends(observe(edit corrector, 0, [silence; 8], scale: 0.04), 0.01)
}

test "a table that passed within a gap counts, and one that was replaced doesn't" {
  var corrector =
    scheduled([(10, gain(4.0)), (12, blank), (14, gain(8.0)), (14, blank), (28, gain(1.0))])
  corrected = observe(edit corrector, 20, tone_block, scale: 0.01)
  expect corrected.flags == [true; 8]
  expect recommends(corrected, 0.04)
}

test "a result that's used again keeps no limit, and a marked block misses a gain in a gap" {
  var corrector = Corrector.new(one_channel), out = Corrected.new()
  block = Block { first_sample: 0, length: 8, samples: [weak; 8], interference: [false] }
  corrector.correct_into(Block { ..block, limits: [100] }, [4.0], edit out)
  expect recommends(out, 4.0) and out.next_limits == [512]

  corrector.schedule_calibration(10, [gain(2.0)])
  corrector.correct_into(Block { ..block, first_sample: 16, interference: [true] }, [4.0], edit out)
  expect out.next_scales == [4.0] and out.next_limits.is_empty()

  corrector.correct_into(Block { ..block, first_sample: 24 }, [4.0], edit out)
  expect out.samples == [both_parts(32); 8] and recommends(out, 2.0)
}

test "a table can still be replaced after it has set a recommendation" {
  var corrector = scheduled([(0, gain(2.0)), (8, gain(8.0))])
  expect recommends(observe(edit corrector, 0, tone_block, scale: 0.02), 0.005)
  corrector.schedule_calibration(8, [blank])
  corrector.schedule_calibration(12, [gain(4.0)])
  expect recommends(observe(edit corrector, 8, tone_block, scale: 0.02, is_marked: true), 0.01)
}

test "the last gain is 1 until a table gives another" {
  var corrector = scheduled([(0, blank), (8, gain(4.0))])
  expect recommends(observe(edit corrector, 0, tone_block, scale: 0.04), 0.01)
}

test "a last gain outlasts a gap of any length" {
  end = Int.max_value()
  var corrector = scheduled([(5, gain(4.0)), (1 << 60, blank), (end, gain(2.0))])
  expect recommends(observe(edit corrector, end - 8, tone_block, scale: 0.01), 0.02)
}

test "a gain of the same magnitude leaves a scale exactly as it was" {
  var corrector = scheduled([(0, gain(3.0)), (8, gain(-3.0))])
  expect observe(edit corrector, 0, tone_block, scale: 0.1, is_marked: true).next_scales == [0.1]
  expect observe(edit corrector, 8, [], scale: 0.1).next_scales == [0.1]
}

test "a scale stays as it was if no finite one can follow the gain" {
  var corrector = scheduled([(8, gain(1e-100))])
  expect observe(edit corrector, 0, tone_block, scale: 1e300, is_marked: true).next_scales
    == [1e300]
}

test "a table that starts inside the next block isn't allowed for" {
  (is_marked, entry) = (each(false, true), each(blank, gain(0.004)))
  var without = scheduled([(8, gain(2.0))]), later = scheduled([(8, gain(2.0)), (9, entry)])
  expect observe(edit later, 0, tone_block, scale: 0.04, is_marked: is_marked)
    == observe(edit without, 0, tone_block, scale: 0.04, is_marked: is_marked)
}

// What's scheduled for one sample. A gain is 10 to a power.
type Power = Int where -3 <= it <= 3
type Event = nothing | blanking | new_gain(Power)

// A block of four samples.
data Period { events: [Event; 4], is_marked: Bool, is_silent: Bool }

fn scheduled_for(periods: [Period]) -> Corrector {
  var tables = List<(Int, Entry)>()
  for number, period in periods {
    for i, event in period.events {
      match event {
        :nothing => {}
        :blanking => tables.push((4 * number + i, blank))
        :new_gain(power) => tables.push((4 * number + i, gain((10.0).powi(power))))
      }
    }
  }

  scheduled(tables)
}

// This goes by the samples that come out, and not by any rule for the scales. Only a gain that's
// new since a block's first sample is excused.
test "a tone that's been measured is neither clipped nor erased" (periods: List<Period>) {
  var corrector = scheduled_for(periods), scale = 1.0, power = 0, is_measured = false
  for number, period in periods {
    sample = if period.is_silent { silence } else { tone }
    out = observe(
      edit corrector,
      4 * number,
      [sample; 4],
      scale: scale,
      is_marked: period.is_marked,
    )
    var first_power = power
    for i, event in period.events {
      if event is :new_gain(next) { power = next }
      if i == 0 { first_power = power }
      if out.flags[i] or period.is_silent { continue }
      if is_measured and power == first_power { expect out.samples[i] == both_parts(16) }
    }

    if out.flags.has(false) and not period.is_silent { is_measured = true }
    scale = out.next_scales[0]
  }
}

// These reach both ends of a float's range, where a product or a ratio of two of them doesn't fit.
type Exponent = Int where -1074 <= it <= 1023
data Positive { exponent: Exponent, fraction: u8 }

fn Positive.value(self) -> F64 { (1.0 + F64(@fraction) / 257.0).ldexp(@exponent) }

// This checks the product by logarithms, which can't overflow.
test "with nothing to measure, scale times gain is kept whenever a scale can keep it" (
  given: Positive,
  from_gain: Positive,
  to_gain: Positive,
  is_marked: Bool,
) {
  (scale, from, to) = (given.value(), from_gain.value(), to_gain.value())
  var corrector = scheduled([(0, gain(from)), (8, gain(-to))])
  sample = if is_marked { tone } else { silence }
  next = observe(edit corrector, 0, [sample; 8], scale: scale, is_marked: is_marked).next_scales[0]
  wanted = scale.log2() + from.log2() - to.log2()
  if from == to or wanted > 1024.0 + 1e-11 or wanted < -1075.0 - 1e-11 {
    expect next == scale
  } else if -1022.0 <= wanted < 1024.0 - 1e-11 {
    expect (next.log2() - wanted).abs() < 1e-11
  } else if -1075.0 + 1e-11 < wanted < -1022.0 {
    // Numbers this small are whole multiples of 2^-1074.
    steps = (wanted + 1074.0).exp2()
    expect (next.ldexp(1074) - steps).abs() <= 0.5 + 1e-11 * steps
  }
}
