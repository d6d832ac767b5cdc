// What a caller gets who gives limits, so that bursts are blanked.

import gaincorrector { Block, Corrected, Corrector, Rounded, Sample, Setup }

const one_channel = Setup {
  antennas: 1,
  channels: 1,
  first_channel_hz: 1e9,
  channel_width_hz: 1e6,
  samples_per_second: 1e6,
}

// Their powers are 32 and 250,000.
const weak = Sample { re: 4, im: 4 }
const strong = Sample { re: 300, im: 400 }

// Returns eight samples.
fn strong_at(places: [Int]) -> List<Sample> {
  List.filled_by(8, i => if places.has(i) { strong } else { weak })
}

fn observe(
  edit corrector: Corrector,
  first_sample: Int,
  samples: [Sample],
  limits: [Int]? = none,
  scale: F64 = 1.0,
  is_marked: Bool = false,
) -> Corrected {
  channels = corrector.setup.all_channels()
  interference = List.filled(channels, is_marked)
  block = Block { first_sample, length: samples.size / channels, samples, interference, limits }
  corrector.correct(block, List.filled(channels, scale))
}

// Where the flags are. It also checks that those samples are zero.
fn flagged(out: Corrected) -> List<Int> {
  var places = List<Int>()
  for at, flag in out.flags {
    if flag {
      expect out.samples[at] == both_parts(0)
      places.push(at)
    }
  }

  places
}

fn recommends(out: Corrected, scale: F64) -> Bool {
  out.next_scales.all(next => (next / scale - 1.0).abs() < 1e-14)
}

fn both_parts(steps: i8) -> Rounded { Rounded { re: steps, im: steps } }

test "a spike is blanked, and isn't clipped or measured" {
  var corrector = Corrector.new(one_channel)
  out = observe(edit corrector, 0, strong_at([2]), [32])
  expect flagged(out) == [2] and out.samples.count(x => x == both_parts(4)) == 7
  expect out.kept == [7] and out.burst == [1] and out.clipped == [0]
  expect recommends(out, 4.0)
}

test "a block without limits has no spikes" {
  var corrector = Corrector.new(one_channel)
  out = observe(edit corrector, 0, strong_at([2]))
  expect flagged(out).is_empty() and out.samples[2] == both_parts(127)
  expect out.kept == [8] and out.burst == [0] and out.clipped == [1]
}

test "no sample is above the largest limit" {
  var corrector = Corrector.new(one_channel)
  samples = [Sample { re: -32768, im: -32768 }; 8]
  expect observe(edit corrector, 0, samples, [1 << 31]).kept == [8]
  expect observe(edit corrector, 8, samples, [(1 << 31) - 1]).burst == [8]
}

test "a limit out of range is refused, and so is the wrong number of them" {
  var corrector = Corrector.new(Setup { ..one_channel, channels: 2 })
  (samples, is_marked) = (strong_at([7]), each(false, true))
  limits = [1, each(Int.min_value(), 0, (1 << 31) + 1)]
  expect observe(edit corrector, 0, samples, limits, 1.0, is_marked) fails :bad_limit(1)

  count = each(0, 1, 3)
  expect observe(edit corrector, 0, samples, List.filled(count, 100)) fails :wrong_size(
    :limits,
    count,
    2,
  )
  expect corrector.next_sample == 0
}
