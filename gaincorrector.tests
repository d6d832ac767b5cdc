import random
import ./test/support/digitizer { noise }
import ./tests/helpers { parts }

// Most of these tests use one antenna with two channels.
const pair = Setup {
  antennas: 1,
  channels: 2,
  first_channel_hz: 1e9,
  channel_width_hz: 1e9,
  samples_per_second: 1000.0,
}

const unmarked = [false, false]
const unscaled = [1.0, 1.0]

fn real(values: [i16]) -> List<Sample> { values.map(re => Sample { re, im: 0 }) }

fn block_at(first_sample: Int, samples: [Sample], interference: [Bool] = unmarked) -> Block {
  Block { first_sample, length: samples.size / interference.size, samples, interference }
}

fn Corrected.real_parts(self) -> List<Int> { @samples.map(sample => Int(sample.re)) }

test "each channel has its own scale and clipping count" {
  var corrector = Corrector.new(pair)
  corrected = corrector.correct(block_at(0, real([100, -200, 900, 10, 100, -100])), [0.1, 2.0])
  expect corrected.real_parts() == [10, -20, 90, 20, 127, -127]
  expect corrected.clipped == [0, 2]
  expect not corrected.flags.has(true)
}

test "a marked channel is zero and flagged, and a sample that's merely zero isn't flagged" {
  var corrector = Corrector.new(pair)
  corrected = corrector.correct(block_at(0, real([30000, -5, 0, 7]), [true, false]), unscaled)
  expect corrected.real_parts() == [0, 0, 0, 7]
  expect corrected.flags == [true, true, false, false]
  expect corrected.clipped == [0, 0]
}

test "a channel's unflagged samples count as kept, even if they're zero or clipped" {
  var corrector = Corrector.new(pair)
  corrector.schedule_calibration(2, [:gain(1.0, 0.0), :interference])
  expect corrector.correct(block_at(0, real([0, 900, 5, 5, 5, 5])), unscaled).kept == [3, 2]
  expect corrector.correct(block_at(3, real([5, 5]), [true, false]), unscaled).kept == [0, 0]
}

test "nothing is left over from a result that's used again" {
  var corrector = Corrector.new(pair)
  var out = corrector.correct(block_at(0, real([900; 6]), [false, true]), unscaled)
  var twin = copy corrector
  samples = real(List.filled(each(0, 2, 8), i16(5)))
  block = block_at(3, samples, [true, false])
  corrector.correct_into(block, unscaled, edit out)
  expect out == twin.correct(block, unscaled)
}

test "blocks may leave gaps, but can't go back" {
  var corrector = Corrector.new(pair)
  samples = real([1, 2, 3, 4])
  expect corrector.correct(block_at(-1, samples), unscaled) fails :too_late(-1, 0)
  _ = corrector.correct(block_at(10, samples), unscaled)
  expect corrector.correct(block_at(11, samples), unscaled) fails :too_late(11, 12)
  expect corrector.correct(
    block_at(Int.max_value() - 1, samples),
    unscaled,
  ) fails :out_of_sample_numbers
  _ = corrector.correct(block_at(Int.max_value() - 2, samples), unscaled)
}

test "a list of the wrong size is refused" {
  var corrector = Corrector.new(pair)
  samples = real([1, 2, 3, 4])
  block = block_at(0, samples)
  expect corrector.correct(Block { ..block, length: 3 }, unscaled) fails :wrong_size(:samples, 4, 6)
  expect corrector.correct(Block { ..block, interference: [false] }, unscaled) fails :wrong_size(
    :interference,
    1,
    2,
  )
  expect corrector.correct(block, [1.0]) fails :wrong_size(:scales, 1, 2)
}

test "a bad scale is refused, and changes nothing" {
  var corrector = Corrector.new(pair), out = Corrected.new()
  scales = [1.0, each(0.0, -1.0, F64.nan(), F64.infinity())]
  expect corrector.correct_into(block_at(0, real([1, 2])), scales, edit out) fails :bad_scale(1)
  expect corrector.next_sample == 0 and out == Corrected.new()
}

fn field_refused(setup: Setup) -> SetupField? {
  _ = Corrector.new(setup) catch :bad_setup(field) { return field }
  none
}

test "an impossible setup is refused" {
  bad = each(F64.nan(), F64.infinity())
  expect field_refused(Setup { ..pair, antennas: 0 }) == :antennas
  expect field_refused(Setup { ..pair, channels: each(0, Int.max_value()) }) == :channels
  expect field_refused(Setup { ..pair, first_channel_hz: bad }) == :first_channel_hz
  expect field_refused(Setup { ..pair, channel_width_hz: bad }) == :channel_width_hz
  expect field_refused(Setup { ..pair, samples_per_second: each(0.0, bad) }) == :samples_per_second
  expect field_refused(Setup { ..pair, level: each(0.0, 127.5, bad) }) == :level
}

test "a level that would lose faint signals is refused" {
  expect field_refused(Setup { ..pair, level: each(0.1, 0.49) }) == :level
  expect field_refused(Setup { ..pair, level: each(0.5, 127.0) }) is none
}

test "a setup's index is the place that a channel has in a block's lists" {
  setup = Setup { ..pair, antennas: 2, channels: 3 }
  var corrector = Corrector.new(setup)
  corrector.schedule_delays(0, [Delay { seconds: 0.0 }, Delay { seconds: quarter }])
  corrected = corrector.correct(block_at(0, real([100; 6]), [false; 6]), [1.0; 6])
  expect parts(corrected).find((0, 100)) == setup.index(antenna: 1, channel: 0)
  expect parts(corrected).find((0, -100)) == setup.index(antenna: 1, channel: 2)
}

fn rms_of(samples: [Rounded]) -> F64 {
  power = samples.sum(sample => Int(sample.re).pow(2) + Int(sample.im).pow(2))
  (F64(power) / F64(2 * samples.size)).sqrt()
}

test "a recommended scale is the level over the root mean square of a part" {
  var corrector = Corrector.new(Setup { ..pair, level: 10.0 })
  samples = [Sample { re: 100, im: -100 }, Sample { re: -4, im: 4 }]
  expect corrector.correct(block_at(0, samples), unscaled).next_scales == [0.1, 2.5]
}

test "one block is enough to reach the level, from any scale" {
  var corrector = Corrector.new(pair), rng = random.new(1)
  samples = noise(edit rng, 500, 3.0) + noise(edit rng, 500, 6000.0)
  scale = each(1e-300, 1.0, 1e300)
  first = corrector.correct(block_at(0, samples), [scale, scale])
  second = corrector.correct(block_at(500, samples), first.next_scales)
  expect (rms_of(second.samples[..500]) - 16.0).abs() < 0.1
  expect (rms_of(second.samples[500..]) - 16.0).abs() < 0.1
  expect second.clipped == [0, 0]
}

test "a marked channel, a silent one and an empty block all keep their scales" {
  var corrector = Corrector.new(pair)
  scales = [0.3, 7.0]
  block = block_at(0, real([30000, 30000, 0, 0]), [true, false])
  expect corrector.correct(block, scales).next_scales == scales
  expect corrector.correct(block_at(2, []), scales).next_scales == scales
}

test "an empty block of many channels keeps their scales, and has no clips" {
  var corrector = Corrector.new(Setup { ..pair, channels: 300 })
  var out = corrector.correct(block_at(0, real([900; 300]), [false; 300]), [1.0; 300])
  corrector.correct_into(block_at(1, [], [false; 300]), [2.0; 300], edit out)
  expect out.next_scales == [2.0; 300] and out.clipped == [0; 300]
}

fn gains(values: [F64]) -> List<Entry> { values.map(re => Entry.gain(re, 0.0)) }

test "a gain rotates and scales its own channel" {
  var corrector = Corrector.new(pair)
  corrector.schedule_calibration(0, [:gain(0.0, 2.0), :gain(0.3, -0.4)])
  corrected = corrector.correct(block_at(0, [Sample { re: 30, im: 10 }; 2]), unscaled)
  expect corrected.samples == [Rounded { re: -20, im: 60 }, Rounded { re: 13, im: -9 }]
}

test "a sample falls just short of a tie at a gain of 1, and reaches it at a gain of -1" {
  var corrector = Corrector.new(pair)
  corrector.schedule_calibration(0, gains([1.0, -1.0]))
  expect parts(corrector.correct(block_at(0, real([1, 1])), [1.5, 1.5])) == [(1, 0), (-2, 0)]
}

test "a table starts at its sample, wherever that is in a block or a gap" {
  var corrector = Corrector.new(Setup { ..pair, channels: 1 })
  from_sample = each(0..10)
  corrector.schedule_calibration(from_sample, gains([2.0]))
  for first in [1, 6] {
    corrected = corrector.correct(block_at(first, real([10; 3]), [false]), [1.0])
    for i, re in corrected.real_parts() {
      expect re == if first + i < from_sample { 10 } else { 20 }
    }
  }
}

test "a table blanks a channel for as long as it's in force, and those samples aren't measured" {
  var corrector = Corrector.new(pair)
  corrector.schedule_calibration(3, gains([1.0, 1.0]))
  corrector.schedule_calibration(1, [:interference, :gain(1.0, 0.0)])
  (quiet, loud) = (Sample { re: 8, im: 8 }, Sample { re: 9999, im: 9999 })
  corrected = corrector.correct(block_at(0, [quiet, loud, loud, quiet] + [quiet; 4]), unscaled)
  expect corrected.real_parts() == [8, 0, 0, 8, 8, 8, 8, 8]
  expect corrected.flags == [false, true, true, false, false, false, false, false]
  expect corrected.clipped == [0, 0]
  expect corrected.next_scales == [2.0, 2.0]
}

test "a recommended scale allows for the table that the next block starts with" {
  var corrector = Corrector.new(pair)
  corrector.schedule_calibration(1, [:gain(0.0, 4.0), :interference])
  corrected = corrector.correct(block_at(0, [Sample { re: 8, im: 8 }; 2]), unscaled)
  expect corrected.real_parts() == [8, 8]
  expect corrected.next_scales == [0.5, 2.0]
}

test "a table that's late, short or has a bad gain is refused, and changes nothing" {
  var corrector = Corrector.new(pair)
  _ = corrector.correct(block_at(0, real([1, 2, 3, 4])), unscaled)
  expect corrector.schedule_calibration(1, gains([2.0, 2.0])) fails :too_late(1, 2)
  expect corrector.schedule_calibration(2, gains([2.0])) fails :wrong_size(:entries, 1, 2)
  bad = each(
    Entry.gain(0.0, 0.0),
    Entry.gain(F64.nan(), 1.0),
    Entry.gain(F64.nan(), F64.infinity()),
  )
  expect corrector.schedule_calibration(2, [:gain(2.0, 0.0), bad]) fails :bad_gain(1)
  expect corrector.correct(block_at(2, real([1, 2])), unscaled).real_parts() == [1, 2]
}

test "of several bad gains, the first is reported" {
  var corrector = Corrector.new(Setup { ..pair, channels: 3 })
  expect corrector.schedule_calibration(0, [
    :interference,
    :gain(0.0, 0.0),
    :gain(F64.nan(), 0.0),
  ]) fails :bad_gain(1)
}

test "a gain and a scale whose product overflows or vanishes clip or erase the channel" {
  var corrector = Corrector.new(pair)
  corrector.schedule_calibration(0, gains([1e300, 1e-300]))
  corrected = corrector.correct(block_at(0, real([1, 32767])), [1e300, 1e-300])
  expect corrected.real_parts() == [127, 0]
  expect corrected.clipped == [1, 0]
}

// A quarter of a nanosecond is a quarter turn at 1 GHz, and a half turn at 2 GHz.
const quarter = 0.25e-9

test "a delay turns each of its own antenna's channels forward, by its frequency" {
  var corrector = Corrector.new(Setup { ..pair, antennas: 2 })
  corrector.schedule_delays(0, [Delay { seconds: quarter }, Delay { seconds: -quarter }])
  corrected = corrector.correct(block_at(0, real([100; 4]), [false; 4]), [1.0; 4])
  expect parts(corrected) == [(0, 100), (-100, 0), (0, -100), (-100, 0)]
}

test "a delay drifts from its own sample, through blocks and gaps, until the next one starts" {
  var corrector = Corrector.new(Setup { ..pair, channels: 1 })
  corrector.schedule_delays(1, [Delay { seconds: quarter, drift: quarter * 1000.0 }])
  corrector.schedule_delays(6, [Delay { seconds: -quarter }])
  expect parts(corrector.correct(block_at(0, real([100; 3]), [false]), [1.0]))
    == [(100, 0), (0, 100), (-100, 0)]
  expect parts(corrector.correct(block_at(4, real([100; 4]), [false]), [1.0]))
    == [(100, 0), (0, 100), (0, -100), (0, -100)]
}

test "a new calibration doesn't disturb a drifting delay" {
  var corrector = Corrector.new(Setup { ..pair, channels: 1 })
  corrector.schedule_delays(0, [Delay { seconds: 0.0, drift: quarter * 1000.0 }])
  corrector.schedule_calibration(2, [:gain(0.0, 0.5)])
  expect parts(corrector.correct(block_at(0, real([100; 4]), [false]), [1.0]))
    == [(100, 0), (0, 100), (0, -50), (50, 0)]
}

test "delays that are late, too many or not finite are refused, and change nothing" {
  var corrector = Corrector.new(pair)
  _ = corrector.correct(block_at(0, real([1, 2])), unscaled)
  good = Delay { seconds: quarter }
  expect corrector.schedule_delays(0, [good]) fails :too_late(0, 1)
  expect corrector.schedule_delays(1, [good, good]) fails :wrong_size(:delays, 2, 1)
  bad = each(F64.nan(), F64.infinity(), 1e308)
  expect corrector.schedule_delays(1, [Delay { seconds: bad }]) fails :bad_delay(0)
  expect corrector.schedule_delays(1, [Delay { ..good, drift: bad }]) fails :bad_delay(0)
  expect corrector.correct(block_at(1, real([1, 2])), unscaled).real_parts() == [1, 2]
}

// No answer would show that they were kept, but a whole observation's tables would fill the memory.
test "a table and delays are dropped once a block has passed their last sample" {
  var corrector = Corrector.new(pair)
  corrector.schedule_calibration(1, gains([2.0, 3.0]))
  corrector.schedule_delays(1, [Delay { seconds: quarter }])
  _ = corrector.correct(block_at(0, real([1, 2])), unscaled)
  expect corrector.calibration.at(0).amplitudes == [2.0, 3.0]
  expect corrector.cables.at(0) == corrector.cables.at(1)
}
