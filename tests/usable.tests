// What a caller gets when only some of a channel's samples are usable: unflagged, and not (0, 0).

import gaincorrector { Corrected, Corrector, Entry, Sample, Setup }
import random
import ../test/support/digitizer { noise }
import ./helpers {
  ShortHold, both_parts, flagged, observe, one_channel, recommends, silence, strong_at, tone, weak,
}

const pulse = Sample { re: 30000, im: 0 }

test "zeros are kept, and aren't measured" {
  var corrector = Corrector.new(one_channel)
  samples = List.filled_by(256, i => if i < 248 { silence } else { tone })
  plain = observe(edit corrector, 0, samples)
  expect plain.kept == [256] and recommends(plain, 0.04)

  limited = observe(edit corrector, 256, samples, [5_120_000])
  expect limited.kept == [256] and recommends(limited, 0.04) and limited.next_limits == [5_120_000]
}

test "the weakest sample that isn't zero is measured" {
  var corrector = Corrector.new(Setup { ..one_channel, factor: 5 })
  one = each(Sample { re: 1, im: 0 }, Sample { re: 0, im: -1 })
  out = observe(edit corrector, 0, [one, one, silence], [100])
  expect recommends(out, 16.0 * (2.0).sqrt()) and out.next_limits == [5]
}

test "a block of zeros leaves its scale and its limit" {
  var corrector = Corrector.new(one_channel)
  out = observe(edit corrector, 0, [silence; 8], [100], 0.3)
  expect out.kept == [8] and out.next_scales == [0.3] and out.next_limits == [100]
}

test "a lasting rise comes back within eight blocks, though packets are being lost" {
  (length, zeros) = each((4096, 512), (256, 128))
  var corrector = Corrector.new(one_channel), rng = random.new(each(0..4))
  var scale = 1.0, limit = 1 << 31, bursts = List<Int>()
  for number in 0..10 {
    rms = if number < 2 { 30.0 } else { 1200.0 }
    samples = List.filled(zeros, silence) + noise(edit rng, length - zeros, rms)
    out = observe(edit corrector, number * length, samples, [limit], scale)
    (scale, limit) = (out.next_scales[0], out.next_limits[0])
    bursts.push(out.burst[0])
  }

  expect bursts[2] > 0 and bursts[2..].has(0)
}

// One sample of a stream.
data Tick { sample: Sample, is_lost: Bool }

test "a lost sample counts for no more than a marked one" (ticks: List<Tick>, hold: ShortHold) {
  var zeroed = Corrector.new(Setup { ..one_channel, hold }), marked = copy zeroed
  samples = ticks.map(tick => if tick.is_lost { silence } else { tick.sample })
  limit = each(100, 1 << 29, 1 << 31)
  out = observe(edit zeroed, 0, samples, [limit])
  for i, sample in samples {
    entry = if sample == silence and not out.flags[i] {
      :interference
    } else {
      Entry.gain(1.0, 0.0)
    }

    marked.schedule_calibration(i, [entry])
  }

  wanted = observe(edit marked, 0, samples, [limit])
  expect out.next_scales == wanted.next_scales and out.next_limits == wanted.next_limits
}

test "a hold that leaves one weak sample doesn't ruin the clean blocks after it" {
  var corrector = Corrector.new(Setup { ..one_channel, hold: 256, tolerance: 0.25 })
  var samples = List.filled(768, tone), scale = 0.04, limit = 5_120_000
  (samples[254], samples[511]) = (pulse, Sample { re: 40, im: 40 })
  for number, kept in [254, 1, 256] {
    out = observe(edit corrector, number * 256, samples.chunk(number, 256), [limit], scale)
    expect out.kept == [kept] and out.next_scales == [0.04] and out.next_limits == [5_120_000]
    if number == 2 { expect out.samples == [both_parts(16); 256] }
    (scale, limit) = (out.next_scales[0], out.next_limits[0])
  }
}

const long_hold = Setup { ..one_channel, hold: 300 }

test "16 usable samples are enough to measure, and so is one for three burst samples" {
  var corrector = Corrector.new(long_hold)
  (place, length) = each((16, 256), (2, 8), (15, 60))
  out = observe(edit corrector, 0, strong_at([place], length), [100])
  expect recommends(out, 4.0) and out.next_limits == [512]
}

test "with any fewer, there's nothing to measure" {
  var corrector = Corrector.new(long_hold)
  (place, length) = each((15, 256), (1, 8), (15, 61))
  out = observe(edit corrector, 0, strong_at([place], length), [100])
  expect out.next_scales == [1.0] and out.next_limits == [400]
}

test "a zero doesn't make up the 16" {
  var corrector = Corrector.new(long_hold), samples = strong_at([16], 256)
  samples[0] = silence
  out = observe(edit corrector, 0, samples, [100])
  expect out.kept == [16] and out.next_scales == [1.0] and out.next_limits == [400]
}

test "with too few usable samples, a scale follows the gain at any tolerance" {
  var corrector = Corrector.new(Setup { ..long_hold, tolerance: 0.25 })
  corrector.schedule_calibration(8, [:gain(1.1, 0.0)])
  out = observe(edit corrector, 0, strong_at([1]), [100])
  expect recommends(out, 1.0 / 1.1) and out.next_limits == [400]
}

test "a hold can leave too few in a block without limits" {
  var corrector = Corrector.new(Setup { ..one_channel, hold: 7 })
  _ = observe(edit corrector, 0, strong_at([7]), [100])
  out = observe(edit corrector, 8, [weak; 8])
  expect out.kept == [1] and out.next_scales == [1.0]
}

test "a zero in a hold is a burst sample, and one after it is kept" {
  var corrector = Corrector.new(Setup { ..one_channel, hold: 2 }), samples = strong_at([1])
  samples[2..5].fill(silence)
  out = observe(edit corrector, 0, samples, [100])
  expect flagged(out) == [1, 2, 3] and out.kept == [5] and out.burst == [3]
  expect recommends(out, 4.0) and out.next_limits == [512]
}

// A table blanks the channel from sample 2 up to `end`, within the hold of a spike at sample 1.
fn marked_within_a_hold(end: Int) -> Corrected {
  var corrector = Corrector.new(Setup { ..one_channel, hold: 7 })
  corrector.schedule_calibration(2, [:interference])
  corrector.schedule_calibration(end, [:gain(1.0, 0.0)])
  observe(edit corrector, 0, strong_at([1]), [100])
}

test "only a hold's unmarked samples count against the usable ones" {
  measured = marked_within_a_hold(6)
  expect measured.kept == [1] and measured.burst == [3]
  expect recommends(measured, 4.0) and measured.next_limits == [512]

  unmeasured = marked_within_a_hold(5)
  expect unmeasured.kept == [1] and unmeasured.burst == [4]
  expect unmeasured.next_scales == [1.0] and unmeasured.next_limits == [400]
}

test "the 16 usable samples can be on both sides of a table's start" {
  var corrector = Corrector.new(long_hold)
  corrector.schedule_calibration(8, [:gain(2.0, 0.0)])
  out = observe(edit corrector, 0, strong_at([16], 256), [100])
  expect out.samples[..16] == [both_parts(4); 8][..] + [both_parts(8); 8]
  expect out.kept == [16] and out.burst == [240]
  expect recommends(out, 2.0) and out.next_limits == [512]
}

test "one usable sample is measured if the rest are marked" {
  var corrector = Corrector.new(one_channel)
  corrector.schedule_calibration(0, [:interference])
  corrector.schedule_calibration(255, [:gain(1.0, 0.0)])
  out = observe(edit corrector, 0, [weak; 256], [100])
  expect out.kept == [1] and out.burst == [0] and recommends(out, 4.0) and out.next_limits == [512]
}

type Length = Int where 5 <= it <= 40
type Place = Int where 0 <= it < 80

// This goes by the samples that come out, and not by any rule for what's measured. The weak sample
// is the first after the hold, and every place in a block is tried for it.
test "a blanked pulse costs no clean sample outside its hold" (length: Length, place: Place) {
  hold = each(0..length) + each(0, length)
  var corrector = Corrector.new(Setup { ..one_channel, hold }), scale = 0.04, limit = 5_120_000
  var samples = List.filled(((place + hold) / length + 3) * length, tone)
  (samples[place], samples[place + hold + 1]) = (pulse, Sample { re: 40, im: 40 })
  for number in 0..samples.size / length {
    out = observe(edit corrector, number * length, samples.chunk(number, length), [limit], scale)
    expect out.flags == List.filled_by(length, i => place <= number * length + i <= place + hold)
    expect out.clipped == [0]
    (scale, limit) = (out.next_scales[0], out.next_limits[0])
  }
}
