// What a caller gets who gives limits, so that bursts are blanked.

import gaincorrector { Corrector, Delay, Rounded, Sample, Setup }
import ./helpers {
  ShortHold, both_parts, flagged, observe, one_channel, parts, recommends, silence, strong,
  strong_at, weak,
}

test "a spike is blanked, and isn't clipped or measured" {
  var corrector = Corrector.new(one_channel)
  out = observe(edit corrector, 0, strong_at([2]), [32])
  expect flagged(out) == [2] and out.samples.count(x => x == both_parts(4)) == 7
  expect out.kept == [7] and out.burst == [1] and out.clipped == [0]
  expect recommends(out, 4.0) and out.next_limits == [512]
}

test "a block without limits has no spikes, and recommends no limit" {
  var corrector = Corrector.new(one_channel)
  out = observe(edit corrector, 0, strong_at([2]))
  expect flagged(out).is_empty() and out.samples[2] == both_parts(127)
  expect out.kept == [8] and out.burst == [0] and out.clipped == [1]
  expect out.next_limits.is_empty()
}

test "no sample is above the largest limit, and no larger one is recommended" {
  var corrector = Corrector.new(Setup { ..one_channel, factor: 5 })
  (limit, burst) = each((1 << 31, 0), ((1 << 31) - 1, 8))
  out = observe(edit corrector, 0, [Sample { re: -32768, im: -32768 }; 8], [limit])
  expect out.kept == [8 - burst] and out.burst == [burst] and out.next_limits == [1 << 31]
}

test "a limit out of range is refused, and so is the wrong number of them" {
  var corrector = Corrector.new(Setup { ..one_channel, channels: 2 })
  (samples, is_marked) = (strong_at([7]), each(false, true))
  limits = [1, each(Int.min_value(), 0, (1 << 31) + 1)]
  expect observe(edit corrector, 0, samples, limits, 1.0, is_marked) fails :bad_limit(1)

  count = each(0, 1, 3)
  expect observe(edit corrector, 0, samples, List.filled(count, 100)) fails :wrong_size(
    :limits,
    count,
    2,
  )
  expect corrector.next_sample == 0
}

test "a spike in a hold starts it afresh, in its own antenna's channel alone" {
  (antennas, channels) = each((1, 2), (2, 1))
  var corrector = Corrector.new(Setup { ..one_channel, antennas, channels, hold: 2 })
  out = observe(edit corrector, 0, strong_at([1, 3]) + strong_at([]), [100, 100])
  expect flagged(out) == [1, 2, 3, 4, 5]
  expect out.kept == [3, 8] and out.burst == [5, 0]
  expect recommends(out, 4.0) and out.next_limits == [512, 512]
}

test "a hold runs on through gaps and empty blocks, into a block without limits" {
  var corrector = Corrector.new(Setup { ..one_channel, hold: 4 })
  expect flagged(observe(edit corrector, 0, strong_at([6]), [100])) == [6, 7]
  if each(false, true) { _ = observe(edit corrector, 8, []) }

  (first_sample, held) = each((8, 3), (10, 1), (11, 0))
  out = observe(edit corrector, first_sample, strong_at([]))
  expect flagged(out) == List.filled_by(held, i => i)
  expect out.kept == [8 - held] and out.burst == [held]
}

test "a hold runs on through a table's mark, and a marked sample doesn't start it afresh" {
  var corrector = Corrector.new(Setup { ..one_channel, hold: 3 })
  corrector.schedule_calibration(2, [:interference])
  corrector.schedule_calibration(4, [:gain(10.0, 0.0)])
  out = observe(edit corrector, 0, strong_at([1, 3]), [100])
  expect flagged(out) == [1, 2, 3, 4] and out.samples[5..] == [both_parts(40); 3]
  expect out.kept == [4] and out.burst == [2]
  expect recommends(out, 0.4) and out.next_limits == [512]
}

test "a delay goes on drifting through a burst" {
  var corrector = Corrector.new(Setup { ..one_channel, samples_per_second: 1000.0, hold: 1 })
  corrector.schedule_delays(0, [Delay { seconds: 0.0, drift: 0.25e-6 }])
  samples = List.filled_by(6, i => if i == 1 { strong } else { Sample { re: 100, im: 0 } })
  out = observe(edit corrector, 0, samples, [10_000])
  expect parts(out) == [(100, 0), (0, 0), (0, 0), (0, -100), (100, 0), (0, 100)]
  expect flagged(out) == [1, 2]
}

test "at the least limit and a huge scale, a sample is clipped, zero or a spike" {
  var corrector = Corrector.new(one_channel)
  samples = [Sample { re: 1, im: 0 }, silence, Sample { re: 1, im: 1 }, Sample { re: 0, im: -1 }]
  out = observe(edit corrector, 0, samples, [1], 20_000.0)
  expect parts(out) == [(127, 0), (0, 0), (0, 0), (0, -127)] and flagged(out) == [2]
  expect out.clipped == [2] and out.kept == [3] and out.burst == [1]
  expect recommends(out, 16.0 * (2.0).sqrt()) and out.next_limits == [16]
}

test "a marked block has no spikes" {
  var corrector = Corrector.new(Setup { ..one_channel, hold: 3 })
  out = observe(edit corrector, 0, [strong; 8], [100], is_marked: true)
  expect out.kept == [0] and out.burst == [0] and out.next_scales == [1.0]
  expect out.next_limits == [100]
  expect flagged(observe(edit corrector, 8, strong_at([]), [100])).is_empty()
}

test "the longest hold ends at its own sample, even among the last sample numbers" {
  var corrector = Corrector.new(Setup { ..one_channel, hold: 100_000 })
  first_sample = each(0, Int.max_value() - 100_008)
  _ = observe(edit corrector, first_sample, strong_at([1]), [100])
  out = observe(edit corrector, first_sample + 100_000, strong_at([6]), [100])
  expect flagged(out) == [0, 1, 6, 7]
}

test "a hold out of range is refused" {
  expect Corrector.new(Setup { ..one_channel, hold: each(-1, 100_001) }) fails :bad_setup(:hold)
  _ = Corrector.new(Setup { ..one_channel, hold: each(0, 100_000) })
}

test "a refused block starts no hold" {
  var corrector = Corrector.new(Setup { ..one_channel, hold: 4 })
  samples = strong_at([7])
  expect observe(edit corrector, 0, samples, [0]) fails :bad_limit(0)
  expect observe(edit corrector, 0, samples, [(1 << 31) + 1]) fails :bad_limit(0)
  expect observe(edit corrector, 0, samples, [100, 100]) fails :wrong_size(:limits, 2, 1)
  expect observe(edit corrector, 0, samples, [100], scale: 0.0) fails :bad_scale(0)
  expect observe(edit corrector, 0, strong_at([]), [100]).kept == [8]
  expect observe(edit corrector, 8, strong_at([]), [100]).kept == [8]
}

fn refusal(edit corrector: Corrector, first_sample: Int, limits: [Int], scale: F64) -> Text? {
  _ = observe(edit corrector, first_sample, [weak; 8], limits, scale) catch e { return "{e}" }
  none
}

test "a late block is refused for its scales first, then its limits, and then for being late" {
  var corrector = Corrector.new(one_channel)
  _ = observe(edit corrector, 0, [weak; 8], [100])
  expect refusal(edit corrector, 7, [0], 0.0) == "scale 0 isn't a finite number above zero"
  expect refusal(edit corrector, 7, [0], 1.0) == "limit 0 isn't from 1 to 2^31"
  expect refusal(edit corrector, 7, [100, 100], 1.0) == "limits has 2 items, and needs 1"
  expect refusal(edit corrector, 7, [100], 1.0) == "sample 7 has passed: the next is 8"
  expect refusal(edit corrector, 8, [100], 1.0) is none
}

test "a factor out of range is refused" {
  expect Corrector.new(Setup { ..one_channel, factor: each(3, 1001) }) fails :bad_setup(:factor)
  _ = Corrector.new(Setup { ..one_channel, factor: each(4, 1000) })
}

test "a recommended limit is rounded up, and silence leaves it as it was" {
  var corrector = Corrector.new(Setup { ..one_channel, factor: 5 })
  one = Sample { re: 1, im: 0 }
  expect observe(edit corrector, 0, [one, one, Sample { re: 1, im: 1 }], [100]).next_limits == [7]

  silent = observe(edit corrector, 8, [silence; 8], [100])
  expect silent.kept == [8] and silent.next_limits == [100]
  expect observe(edit corrector, 16, [], [100]).next_limits == [100]
}

test "a lasting rise is blanked only until the limit has grown past it" {
  var corrector = Corrector.new(one_channel), scale = 0.1, limit = 20_000
  for (first_sample, wanted) in [(0, 80_000), (8, 320_000)] {
    out = observe(edit corrector, first_sample, [strong; 8], [limit], scale)
    expect out.burst == [8] and out.next_scales == [0.1] and out.next_limits == [wanted]
    (scale, limit) = (out.next_scales[0], out.next_limits[0])
  }

  last = observe(edit corrector, 16, [strong; 8], [limit], scale)
  expect last.samples == [Rounded { re: 30, im: 40 }; 8] and last.next_limits == [4_000_000]
}

test "a block that's wholly held keeps its limit, and its scale follows the gain" {
  var corrector = Corrector.new(Setup { ..one_channel, hold: 10 })
  corrector.schedule_calibration(16, [:gain(2.0, 0.0)])
  first = observe(edit corrector, 0, strong_at([7]), [100])
  expect recommends(first, 4.0) and first.next_limits == [512]

  second = observe(edit corrector, 8, strong_at([]), first.next_limits, first.next_scales[0])
  expect second.burst == [8] and recommends(second, 2.0) and second.next_limits == [512]

  third = observe(edit corrector, 16, strong_at([]), second.next_limits, second.next_scales[0])
  expect flagged(third) == [0, 1] and third.samples[2..] == [both_parts(16); 6]
}

test "a burst of 32 samples leaves the next block at the level" {
  var corrector = Corrector.new(one_channel)
  samples = List.filled_by(256, i => if 100 <= i < 132 { strong } else { weak })
  first = observe(edit corrector, 0, samples, [512], 4.0)
  expect first.burst == [32] and first.clipped == [0]

  next = observe(edit corrector, 256, [weak; 256], first.next_limits, first.next_scales[0])
  expect next.samples == [both_parts(16); 256]
}

test "a train of pulses is missed if it was measured, and fills enough of the samples" {
  var corrector = Corrector.new(one_channel)
  (period, burst) = each((16, 0), (32, 8))
  samples = List.filled_by(256, i => if i % period == 0 { strong } else { weak })
  first = observe(edit corrector, 0, samples, [1 << 31])
  expect first.burst == [0]
  expect observe(edit corrector, 256, samples, first.next_limits).burst == [burst]
}

// One sample of a stream. A table marks it or not, and a block may end just before it.
data Tick { is_strong: Bool, is_marked: Bool, is_cut: Bool, junk: Sample }

fn corrector_for(ticks: [Tick], hold: ShortHold) -> Corrector {
  var corrector = Corrector.new(Setup { ..one_channel, hold })
  for n, tick in ticks {
    corrector.schedule_calibration(n, [
      if tick.is_marked { :interference } else { :gain(1.0, 0.0) },
    ])
  }

  corrector
}

fn samples_of(ticks: [Tick]) -> List<Sample> {
  ticks.map(tick => if tick.is_strong { strong } else { weak })
}

test "the flags are the marks, the spikes and their holds, wherever the stream is cut" (
  ticks: List<Tick>,
  hold: ShortHold,
) {
  var corrector = corrector_for(ticks, hold), start = 0, flags = List<Bool>()
  for end in 0..=ticks.size {
    if end < ticks.size and not ticks[end].is_cut { continue }
    flags.extend(observe(edit corrector, start, samples_of(ticks[start..end]), [100]).flags)
    start = end
  }

  for n, tick in ticks {
    is_held = ticks[max(0, n - hold)..n + 1].any(near => near.is_strong and not near.is_marked)
    expect flags[n] == (tick.is_marked or is_held)
  }
}

test "only whether a flagged sample is a spike matters, in its block and the next" (
  ticks: List<Tick>,
  hold: ShortHold,
) {
  var one = corrector_for(ticks, hold), other = copy one, samples = samples_of(ticks)
  out = observe(edit one, 0, samples, [100])
  for n in flagged(out) {
    Tick { is_strong, is_marked, junk, .. } = ticks[n]
    small = Sample { re: junk.re % 8, im: junk.im % 8 }
    samples[n] = if is_marked {
      junk
    } else if is_strong {
      Sample { ..junk, im: 11 }
    } else {
      small
    }
  }

  expect observe(edit other, 0, samples, [100]) == out
  expect observe(edit other, ticks.size, [weak; 8]) == observe(edit one, ticks.size, [weak; 8])
}
