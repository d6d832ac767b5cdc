// The plain fixed-point version of the whole corrector. It shares the package's record types, and
// calls none of its code. It forgets nothing, and works each sample out from the start.

import gaincorrector { Block, Corrected, Delay, Entry, Rounded, Setup }
import math { tau }
import ./plain_sample

pub data PlainCorrector {
  setup: Setup,

  // Each with its first sample, in the order that they were scheduled.
  tables: List<(Int, List<Entry>)> = [],
  delays: List<(Int, List<Delay>)> = [],

  // For each channel that has had a spike, the last sample that's held.
  held_through: Map<Int, i128> = Map(),
}

pub data Answer {
  samples: List<Rounded> = [],
  flags: List<Bool> = [],
  clipped: List<Int> = [],
  kept: List<Int> = [],
  burst: List<Int> = [],
  next_scales: List<F64> = [],
  next_limits: List<Int> = [],
}

pub fn Answer.matches(self, corrected: Corrected) -> Bool {
  @samples == corrected.samples
    and @flags == corrected.flags
    and @clipped == corrected.clipped
    and @kept == corrected.kept
    and @burst == corrected.burst
    and @next_scales == corrected.next_scales
    and @next_limits == corrected.next_limits
}

pub fn PlainCorrector.correct(edit self, block: Block, scales: [F64]) -> Answer {
  var answer = Answer {}
  for index, scale in scales {
    var clipped = 0, kept = 0, usable = 0, burst = 0, power = 0, has_spike = false
    for i in 0..block.length {
      input = block.samples[index * block.length + i]
      sample = block.first_sample + i
      own_power = Int(input.re).pow(2) + Int(input.im).pow(2)
      entry = @entry(index, sample)
      is_marked = block.interference[index] or entry is :interference
      is_spike = not is_marked and block.limits is some(limits) and own_power > limits[index]
      if is_spike { @held_through[index] = i128(sample) + @setup.hold }
      has_spike |= is_spike
      is_held = @held_through.get(index) is some(last) and sample <= last
      if not is_marked and not is_held and entry is :gain(re, im) {
        (mantissa, shift) = mantissa_and_shift(re.hypot(im) * scale)
        phase = u64.wrap(fixed(im.atan2(re) / tau) + @delay_phase(index, sample))
        product = plain_sample.multiply(input.re, input.im, mantissa, shift, phase)
        answer.samples.push(Rounded { re: i8(product.re), im: i8(product.im) })
        answer.flags.push(false)
        clipped += Int(product.is_clipped)
        kept += 1
        usable += Int(input.re != 0 or input.im != 0)
        power += own_power
      } else {
        answer.samples.push(Rounded { re: 0, im: 0 })
        answer.flags.push(true)
        burst += Int(not is_marked)
      }
    }

    is_measured = usable >= 16 or (usable > 0 and burst <= 3 * usable)
    var next_scale = scale
    first_gain = @last_gain(index, block.first_sample)
    next_gain = @last_gain(index, block.first_sample + block.length)
    if is_measured {
      next_scale = @setup.level / ((F64(power) / F64(2 * usable)).sqrt() * next_gain)
      (smaller, larger) = (min(scale, next_scale), max(scale, next_scale))
      if larger <= smaller * (1.0 + @setup.tolerance) { next_scale = scale }
    } else if first_gain != next_gain {
      ((a, x), (b, y), (c, z)) = (scale.frexp(), first_gain.frexp(), next_gain.frexp())
      next_scale = (a * b / c).ldexp(x + y - z)
    }

    answer.clipped.push(clipped)
    answer.kept.push(kept)
    answer.burst.push(burst)
    answer.next_scales.push(if 0.0 < next_scale < F64.infinity() { next_scale } else { scale })
    if block.limits is some(limits) {
      var next_limit = if has_spike { 4 * limits[index] } else { limits[index] }
      if is_measured { next_limit = (@setup.factor * power).ceil_div(usable) }
      answer.next_limits.push(min(next_limit, 1 << 31))
    }
  }

  answer
}

fn PlainCorrector.entry(self, index: Int, sample: Int) -> Entry {
  if in_force(@tables, sample) is some(i) { @tables[i].1[index] } else { :gain(1.0, 0.0) }
}

// The magnitude of a channel's gain in the latest table, up to a sample, that doesn't blank it.
fn PlainCorrector.last_gain(self, index: Int, sample: Int) -> F64 {
  var last = sample
  while in_force(@tables, last) is some(i) {
    if @tables[i].1[index] is :gain(re, im) { return re.hypot(im) }
    last = @tables[i].0 - 1
  }

  1.0
}

fn PlainCorrector.delay_phase(self, index: Int, sample: Int) -> i128 {
  (from_sample, delays) = @delays[in_force(@delays, sample) else return 0]
  (delay, channel) = (delays[index / @setup.channels], index % @setup.channels)
  per_sample = @channel_phase(channel, delay.drift / @setup.samples_per_second)
  @channel_phase(channel, delay.seconds) + per_sample * (sample - from_sample)
}

fn PlainCorrector.channel_phase(self, channel: Int, seconds: F64) -> i128 {
  phase =
    fixed(@setup.first_channel_hz * seconds) + channel * fixed(@setup.channel_width_hz * seconds)
  phase % (i128(1) << 64)
}

// Of those that have started, finds the latest to start. A tie goes to the last to be scheduled.
fn in_force<T: Owned>(scheduled: [(Int, T)], sample: Int) -> Int? {
  var found: Int? = none, latest = 0
  for i in 0..scheduled.size {
    if latest <= scheduled[i].0 <= sample { (found, latest) = (some(i), scheduled[i].0) }
  }

  found
}

// Returns a number of turns in units of 2^-64, to the nearest 2^-63, apart from its whole turns.
fn fixed(turns: F64) -> i128 {
  fraction = turns - turns.trunc()
  2 * i128((fraction * F64(i128(1) << 63)).round().to_int() else panic("it's under a turn"))
}

// Doubles a factor until it fills 15 bits, at least once and at most 30 times.
fn mantissa_and_shift(factor: F64) -> (Int, Int) {
  var doubled = 2.0 * factor, shift = 1
  while doubled < 16384.0 and shift < 30 { (doubled, shift) = (2.0 * doubled, shift + 1) }
  (doubled.floor().to_int_clamped(0, 32767), shift)
}
