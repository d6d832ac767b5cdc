// Measures the power of a piece of a channel. A sample's power is re^2 + im^2.

import masks
import ./group {
  Pairs, Sample, dot, in_lane, is_group, lanes, load, load_short, padded_sample, piece_size,
}
import ./plain

// A lane can add up its share of a piece in 32 bits, if no sample has more power than this.
const most_in_narrow_sum = u32.max_value() / (piece_size / lanes)

// For each lane, the sum of its samples' powers, which may have wrapped, and the largest and the
// least of them.
pub data Power {
  sums: [u32; lanes] = [0; lanes],
  peaks: [u32; lanes] = [0; lanes],
  troughs: [u32; lanes] = [u32.max_value(); lanes],
}

// Whether this has measured a run's first `count` samples, which are whole groups.
pub spec fn Power.is_of(self, samples: [Sample], count: Int) -> Bool {
  (every i in 0..count { plain.power(padded_sample(samples, i)) <= @peaks[i % lanes] })
    and (every i in 0..count {
      plain.power(padded_sample(samples, i)) >= @troughs[i % lanes]
    })
    and (@is_above(most_in_narrow_sum)
      or (across(@sums) == power_before(samples, count)
        and are_within(@sums, most_in_narrow_sum, count)))
}

pub spec fn Power.is_above(self, limit: Int) -> Bool {
  any k in 0..lanes { @peaks[k] > limit }
}

pub inline fn Power.add(edit self, parts: Pairs) {
  claim every samples: List<Sample> {
    every at in 0..piece_size {
      if at % lanes == 0 and (old self).is_of(samples, at) and is_group(parts, samples, at) {
        @is_of(samples, at + lanes)
      }
    }
  }

  powers = powers_of(parts)
  for k in 0..lanes {
    @sums[k] = @sums[k] +% powers[k]
    @peaks[k] = max(@peaks[k], powers[k])
    @troughs[k] = min(@troughs[k], powers[k])
  }

  prove every k in 0..lanes {
    @sums[k] == (old @sums)[k] +% powers[k] and @peaks[k] == max((old @peaks)[k], powers[k])
  }

  prove if are_within(old @sums, most_in_narrow_sum, piece_size - lanes)
      and not @is_above(most_in_narrow_sum) {
    across(@sums) == across(old @sums) + across(powers)
  } by {
    prove every k in 0..lanes { @sums[k] == (old @sums)[k] + powers[k] }
  }
}

pub inline fn Power.has_sample_above(self, limit: u32) -> Bool {
  claim result == @is_above(limit)

  masks.bitmask_x16(k => @peaks[k] > limit) != 0
}

// `samples` are those that were added. They're only read again if a sum may have wrapped.
pub inline fn Power.total(self, samples: [Sample]) -> Int {
  require samples.size <= piece_size

  claim if @is_of(samples, samples.size.round_up(lanes)) { result == plain.total_power(samples) }

  if @has_sample_above(most_in_narrow_sum) { strong_total(samples) } else { sum(@sums) }
}

// How many of a run's first `count` samples, which are those that were added, aren't (0, 0).
// They're only read again if one is.
pub inline fn Power.usable(self, samples: [Sample], count: Size) -> Size {
  require count <= samples.size

  claim result <= count
  claim if @is_of(samples, count) { result == plain.usable(samples[..count]) }

  if masks.bitmask_x16(k => @troughs[k] == 0) == 0 { count } else { count_usable(samples[..count]) }
}

// How many of a group's samples aren't (0, 0).
pub inline fn usable_in(parts: Pairs) -> Size {
  claim result <= lanes
  claim every samples: List<Sample> {
    if samples.size <= lanes and is_group(parts, samples, 0) { result == plain.usable(samples) }
  } by {
    if samples.size <= lanes and is_group(parts, samples, 0) {
      powers = powers_of(parts)
      prove every k in 0..lanes { powers[k] == plain.power(padded_sample(samples, k)) }
      prove powers[..samples.size].count(power => power > 0) == plain.usable(samples)
    }
  }

  powers_of(parts).count(power => power > 0)
}

simd fn count_usable(samples: [Sample]) -> Size {
  claim result <= samples.size, result == plain.usable(samples)

  samples.count(sample => (sample.re | sample.im) != 0)
}

// Adds up the top and bottom halves of the powers separately, so that neither sum can wrap.
simd fn strong_total(samples: [Sample]) -> Int {
  require samples.size <= piece_size

  claim result == plain.total_power(samples)

  var highs = [u32(0); lanes], lows = [u32(0); lanes]
  whole = samples.size / lanes
  for number in 0..whole {
    invariant (across(highs) << 16) + across(lows) == power_before(samples, number * lanes)
    invariant are_within(highs, 0xffff, number * lanes), are_within(lows, 0xffff, number * lanes)

    parts = load(samples[number * lanes..number * lanes + lanes])
    add_halves(parts, edit highs, edit lows)
  }

  if whole * lanes < samples.size {
    parts = load_short(samples[whole * lanes..])
    proof group_adds_its_power(parts, samples, whole * lanes)
    add_halves(parts, edit highs, edit lows)
  }

  (sum(highs) << 16) + sum(lows)
}

inline fn add_halves(parts: Pairs, edit highs: [u32; lanes], edit lows: [u32; lanes]) {
  proved require are_within(highs, 0xffff, piece_size), are_within(lows, 0xffff, piece_size)

  claim every k in 0..lanes {
    highs[k] <= (old highs)[k] + 0xffff and lows[k] <= (old lows)[k] + 0xffff
  }

  claim (across(highs) << 16) + across(lows)
    == (across(old highs) << 16) + across(old lows) + group_power(parts)

  powers = powers_of(parts)
  for k in 0..lanes {
    highs[k] = highs[k] +% (powers[k] >> 16)
    lows[k] = lows[k] +% (powers[k] & 0xffff)
  }
}

pub inline fn powers_of(parts: Pairs) -> [u32; lanes] {
  claim every k in 0..lanes { result[k] == plain.power(in_lane(parts, k)) }
  claim across(result) == group_power(parts)

  products = dot(parts, parts)
  var powers = [u32(0); lanes]
  for k in 0..lanes { powers[k] = u32.wrap(products[k]) }
  powers
}

inline fn sum(numbers: [u32; lanes]) -> Int {
  claim result == across(numbers)

  var total = 0
  for k in 0..lanes { total += numbers[k] }
  total
}

pub spec fn across(numbers: [u32; lanes]) -> Int { numbers.sum() }

// Whether each lane's sum is at most `most` for each of the samples that it has had, out of
// `count`.
spec fn are_within(sums: [u32; lanes], most: Int, count: Int) -> Bool {
  every k in 0..lanes { sums[k] <= most * (count / lanes) }
}

spec fn group_power(parts: Pairs) -> Int {
  range_list(0, lanes).sum(k => plain.power(in_lane(parts, k)))
}

spec fn power_before(samples: [Sample], count: Int) -> Int {
  plain.total_power(samples[..max(0, min(count, samples.size))])
}

proof fn group_adds_its_power(parts: Pairs, samples: [Sample], at: Int) {
  require at >= 0, is_group(parts, samples, at)

  about is_group(parts, samples, at), group_power(parts)

  claim power_before(samples, at + lanes) == power_before(samples, at) + group_power(parts)

  prove every n in 0..=lanes {
    power_before(samples, at + n)
      == power_before(samples, at) + range_list(0, n).sum(k => plain.power(in_lane(parts, k)))
  }
}
