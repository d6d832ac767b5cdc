// Measures the power of a piece of a channel. A sample's power is re^2 + im^2.

import masks
import ./group { Pairs, Sample, dot, lanes, load, load_short, piece_size }

// A lane can add up its share of a piece in 32 bits, if no sample has more power than this.
const most_in_narrow_sum = u32.max_value() / (piece_size / lanes)

// For each lane, the sum of its samples' powers, which may have wrapped, and the largest of them.
pub data Power { sums: [u32; lanes] = [0; lanes], peaks: [u32; lanes] = [0; lanes] }

pub inline fn Power.add(edit self, parts: Pairs) {
  powers = dot(parts, parts)
  for k in 0..lanes {
    @sums[k] = @sums[k] +% u32.wrap(powers[k])
    @peaks[k] = max(@peaks[k], u32.wrap(powers[k]))
  }
}

pub inline fn Power.has_sample_above(self, limit: u32) -> Bool {
  masks.bitmask_x16(k => @peaks[k] > limit) != 0
}

// `samples` are those that were added. They're only read again if a sum may have wrapped.
pub inline fn Power.total(self, samples: [Sample]) -> Int {
  require samples.size <= piece_size

  if @has_sample_above(most_in_narrow_sum) { strong_total(samples) } else { sum(@sums) }
}

// Adds up the top and bottom halves of the powers separately, so that neither sum can wrap.
simd fn strong_total(samples: [Sample]) -> Int {
  require samples.size <= piece_size

  var highs = [u32(0); lanes], lows = [u32(0); lanes]
  each_group(samples, parts => {
    powers = dot(parts, parts)
    for k in 0..lanes {
      highs[k] = highs[k] +% (u32.wrap(powers[k]) >> 16)
      lows[k] = lows[k] +% (u32.wrap(powers[k]) & 0xffff)
    }
  })

  (sum(highs) << 16) + sum(lows)
}

inline fn each_group(samples: [Sample], visit: fn(Pairs)) {
  whole = samples.size / lanes
  for number in 0..whole { visit(load(samples[number * lanes..number * lanes + lanes])) }
  if whole * lanes < samples.size { visit(load_short(samples[whole * lanes..])) }
}

inline fn sum(numbers: [u32; lanes]) -> Int {
  var total = 0
  for k in 0..lanes { total += numbers[k] }
  total
}
