// Chooses the limit that a channel's next block should have.

import ./bursts { Watch, largest_limit }
import ./findings { Findings, Measurement }

// A limit grows this many times after a block that had a spike and nothing to measure. Otherwise a
// lasting rise would blank its channel for ever.
const growth = 4

// With this range in a type, `stet add` can see that factor * power fits in an i128. It can't from
// a `proved require`, and reports a guard that could panic.
type Factor = Int where 4 <= it <= 1000

// Recommends a limit for each of a batch's channels.
pub inline fn recommend_limits(factor: Factor, findings: Findings, edit next_limits: [Int]) {
  require findings.tallies.size == next_limits.size, findings.watches.size == next_limits.size

  claim every c, watch in findings.watches {
    next_limits[c]
      == plain_limit(factor, findings.measurement(c), watch.has_seen_spike(), watch.limit)
  }

  for c, watch in findings.watches {
    next_limits[c] = recommend_limit(factor, findings.measurement(c), watch)
  }
}

inline fn recommend_limit(factor: Factor, measurement: Measurement?, watch: Watch) -> Int {
  claim result == plain_limit(factor, measurement, watch.has_seen_spike(), watch.limit)

  wanted = if measurement is some(Measurement { usable, power }) {
    // Both give the same number, but an Int is much quicker to divide.
    total = factor * power + usable - 1
    if Int.of(total) is some(small) { i128(small / usable) } else { total / usable }
  } else if watch.has_seen_spike() {
    growth * i128(watch.limit)
  } else {
    i128(watch.limit)
  }

  Int(min(wanted, largest_limit))
}

pub spec fn plain_limit(
  factor: Int,
  measurement: Measurement?,
  has_spike: Bool,
  limit: Int,
) -> Int {
  opaque

  claim result <= 1 << 31
  claim if factor >= 1 and limit >= 1 and measurement?.power != 0 { result >= 1 }

  // A channel with a spike and nothing to measure always gets more room, if there is any.
  claim if has_spike and measurement is none and 1 <= limit < 1 << 31 { result > limit }

  wanted = if measurement is some(measured) {
    (factor * Int(measured.power)).ceil_div(measured.usable)
  } else if has_spike {
    4 * limit
  } else {
    limit
  }

  min(wanted, 1 << 31)
}
