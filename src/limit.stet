// Chooses the limit that a channel's next block should have.

import ./bursts { Watch, largest_limit }
import ./kernel { Tally }

// A limit grows this many times after a block that had a spike and nothing to measure. Otherwise a
// lasting rise would blank its channel for ever.
const growth = 4

// With this range in a type, `stet add` can see that factor * power fits in an i128. It can't from
// a `proved require`, and reports a guard that could panic.
type Factor = Int where 4 <= it <= 1000

// The tally and the watch are a channel's, at the end of a block. The tally has no power if there's
// nothing to measure.
pub inline fn recommend_limit(factor: Factor, tally: Tally, watch: Watch) -> Int {
  proved require tally.usable > 0 or tally.power == 0

  claim result == plain_limit(factor, tally, watch.has_seen_spike(), watch.limit)

  wanted = if tally.power > 0 {
    // Both give the same number, but an Int is much quicker to divide.
    total = factor * tally.power + tally.usable - 1
    if Int.of(total) is some(small) { i128(small / tally.usable) } else { total / tally.usable }
  } else if watch.has_seen_spike() {
    growth * i128(watch.limit)
  } else {
    i128(watch.limit)
  }

  Int(min(wanted, largest_limit))
}

pub spec fn plain_limit(factor: Int, tally: Tally, has_spike: Bool, limit: Int) -> Int {
  opaque

  claim if factor >= 1 and limit >= 1 { 1 <= result <= 1 << 31 }

  // A channel with a spike and nothing to measure always gets more room, if there is any.
  claim if has_spike and tally.power == 0 and 1 <= limit < 1 << 31 { result > limit }

  wanted = if tally.usable > 0 and tally.power > 0 {
    (factor * Int(tally.power)).ceil_div(tally.usable)
  } else if has_spike {
    4 * limit
  } else {
    limit
  }

  min(wanted, 1 << 31)
}
