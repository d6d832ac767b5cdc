// Chooses the limit that a channel's next block should have.

import ./bursts { Watch, largest_limit }
import ./kernel { Tally }

// A limit grows this many times after a block that had a spike and nothing to measure. Otherwise a
// lasting rise would blank its channel for ever.
const growth = 4

// The tally and the watch are a channel's, at the end of a block.
pub inline fn recommend_limit(factor: Int, tally: Tally, watch: Watch) -> Int {
  wanted = if tally.power > 0 {
    // Both give the same number, but an Int is much quicker to divide.
    total = factor * tally.power + tally.count - 1
    if Int.of(total) is some(small) { i128(small / tally.count) } else { total / tally.count }
  } else if watch.last_spike >= watch.first_sample {
    growth * i128(watch.limit)
  } else {
    i128(watch.limit)
  }

  Int(min(wanted, largest_limit))
}
