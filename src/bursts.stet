// Finds a channel's bursts: its spikes, and the holds that follow them.

import masks
import ./group { Sample, lanes }
import ./power { powers_of }

// No sample has more power than this.
pub const largest_limit = 1 << 31
pub const longest_hold = 100_000

// What stands for the number of a channel's last spike, until it has had one.
pub const no_spike = Int.min_value()

pub simd fn find_bad_limit(limits: [Int]) -> Int? {
  limits.find_where(limit => limit < 1 or limit > largest_limit)
}

// Follows one channel through a block. Its methods take the channel's samples from the block's
// first, and those from `start` on have to be unmarked.
pub data Watch {
  first_sample: Int,
  hold: Int,
  limit: u32,

  // The number of the latest spike so far, which may have been in an earlier block.
  last_spike: Int,

  // How many burst samples it has passed.
  burst: Size = 0,
}

// Whether none of the samples from `start` on is a burst sample.
pub inline fn Watch.is_clear(self, samples: [Sample], start: Size) -> Bool {
  require start <= samples.size

  @hold_end() <= start and @next_spike(samples, start) == samples.size
}

// Passes the burst at `start`, and returns where it ends. That's `start` itself if there's none.
pub inline fn Watch.pass_burst(edit self, samples: [Sample], start: Size) -> Size {
  require start <= samples.size

  var at = start
  while at < samples.size {
    decreases samples.size - at

    if is_above(samples[at], @limit) {
      @last_spike = @first_sample + at
      at += 1
    } else if at < @hold_end() {
      at = @next_spike(samples[..min(@hold_end(), samples.size)], at + 1)
    } else {
      break
    }
  }

  @burst += at - start
  at
}

// Where the first spike from `start` on is, or the end of the samples if there's none.
pub inline fn Watch.next_spike(self, samples: [Sample], start: Size) -> Size {
  require start <= samples.size

  var at = start
  while at + lanes <= samples.size {
    powers = powers_of(group.load(samples[at..at + lanes]))
    if masks.bitmask_x16(k => powers[k] > @limit) != 0 { break }
    at += lanes
  }

  while at < samples.size and not is_above(samples[at], @limit) { at += 1 }
  at
}

// How many of the block's samples the latest spike's hold reaches. The hold isn't added to a sample
// number, since the sum might not fit.
inline fn Watch.hold_end(self) -> Int {
  earliest = @first_sample - @hold
  if @last_spike < earliest { 0 } else { @last_spike - earliest + 1 }
}

inline fn is_above(sample: Sample, limit: u32) -> Bool {
  Int(sample.re) * sample.re + Int(sample.im) * sample.im > limit
}
