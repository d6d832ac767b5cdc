// Finds a channel's bursts: its spikes, and the holds that follow them.

part proofs/bursts

import masks
import ./group { Sample, lanes }
import ./plain
import ./power { powers_of }
import ./track { Track }

// No sample has more power than this.
pub const largest_limit = 1 << 31
pub const longest_hold = 100_000

pub type Hold = Int where 0 <= it <= longest_hold

// What stands for the number of a channel's last spike, until it has had one.
pub const no_spike = Int.min_value()

pub simd fn find_bad_limit(limits: [Int]) -> Int? {
  limits.find_where(limit => limit < 1 or limit > largest_limit)
}

// Follows one channel through a block. Its methods take the channel's samples from the block's
// first, and those from `start` on have to be unmarked.
pub data Watch {
  first_sample: Int,
  hold: Hold,
  limit: u32,

  // The number of the latest spike so far, which may have been in an earlier block.
  last_spike: Int,

  // How many burst samples it has passed.
  burst: Size = 0,
}

// Whether this has followed the first `count` of a track's samples, as the plain version would.
pub spec fn Watch.is_at(self, track: Track, count: Int) -> Bool {
  track.is_valid()
    and 0 <= count <= track.samples.size
    and 0 <= @first_sample <= Int.max_value() - track.samples.size
    and @first_sample == track.first_sample
    and @hold == track.hold
    and @limit == (track.limit else largest_limit)
    and @last_spike == track.last_spike(count)
    and @last_spike < @first_sample + count
    and @burst == track.burst_count(count)
}

// Whether these are a track's first samples, and none from `start` on is marked.
pub spec fn is_unmarked(track: Track, samples: [Sample], start: Int) -> Bool {
  0 <= start <= samples.size <= min(track.samples.size, track.marks.size)
    and every i in start..samples.size { samples[i] == track.samples[i] and not track.marks[i] }
}

// Whether every sample from `start` up to `end` is held, and this knows the last spike among them.
pub spec fn Watch.has_passed(self, before: Watch, samples: [Sample], start: Int, end: Int) -> Bool {
  last = @last_spike - @first_sample
  @first_sample == before.first_sample
    and @hold == before.hold
    and @limit == before.limit
    and before.last_spike <= @last_spike
    and (@last_spike == before.last_spike
      or (start <= last < end and plain.power(samples[last]) > @limit))
    and (every i in start..end { i <= last or plain.power(samples[i]) <= @limit })
    and every i in start..end { before.holds(samples, start, i) }
}

// Whether the last spike, or one from `start` on, holds sample `i`.
spec fn Watch.holds(self, samples: [Sample], start: Int, i: Int) -> Bool {
  @first_sample + i <= @last_spike + @hold
    or any j in start..samples.size { plain.power(samples[j]) > @limit and j <= i <= j + @hold }
}

// Whether none of the samples from `start` on is a burst sample.
pub inline fn Watch.is_clear(self, samples: [Sample], start: Size) -> Bool {
  require start <= samples.size
  proved require @first_sample >= 0, @last_spike < @first_sample + start

  claim if result {
    @last_spike + @hold < @first_sample + start
      and every i in start..samples.size { plain.power(samples[i]) <= @limit }
  }

  @hold_end() <= start and @next_spike(samples, start) == samples.size
}

// Passes the burst at `start`, and returns where it ends. That's `start` itself if there's none.
pub inline fn Watch.pass_burst(edit self, samples: [Sample], start: Size) -> Size {
  require start <= samples.size
  proved require 0 <= @first_sample <= Int.max_value() - samples.size
  proved require @last_spike < @first_sample + start, @burst <= start

  claim start <= result <= samples.size, @burst == old @burst + result - start
  claim @has_passed(old self, samples, start, result)
  claim result == samples.size
    or (plain.power(samples[result]) <= @limit and @last_spike + @hold < @first_sample + result)

  var at = start
  while at < samples.size {
    // Every sample so far is held, and `last_spike` is the latest spike among them.
    invariant @has_passed(old self, samples, start, at), @burst == old @burst
    decreases samples.size - at

    if is_above(samples[at], @limit) {
      @last_spike = @first_sample + at
      at += 1
    } else if at < @hold_end() {
      at = @next_spike(samples[..min(@hold_end(), samples.size)], at + 1)
    } else {
      break
    }
  }

  @burst += at - start
  at
}

// Where the first spike from `start` on is, or the end of the samples if there's none.
pub inline fn Watch.next_spike(self, samples: [Sample], start: Size) -> Size {
  require start <= samples.size

  claim start <= result <= samples.size
  claim every i in start..result { plain.power(samples[i]) <= @limit }
  claim result == samples.size or plain.power(samples[result]) > @limit

  var at = start
  while at + lanes <= samples.size {
    powers = powers_of(group.load(samples[at..at + lanes]))
    if masks.bitmask_x16(k => powers[k] > @limit) != 0 { break }
    at += lanes
  }

  while at < samples.size and not is_above(samples[at], @limit) { at += 1 }
  at
}

// Whether the channel has had a spike in this block, and not just in an earlier one.
pub inline fn Watch.has_seen_spike(self) -> Bool { @last_spike >= @first_sample }

// How many of the block's samples the latest spike's hold reaches. The hold isn't added to a sample
// number, since the sum might not fit.
inline fn Watch.hold_end(self) -> Int {
  proved require @first_sample >= 0, @last_spike < @first_sample + Size.largest()

  earliest = @first_sample - @hold
  if @last_spike < earliest { 0 } else { @last_spike - earliest + 1 }
}

inline fn is_above(sample: Sample, limit: u32) -> Bool {
  Int(sample.re) * sample.re + Int(sample.im) * sample.im > limit
}
