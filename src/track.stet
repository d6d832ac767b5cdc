// The plain version of which samples are spikes, and which are held. It's only for proofs, and must
// call none of the code that finds them.

import ./group { Sample }
import ./plain

// One channel's part of a block.
pub spec data Track {
  first_sample: Int,
  samples: List<Sample>,

  // For each sample, whether its block or its table blanks it.
  marks: List<Bool>,
  limit: Int?,
  hold: Int,

  // The number of the channel's latest spike in an earlier block.
  earlier_spike: Int,
}

pub spec fn Track.is_valid(self) -> Bool {
  @marks.size == @samples.size and @hold >= 0 and @earlier_spike < @first_sample
}

pub spec fn Track.is_spike(self, i: Int) -> Bool {
  0 <= i < @samples.size
    and @marks.get(i) == false
    and @limit is some(limit)
    and plain.power(@samples[i]) > limit
}

pub spec fn Track.has_spike(self) -> Bool {
  opaque
  any i in 0..@samples.size { @is_spike(i) }
}

// Whether sample `i` is a spike, or is in a spike's hold.
pub spec fn Track.is_held(self, i: Int) -> Bool {
  opaque
  @first_sample + i <= @earlier_spike + @hold
    or any j in 0..@samples.size { @is_spike(j) and j <= i <= j + @hold }
}

// For each sample, whether it's held and isn't marked.
pub spec fn Track.bursts(self) -> List<Bool> {
  opaque

  claim result.size == @marks.size
  claim every i in 0..@marks.size { result[i] == (@is_held(i) and not @marks[i]) }

  range_list(0, @marks.size).map(i => @is_held(i) and not @marks[i])
}

// How many of the first `count` samples are burst samples.
pub spec fn Track.burst_count(self, count: Int) -> Int {
  opaque

  require 0 <= count <= @marks.size

  claim 0 <= result <= count

  @bursts()[..count].count(is_burst => is_burst)
}

// The number of the channel's latest spike, once the first `count` samples have passed.
pub spec fn Track.last_spike(self, count: Int) -> Int {
  opaque

  claim if @earlier_spike < @first_sample { result < @first_sample + max(count, 0) }
  claim if @limit is none or count == 0 { result == @earlier_spike }

  if count <= 0 { return @earlier_spike }
  if @is_spike(count - 1) { @first_sample + count - 1 } else { @last_spike(count - 1) }
}

pub spec fn Track.is_last_spike(self, number: Int, count: Int) -> Bool {
  @earlier_spike <= number < @first_sample + count
    and (number == @earlier_spike or @is_spike(number - @first_sample))
    and every j in 0..count { not @is_spike(j) or @first_sample + j <= number }
}

pub proof fn Track.last_spike_is_last(self, count: Int) {
  require @is_valid(), count >= 0
  decreases count

  claim @is_last_spike(@last_spike(count), count)

  if count > 0 { @last_spike_is_last(count - 1) }
}

pub proof fn Track.has_no_bursts(self) {
  require @is_valid(), @limit is none, @hold == 0

  claim @burst_count(@marks.size) == 0, every i in 0..@marks.size { not @is_held(i) }

  prove every is_burst in @bursts() { not is_burst }
}
