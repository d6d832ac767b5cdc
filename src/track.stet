// The plain version of which samples are spikes, and which are held. It's only for proofs, and must
// call none of the code that finds them.

import ./group { Sample }
import ./plain

// One channel's part of a block.
pub spec data Track {
  first_sample: Int,
  samples: List<Sample>,

  // For each sample, whether its block or its table blanks it.
  marks: List<Bool>,
  limit: Int?,
  hold: Int,

  // The number of the channel's latest spike in an earlier block.
  earlier_spike: Int,
}

pub spec fn Track.is_valid(self) -> Bool {
  @marks.size == @samples.size and @hold >= 0 and @earlier_spike < @first_sample
}

pub spec fn Track.is_spike(self, i: Int) -> Bool {
  0 <= i < @samples.size
    and @marks.get(i) == false
    and @limit is some(limit)
    and plain.power(@samples[i]) > limit
}

pub spec fn Track.has_spike(self) -> Bool {
  opaque
  any i in 0..@samples.size { @is_spike(i) }
}

// Whether sample `i` is a spike, or is in a spike's hold.
pub spec fn Track.is_held(self, i: Int) -> Bool {
  opaque
  @first_sample + i <= @earlier_spike + @hold
    or any j in 0..@samples.size { @is_spike(j) and j <= i <= j + @hold }
}

// For each sample, whether it's held and isn't marked.
pub spec fn Track.bursts(self) -> List<Bool> {
  opaque

  claim result.size == @marks.size
  claim every i in 0..@marks.size { result[i] == (@is_held(i) and not @marks[i]) }

  range_list(0, @marks.size).map(i => @is_held(i) and not @marks[i])
}

// How many of the first `count` samples are burst samples.
pub spec fn Track.burst_count(self, count: Int) -> Int {
  opaque

  require 0 <= count <= @marks.size

  claim 0 <= result <= count

  @bursts()[..count].count(is_burst => is_burst)
}

// The number of the channel's latest spike, once the first `count` samples have passed.
pub spec fn Track.last_spike(self, count: Int) -> Int {
  opaque

  claim if @earlier_spike < @first_sample { result < @first_sample + max(count, 0) }
  claim if @limit is none or count == 0 { result == @earlier_spike }

  if count <= 0 { return @earlier_spike }
  if @is_spike(count - 1) { @first_sample + count - 1 } else { @last_spike(count - 1) }
}

pub spec fn Track.is_last_spike(self, number: Int, count: Int) -> Bool {
  @earlier_spike <= number < @first_sample + count
    and (number == @earlier_spike or @is_spike(number - @first_sample))
    and every j in 0..count { not @is_spike(j) or @first_sample + j <= number }
}

pub proof fn Track.last_spike_is_last(self, count: Int) {
  require @is_valid(), count >= 0
  decreases count

  claim @is_last_spike(@last_spike(count), count)

  if count > 0 { @last_spike_is_last(count - 1) }
}

pub proof fn Track.has_no_bursts(self) {
  require @is_valid(), @limit is none, @hold == 0

  claim @burst_count(@marks.size) == 0, every i in 0..@marks.size { not @is_held(i) }
}

// Whether two tracks have spikes at the same sample numbers, from `low` to `high`.
pub spec fn Track.has_same_spikes(self, other: Track, low: Int, high: Int) -> Bool {
  (every i in 0..@samples.size {
    number = @first_sample + i
    if low <= number <= high and @is_spike(i) { other.is_spike(number - other.first_sample) }
  })
    and every i in 0..other.samples.size {
      number = other.first_sample + i
      if low <= number <= high and other.is_spike(i) { @is_spike(number - @first_sample) }
    }
}

// Only the spikes that are at most a hold before a sample decide whether it's held.
pub proof fn Track.hold_goes_by_number(self, other: Track, number: Int) {
  require @hold == other.hold, @earlier_spike == other.earlier_spike
  require @has_same_spikes(other, number - @hold, number)

  claim @is_held(number - @first_sample) == other.is_held(number - other.first_sample)
}

// Nothing of a track's samples matters to its bursts, but which of them are spikes. Nor does a
// spike whose hold has ended.
pub proof fn Track.spikes_decide(self, other: Track) {
  require @is_valid(), other.is_valid()
  require @first_sample == other.first_sample, @hold == other.hold, @marks == other.marks
  require every i in 0..@samples.size { @is_spike(i) == other.is_spike(i) }
  require @earlier_spike == other.earlier_spike
    or max(@earlier_spike, other.earlier_spike) + @hold < @first_sample

  spec size = @samples.size
  claim every i in 0..size { @is_held(i) == other.is_held(i) }
  claim @has_spike() == other.has_spike(), @burst_count(size) == other.burst_count(size)
  claim @earlier_spike != other.earlier_spike or @last_spike(size) == other.last_spike(size)
}

// Whether a track has been cut in two, and the second part knows the first's last spike.
pub spec fn Track.is_cut_into(self, head: Track, tail: Track) -> Bool {
  cut = head.samples.size
  @is_valid()
    and head.is_valid()
    and tail.is_valid()
    and @samples.size == cut + tail.samples.size
    and head.first_sample == @first_sample
    and tail.first_sample == @first_sample + cut
    and head.hold == @hold
    and tail.hold == @hold
    and head.earlier_spike == @earlier_spike
    and tail.earlier_spike == head.last_spike(cut)
    and (every i in 0..cut { head.is_spike(i) == @is_spike(i) })
    and every i in cut..@samples.size { tail.is_spike(i - cut) == @is_spike(i) }
}

pub proof fn Track.cut_moves_no_hold(self, head: Track, tail: Track) {
  require @is_cut_into(head, tail)

  spec cut = head.samples.size
  claim every i in 0..cut { head.is_held(i) == @is_held(i) }
  claim every i in cut..@samples.size { tail.is_held(i - cut) == @is_held(i) }
  claim tail.last_spike(tail.samples.size) == @last_spike(@samples.size)

  head.last_spike_is_last(cut)
}
