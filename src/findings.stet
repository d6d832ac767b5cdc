// What correcting a batch finds out about its channels, from which the rest of a result is made.

import ./bursts { Watch }
import ./kernel { Tally, TotalPower }

// This many usable samples are worth measuring, however many burst samples there were. Fewer are
// too, if there are at most `most_burst_per_usable` burst samples for each.
const enough_usable = 16
const most_burst_per_usable = 3

// Each channel's tally and watch, at the end of a block. There are no watches if none of the
// channels could have had a burst, but there always are if the block has limits.
pub data Findings { tallies: List<Tally>, watches: List<Watch> }

// How many usable samples a channel had, and their total power.
pub data Measurement { usable: Size, power: TotalPower } where usable > 0

pub inline fn Findings.has_channels(self, count: Size) -> Bool {
  @tallies.size == count and (@watches.is_empty() or @watches.size == count)
}

pub spec fn Findings.burst(self, channel: Int) -> Int {
  if @watches.is_empty() { 0 } else { @watches[channel].burst }
}

// What a channel's next scale and limit go by. Returns none if there's nothing to measure: if no
// sample is usable, or if bursts have left so few that a weak one could set the scale and the
// limit, and ruin the clean blocks that follow.
pub inline fn Findings.measurement(self, channel: Size) -> Measurement? {
  require channel < @tallies.size, @has_channels(@tallies.size)

  Tally { usable, power, .. } = @tallies[channel]
  is_enough = usable >= enough_usable or (usable > 0 and @has_few_burst_samples(channel))
  if is_enough { Measurement { usable, power } } else { none }
}

inline fn Findings.has_few_burst_samples(self, channel: Size) -> Bool {
  require channel < @tallies.size, @has_channels(@tallies.size)

  @watches.is_empty() or @watches[channel].burst <= most_burst_per_usable * @tallies[channel].usable
}

pub inline fn Findings.write_counts(
  self,
  edit clipped: [Int],
  edit kept: [Int],
  edit burst: [Int],
) {
  require @has_channels(clipped.size), kept.size == clipped.size, burst.size == clipped.size

  claim every c, tally in @tallies {
    clipped[c] == tally.clipped and kept[c] == tally.kept and burst[c] == @burst(c)
  }

  for c, tally in @tallies { (clipped[c], kept[c]) = (tally.clipped, tally.kept) }
  if @watches.is_empty() { burst.fill(0) }
  for c, watch in @watches { burst[c] = watch.burst }
}

pub inline fn Findings.write_last_spikes(self, edit last_spikes: [Int]) {
  require last_spikes.size == @watches.size

  claim every c, watch in @watches { last_spikes[c] == watch.last_spike }

  for c, watch in @watches { last_spikes[c] = watch.last_spike }
}

// The mean square of one part of a sample.
pub inline fn Measurement.mean_square(self) -> F64 {
  // Both give the same number, but an Int is much quicker to convert.
  power = if Int.of(@power) is some(small) { F64(small) } else { F64(@power) }
  power / (2.0 * F64(@usable))
}
