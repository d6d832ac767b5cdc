// Corrects each antenna's frequency channels for gain and delay, and rounds them to eight bits.
//
// A list with an item for each channel has all of antenna 0's channels, then all of antenna 1's,
// and so on (`Setup.index`). A list of samples has the channels in that order too, and keeps each
// channel's samples together, oldest first.

pub module

part src/answer, src/dividing
part src/laws/flags, src/laws/recommendations, src/laws/stream
part src/proofs/dividing, src/proofs/laws

must not panic
must terminate

import parallel
import ./src/batch { Batch, Span, are_in_order, span_of }
import ./src/blanking { are_zero_where_flagged }
import ./src/bursts { Watch, find_bad_limit, largest_limit, no_spike }
import ./src/calibration { Table, blanks }
import ./src/delay { Cables }
import ./src/findings { Findings, Measurement }
import ./src/group { zero }
import ./src/kernel { Tally, tally_of }
import ./src/last_gains { LastGains }
import ./src/level {
  Gains, are_apart, find_bad_scale, kept_scale, plain_recommendation, recommend_scales,
  tolerance_decides,
}
import ./src/limit { plain_limit, recommend_limits }
import ./src/plain { Outcome }
import ./src/problem { check_size }
import ./src/setup
import ./src/timeline { Timeline }
import ./src/track { Track }

pub type Setup = setup.Setup
pub type Sample = group.Sample
pub type Rounded = group.Rounded
pub type Entry = calibration.Entry
pub type Delay = delay.Delay
pub type Problem = problem.Problem
pub type SetupField = problem.SetupField
pub type ListName = problem.ListName

// The same span of time, from every channel of every antenna.
pub data Block {
  // The number of each channel's first sample.
  first_sample: Int,

  // How many samples each channel has.
  length: Size,
  samples: [Sample],

  // For each channel, whether to blank it for the whole of this block.
  interference: [Bool],

  // For each channel, the most power that a sample may have, from 1 to 2^31. Its power is
  // re^2 + im^2, as it arrives. An unmarked sample with more is a spike, which is blanked
  // along with the setup's hold of samples after it.
  limits: [Int]? = none,
}

pub type Corrected {
  // These are in the same order as the block's samples. A flag is true if its sample was blanked.
  pub readonly samples: List<Rounded> = [],
  pub readonly flags: List<Bool> = [],

  // For each channel, how many of its samples were clipped.
  pub readonly clipped: List<Int> = [],

  // For each channel, how many of its samples are unflagged, for a correlator's weights.
  pub readonly kept: List<Int> = [],

  // For each channel, how many of its samples are flagged, though no block or table marked them.
  pub readonly burst: List<Int> = [],

  // For each channel, the scale that's recommended for the next block. It's for the channel's last
  // gain at the sample just after this block: the one in the latest table that doesn't blank it.
  // If that's within the setup's tolerance of the scale that was given, it's the one that was
  // given. Only usable samples are measured: those that are unflagged and aren't (0, 0). A channel
  // has nothing to measure if it has none, or fewer than 16 and over three burst samples for each.
  // Then it keeps scale * last gain as it was, at any tolerance.
  pub readonly next_scales: List<F64> = [],

  // For each channel, the limit that's recommended for the next block. It's empty if this block had
  // no limits.
  pub readonly next_limits: List<Int> = [],
}
  // A flagged sample is zero, which `correct_into` counts on when it uses a result again.
  claim are_zero_where_flagged(@samples, @flags)

// Returns an empty result, for `correct_into` to fill.
pub fn Corrected.new() -> Corrected { Corrected {} }

pub type Corrector {
  pub readonly setup: Setup,

  // The earliest sample at which a block, a calibration or a set of delays can start.
  pub readonly next_sample: Int = 0,
  calibration: Timeline<Table>,
  last_gains: LastGains,
  cables: Timeline<Cables>,

  // For each channel, the number of its latest spike, whose hold may reach into later blocks.
  last_spikes: List<Int>,
}
  claim @setup.antennas > 0, @setup.channels > 0, @next_sample >= 0
  claim 0 <= @setup.hold <= 100_000, 4 <= @setup.factor <= 1000, 0.0 <= @setup.tolerance <= 1.0
  claim @last_spikes.size == @setup.antennas * @setup.channels
  claim every spike in @last_spikes { spike < @next_sample }
  claim every sample: Int {
    @calibration.at(sample).amplitudes.size == @setup.antennas * @setup.channels
      and @calibration.at(sample).is_valid()
  }
  claim @last_gains.sample == @next_sample, @last_gains.is_up_to_date(@calibration)
  claim every sample: Int {
    sample < @next_sample or @cables.at(sample).covers(@setup.antennas, sample)
  }

// Every gain is 1 and every delay is 0, until others are scheduled.
pub fn Corrector.new(setup: Setup) -> Corrector fails Problem {
  claim succeeds == (setup.check() succeeds)
  claim if succeeds {
    0.5 <= setup.level <= 127.0 and 0.0 <= setup.tolerance <= 1.0
  }

  // Even at the low end of its tolerance, a channel is at a level that keeps faint signals.
  claim if succeeds { setup.level >= 0.5 * (1.0 + setup.tolerance) }
  claim if succeeds { 0 <= setup.hold <= 100_000 and 4 <= setup.factor <= 1000 }
  claim if succeeds {
    every spike in result.last_spikes { spike + setup.hold < 0 }
  }

  claim if succeeds { identical(result.setup, setup) and result.next_sample == 0 }
  claim if succeeds {
    every sample: Int {
      gains = result.calibration.at(sample)
      every index in 0..setup.antennas * setup.channels {
        gains.amplitudes[index] == 1.0
          and gains.phases[index] == 0
          and result.last_gains.before[index] == 1.0
          and result.cables.at(sample).phase(index / setup.channels, index % setup.channels, sample)
            == 0
      }
    }
  }

  setup.check()
  Corrector {
    setup,
    calibration: Timeline.new(calibration.uncalibrated(setup.all_channels())),
    last_gains: LastGains.new(setup.all_channels()),
    cables: Timeline.new(Cables.undelayed(setup.antennas)),
    last_spikes: List.filled(setup.all_channels(), no_spike),
  }
}

// Puts a table in force from a sample, which may be in the middle of a block, until the next table
// starts. It has an entry for each channel, and replaces any table for the very same sample.
pub fn Corrector.schedule_calibration(edit self, from_sample: Int, entries: [Entry]) fails Problem {
  claim if fails { identical(self, old self) }
  claim succeeds
    == (entries.size == @setup.antennas * @setup.channels
      and from_sample >= @next_sample
      and entries.all(entry => calibration.is_allowed(entry)))
  claim identical(self, Corrector {
    ..old self,
    calibration: @calibration,
    last_gains: @last_gains,
  })

  // So a table that's replaced leaves nothing behind, to count as a last gain.
  claim identical(@last_gains.before, old @last_gains.before)

  // The table is in force from its own sample until the next one's, with the right marks.
  claim if succeeds {
    @calibration.adds(old @calibration, from_sample, calibration.table_of(entries))
  }

  claim if succeeds {
    every index, entry in entries {
      blanks(@calibration.at(from_sample).amplitudes[index]) == (entry is :interference)
    }
  }

  check_size(:entries, entries.size, @setup.all_channels())
  @check_not_passed(from_sample)
  table = calibration.table_of(entries)
  if from_sample == @next_sample { @last_gains.start(table) }
  @calibration.schedule(from_sample, table)
}

// Like `schedule_calibration`, with a delay for each antenna.
pub fn Corrector.schedule_delays(edit self, from_sample: Int, delays: [Delay]) fails Problem {
  claim if fails { identical(self, old self) }
  claim succeeds
    == (delays.size == @setup.antennas
      and from_sample >= @next_sample
      and delays.all(each => delay.has_finite_phases(@setup, each)))
  claim identical(self, Corrector { ..old self, cables: @cables })
  claim if succeeds {
    @cables.adds(old @cables, from_sample, Cables.of(@setup, from_sample, delays))
  }

  check_size(:delays, delays.size, @setup.antennas)
  @check_not_passed(from_sample)
  @cables.schedule(from_sample, Cables.of(@setup, from_sample, delays))
}

// Corrects a block, multiplies each channel by its scale, and rounds. Blocks have to come in order,
// but there may be gaps between them.
pub fn Corrector.correct(edit self, block: Block, scales: [F64]) -> Corrected fails Problem {
  claim succeeds == (old self).accepts(block, scales)
  claim if fails { identical(self, old self) }
  claim if succeeds {
    (old self).is_answer(block, scales, result) and @follows(old self, block, scales)
  }

  var corrected = Corrected.new()
  @correct_into(block, scales, edit corrected)
  corrected
}

// Like `correct`, but overwrites an earlier result, to use its memory again.
pub fn Corrector.correct_into(edit self, block: Block, scales: [F64], edit out: Corrected)
    fails Problem {
  claim succeeds == (old self).accepts(block, scales)
  claim if fails { identical(self, old self) and identical(out, old out) }
  claim if succeeds {
    (old self).is_answer(block, scales, out) and @follows(old self, block, scales)
  }

  // A sample is flagged just when it's marked, or is a spike or in a spike's hold, and then it's
  // zero.
  claim if succeeds {
    every index in 0..scales.size {
      every i in 0..block.length {
        flag = out.flags.chunk(index, block.length)[i]
        flag == (old self).is_flagged(block, scales, index, i)
          and (not flag or out.samples.chunk(index, block.length)[i] == zero)
      }
    }
  }

  // A channel that's wholly flagged has no clips.
  claim if succeeds {
    every index in 0..scales.size {
      if out.flags.chunk(index, block.length).all(flag => flag) { out.clipped[index] == 0 }
    }
  } by {
    prove every i in 0..block.length {
      out.flags.chunk(index, block.length)[i]
        == (old self).outcomes(block, scales, index)[i].is_flagged
    }

    prove every outcome in (old self).outcomes(block, scales, index) { outcome == plain.blanked() }
  }

  // A channel with nothing to measure keeps scale * last gain.
  claim if succeeds {
    every index in 0..scales.size {
      start_gain = (old self).last_gain(index, block.first_sample)
      end_gain = (old self).last_gain(index, block.first_sample + block.length)
      if (old self).has_nothing_to_measure(block, scales, index) {
        identical(out.next_scales[index], kept_scale(scales[index], start_gain, end_gain))
      }
    }
  }

  // A recommended scale or limit is never one that the next block would be refused for.
  claim if succeeds { out.next_scales.all(scale => 0.0 < scale < F64.infinity()) }
  claim if succeeds { out.next_limits.all(next => 1 <= next <= 1 << 31) }

  @check(block, scales)

  at_start = @last_gains.moved_to(@calibration, block.first_sample)
  at_end = at_start.moved_to(@calibration, block.end())
  proof at_end.follows_through(at_start, @last_gains, @calibration)

  is_new = out.samples.is_empty()
  resize(edit out.samples, block.samples.size, zero)
  resize(edit out.flags, block.samples.size, false)
  resize(edit out.clipped, scales.size, 0)
  resize(edit out.kept, scales.size, 0)
  resize(edit out.burst, scales.size, 0)
  resize(edit out.next_scales, scales.size, 0.0)
  resize(edit out.next_limits, block.limits?.size else 0, 0)
  if block.length == 0 {
    out.clipped.fill(0)
    out.kept.fill(0)
    out.burst.fill(0)
    out.next_scales.copy_from(scales)
    if block.limits is some(limits) { out.next_limits.copy_from(limits) }
    proof @empty_block_keeps_all(block, scales)
    prove @is_answer(block, scales, out)
  } else {
    gains = Gains { at_start: at_start.now, at_end: at_end.now }
    last_spikes = @correct_batches(block, scales, gains, edit out, is_new)
    if block.limits is not none { @last_spikes = last_spikes }
  }

  @next_sample = block.end()
  @last_gains = at_end
  @calibration.forget_before(@next_sample)
  @cables.forget_before(@next_sample)
}

fn Corrector.check(self, block: Block, scales: [F64]) fails Problem {
  channels = @setup.all_channels()
  check_size(:samples, block.samples.size, i128(channels) * block.length)
  check_size(:interference, block.interference.size, channels)
  check_size(:scales, scales.size, channels)
  if find_bad_scale(scales) is some(index) { fail :bad_scale(index) }
  if block.limits is some(limits) {
    check_size(:limits, limits.size, channels)
    if find_bad_limit(limits) is some(index) { fail :bad_limit(index) }
  }

  @check_not_passed(block.first_sample)
  if block.first_sample > Int.max_value() - block.length { fail :out_of_sample_numbers }
}

fn Corrector.check_not_passed(self, sample: Int) fails Problem {
  if sample < @next_sample { fail :too_late(sample, @next_sample) }
}

fn Block.end(self) -> Int {
  require @first_sample <= Int.max_value() - @length

  @first_sample + @length
}

inline fn resize<T: Plain>(edit items: List<T>, size: Size, filler: T) {
  if items.size == size { return }

  // A new list of zeros isn't written to, so every core can later bring in its own pages.
  if items.is_empty() {
    items = List.filled(size, filler)
  } else {
    items.truncate(size)
    items.grow_to(size, filler)
  }
}
