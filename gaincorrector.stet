// Corrects each antenna's frequency channels for gain and delay, and rounds them to eight bits.
//
// A list with an item for each channel has all of antenna 0's channels, then all of antenna 1's,
// and so on (`Setup.index`). A list of samples has the channels in that order too, and keeps each
// channel's samples together, oldest first.

pub module

import parallel
import ./src/batch { Batch, Span, are_in_order, span_of }
import ./src/blanking { are_zero_where_flagged }
import ./src/calibration { Table, blanks }
import ./src/delay { Cables }
import ./src/group { zero }
import ./src/kernel { tally_of }
import ./src/level { find_bad_scale, plain_recommendation, recommend }
import ./src/plain { Outcome }
import ./src/problem { check_size }
import ./src/setup
import ./src/timeline { Timeline }

pub type Setup = setup.Setup
pub type Sample = group.Sample
pub type Rounded = group.Rounded
pub type Entry = calibration.Entry
pub type Delay = delay.Delay
pub type Problem = problem.Problem
pub type SetupField = problem.SetupField
pub type ListName = problem.ListName

// The same span of time, from every channel of every antenna.
pub data Block {
  // The number of each channel's first sample.
  first_sample: Int,

  // How many samples each channel has.
  length: Size,
  samples: [Sample],

  // For each channel, whether to blank it for the whole of this block.
  interference: [Bool],
}

pub type Corrected {
  // These are in the same order as the block's samples. A flag is true if its sample was blanked.
  pub readonly samples: List<Rounded> = [],
  pub readonly flags: List<Bool> = [],

  // For each channel, how many of its samples were clipped.
  pub readonly clipped: List<Int> = [],

  // For each channel, the scale that's recommended for the next block. A channel that was silent or
  // wholly flagged keeps the scale that it had.
  pub readonly next_scales: List<F64> = [],
}
  // A flagged sample is zero, which `correct_into` counts on when it uses a result again.
  claim are_zero_where_flagged(@samples, @flags)

// Returns an empty result, for `correct_into` to fill.
pub fn Corrected.new() -> Corrected { Corrected {} }

pub type Corrector {
  pub readonly setup: Setup,

  // The earliest sample at which a block, a calibration or a set of delays can start.
  pub readonly next_sample: Int = 0,
  calibration: Timeline<Table>,
  cables: Timeline<Cables>,
}
  claim @setup.antennas > 0, @setup.channels > 0, @next_sample >= 0
  claim every sample: Int {
    @calibration.at(sample).amplitudes.size == @setup.antennas * @setup.channels
      and @calibration.at(sample).is_valid()
  }
  claim every sample: Int {
    sample < @next_sample or @cables.at(sample).covers(@setup.antennas, sample)
  }

// Every gain is 1 and every delay is 0, until others are scheduled.
pub fn Corrector.new(setup: Setup) -> Corrector fails Problem {
  setup.check()
  Corrector {
    setup,
    calibration: Timeline.new(calibration.uncalibrated(setup.all_channels())),
    cables: Timeline.new(Cables.undelayed(setup.antennas)),
  }
}

// Puts a table in force from a sample, which may be in the middle of a block, until the next table
// starts. It has an entry for each channel, and replaces any table for the very same sample.
pub fn Corrector.schedule_calibration(edit self, from_sample: Int, entries: [Entry]) fails Problem {
  claim if fails { identical(self, old self) }

  // No earlier sample is affected, and the table is in force at its own, with the right marks.
  claim every sample: Int {
    if sample < from_sample {
      identical(@calibration.at(sample), (old @calibration).at(sample))
    }
  }

  claim if succeeds {
    identical(@calibration.at(from_sample), calibration.table_of(entries))
  }

  claim if succeeds {
    every index, entry in entries {
      blanks(@calibration.at(from_sample).amplitudes[index]) == (entry is :interference)
    }
  }

  check_size(:entries, entries.size, @setup.all_channels())
  @check_not_passed(from_sample)
  @calibration.schedule(from_sample, calibration.table_of(entries))
}

// Like `schedule_calibration`, with a delay for each antenna.
pub fn Corrector.schedule_delays(edit self, from_sample: Int, delays: [Delay]) fails Problem {
  claim if fails { identical(self, old self) }
  claim every sample: Int {
    if sample < from_sample { identical(@cables.at(sample), (old @cables).at(sample)) }
  }

  claim if succeeds {
    identical(@cables.at(from_sample), Cables.of(@setup, from_sample, delays))
  }

  check_size(:delays, delays.size, @setup.antennas)
  @check_not_passed(from_sample)
  @cables.schedule(from_sample, Cables.of(@setup, from_sample, delays))
}

// Corrects a block, multiplies each channel by its scale, and rounds. Blocks have to come in order,
// but there may be gaps between them.
pub fn Corrector.correct(edit self, block: Block, scales: [F64]) -> Corrected fails Problem {
  claim succeeds == (old self).accepts(block, scales)
  claim if fails { identical(self, old self) }
  claim if succeeds {
    (old self).is_answer(block, scales, result) and @follows(old self, block)
  }

  var corrected = Corrected.new()
  @correct_into(block, scales, edit corrected)
  corrected
}

// Like `correct`, but overwrites an earlier result, to use its memory again.
pub fn Corrector.correct_into(edit self, block: Block, scales: [F64], edit out: Corrected)
    fails Problem {
  claim succeeds == (old self).accepts(block, scales)
  claim if fails { identical(self, old self) and identical(out, old out) }
  claim if succeeds {
    (old self).is_answer(block, scales, out) and @follows(old self, block)
  }

  // A sample is flagged just when it's marked, and then it's zero.
  claim if succeeds {
    every index in 0..scales.size {
      every i in 0..block.length {
        flag = out.flags.chunk(index, block.length)[i]
        flag == (old self).is_marked(block, index, i)
          and (not flag or out.samples.chunk(index, block.length)[i] == zero)
      }
    }
  }

  // A channel that's wholly flagged has no clips, and keeps its scale.
  claim if succeeds {
    every index in 0..scales.size {
      if out.flags.chunk(index, block.length).all(flag => flag) {
        out.clipped[index] == 0 and identical(out.next_scales[index], scales[index])
      }
    }
  } by {
    prove every i in 0..block.length {
      out.flags.chunk(index, block.length)[i]
        == (old self).outcomes(block, scales, index)[i].is_flagged
    }

    prove every outcome in (old self).outcomes(block, scales, index) { outcome == plain.blanked() }
  }

  // A recommended scale is never one that the next block would be refused for.
  claim if succeeds { out.next_scales.all(scale => 0.0 < scale < F64.infinity()) }

  @check(block, scales)

  is_new = out.samples.is_empty()
  resize(edit out.samples, block.samples.size, zero)
  resize(edit out.flags, block.samples.size, false)
  resize(edit out.clipped, scales.size, 0)
  resize(edit out.next_scales, scales.size, 0.0)
  if block.length == 0 {
    out.clipped.fill(0)
    out.next_scales.copy_from(scales)
  } else {
    @correct_batches(block, scales, edit out, is_new)
  }

  @next_sample = block.end()
  @calibration.forget_before(@next_sample)
  @cables.forget_before(@next_sample)
}

// The result's lists already have their sizes. If it's new, they hold only zeros.
fn Corrector.correct_batches(self, block: Block, scales: [F64], edit out: Corrected, is_new: Bool) {
  require block.length > 0
  proved require @accepts(block, scales), out.samples.size == block.samples.size
  proved require out.clipped.size == scales.size, out.next_scales.size == scales.size
  proved require not is_new
    or every i in 0..out.samples.size { out.samples[i] == zero and not out.flags[i] }

  claim @is_answer(block, scales, out)

  spans = @spans(block)
  edit samples = out.samples[..]
  edit flags = out.flags[..]
  edit clip_counts = out.clipped[..]
  edit next_scales = out.next_scales[..]
  size = batch.size_for(block.samples.size, block.length)
  samples_each: Size = size * block.length
  parallel.each_index(scales.size.ceil_div(size), number => {
    invariant are_zero_where_flagged(samples, flags)
    invariant not is_new
      or every i in number * samples_each..samples.size { samples[i] == zero and not flags[i] }
    invariant every at in 0..min(number * samples_each, flags.size) {
      @is_sample_right(block, scales, at, samples[at], flags[at])
    }

    invariant every index in 0..min(number * size, scales.size) {
      @is_channel_right(block, scales, index, clip_counts[index], next_scales[index])
    }

    @correct_batch(
      block,
      scales,
      spans,
      number,
      size,
      is_new,
      edit samples.chunk_up_to(number, samples_each),
      edit flags.chunk_up_to(number, samples_each),
      edit clip_counts.chunk_up_to(number, size),
      edit next_scales.chunk_up_to(number, size),
    )
  })

  prove every index in 0..scales.size {
    every i in 0..block.length {
      at = index * block.length + i
      @outcomes(block, scales, index)[i].is_written_as(samples[at], flags[at])
    }
  } by {
    at = index * block.length + i
    @sample_is_at(block, scales, index, i, samples[at], flags[at])
  }
}

// Corrects one of a block's batches of `size` channels, given just its part of the result's lists.
inline fn Corrector.correct_batch(
  self,
  block: Block,
  scales: [F64],
  spans: [Span],
  number: Size,
  size: Size,
  is_new: Bool,
  edit samples: [Rounded],
  edit flags: [Bool],
  edit clip_counts: [Int],
  edit next_scales: [F64],
) {
  spec first = number * size
  proved require @accepts(block, scales),
    @are_spans_of(block, spans),
    block.length > 0,
    1 <= size <= batch.max_channels,
    first < scales.size
  proved require clip_counts.size == min(size, scales.size - first),
    next_scales.size == clip_counts.size
  proved require samples.size == clip_counts.size * block.length,
    are_zero_where_flagged(samples, flags)
  proved require not is_new or every i in 0..samples.size { samples[i] == zero and not flags[i] }

  claim are_zero_where_flagged(samples, flags)
  claim every at in 0..flags.size {
    @is_sample_right(block, scales, first * block.length + at, samples[at], flags[at])
  }

  claim every c in 0..clip_counts.size {
    @is_channel_right(block, scales, first + c, clip_counts[c], next_scales[c])
  }

  channels = Batch {
    first_index: number * size,
    channels_per_antenna: @setup.channels,
    length: block.length,
    samples: block.samples.chunk_up_to(number, size * block.length),
    marks: block.interference.chunk_up_to(number, size),
    scales: scales.chunk_up_to(number, size),
    is_result_new: is_new,
  }

  tallies = channels.correct(spans, edit samples, edit flags)
  prove every c in 0..tallies.size {
    every i in 0..block.length {
      channels.outcomes(spans)[c][i] == @outcomes(block, scales, first + c)[i]
    }
  } by {
    span = spans[span_of(spans, block.length, i)]
    prove identical(span.gains, @calibration.at(block.first_sample + i)),
      identical(span.cables, @cables.at(block.first_sample + i))
    prove channels.samples[c * block.length + i] == block.samples[(first + c) * block.length + i]
  }

  prove every c in 0..tallies.size { tallies[c] == @tally(block, scales, first + c) } by {
    prove channels.outcomes(spans)[c][..block.length] == @outcomes(block, scales, first + c)
  }

  prove every at in 0..flags.size {
    @is_sample_right(block, scales, first * block.length + at, samples[at], flags[at])
  } by {
    (c, i) = (at / block.length, at % block.length)
    prove c < tallies.size
    prove channels.outcomes(spans)[c][i]
      .is_written_as(samples[c * block.length + i], flags[c * block.length + i])
    @sample_is_at(block, scales, first + c, i, samples[at], flags[at])
  }

  for i, edit count in clip_counts { count = tallies[i].clipped }
  next_amplitudes = @calibration.at(block.end()).amplitudes.chunk_up_to(number, size)
  recommend(@setup.level, tallies, next_amplitudes, channels.scales, edit next_scales)
}

// Whether a result is the plain version's, in every sample, flag, clipping count and scale.
spec fn Corrector.is_answer(self, block: Block, scales: [F64], out: Corrected) -> Bool {
  out.samples.size == block.samples.size
    and out.flags.size == block.samples.size
    and out.clipped.size == scales.size
    and out.next_scales.size == scales.size
    and every index in 0..scales.size {
      @is_channel_right(block, scales, index, out.clipped[index], out.next_scales[index])
        and every i in 0..block.length {
          at = index * block.length + i
          @outcomes(block, scales, index)[i].is_written_as(out.samples[at], out.flags[at])
        }
    }
}

// A channel's sample `i` gets the table and the delays that are in force at its own number.
spec fn Corrector.outcome(self, block: Block, scales: [F64], index: Int, i: Int) -> Outcome {
  require @accepts(block, scales), 0 <= index < scales.size, 0 <= i < block.length

  if @is_marked(block, index, i) { return plain.blanked() }
  sample = block.first_sample + i
  gains = @calibration.at(sample)
  delay_phase = @cables.at(sample).phase(index / @setup.channels, index % @setup.channels, sample)
  plain.corrected(
    block.samples[index * block.length + i],
    gains.magnitude(index, scales[index]),
    gains.phases[index] +% u64.wrap(delay_phase),
  )
}

spec fn Corrector.outcomes(self, block: Block, scales: [F64], index: Int) -> List<Outcome> {
  opaque

  require @accepts(block, scales), 0 <= index < scales.size

  claim result.size == block.length
  claim every i in 0..block.length { result[i] == @outcome(block, scales, index, i) }

  range_list(0, block.length).map(i => @outcome(block, scales, index, i))
}

spec fn Corrector.tally(self, block: Block, scales: [F64], index: Int) -> kernel.Tally {
  tally_of(@outcomes(block, scales, index))
}

spec fn Corrector.is_channel_right(
  self,
  block: Block,
  scales: [F64],
  index: Int,
  clipped: Int,
  next_scale: F64,
) -> Bool {
  tally = @tally(block, scales, index)
  next_amplitude = @calibration.at(block.first_sample + block.length).amplitudes[index]
  clipped == tally.clipped
    and identical(
      next_scale,
      plain_recommendation(@setup.level, tally, next_amplitude, scales[index]),
    )
}

// The corrector has moved to the end of a block, and what was scheduled from there on still stands.
spec fn Corrector.follows(self, before: Corrector, block: Block) -> Bool {
  @next_sample == block.first_sample + block.length
    and identical(@setup, before.setup)
    and every sample: Int {
      if sample >= @next_sample {
        identical(@calibration.at(sample), before.calibration.at(sample))
          and identical(@cables.at(sample), before.cables.at(sample))
      }
    }
}

// This goes by a sample's place in the whole block, which is how batches divide the result.
spec fn Corrector.is_sample_right(
  self,
  block: Block,
  scales: [F64],
  at: Int,
  rounded: Rounded,
  flag: Bool,
) -> Bool {
  opaque
  @accepts(block, scales)
    and block.length > 0
    and at >= 0
    and at / block.length < scales.size
    and @outcomes(block, scales, at / block.length)[at % block.length].is_written_as(rounded, flag)
}

proof fn Corrector.sample_is_at(
  self,
  block: Block,
  scales: [F64],
  index: Int,
  i: Int,
  rounded: Rounded,
  flag: Bool,
) {
  require @accepts(block, scales), 0 <= index < scales.size, 0 <= i < block.length

  claim @is_sample_right(block, scales, index * block.length + i, rounded, flag)
    == @outcomes(block, scales, index)[i].is_written_as(rounded, flag)

  prove (index * block.length + i) / block.length == index
  prove (index * block.length + i) % block.length == i

  unfold @is_sample_right(block, scales, index * block.length + i, rounded, flag)
}

// The spans cover the block, and give each sample the calibration and the delays that are in force
// at its own number.
spec fn Corrector.are_spans_of(self, block: Block, spans: [Span]) -> Bool {
  are_in_order(spans, block.length) and every span in spans {
    span.first_sample == block.first_sample + span.start
      and every sample in span.first_sample..block.first_sample + span.end {
        identical(span.gains, @calibration.at(sample))
          and identical(span.cables, @cables.at(sample))
      }
  }
}

spec fn Corrector.accepts(self, block: Block, scales: [F64]) -> Bool {
  channels = @setup.antennas * @setup.channels
  block.samples.size == channels * block.length
    and block.interference.size == channels
    and scales.size == channels
    and scales.all(scale => 0.0 < scale < F64.infinity())
    and @next_sample <= block.first_sample <= Int.max_value() - block.length
}

// Whether a block, or the table that's in force, marks a channel's sample `i` as interference.
spec fn Corrector.is_marked(self, block: Block, index: Int, i: Int) -> Bool {
  block.interference[index] or blanks(@calibration.at(block.first_sample + i).amplitudes[index])
}

fn Corrector.check(self, block: Block, scales: [F64]) fails Problem {
  channels = @setup.all_channels()
  check_size(:samples, block.samples.size, i128(channels) * block.length)
  check_size(:interference, block.interference.size, channels)
  check_size(:scales, scales.size, channels)
  if find_bad_scale(scales) is some(index) { fail :bad_scale(index) }
  @check_not_passed(block.first_sample)
  if block.first_sample > Int.max_value() - block.length { fail :out_of_sample_numbers }
}

fn Corrector.check_not_passed(self, sample: Int) fails Problem {
  if sample < @next_sample { fail :too_late(sample, @next_sample) }
}

// Cuts a block wherever a new calibration or a new set of delays starts.
fn Corrector.spans(self, block: Block) -> List<Span> {
  from self

  claim terminates
  claim @are_spans_of(block, result)

  var spans = List<Span>(), sample = block.first_sample
  while sample < block.end() {
    decreases block.end() - sample

    until = @cables.steady_until(sample, @calibration.steady_until(sample, block.end()))
    spans.push(Span {
      start: sample - block.first_sample,
      end: until - block.first_sample,
      first_sample: sample,
      gains: @calibration.at(sample),
      cables: @cables.at(sample),
    })

    sample = until
  }

  spans
}

fn Block.end(self) -> Int { @first_sample + @length }

inline fn resize<T: Plain>(edit items: List<T>, size: Size, filler: T) {
  // A new list of zeros isn't written to, so every core can later bring in its own pages.
  if items.is_empty() {
    items = List.filled(size, filler)
  } else {
    items.truncate(size)
    items.grow_to(size, filler)
  }
}
