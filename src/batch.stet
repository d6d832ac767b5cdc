// Corrects a batch of neighboring channels, which is what one core works on at a time.
//
// The weights are found for the whole batch first, so that vectors can do that part too.

part proofs/batch

import ./blanking { are_zero_where_flagged }
import ./bursts { Watch }
import ./calibration { Table, blanks }
import ./delay { Cables }
import ./factors { Window }
import ./group { Rounded, Sample, zero }
import ./kernel { Tally, tally_of }
import ./plain { Outcome }
import ./track { Track }
import ./weight { Magnitude, Mantissa, Phase, Shift, Weight }

pub const max_channels = 256

// A batch is cut into this many parts, which take turns to have a channel corrected. A core fetches
// memory faster from several places at once than from one.
const streams = 4

// No more samples than this are searched for a spike before they're corrected, so that they're
// still in the cache.
const longest_search = 512

// The samples from `start` up to `end` in each of a block's channels, which share one calibration
// and one set of delays.
pub data Span {
  start: Size,
  end: Size,

  // The number of the sample at `start`.
  first_sample: Int,
  gains: read Table,
  cables: read Cables,
}

// One of a batch's channels, from sample `start` up to `end`. It's all within one span.
data Run { channel: Size, start: Size, end: Size }

pub data Batch {
  // Its first channel's place among those of all the antennas.
  first_index: Size,
  channels_per_antenna: Size,

  // How many samples each channel has.
  length: Size,

  // These have only the batch's own channels.
  samples: [Sample],
  marks: [Bool],
  scales: [F64],

  // A new result is all zeros, with no flags. Reading its pages before they're written would make
  // the system bring each one in twice.
  is_result_new: Bool,

  // The plain version's view of each channel, which says which of its samples are held.
  tracks: ProofOnly<List<Track>>,
}

// Each channel's weight in a span. A loop is only vectorized if each field has an array of its own.
type Weights {
  is_blanked: [Bool; max_channels] = [false; max_channels],
  mantissas: [Mantissa; max_channels] = [0; max_channels],
  shifts: [Shift; max_channels] = [1; max_channels],
  phases: [Phase; max_channels] = [0; max_channels],
  drifts: [Phase; max_channels] = [0; max_channels],
}

// Returns how many channels to put in each batch of a block. A batch should be worth handing to a
// core, and fit in its cache, and there should be enough of them to go around.
pub fn size_for(block_samples: Size, length: Size) -> Size {
  require length > 0

  claim 1 <= result <= max_channels

  samples = (block_samples / 64).clamp(1 << 13, 1 << 16)
  (samples / length).clamp(1, max_channels)
}

// Returns a tally of each channel's unflagged samples. Each channel has a watch, unless none of
// them can have a burst.
pub simd fn Batch.correct(
  self,
  spans: [Span],
  edit out: [Rounded],
  edit flags: [Bool],
  edit watches: [Watch],
) -> List<Tally> {
  proved require @accepts(spans), out.size == @samples.size, @can_overwrite(0, out, flags)
  proved require @are_enough(watches), every c, watch in watches { watch.is_at(@tracks[c], 0) }

  claim result.size == @scales.size
  claim every c, watch in watches { watch.is_at(@tracks[c], @length) }

  // A sample is flagged just when it's marked or held, and then it's zero.
  claim every span in spans {
    every channel in 0..@scales.size {
      every i in span.start..span.end { flags[@place(channel, i)] == @is_flagged(channel, i, span) }
    }
  }

  claim are_zero_where_flagged(out, flags)

  // Nothing is tallied of a channel that's wholly flagged.
  claim every channel, tally in result {
    if flags.chunk(channel, @length).all(flag => flag) { tally == Tally {} }
  } by {
    prove every i in 0..@length {
      flags.chunk(channel, @length)[i] == @outcomes(spans)[channel][i].is_flagged
    }

    prove every outcome in @outcomes(spans)[channel] { outcome == plain.blanked() }
  }

  // Every sample, flag and tally is the plain version's.
  claim every channel, tally in result {
    @is_done(channel, @length, @outcomes(spans)[channel], out, flags, tally)
  }

  var tallies = List.filled(@scales.size, Tally {}), weights = Weights {}
  for number, span in spans {
    invariant tallies.size == @scales.size
    invariant @can_overwrite(reach(spans, number), out, flags)
    invariant every c, watch in watches { watch.is_at(@tracks[c], reach(spans, number)) }
    invariant every channel, tally in tallies {
      @is_done(channel, reach(spans, number), @outcomes(spans)[channel], out, flags, tally)
    }

    @find_weights(span, edit weights)
    prove every i in span.start..span.end { span_of(spans, @length, i) == number }
    prove every c in 0..@scales.size {
      every i in span.start..span.end {
        @outcomes(spans)[c][i]
          == if @tracks[c].is_held(i) {
            plain.blanked()
          } else {
            plain.outcome(@samples[@place(c, i)], weights.at(c), i - span.start)
          }
      }
    } by {
      prove @outcomes(spans)[c][i] == @outcome(c, i, span)
      prove plain.phase_at(weights.unless_blanked(c), i - span.start)
        == @phase(c, span, i - span.start)
    }

    // Each gets its own copy of the loop, since the search for bursts would take registers from it.
    wanted: ProofOnly<List<List<Outcome>>> = proof_only(@outcomes(spans))
    if watches.is_empty() {
      @correct_span(span, weights, edit out, edit flags, edit tallies, edit watches, false, wanted)
    } else {
      @correct_span(span, weights, edit out, edit flags, edit tallies, edit watches, true, wanted)
    }
  }

  prove every n in 0..spans.size {
    every channel in 0..@scales.size {
      every i in spans[n].start..spans[n].end {
        flags[@place(channel, i)] == @is_flagged(channel, i, spans[n])
      }
    }
  } by {
    prove span_of(spans, @length, i) == n
    prove @is_done(channel, @length, @outcomes(spans)[channel], out, flags, tallies[channel])
    prove flags[@place(channel, i)] == @outcomes(spans)[channel][i].is_flagged
  }

  tallies
}

// `wanted` has the plain version's outcomes for each channel.
inline fn Batch.correct_span(
  self,
  span: Span,
  weights: Weights,
  edit out: [Rounded],
  edit flags: [Bool],
  edit tallies: [Tally],
  edit watches: [Watch],
  has_watches: Bool,
  wanted: ProofOnly<List<List<Outcome>>>,
) {
  require span.start <= span.end, tallies.size <= max_channels
  require out.size == @samples.size, flags.size == @samples.size
  proved require @is_valid(),
    tallies.size == @scales.size,
    wanted.size == @scales.size,
    span.end <= @length
  proved require @can_overwrite(span.start, out, flags)
  proved require every c in 0..tallies.size {
    @is_weight_unless_held(
      Run { channel: c, start: span.start, end: span.end },
      weights.at(c),
      wanted[c],
    )
  }

  proved require has_watches == not watches.is_empty(), @are_enough(watches)
  proved require every c, watch in watches { watch.is_at(@tracks[c], span.start) }
  proved require every c, tally in tallies { @is_done(c, span.start, wanted[c], out, flags, tally) }

  claim @can_overwrite(span.end, out, flags)
  claim every c, watch in watches { watch.is_at(@tracks[c], span.end) }
  claim every c, tally in tallies { @is_done(c, span.end, wanted[c], out, flags, tally) }

  stride = tallies.size.ceil_div(streams)
  for first in 0..stride {
    invariant are_zero_where_flagged(out, flags)

    // Each part's first channels have had their turns, and the rest haven't started.
    invariant every c, tally in tallies {
      done = if c % stride < first { span.end } else { span.start }
      @is_done(c, done, wanted[c], out, flags, tally) and @is_fresh(c, done, out, flags)
    }

    var channel: Size = first
    while channel < tallies.size {
      invariant channel % stride == first, are_zero_where_flagged(out, flags)
      invariant every c, tally in tallies {
        has_had_turn = c % stride < first or (c % stride == first and c < channel)
        done = if has_had_turn { span.end } else { span.start }
        @is_done(c, done, wanted[c], out, flags, tally) and @is_fresh(c, done, out, flags)
      }

      invariant every c, watch in watches {
        has_had_turn = c % stride < first or (c % stride == first and c < channel)
        watch.is_at(@tracks[c], if has_had_turn { span.end } else { span.start })
      }

      if channel + 1 < tallies.size { @prefetch(channel + 1, span, weights, out, flags) }
      run = Run { channel, start: span.start, end: span.end }
      if has_watches {
        @correct_watched(
          run,
          weights.at(channel),
          edit out,
          edit flags,
          edit tallies[channel],
          edit watches[channel],
          proof_only(wanted[channel]),
        )
      } else {
        @correct_run(
          run,
          weights.at(channel),
          edit out,
          edit flags,
          edit tallies[channel],
          proof_only(wanted[channel]),
        )
      }

      channel += stride
    }
  }
}

// Nearly every channel is clear of bursts, or marked, and then its run is corrected in one piece.
inline fn Batch.correct_watched(
  self,
  run: Run,
  weighting: Weight?,
  edit out: [Rounded],
  edit flags: [Bool],
  edit tally: Tally,
  edit watch: Watch,
  wanted: ProofOnly<List<Outcome>>,
) {
  proved require @is_ready_for(run, wanted, out, flags, tally)
  proved require @is_weight_unless_held(run, weighting, wanted),
    watch.is_at(@tracks[run.channel], run.start)

  claim @has_finished(run, wanted, out, flags, tally, old out, old flags)
  claim watch.is_at(@tracks[run.channel], run.end)

  if weighting is some(weight) {
    samples = @samples.chunk(run.channel, @length)[..run.end]
    if run.end - run.start > longest_search or not watch.is_clear(samples, run.start) {
      @correct_around_bursts(run, weight, edit out, edit flags, edit tally, edit watch, wanted)
      return
    }

    proof watch.gap_is_clear(@tracks[run.channel], samples, run.start)
  } else {
    proof watch.nothing_is_counted(@tracks[run.channel], run.start, run.end)
  }

  @correct_run(run, weighting, edit out, edit flags, edit tally, wanted)
}

// Cuts an unmarked run into shorter ones, which are bursts and clear samples by turns.
simd fn Batch.correct_around_bursts(
  self,
  run: Run,
  weight: Weight,
  edit out: [Rounded],
  edit flags: [Bool],
  edit tally: Tally,
  edit watch: Watch,
  wanted: ProofOnly<List<Outcome>>,
) {
  proved require @is_ready_for(run, wanted, out, flags, tally)
  proved require @is_weight_unless_held(run, weight, wanted),
    watch.is_at(@tracks[run.channel], run.start)

  claim @has_finished(run, wanted, out, flags, tally, old out, old flags)
  claim watch.is_at(@tracks[run.channel], run.end)

  samples = @samples.chunk(run.channel, @length)[..run.end]
  var at = run.start
  while at < run.end {
    invariant run.start <= at <= run.end, watch.is_at(@tracks[run.channel], at)
    invariant @is_at(run.channel, at, wanted, out, flags, tally)
    invariant @changes_only(run.channel, out, flags, old out, old flags)
    decreases run.end - at

    spec before = watch
    start = at
    at = watch.pass_burst(samples, start)
    proof watch.burst_is_held(before, @tracks[run.channel], samples, start, at)
    if at > start {
      burst = Run { ..run, start, end: at }
      @correct_run(burst, none, edit out, edit flags, edit tally, wanted)
      continue
    }

    // There's no burst here, so this sample is clear.
    at = watch.next_spike(samples[..min(start + longest_search, run.end)], start + 1)
    proof watch.gap_is_clear(@tracks[run.channel], samples[..at], start)
    clear = Run { ..run, start, end: at }
    rest = weight.after(start - run.start)
    prove every i in start..at {
      plain.phase_at(rest, i - start) == plain.phase_at(weight, i - run.start)
    }

    @correct_run(clear, rest, edit out, edit flags, edit tally, wanted)
  }
}

// Corrects all of a run's samples by one weight, or blanks them all if there's none.
inline fn Batch.correct_run(
  self,
  run: Run,
  weighting: Weight?,
  edit out: [Rounded],
  edit flags: [Bool],
  edit tally: Tally,
  wanted: ProofOnly<List<Outcome>>,
) {
  proved require @is_ready_for(run, wanted, out, flags, tally)
  proved require @is_weight_for(run, weighting, wanted)

  claim @has_finished(run, wanted, out, flags, tally, old out, old flags)

  base: Size = run.channel * @length
  (start, end) = (base + run.start, base + run.end)
  prove every at in start..end {
    at == @place(run.channel, at - base)
      and (not @is_result_new
        or (out[@place(run.channel, at - base)] == zero
          and not flags[@place(run.channel, at - base)]))
  }

  prove every at in start..end { not @is_result_new or (out[at] == zero and not flags[at]) }
  proof run_adds_to_tally(wanted, run.start, @samples[start..end], weighting)
  if weighting is some(weight) {
    if not @is_result_new { blanking.unflag(out[start..end], edit flags[start..end]) }
    kernel.apply(@samples[start..end], weight, edit out[start..end], edit tally)
  } else if @is_result_new {
    flags[start..end].fill(true)
  } else {
    blanking.blank(edit out[start..end], edit flags[start..end])
  }
}

// Asks memory for each cache line that a channel will need when its part's turn comes again.
inline fn Batch.prefetch(
  self,
  channel: Size,
  span: Span,
  weights: Weights,
  out: [Rounded],
  flags: [Bool],
) {
  start = channel * @length + span.start
  end = start + min(span.end - span.start, kernel.prefetch_distance)
  if weights.at(channel) is some(weight) {
    Window.prefetch(weight)

    // The kernel fetches ahead as it goes, but it doesn't run for a blanked channel.
    if weights.is_blanked[channel - 1] {
      for at in start..end by 16 { @samples.prefetch(at) }
      for at in start..end by 32 { out.prefetch(at) }
    }
  } else {
    for at in start..end by 64 { flags.prefetch(at) }
  }
}

// Returns none if the channel is blanked.
inline fn Weights.at(self, channel: Int) -> Weight? {
  if @is_blanked[channel] { none } else { @unless_blanked(channel) }
}

inline fn Weights.unless_blanked(self, channel: Int) -> Weight {
  magnitude = Magnitude { mantissa: @mantissas[channel], shift: @shifts[channel] }
  Weight { magnitude, phase: @phases[channel], drift: @drifts[channel] }
}

simd fn Batch.find_weights(self, span: Span, edit weights: Weights) {
  require @marks.size == @scales.size, @scales.size <= max_channels
  proved require @is_valid(), @fits(span)

  claim every c in 0..@scales.size {
    weights.is_blanked[c] == @is_marked(c, span)
      and weights.unless_blanked(c).magnitude == @magnitude(c, span)
  }

  claim every c in 0..@scales.size {
    every n: Size {
      plain.phase_at(weights.unless_blanked(c), n) == @phase(c, span, n)
    }
  }

  size = @scales.size

  // Each pass takes the channels of one antenna.
  var start: Size = 0
  while start < size {
    invariant start <= size, @has_delays(span, weights, start)

    index = @first_index + start
    number: Size = index % @channels_per_antenna
    cable = span.cables.at(index / @channels_per_antenna, span.first_sample)
    end = min(start + @channels_per_antenna - number, size)
    for channel in start..end {
      // It's still the same antenna.
      prove (@first_index + channel) / @channels_per_antenna == index / @channels_per_antenna
      weights.phases[channel] = cable.phase.at(number + channel - start)
      weights.drifts[channel] = cable.drift.at(number + channel - start)
    }

    start = end
  }

  amplitudes = span.gains.amplitudes[@first_index..@first_index + size]
  phases = span.gains.phases[@first_index..@first_index + size]
  for channel in 0..size {
    magnitude = Magnitude.of(amplitudes[channel] * @scales[channel])
    weights.is_blanked[channel] = @marks[channel] | blanks(amplitudes[channel])
    weights.mantissas[channel] = magnitude.mantissa
    weights.shifts[channel] = magnitude.shift
    weights.phases[channel] = weights.phases[channel] +% phases[channel]
  }
}
