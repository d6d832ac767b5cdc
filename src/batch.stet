// Corrects a batch of neighboring channels, which is what one core works on at a time.
//
// The weights are found for the whole batch first, so that vectors can do that part too.

import ./blanking { are_zero_where_flagged }
import ./calibration { Table, blanks }
import ./delay { Cables }
import ./factors { Window }
import ./group { Rounded, Sample, zero }
import ./kernel { Tally }
import ./weight { Magnitude, Mantissa, Phase, Shift, Weight }

pub const max_channels = 256

// A batch is cut into this many parts, which take turns to have a channel corrected. A core fetches
// memory faster from several places at once than from one.
const streams = 4

// The samples from `start` up to `end` in each of a block's channels, which share one calibration
// and one set of delays.
pub data Span {
  start: Size,
  end: Size,

  // The number of the sample at `start`.
  first_sample: Int,
  gains: read Table,
  cables: read Cables,
}

pub spec fn are_in_order(spans: [Span]) -> Bool {
  every i in 0..spans.size {
    spans[i].start < spans[i].end and every j in 0..i { spans[j].end <= spans[i].start }
  }
}

pub data Batch {
  // Its first channel's place among those of all the antennas.
  first_index: Size,
  channels_per_antenna: Size,

  // How many samples each channel has.
  length: Size,

  // These have only the batch's own channels.
  samples: [Sample],
  marks: [Bool],
  scales: [F64],

  // A new result is all zeros, with no flags. Reading its pages before they're written would make
  // the system bring each one in twice.
  is_result_new: Bool,
}

// Each channel's weight in a span. A loop is only vectorized if each field has an array of its own.
type Weights {
  is_blanked: [Bool; max_channels] = [false; max_channels],
  mantissas: [Mantissa; max_channels] = [0; max_channels],
  shifts: [Shift; max_channels] = [1; max_channels],
  phases: [Phase; max_channels] = [0; max_channels],
  drifts: [Phase; max_channels] = [0; max_channels],
}

// Returns how many channels to put in each batch of a block. A batch should be worth handing to a
// core, and fit in its cache, and there should be enough of them to go around.
pub fn size_for(block_samples: Size, length: Size) -> Size {
  require length > 0

  claim 1 <= result <= max_channels

  samples = (block_samples / 64).clamp(1 << 13, 1 << 16)
  (samples / length).clamp(1, max_channels)
}

// Returns a tally of each channel's unflagged samples. The spans have to cover the channels.
pub fn Batch.correct(self, spans: [Span], edit out: [Rounded], edit flags: [Bool]) -> List<Tally> {
  proved require @has_right_sizes(), out.size == @samples.size
  proved require are_in_order(spans), every span in spans { @fits(span) }
  proved require @can_overwrite(0, out, flags)

  claim result.size == @scales.size

  // A sample is flagged just when it's marked, and then it's zero.
  claim every span in spans {
    every channel in 0..@scales.size { @has_run(channel, span, @is_marked(channel, span), flags) }
  }

  claim are_zero_where_flagged(out, flags)

  // Nothing is tallied of a channel that's wholly flagged.
  claim every channel, tally in result {
    if flags.chunk(channel, @length).all(flag => flag) { tally == Tally {} }
  }

  var tallies = List.filled(@scales.size, Tally {}), weights = Weights {}
  for number, span in spans {
    invariant tallies.size == @scales.size
    invariant @can_overwrite(if number == 0 { 0 } else { spans[number - 1].end }, out, flags)
    invariant every n in 0..number {
      every channel in 0..@scales.size {
        @has_run(channel, spans[n], @is_marked(channel, spans[n]), flags)
      }
    }

    invariant every channel, tally in tallies {
      tally == Tally {} or any n in 0..number { not @is_marked(channel, spans[n]) }
    }

    @find_weights(span, edit weights)
    @correct_span(span, weights, edit out, edit flags, edit tallies)
  }

  prove every span in spans {
    every channel in 0..@scales.size {
      flags.chunk(channel, @length)[span.start] == @is_marked(channel, span)
    }
  }

  tallies
}

spec fn Batch.has_right_sizes(self) -> Bool {
  @marks.size == @scales.size
    and @scales.size <= max_channels
    and @samples.size == @scales.size * @length
}

spec fn Batch.fits(self, span: Span) -> Bool {
  span.end <= @length and @first_index + @scales.size <= span.gains.amplitudes.size
}

spec fn Batch.is_marked(self, channel: Int, span: Span) -> Bool {
  @marks[channel] or blanks(span.gains.amplitudes[@first_index + channel])
}

// Where the batch's lists have a channel's sample `i`.
spec fn Batch.place(self, channel: Int, i: Int) -> Int { channel * @length + i }

// Whether the result is as the shortcuts expect, when each channel is done up to `start`.
spec fn Batch.can_overwrite(self, start: Int, out: [Rounded], flags: [Bool]) -> Bool {
  are_zero_where_flagged(out, flags)
    and every channel in 0..@scales.size { @is_fresh(channel, start, out, flags) }
}

spec fn Batch.is_fresh(self, channel: Int, start: Int, out: [Rounded], flags: [Bool]) -> Bool {
  not @is_result_new or every i in start..@length {
    out[@place(channel, i)] == zero and not flags[@place(channel, i)]
  }
}

spec fn Batch.has_run(self, channel: Int, span: Span, is_blanked: Bool, flags: [Bool]) -> Bool {
  every i in span.start..span.end { flags[@place(channel, i)] == is_blanked }
}

spec fn Batch.keeps_earlier<T: Exact>(self, span: Span, before: [T], after: [T]) -> Bool {
  every channel in 0..@scales.size {
    every i in 0..span.start {
      identical(after[@place(channel, i)], before[@place(channel, i)])
    }
  }
}

simd fn Batch.correct_span(
  self,
  span: Span,
  weights: Weights,
  edit out: [Rounded],
  edit flags: [Bool],
  edit tallies: [Tally],
) {
  require span.start <= span.end, tallies.size <= max_channels
  require out.size == @samples.size, flags.size == @samples.size
  proved require @has_right_sizes(), tallies.size == @scales.size, span.end <= @length
  proved require @can_overwrite(span.start, out, flags)

  claim @can_overwrite(span.end, out, flags)
  claim @keeps_earlier(span, old flags, flags)
  claim every c in 0..tallies.size { @has_run(c, span, weights.is_blanked[c], flags) }
  claim every c in 0..tallies.size { not weights.is_blanked[c] or tallies[c] == (old tallies)[c] }

  stride = tallies.size.ceil_div(streams)
  for first in 0..stride {
    invariant @can_overwrite(span.end, out, flags)
    invariant @keeps_earlier(span, old flags, flags)
    invariant every c in 0..tallies.size {
      not weights.is_blanked[c] or tallies[c] == (old tallies)[c]
    }

    invariant every c in 0..tallies.size {
      if c % stride < first {
        @has_run(c, span, weights.is_blanked[c], flags)
      } else {
        @is_fresh(c, span.start, out, flags)
      }
    }

    var channel: Size = first
    while channel < tallies.size {
      invariant channel % stride == first
      invariant @can_overwrite(span.end, out, flags)
      invariant @keeps_earlier(span, old flags, flags)
      invariant every c in 0..tallies.size {
        not weights.is_blanked[c] or tallies[c] == (old tallies)[c]
      }

      invariant every c in 0..tallies.size {
        if c % stride < first or (c % stride == first and c < channel) {
          @has_run(c, span, weights.is_blanked[c], flags)
        } else {
          @is_fresh(c, span.start, out, flags)
        }
      }

      if channel + 1 < tallies.size { @prefetch(channel + 1, span, weights, out, flags) }
      @correct_run(channel, span, weights.at(channel), edit out, edit flags, edit tallies[channel])
      channel += stride
    }
  }
}

inline fn Batch.correct_run(
  self,
  channel: Size,
  span: Span,
  weighting: Weight?,
  edit out: [Rounded],
  edit flags: [Bool],
  edit tally: Tally,
) {
  proved require @has_right_sizes(),
    out.size == @samples.size,
    channel < @scales.size,
    span.start <= span.end <= @length
  proved require are_zero_where_flagged(out, flags), @is_fresh(channel, span.start, out, flags)

  claim are_zero_where_flagged(out, flags)
  claim @has_run(channel, span, weighting is none, flags)
  claim if weighting is none { tally == old tally }
  claim every c in 0..@scales.size {
    every i in 0..@length {
      if c != channel or i < span.start or i >= span.end {
        out[@place(c, i)] == (old out)[@place(c, i)]
          and flags[@place(c, i)] == (old flags)[@place(c, i)]
      }
    }
  }

  base: Size = channel * @length
  (start, end) = (base + span.start, base + span.end)
  prove every at in start..end {
    at == @place(channel, at - base)
      and (not @is_result_new
        or (out[@place(channel, at - base)] == zero and not flags[@place(channel, at - base)]))
  }

  prove every at in start..end { not @is_result_new or (out[at] == zero and not flags[at]) }
  if weighting is some(weight) {
    if not @is_result_new { blanking.unflag(out[start..end], edit flags[start..end]) }
    kernel.apply(@samples[start..end], weight, edit out[start..end], edit tally)
  } else if @is_result_new {
    flags[start..end].fill(true)
  } else {
    blanking.blank(edit out[start..end], edit flags[start..end])
  }
}

// Asks memory for each cache line that a channel will need when its part's turn comes again.
inline fn Batch.prefetch(
  self,
  channel: Size,
  span: Span,
  weights: Weights,
  out: [Rounded],
  flags: [Bool],
) {
  start = channel * @length + span.start
  end = start + min(span.end - span.start, kernel.prefetch_distance)
  if weights.at(channel) is some(weight) {
    Window.prefetch(weight)

    // The kernel fetches ahead as it goes, but it doesn't run for a blanked channel.
    if weights.is_blanked[channel - 1] {
      for at in start..end by 16 { @samples.prefetch(at) }
      for at in start..end by 32 { out.prefetch(at) }
    }
  } else {
    for at in start..end by 64 { flags.prefetch(at) }
  }
}

// Returns none if the channel is blanked.
inline fn Weights.at(self, channel: Int) -> Weight? {
  if @is_blanked[channel] { return none }
  magnitude = Magnitude { mantissa: @mantissas[channel], shift: @shifts[channel] }
  Weight { magnitude, phase: @phases[channel], drift: @drifts[channel] }
}

simd fn Batch.find_weights(self, span: Span, edit weights: Weights) {
  require @marks.size == @scales.size, @scales.size <= max_channels

  claim every c in 0..@scales.size { weights.is_blanked[c] == @is_marked(c, span) }

  size = @scales.size

  // Each pass takes the channels of one antenna.
  var start: Size = 0
  while start < size {
    index = @first_index + start
    number: Size = index % @channels_per_antenna
    cable = span.cables.at(index / @channels_per_antenna, span.first_sample)
    end = min(start + @channels_per_antenna - number, size)
    for channel in start..end {
      weights.phases[channel] = cable.phase.at(number + channel - start)
      weights.drifts[channel] = cable.drift.at(number + channel - start)
    }

    start = end
  }

  amplitudes = span.gains.amplitudes[@first_index..@first_index + size]
  phases = span.gains.phases[@first_index..@first_index + size]
  for channel in 0..size {
    magnitude = Magnitude.of(amplitudes[channel] * @scales[channel])
    weights.is_blanked[channel] = @marks[channel] | blanks(amplitudes[channel])
    weights.mantissas[channel] = magnitude.mantissa
    weights.shifts[channel] = magnitude.shift
    weights.phases[channel] = weights.phases[channel] +% phases[channel]
  }
}
