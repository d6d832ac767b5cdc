// Corrects a batch of neighboring channels, which is what one core works on at a time.
//
// The weights are found for the whole batch first, so that vectors can do that part too.

import ./blanking
import ./calibration { Table, blanks }
import ./delay { Cables }
import ./factors { Window }
import ./group { Rounded, Sample }
import ./kernel { Tally }
import ./weight { Magnitude, Mantissa, Phase, Shift, Weight }

const max_channels = 256

// A batch is cut into this many parts, which take turns to have a channel corrected. A core fetches
// memory faster from several places at once than from one.
const streams = 4

// The samples from `start` up to `end` in each of a block's channels, which share one calibration
// and one set of delays.
pub data Span {
  start: Size,
  end: Size,

  // The number of the sample at `start`.
  first_sample: Int,
  gains: read Table,
  cables: read Cables,
}

pub spec fn are_in_order(spans: [Span]) -> Bool {
  every i in 0..spans.size {
    spans[i].start < spans[i].end and every j in 0..i { spans[j].end <= spans[i].start }
  }
}

pub data Batch {
  // Its first channel's place among those of all the antennas.
  first_index: Size,
  channels_per_antenna: Size,

  // How many samples each channel has.
  length: Size,

  // These have only the batch's own channels.
  samples: [Sample],
  marks: [Bool],
  scales: [F64],

  // A new result is all zeros, with no flags. Reading its pages before they're written would make
  // the system bring each one in twice.
  is_result_new: Bool,
}

// Each channel's weight in a span. A loop is only vectorized if each field has an array of its own.
type Weights {
  is_blanked: [Bool; max_channels] = [false; max_channels],
  mantissas: [Mantissa; max_channels] = [0; max_channels],
  shifts: [Shift; max_channels] = [1; max_channels],
  phases: [Phase; max_channels] = [0; max_channels],
  drifts: [Phase; max_channels] = [0; max_channels],
}

// Returns how many channels to put in each batch of a block. A batch should be worth handing to a
// core, and fit in its cache, and there should be enough of them to go around.
pub fn size_for(block_samples: Size, length: Size) -> Size {
  require length > 0

  claim 1 <= result <= max_channels

  samples = (block_samples / 64).clamp(1 << 13, 1 << 16)
  (samples / length).clamp(1, max_channels)
}

// Returns a tally of each channel's unflagged samples. The spans have to cover the channels, and
// any sample of `out` that already has a flag has to be zero.
pub fn Batch.correct(self, spans: [Span], edit out: [Rounded], edit flags: [Bool]) -> List<Tally> {
  require @marks.size == @scales.size, @scales.size <= max_channels
  require @samples.size == @scales.size * @length, out.size == @samples.size, flags.size == out.size
  proved require are_in_order(spans), every span in spans { span.end <= @length }

  tested claim if @can_overwrite(old out, old flags) {
    every span in spans {
      every channel in 0..@scales.size { @is_blanked_rightly(channel, span, out, flags) }
    }
  }

  tested claim if @can_overwrite(old out, old flags) {
    every channel, tally in result {
      if flags.chunk(channel, @length).all(flag => flag) { tally == Tally {} }
    }
  }

  var tallies = List.filled(@scales.size, Tally {}), weights = Weights {}
  for span in spans {
    @find_weights(span, edit weights)
    @correct_span(span, weights, edit out, edit flags, edit tallies)
  }

  tallies
}

spec fn Batch.can_overwrite(self, out: [Rounded], flags: [Bool]) -> Bool {
  every i, flag in flags {
    is_zero = out[i] == Rounded { re: 0, im: 0 }
    if @is_result_new { is_zero and not flag } else { is_zero or not flag }
  }
}

spec fn Batch.is_blanked_rightly(
  self,
  channel: Int,
  span: Span,
  out: [Rounded],
  flags: [Bool],
) -> Bool {
  every i in channel * @length + span.start..channel * @length + span.end {
    flags[i] == (@marks[channel] or blanks(span.gains.amplitudes[@first_index + channel]))
      and (not flags[i] or out[i] == Rounded { re: 0, im: 0 })
  }
}

simd fn Batch.correct_span(
  self,
  span: Span,
  weights: Weights,
  edit out: [Rounded],
  edit flags: [Bool],
  edit tallies: [Tally],
) {
  require span.start <= span.end, tallies.size <= max_channels
  require out.size == @samples.size, flags.size == @samples.size

  stride = tallies.size.ceil_div(streams)
  for first in 0..stride {
    var channel: Size = first
    while channel < tallies.size {
      base: Size = channel * @length
      (start, end) = (base + span.start, base + span.end)
      if channel + 1 < tallies.size { @prefetch(channel + 1, span, weights, out, flags) }
      if weights.at(channel) is some(weight) {
        if not @is_result_new { blanking.unflag(out[start..end], edit flags[start..end]) }
        kernel.apply(@samples[start..end], weight, edit out[start..end], edit tallies[channel])
      } else if @is_result_new {
        flags[start..end].fill(true)
      } else {
        blanking.blank(edit out[start..end], edit flags[start..end])
      }

      channel += stride
    }
  }
}

// Asks memory for each cache line that a channel will need when its part's turn comes again.
inline fn Batch.prefetch(
  self,
  channel: Size,
  span: Span,
  weights: Weights,
  out: [Rounded],
  flags: [Bool],
) {
  start = channel * @length + span.start
  end = start + min(span.end - span.start, kernel.prefetch_distance)
  if weights.at(channel) is some(weight) {
    Window.prefetch(weight)

    // The kernel fetches ahead as it goes, but it doesn't run for a blanked channel.
    if weights.is_blanked[channel - 1] {
      for at in start..end by 16 { @samples.prefetch(at) }
      for at in start..end by 32 { out.prefetch(at) }
    }
  } else {
    for at in start..end by 64 { flags.prefetch(at) }
  }
}

// Returns none if the channel is blanked.
inline fn Weights.at(self, channel: Int) -> Weight? {
  if @is_blanked[channel] { return none }
  magnitude = Magnitude { mantissa: @mantissas[channel], shift: @shifts[channel] }
  Weight { magnitude, phase: @phases[channel], drift: @drifts[channel] }
}

simd fn Batch.find_weights(self, span: Span, edit weights: Weights) {
  require @marks.size == @scales.size, @scales.size <= max_channels

  size = @scales.size

  // Each pass takes the channels of one antenna.
  var start: Size = 0
  while start < size {
    index = @first_index + start
    number: Size = index % @channels_per_antenna
    cable = span.cables.at(index / @channels_per_antenna, span.first_sample)
    end = min(start + @channels_per_antenna - number, size)
    for channel in start..end {
      weights.phases[channel] = cable.phase.at(number + channel - start)
      weights.drifts[channel] = cable.drift.at(number + channel - start)
    }

    start = end
  }

  amplitudes = span.gains.amplitudes[@first_index..@first_index + size]
  phases = span.gains.phases[@first_index..@first_index + size]
  for channel in 0..size {
    magnitude = Magnitude.of(amplitudes[channel] * @scales[channel])
    weights.is_blanked[channel] = @marks[channel] | blanks(amplitudes[channel])
    weights.mantissas[channel] = magnitude.mantissa
    weights.shifts[channel] = magnitude.shift
    weights.phases[channel] = weights.phases[channel] +% phases[channel]
  }
}
