// Divides a block's time into spans and its channels into batches, and shares those among the
// cores.

part of gaincorrector

// The result's lists already have their sizes. If it's new, they hold only zeros. Returns each
// channel's last spike, or an empty list if the block has no limits, and so can't change them.
fn Corrector.correct_batches(
  self,
  block: Block,
  scales: [F64],
  gains: Gains,
  edit out: Corrected,
  is_new: Bool,
) -> List<Int> {
  require block.length > 0
  proved require @accepts(block, scales), out.samples.size == block.samples.size
  proved require @are_gains_of(block, gains)
  proved require out.clipped.size == scales.size, out.next_scales.size == scales.size
  proved require out.kept.size == scales.size, out.burst.size == scales.size
  proved require out.next_limits.size == if block.limits is none { 0 } else { scales.size }
  proved require not is_new or are_unwritten(out.samples, out.flags, 0)

  claim @is_answer(block, scales, out)
  claim block.limits is none or @are_last_spikes(block, scales, result)

  spans = @spans(block)
  edit samples = out.samples[..]
  edit flags = out.flags[..]
  edit clip_counts = out.clipped[..]
  edit kept_counts = out.kept[..]
  edit burst_counts = out.burst[..]
  edit next_scales = out.next_scales[..]
  edit next_limits = out.next_limits[..]
  var last_spikes = if block.limits is none { List<Int>() } else { List.filled(scales.size, 0) }
  size = batch.size_for(block.samples.size, block.length)
  samples_each: Size = size * block.length
  parallel.each_index(scales.size.ceil_div(size), number => {
    invariant are_zero_where_flagged(samples, flags)
    invariant not is_new or are_unwritten(samples, flags, number * samples_each)
    invariant every at in 0..min(number * samples_each, flags.size) {
      @is_sample_right(block, scales, at, samples[at], flags[at])
    }

    invariant every index in 0..min(number * size, scales.size) {
      identical(next_scales[index], @next_scale(block, scales, index))
    }

    invariant every index in 0..min(number * size, scales.size) {
      @are_counts_right(
        block,
        scales,
        index,
        clip_counts[index],
        kept_counts[index],
        burst_counts[index],
      )
    }

    invariant every index in 0..min(number * size, next_limits.size) {
      next_limits[index] == @next_limit(block, scales, index)
        and last_spikes[index] == @track(block, scales, index).last_spike(block.length)
    }

    // So each of its chunks is in range.
    proof batch_is_inside(number, size, scales.size, block.length)
    (tallies, watches) = @correct_batch(
      block,
      scales,
      gains,
      spans,
      number,
      size,
      is_new,
      edit samples.chunk_up_to(number, samples_each),
      edit flags.chunk_up_to(number, samples_each),
      edit clip_counts.chunk_up_to(number, size),
      edit kept_counts.chunk_up_to(number, size),
      edit burst_counts.chunk_up_to(number, size),
      edit next_scales.chunk_up_to(number, size),
    )

    if block.limits is not none {
      @look_ahead(
        block,
        scales,
        number * size,
        tallies,
        watches,
        edit next_limits.chunk_up_to(number, size),
        edit last_spikes.chunk_up_to(number, size),
      )
    }
  })

  // The loop went by a sample's place in the block, and `is_answer` goes by its channel.
  prove every index in 0..scales.size {
    every i in 0..block.length {
      at = index * block.length + i
      @outcomes(block, scales, index)[i].is_written_as(samples[at], flags[at])
    }
  } by {
    at = index * block.length + i
    @sample_is_at(block, scales, index, i, samples[at], flags[at])
  }

  last_spikes
}

// Corrects one of a block's batches of `size` channels, given just its part of the result's lists.
// It returns each channel's tally and watch.
inline fn Corrector.correct_batch(
  self,
  block: Block,
  scales: [F64],
  gains: Gains,
  spans: [Span],
  number: Size,
  size: Size,
  is_new: Bool,
  edit samples: [Rounded],
  edit flags: [Bool],
  edit clip_counts: [Int],
  edit kept_counts: [Int],
  edit burst_counts: [Int],
  edit next_scales: [F64],
) -> (List<Tally>, List<Watch>) {
  spec first = number * size
  proved require @accepts(block, scales),
    @are_gains_of(block, gains),
    @are_spans_of(block, spans),
    block.length > 0,
    1 <= size <= batch.max_channels,
    first < scales.size
  proved require clip_counts.size == min(size, scales.size - first),
    kept_counts.size == clip_counts.size,
    burst_counts.size == clip_counts.size,
    next_scales.size == clip_counts.size
  proved require samples.size == clip_counts.size * block.length,
    are_zero_where_flagged(samples, flags)
  proved require not is_new or are_unwritten(samples, flags, 0)

  claim are_zero_where_flagged(samples, flags)
  claim every at in 0..flags.size {
    @is_sample_right(block, scales, first * block.length + at, samples[at], flags[at])
  }

  claim every c in 0..clip_counts.size {
    identical(next_scales[c], @next_scale(block, scales, first + c))
  }

  claim every c in 0..clip_counts.size {
    @are_counts_right(block, scales, first + c, clip_counts[c], kept_counts[c], burst_counts[c])
  }

  claim result.0.size == clip_counts.size
  claim block.limits is none or @are_findings(block, scales, first, result.0, result.1)

  // These are only needed at the end, when there would be no work to do while memory fetched them.
  for c in 0..clip_counts.size by 8 {
    clip_counts.prefetch(c)
    kept_counts.prefetch(c)
    burst_counts.prefetch(c)
    next_scales.prefetch(c)
    gains.at_end.prefetch(number * size + c)
  }

  channels = @batch(block, scales, spans, number, size, is_new)
  var watches = @watches(block, scales, channels.first_index, channels.scales.size)
  var tallies = channels.correct(spans, edit samples, edit flags, edit watches)
  prove every c in 0..tallies.size { tallies[c] == @tally(block, scales, first + c) }

  prove every at in 0..flags.size {
    @is_sample_right(block, scales, first * block.length + at, samples[at], flags[at])
  } by {
    (c, i) = (at / block.length, at % block.length)
    prove c < tallies.size
    prove channels.outcomes(spans)[c][i]
      .is_written_as(samples[c * block.length + i], flags[c * block.length + i])
    @sample_is_at(block, scales, first + c, i, samples[at], flags[at])
  }

  for c, tally in tallies {
    clip_counts[c] = tally.clipped
    kept_counts[c] = tally.kept
  }

  if watches.is_empty() { burst_counts.fill(0) }
  for c, watch in watches { burst_counts[c] = watch.burst }

  own_gains = Gains {
    at_start: gains.at_start.chunk_up_to(number, size),
    at_end: gains.at_end.chunk_up_to(number, size),
  }

  recommend_scales(
    @setup.level,
    @setup.tolerance,
    tallies,
    burst_counts,
    own_gains,
    channels.scales,
    edit next_scales,
  )
  (tallies, watches)
}

inline fn Corrector.batch(
  self,
  block: Block,
  scales: [F64],
  spans: [Span],
  number: Size,
  size: Size,
  is_new: Bool,
) -> Batch {
  from block, scales
  spec first = number * size
  spec count = min(size, scales.size - first)
  proved require @accepts(block, scales), @are_spans_of(block, spans), block.length > 0
  proved require 1 <= size <= batch.max_channels, first < scales.size

  claim result.first_index == first, result.length == block.length, result.is_result_new == is_new
  claim result.scales.size == count,
    every c in 0..count { identical(result.scales[c], scales[first + c]) }
  claim result.accepts(spans)
  claim every c in 0..count { result.tracks[c] == @track(block, scales, first + c) }
  claim every c in 0..count {
    every i in 0..block.length {
      result.outcomes(spans)[c][i] == @outcomes(block, scales, first + c)[i]
    }
  }

  // A user's release proves this function again, with no saved proof. Without its steps, that takes
  // a search so long that it can fail.
  prove every span in spans {
    identical(span.gains, @calibration.at(span.first_sample))
      and identical(span.cables, @cables.at(span.first_sample))
  }

  channels = Batch {
    first_index: number * size,
    channels_per_antenna: @setup.channels,
    length: block.length,
    samples: block.samples.chunk_up_to(number, size * block.length),
    marks: block.interference.chunk_up_to(number, size),
    scales: scales.chunk_up_to(number, size),
    is_result_new: is_new,
    tracks: proof_only(
      range_list(0, count)
        .map(c => track_in(block, spans, first + c, @setup.hold, @last_spikes[first + c]))
    ),
  }

  prove every c in 0..count { channels.tracks[c] == @track(block, scales, first + c) } by {
    @spans_give_the_track(block, scales, spans, first + c)
  }

  prove channels.accepts(spans)
  prove every c in 0..count {
    every i in 0..block.length {
      channels.outcomes(spans)[c][i] == @outcomes(block, scales, first + c)[i]
    }
  } by {
    span = spans[span_of(spans, block.length, i)]
    prove channels.outcome(c, i, span) == @outcome(block, scales, first + c, i)
  }

  channels
}

// Returns a watch for each of a batch's channels, or an empty list if there can be no burst.
inline fn Corrector.watches(
  self,
  block: Block,
  scales: [F64],
  first: Size,
  count: Size,
) -> List<Watch> {
  proved require @accepts(block, scales), first + count <= scales.size, count > 0

  claim result.size == count or (result.is_empty() and block.limits is none)
  claim every c, watch in result { watch.is_at(@track(block, scales, first + c), 0) }
  claim every index in first..first + count {
    if result.is_empty() {
      @track(block, scales, index).burst_count(block.length) == 0
        and every i in 0..block.length { not @track(block, scales, index).is_held(i) }
    }
  } by {
    @track(block, scales, index).has_no_bursts()
  }

  if block.limits is none and @setup.hold == 0 { return [] }
  List.filled_by(count, c => Watch {
    first_sample: block.first_sample,
    hold: @setup.hold,
    limit: if block.limits is some(limits) { u32(limits[first + c]) } else { largest_limit },
    last_spike: @last_spikes[first + c],
  })
}

// Gives each of a batch's channels what the next block needs of a block that had limits.
inline fn Corrector.look_ahead(
  self,
  block: Block,
  scales: [F64],
  first: Size,
  tallies: [Tally],
  watches: [Watch],
  edit next_limits: [Int],
  edit last_spikes: [Int],
) {
  proved require @accepts(block, scales),
    block.limits is not none,
    first + tallies.size <= scales.size
  proved require @are_findings(block, scales, first, tallies, watches)
  proved require next_limits.size == tallies.size, last_spikes.size == tallies.size

  claim every c in 0..tallies.size {
    next_limits[c] == @next_limit(block, scales, first + c)
      and last_spikes[c] == @track(block, scales, first + c).last_spike(block.length)
  }

  for c, watch in watches {
    proof @track(block, scales, first + c).last_spike_is_last(block.length)
    prove watch.has_seen_spike() == @track(block, scales, first + c).has_spike()
    next_limits[c] = recommend_limit(@setup.factor, measure(tallies[c], watch.burst), watch)
    last_spikes[c] = watch.last_spike
  }
}

// Cuts a block wherever a new calibration or a new set of delays starts.
fn Corrector.spans(self, block: Block) -> List<Span> {
  from self
  require block.first_sample <= Int.max_value() - block.length

  claim terminates
  claim @are_spans_of(block, result)

  end = block.end()
  var spans = List<Span>(), sample = block.first_sample
  while sample < end {
    decreases end - sample

    until = @cables.steady_until(sample, @calibration.steady_until(sample, end))
    spans.push(Span {
      start: sample - block.first_sample,
      end: until - block.first_sample,
      first_sample: sample,
      gains: @calibration.at(sample),
      cables: @cables.at(sample),
    })

    sample = until
  }

  spans
}
