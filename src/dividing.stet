// Divides a block's time into spans and its channels into batches, and shares those among the
// cores.

part of gaincorrector

// One batch's share of a block's channels.
data Share { first: Size, count: Size }

// Returns the share's part of a list that has `each` items for every channel.
inline fn Share.of<T>(self, items: [T], each: Size = 1) -> [T] {
  require (@first + @count) * each <= items.size

  items[@first * each..(@first + @count) * each]
}

// The result's lists already have their sizes. If it's new, they hold only zeros. Returns each
// channel's last spike, or an empty list if the block has no limits, and so can't change them.
fn Corrector.correct_batches(
  self,
  block: Block,
  scales: [F64],
  gains: Gains,
  edit out: Corrected,
  is_new: Bool,
) -> List<Int> {
  require block.length > 0
  proved require @accepts(block, scales), out.samples.size == block.samples.size
  proved require @are_gains_of(block, gains)
  proved require out.clipped.size == scales.size, out.next_scales.size == scales.size
  proved require out.kept.size == scales.size, out.burst.size == scales.size
  proved require out.next_limits.size == if block.limits is none { 0 } else { scales.size }
  proved require not is_new or are_unwritten(out.samples, out.flags, 0)

  claim @is_answer(block, scales, out)
  claim block.limits is none or @are_last_spikes(block, scales, result)

  spans = @spans(block)
  edit samples = out.samples[..]
  edit flags = out.flags[..]
  edit clip_counts = out.clipped[..]
  edit kept_counts = out.kept[..]
  edit burst_counts = out.burst[..]
  edit next_scales = out.next_scales[..]
  edit next_limits = out.next_limits[..]
  var last_spikes = if block.limits is none { List<Int>() } else { List.filled(scales.size, 0) }
  size = batch.size_for(block.samples.size, block.length)
  samples_each: Size = size * block.length
  parallel.each_index(scales.size.ceil_div(size), number => {
    invariant are_zero_where_flagged(samples, flags)
    invariant not is_new or are_unwritten(samples, flags, number * samples_each)
    invariant every at in 0..min(number * samples_each, flags.size) {
      @is_sample_right(block, scales, at, samples[at], flags[at])
    }

    invariant every index in 0..min(number * size, scales.size) {
      identical(next_scales[index], @next_scale(block, scales, index))
    }

    invariant every index in 0..min(number * size, scales.size) {
      @are_counts_right(
        block,
        scales,
        index,
        clip_counts[index],
        kept_counts[index],
        burst_counts[index],
      )
    }

    invariant every index in 0..min(number * size, next_limits.size) {
      next_limits[index] == @next_limit(block, scales, index)
        and last_spikes[index] == @track(block, scales, index).last_spike(block.length)
    }

    // So each of its chunks is in range.
    proof batch_is_inside(number, size, scales.size, block.length)
    edit own_samples = samples.chunk_up_to(number, samples_each)
    edit own_flags = flags.chunk_up_to(number, samples_each)
    edit clipped = clip_counts.chunk_up_to(number, size)
    edit kept = kept_counts.chunk_up_to(number, size)
    edit burst = burst_counts.chunk_up_to(number, size)
    edit own_scales = next_scales.chunk_up_to(number, size)
    share = Share { first: number * size, count: kept.size }
    own_gains = Gains { at_start: share.of(gains.at_start), at_end: share.of(gains.at_end) }
    prefetch_lists(clipped, kept, burst, own_scales, own_gains.at_end)

    found = @correct_batch(block, scales, spans, share, is_new, edit own_samples, edit own_flags)
    proof @findings_give_the_answer(block, scales, share, found)
    found.write_counts(edit clipped, edit kept, edit burst)
    recommend_scales(
      @setup.level,
      @setup.tolerance,
      found,
      own_gains,
      share.of(scales),
      edit own_scales,
    )
    if block.limits is not none {
      recommend_limits(@setup.factor, found, edit next_limits.chunk_up_to(number, size))
      found.write_last_spikes(edit last_spikes.chunk_up_to(number, size))
    }
  })

  // The loop went by a sample's place in the block, and `is_answer` goes by its channel.
  prove every index in 0..scales.size {
    every i in 0..block.length {
      at = index * block.length + i
      @outcomes(block, scales, index)[i].is_written_as(samples[at], flags[at])
    }
  } by {
    at = index * block.length + i
    @sample_is_at(block, scales, index, i, samples[at], flags[at])
  }

  last_spikes
}

// A batch only needs these at its end, when there would be no work to do while memory fetched them.
// This isn't `inline`, since with its loop in the parallel one, the prover loses `are_unwritten`.
fn prefetch_lists(clipped: [Int], kept: [Int], burst: [Int], scales: [F64], gains: [F64]) {
  for c in 0..clipped.size by 8 {
    clipped.prefetch(c)
    kept.prefetch(c)
    burst.prefetch(c)
    scales.prefetch(c)
    gains.prefetch(c)
  }
}

// Corrects one batch's samples, given just its part of the result's samples and flags.
inline fn Corrector.correct_batch(
  self,
  block: Block,
  scales: [F64],
  spans: [Span],
  share: Share,
  is_new: Bool,
  edit samples: [Rounded],
  edit flags: [Bool],
) -> Findings {
  spec first = share.first
  proved require @accepts(block, scales), @are_spans_of(block, spans), block.length > 0
  proved require share.is_within(scales.size), samples.size == share.count * block.length
  proved require are_zero_where_flagged(samples, flags)
  proved require not is_new or are_unwritten(samples, flags, 0)

  claim are_zero_where_flagged(samples, flags)
  claim every at in 0..flags.size {
    @is_sample_right(block, scales, first * block.length + at, samples[at], flags[at])
  }

  claim @are_findings(block, scales, share, result)

  channels = @batch(block, scales, spans, share, is_new)
  var watches = @watches(block, scales, share)
  tallies = channels.correct(spans, edit samples, edit flags, edit watches)

  prove every at in 0..flags.size {
    @is_sample_right(block, scales, first * block.length + at, samples[at], flags[at])
  } by {
    (c, i) = (at / block.length, at % block.length)
    prove c < tallies.size
    prove channels.outcomes(spans)[c][i]
      .is_written_as(samples[c * block.length + i], flags[c * block.length + i])

    // The batch goes by its own channels, and the claim by a sample's place in the block.
    @sample_is_at(block, scales, first + c, i, samples[at], flags[at])
  }

  Findings { tallies, watches }
}

inline fn Corrector.batch(
  self,
  block: Block,
  scales: [F64],
  spans: [Span],
  share: Share,
  is_new: Bool,
) -> Batch {
  from block, scales
  spec first = share.first
  spec count = share.count
  proved require @accepts(block, scales), @are_spans_of(block, spans), block.length > 0
  proved require share.is_within(scales.size)

  claim result.first_index == first, result.length == block.length, result.is_result_new == is_new
  claim result.scales.size == count,
    every c in 0..count { identical(result.scales[c], scales[first + c]) }
  claim result.accepts(spans)
  claim every c in 0..count { result.tracks[c] == @track(block, scales, first + c) }
  claim every c in 0..count {
    every i in 0..block.length {
      result.outcomes(spans)[c][i] == @outcomes(block, scales, first + c)[i]
    }
  }

  // A user's release proves this function again, with no saved proof. Without its steps, that takes
  // a search so long that it can fail.
  prove every span in spans {
    identical(span.gains, @calibration.at(span.first_sample))
      and identical(span.cables, @cables.at(span.first_sample))
  }

  channels = Batch {
    first_index: share.first,
    channels_per_antenna: @setup.channels,
    length: block.length,
    samples: share.of(block.samples, block.length),
    marks: share.of(block.interference),
    scales: share.of(scales),
    is_result_new: is_new,
    tracks: proof_only(
      range_list(0, count)
        .map(c => track_in(block, spans, first + c, @setup.hold, @last_spikes[first + c]))
    ),
  }

  prove every c in 0..count { channels.tracks[c] == @track(block, scales, first + c) } by {
    @spans_give_the_track(block, scales, spans, first + c)
  }

  prove channels.accepts(spans)
  prove every c in 0..count {
    every i in 0..block.length {
      channels.outcomes(spans)[c][i] == @outcomes(block, scales, first + c)[i]
    }
  } by {
    span = spans[span_of(spans, block.length, i)]
    prove channels.outcome(c, i, span) == @outcome(block, scales, first + c, i)
  }

  channels
}

// Returns a watch for each of a batch's channels, or an empty list if there can be no burst.
inline fn Corrector.watches(self, block: Block, scales: [F64], share: Share) -> List<Watch> {
  spec first = share.first
  spec count = share.count
  proved require @accepts(block, scales), share.is_within(scales.size)

  claim result.size == count or (result.is_empty() and block.limits is none)
  claim every c, watch in result { watch.is_at(@track(block, scales, first + c), 0) }
  claim every index in first..first + count {
    if result.is_empty() {
      @track(block, scales, index).burst_count(block.length) == 0
        and every i in 0..block.length { not @track(block, scales, index).is_held(i) }
    }
  } by {
    @track(block, scales, index).has_no_bursts()
  }

  if block.limits is none and @setup.hold == 0 { return [] }
  List.filled_by(share.count, c => Watch {
    first_sample: block.first_sample,
    hold: @setup.hold,
    limit: if block.limits is some(limits) { u32(limits[share.first + c]) } else { largest_limit },
    last_spike: @last_spikes[share.first + c],
  })
}

// Cuts a block wherever a new calibration or a new set of delays starts.
fn Corrector.spans(self, block: Block) -> List<Span> {
  from self
  require block.first_sample <= Int.max_value() - block.length

  claim terminates
  claim @are_spans_of(block, result)

  end = block.end()
  var spans = List<Span>(), sample = block.first_sample
  while sample < end {
    decreases end - sample

    until = @cables.steady_until(sample, @calibration.steady_until(sample, end))
    spans.push(Span {
      start: sample - block.first_sample,
      end: until - block.first_sample,
      first_sample: sample,
      gains: @calibration.at(sample),
      cables: @cables.at(sample),
    })

    sample = until
  }

  spans
}
