// The definitions and lemmas for the proofs in src/dividing.stet.

part of gaincorrector

// Whether this makes a batch, in a block with this many channels.
spec fn Share.is_within(self, channels: Int) -> Bool {
  1 <= @count <= batch.max_channels and @first + @count <= channels
}

// Whether these are the plain version's tallies and watches, at the end of a block.
spec fn Corrector.are_findings(
  self,
  block: Block,
  scales: [F64],
  share: Share,
  found: Findings,
) -> Bool {
  found.tallies.size == share.count
    and (found.watches.size == share.count or (found.watches.is_empty() and block.limits is none))
    and every c in 0..share.count {
      track = @track(block, scales, share.first + c)
      found.tallies[c] == @tally(block, scales, share.first + c)
        and if found.watches.is_empty() {
          track.burst_count(block.length) == 0
        } else {
          found.watches[c].is_at(track, block.length)
        }
    }
}

spec fn Corrector.are_gains_of(self, block: Block, gains: Gains) -> Bool {
  channels = @setup.antennas * @setup.channels
  gains.at_start.size == channels and gains.at_end.size == channels and every index in 0..channels {
    identical(gains.at_start[index], @last_gain(index, block.first_sample))
      and identical(gains.at_end[index], @last_gain(index, block.first_sample + block.length))
  }
}

// This is `Corrector.track`, with its marks taken from the spans. A `proof_only` can't call that
// itself, since it reads the timeline.
spec fn track_in(block: Block, spans: [Span], index: Int, hold: Int, earlier_spike: Int) -> Track {
  opaque

  require block.has_channel(spans, index)

  Track {
    first_sample: block.first_sample,
    samples: range_list(0, block.length).map(i => block.samples[index * block.length + i]),
    marks: range_list(0, block.length).map(i => {
      block.interference[index]
        or blanks(spans[span_of(spans, block.length, i)].gains.amplitudes[index])
    }),
    limit: block.limit(index),
    hold,
    earlier_spike,
  }
}

// Whether a block and its spans have all that a channel's track is made from.
spec fn Block.has_channel(self, spans: [Span], index: Int) -> Bool {
  opaque
  are_in_order(spans, @length)
    and 0 <= index < @interference.size
    and @samples.size == @interference.size * @length
    and (if @limits is some(limits) { index < limits.size })
    and every span in spans { index < span.gains.amplitudes.size }
}

// This mustn't be opaque. A batch may run before the earlier ones, so the prover has to see that
// the loop's invariant holds even if they're skipped.
spec fn are_unwritten(samples: [Rounded], flags: [Bool], start: Int) -> Bool {
  every i in start..samples.size { samples[i] == zero and not flags[i] }
}

// The spans cover the block, and give each sample the calibration and the delays that are in force
// at its own number.
spec fn Corrector.are_spans_of(self, block: Block, spans: [Span]) -> Bool {
  are_in_order(spans, block.length) and every span in spans {
    span.first_sample == block.first_sample + span.start
      and every sample in span.first_sample..block.first_sample + span.end {
        identical(span.gains, @calibration.at(sample))
          and identical(span.cables, @cables.at(sample))
      }
  }
}

// This goes by a sample's place in the whole block, which is how batches divide the result.
spec fn Corrector.is_sample_right(
  self,
  block: Block,
  scales: [F64],
  at: Int,
  rounded: Rounded,
  flag: Bool,
) -> Bool {
  opaque
  @accepts(block, scales)
    and block.length > 0
    and at >= 0
    and at / block.length < scales.size
    and @outcomes(block, scales, at / block.length)[at % block.length].is_written_as(rounded, flag)
}

proof fn Corrector.spans_give_the_track(
  self,
  block: Block,
  scales: [F64],
  spans: [Span],
  index: Int,
) {
  require @accepts(block, scales), @are_spans_of(block, spans), 0 <= index < scales.size
  require block.has_channel(spans, index)

  claim track_in(block, spans, index, @setup.hold, @last_spikes[index])
    == @track(block, scales, index)
}

proof fn Corrector.sample_is_at(
  self,
  block: Block,
  scales: [F64],
  index: Int,
  i: Int,
  rounded: Rounded,
  flag: Bool,
) {
  require @accepts(block, scales), 0 <= index < scales.size, 0 <= i < block.length

  claim @is_sample_right(block, scales, index * block.length + i, rounded, flag)
    == @outcomes(block, scales, index)[i].is_written_as(rounded, flag)
}

// A batch's findings have all that the plain version's counts, scales and limits go by.
proof fn Corrector.findings_give_the_answer(
  self,
  block: Block,
  scales: [F64],
  share: Share,
  found: Findings,
) {
  require @accepts(block, scales), share.is_within(scales.size)
  require @are_findings(block, scales, share, found)

  claim every c, tally in found.tallies {
    @are_counts_right(block, scales, share.first + c, tally.clipped, tally.kept, found.burst(c))
  }

  claim every c in 0..share.count {
    found.measurement(c) == @measurement(block, scales, share.first + c)
  }

  claim every c, watch in found.watches {
    watch.has_seen_spike() == @track(block, scales, share.first + c).has_spike()
  } by {
    @track(block, scales, share.first + c).last_spike_is_last(block.length)
  }
}

proof fn Corrector.empty_block_keeps_all(self, block: Block, scales: [F64]) {
  require @accepts(block, scales), block.length == 0

  claim every index in 0..scales.size {
    identical(scales[index], @next_scale(block, scales, index))
      and @are_counts_right(block, scales, index, 0, 0, 0)
      and (block.limits is none or block.limit(index) == @next_limit(block, scales, index))
  }
}

proof fn batch_is_inside(number: Int, size: Int, channels: Size, length: Int) {
  require size > 0, length > 0, 0 <= number < channels.ceil_div(size)

  claim number <= number * size < channels <= channels * length
  claim number * (size * length) + min(size, channels - number * size) * length
    == min((number + 1) * (size * length), channels * length)
}
