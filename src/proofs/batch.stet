// The definitions and lemmas for the proofs in src/batch.stet.

part of batch

// Whether the spans follow one another from sample 0 up to `length`, with no gap.
pub spec fn are_in_order(spans: [Span], length: Int) -> Bool {
  reach(spans, spans.size) == length and every i in 0..spans.size {
    spans[i].start == reach(spans, i)
      and spans[i].start < spans[i].end <= length
      and every j in 0..i { spans[j].end <= spans[i].start }
  }
}

// Where the first `count` spans end.
pub spec fn reach(spans: [Span], count: Int) -> Int {
  if count == 0 { 0 } else { spans[count - 1].end }
}

// Which span has sample `i`.
pub spec fn span_of(spans: [Span], length: Int, i: Int) -> Int {
  opaque

  require are_in_order(spans, length), 0 <= i < length

  claim 0 <= result < spans.size and spans[result].start <= i < spans[result].end

  spans.find_where(span => i < span.end) else never
}

// What the plain version makes of each sample of each channel.
pub spec fn Batch.outcomes(self, spans: [Span]) -> List<List<Outcome>> {
  opaque

  require @accepts(spans)

  claim result.size == @scales.size
  claim every channel in 0..@scales.size {
    result[channel].size == @length and every i in 0..@length {
      result[channel][i] == @outcome(channel, i, spans[span_of(spans, @length, i)])
    }
  }

  range_list(0, @scales.size).map(channel => {
    range_list(0, @length).map(i => @outcome(channel, i, spans[span_of(spans, @length, i)]))
  })
}

pub spec fn Batch.outcome(self, channel: Int, i: Int, span: Span) -> Outcome {
  if @is_flagged(channel, i, span) { return plain.blanked() }
  plain.corrected(
    @samples[@place(channel, i)],
    @magnitude(channel, span),
    @phase(channel, span, i - span.start),
  )
}

spec fn Batch.is_flagged(self, channel: Int, i: Int, span: Span) -> Bool {
  @is_marked(channel, span) or @tracks[channel].is_held(i)
}

spec fn Batch.is_marked(self, channel: Int, span: Span) -> Bool {
  @marks[channel] or blanks(span.gains.amplitudes[@first_index + channel])
}

spec fn Batch.magnitude(self, channel: Int, span: Span) -> Magnitude {
  span.gains.magnitude(@first_index + channel, @scales[channel])
}

// The phase of a channel's sample `n` in a span.
spec fn Batch.phase(self, channel: Int, span: Span, n: Int) -> Phase {
  span.gains.phases[@first_index + channel] +% @delay_phase(channel, span, n)
}

spec fn Batch.delay_phase(self, channel: Int, span: Span, n: Int) -> Phase {
  index = @first_index + channel
  u64.wrap(
    span.cables.phase(
      index / @channels_per_antenna,
      index % @channels_per_antenna,
      span.first_sample + n,
    )
  )
}

pub spec fn Batch.accepts(self, spans: [Span]) -> Bool {
  @is_valid()
    and are_in_order(spans, @length)
    and (every span in spans { @fits(span) })
    and every span in spans { @has_marks_of(span) }
}

// Whether each channel has a watch, or else none of them needs one.
pub spec fn Batch.are_enough(self, watches: [Watch]) -> Bool {
  if watches.is_empty() {
    every track in @tracks {
      every i in 0..@length { not track.is_held(i) }
    }
  } else {
    watches.size == @scales.size
  }
}

spec fn Batch.has_marks_of(self, span: Span) -> Bool {
  every c in 0..@scales.size {
    every i in span.start..span.end { @tracks[c].marks[i] == @is_marked(c, span) }
  }
}

spec fn Batch.has_track(self, channel: Int) -> Bool {
  @tracks[channel].marks.size == @length
    and @tracks[channel].samples.size == @length
    and every i in 0..@length { @tracks[channel].samples[i] == @samples[@place(channel, i)] }
}

spec fn Batch.is_valid(self) -> Bool {
  @marks.size == @scales.size
    and @scales.size <= max_channels
    and @samples.size == @scales.size * @length
    and @channels_per_antenna > 0
    and @tracks.size == @scales.size
    and (every c in 0..@scales.size { @has_track(c) })
    and every scale in @scales { 0.0 < scale < F64.infinity() }
}

// Whether a span has a gain and a delay for each of the batch's channels.
spec fn Batch.fits(self, span: Span) -> Bool {
  end = @first_index + @scales.size
  span.gains.is_valid()
    and end <= span.gains.amplitudes.size
    and span.cables.covers((end - 1) / @channels_per_antenna + 1, span.first_sample)
}

// Where the batch's lists have a channel's sample `i`.
spec fn Batch.place(self, channel: Int, i: Int) -> Int { channel * @length + i }

// Whether the result is as the shortcuts expect, when each channel is done up to `start`.
spec fn Batch.can_overwrite(self, start: Int, out: [Rounded], flags: [Bool]) -> Bool {
  are_zero_where_flagged(out, flags)
    and every channel in 0..@scales.size { @is_fresh(channel, start, out, flags) }
}

spec fn Batch.is_fresh(self, channel: Int, start: Int, out: [Rounded], flags: [Bool]) -> Bool {
  not @is_result_new or every i in start..@length {
    out[@place(channel, i)] == zero and not flags[@place(channel, i)]
  }
}

// Whether a channel's first `count` outcomes have been written and tallied.
spec fn Batch.is_done(
  self,
  channel: Int,
  count: Int,
  outcomes: [Outcome],
  out: [Rounded],
  flags: [Bool],
  tally: Tally,
) -> Bool {
  outcomes.size == @length and tally == tally_of(outcomes[..count]) and every i in 0..count {
    outcomes[i].is_written_as(out[@place(channel, i)], flags[@place(channel, i)])
  }
}

// Whether a channel is done up to sample `at`, and the rest of it can be overwritten.
spec fn Batch.is_at(
  self,
  channel: Int,
  at: Int,
  wanted: [Outcome],
  out: [Rounded],
  flags: [Bool],
  tally: Tally,
) -> Bool {
  are_zero_where_flagged(out, flags)
    and @is_fresh(channel, at, out, flags)
    and @is_done(channel, at, wanted, out, flags, tally)
}

// What every function that corrects a run needs: the run is in the batch, and is its channel's
// next.
spec fn Batch.is_ready_for(
  self,
  run: Run,
  wanted: [Outcome],
  out: [Rounded],
  flags: [Bool],
  tally: Tally,
) -> Bool {
  @is_valid()
    and out.size == @samples.size
    and run.channel < @scales.size
    and run.start <= run.end <= @length
    and @is_at(run.channel, run.start, wanted, out, flags, tally)
}

// What each of them promises: the run is done, and no other channel has changed.
spec fn Batch.has_finished(
  self,
  run: Run,
  wanted: [Outcome],
  out: [Rounded],
  flags: [Bool],
  tally: Tally,
  old_out: [Rounded],
  old_flags: [Bool],
) -> Bool {
  @is_at(run.channel, run.end, wanted, out, flags, tally)
    and @changes_only(run.channel, out, flags, old_out, old_flags)
}

// Whether a weight gives a run's samples the outcomes that are wanted.
spec fn Batch.is_weight_for(self, run: Run, weighting: Weight?, wanted: [Outcome]) -> Bool {
  wanted.size == @length and every i in run.start..run.end {
    wanted[i] == plain.outcome(@samples[@place(run.channel, i)], weighting, i - run.start)
  }
}

// The same, for the samples that aren't held. The weight is none just if they're marked.
spec fn Batch.is_weight_unless_held(self, run: Run, weighting: Weight?, wanted: [Outcome]) -> Bool {
  wanted.size == @length and every i in run.start..run.end {
    @tracks[run.channel].marks[i] == (weighting is none)
      and wanted[i]
        == if @tracks[run.channel].is_held(i) {
          plain.blanked()
        } else {
          plain.outcome(@samples[@place(run.channel, i)], weighting, i - run.start)
        }
  }
}

// Whether every other channel's part of the result is as it was.
spec fn Batch.changes_only(
  self,
  channel: Int,
  out: [Rounded],
  flags: [Bool],
  old_out: [Rounded],
  old_flags: [Bool],
) -> Bool {
  every c in 0..@scales.size {
    every i in 0..@length {
      at = @place(c, i)
      c == channel or (out[at] == old_out[at] and flags[at] == old_flags[at])
    }
  }
}

// Whether the first `count` channels have the phases that undo their delays.
spec fn Batch.has_delays(self, span: Span, weights: Weights, count: Int) -> Bool {
  every c in 0..count {
    every n: Size {
      u64.wrap(weights.phases[c] + weights.drifts[c] * n) == @delay_phase(c, span, n)
    }
  }
}

proof fn run_adds_to_tally(outcomes: [Outcome], start: Int, samples: [Sample], weighting: Weight?) {
  require 0 <= start, start + samples.size <= outcomes.size <= 1 << 56
  require every n in 0..samples.size {
    outcomes[start + n] == plain.outcome(samples[n], weighting, n)
  }

  spec before = tally_of(outcomes[..start])
  spec after = tally_of(outcomes[..start + samples.size])
  claim if weighting is some(weight) {
    after.adds(before, samples, weight) and after.kept == before.kept + samples.size
  } else {
    after == before
  }

  run = outcomes[start..start + samples.size]
  if weighting is some(weight) {
    prove run.count(outcome => not outcome.is_flagged) == samples.size
    prove run.count(outcome => outcome.is_clipped) == plain.clips(plain.products(samples, weight))
    prove run.count(outcome => outcome.power > 0) == plain.usable(samples)
    prove run.sum(outcome => Int(outcome.power)) == plain.total_power(samples)
  } else {
    prove every outcome in run { outcome == plain.blanked() }
  }
}
